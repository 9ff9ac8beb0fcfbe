import ./causes { origins }
import ./fixtures { fog, hub_day, odd_day, random_moves }
import ./model { Model }
import ./scenario { Scenario }

test "a tie counts in both spreads, but removing one side of it saves nothing there" {
  var day = hub_day()
  day.disruptions.append([fog(2, "08:30"), fog(3, "07:00")])
  forecast = Forecast.as_scheduled(day)
  spreads = of_each_origin(forecast, origins(forecast))
  expect spreads.map(it => it.legs.map(leg => Int(leg.flight.number)))
    == [[1, 2, 3, 4, 5], [2, 5], []]
  expect spreads.map(it => it.airports()) == [3, 2, 0]
  expect [0, 1, 2].map(index => cost(forecast, index)) == [60 + 30 + 15, 0, 0]
}

test "a disruption costs what the slow model saves without it, whatever the moves" (
  seed: u32,
  picks: u32,
) {
  day = odd_day(seed)
  for count in [0, 6] {
    moves = random_moves(day, picks, count)
    for index in 0..day.disruptions.size {
      var without = copy day
      without.disruptions.remove(index)
      expect cost(Scenario { day, moves }.play().forecast, index)
        == Model.of(day, moves).total_delay() - Model.of(without, moves).total_delay()
    }
  }
}
