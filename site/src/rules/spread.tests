import ./causes { origins }
import ./fixtures/builders { fog }
import ./fixtures/generated { odd_day, random_moves }
import ./fixtures/small_days { hub_day }
import ./model { Model }

test "a tie counts in both spreads, but removing one side of it saves nothing there" {
  var day = hub_day()
  day.disruptions.append([fog(2, "08:30"), fog(3, "07:00")])
  scenario = Scenario { day }
  now = scenario.play()
  spreads = of_each_origin(now.forecast, origins(now.forecast))
  expect spreads.map(it => it.legs.map(leg => Int(leg.flight.number)))
    == [[1, 2, 3, 4, 5], [2, 5], []]
  expect spreads.map(it => it.airports()) == [3, 2, 0]
  expect [0, 1, 2].map(index => cost(scenario, now, index).minutes_saved) == [60 + 30 + 15, 0, 0]
}

test "a disruption costs what the slow model saves without it, whatever the moves" (
  seed: u32,
  picks: u32,
) {
  day = odd_day(seed)
  for count in [0, 6] {
    scenario = Scenario { day, moves: random_moves(day, picks, count) }
    before = Model.of(day, scenario.moves)
    for index in 0..day.disruptions.size {
      var without = copy day
      without.disruptions.remove(index)
      (effect, after) = (cost(scenario, scenario.play(), index), Model.of(without, scenario.moves))
      expect effect.minutes_saved == before.total_delay() - after.total_delay()
      expect effect.rules_out_swap == after.struck_out.any(it => not before.struck_out.has(it))
    }
  }
}
