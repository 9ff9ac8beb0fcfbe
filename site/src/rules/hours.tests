import ./fixtures/generated { odd_day, random_moves }
import ./fixtures/small_days { late_crew_day }
import ./model { Model }
import ./scenario { Scenario }

fn overruns(forecast: Forecast) -> Map<Int, Int> {
  var found = Map<Int, Int>()
  for leg in forecast.legs {
    found[leg.flight.number] = minutes_over(forecast, leg) else continue
  }

  found
}

test "a flight is out of hours from the minute after its crew's end, and still flies" {
  // Crew A lands at 10:00, 12:30 and 15:00.
  for (end, expected) in [
    ("15:00", List<(Int, Int)>()),
    ("14:59", [(3, 1)]),
    ("13:00", [(3, 120)]),
    ("12:59", [(3, 121)]),
    ("00:00", [(1, 600), (2, 750), (3, 900)]),
  ] {
    forecast = Forecast.as_scheduled(late_crew_day(a_ends: end))
    expect overruns(forecast).map((number, minutes) => (number, minutes)) == expected
    expect forecast.legs.sum(leg => leg.delay()) == 270
  }
}

test "the flights that are out of hours are the slow model's" (seed: u32, picks: u32) {
  day = odd_day(seed)
  moves = random_moves(day, picks, 4)
  (forecast, expected) = (Scenario { day, moves }.play().forecast, Model.of(day, moves).overruns())
  expect overruns(forecast) == expected
  expect out_of_hours(forecast).map(it => Int(it)).sorted() == expected.keys().sorted()
}
