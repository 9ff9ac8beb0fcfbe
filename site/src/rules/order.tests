import ./day { Crew }
import ./faults { Fault }
import ./fixtures/builders { flight, held }
import ./fixtures/departures { departures_by_number }
import ./fixtures/generated { odd_day, with_random_turns }
import ./fixtures/small_days { turned_day }
import ./forecast { Forecast }
import ./model { Model }
import ./scenario { Scenario }

fn rota(day: Day, tail: Str) -> List<Int> {
  working_order(day).filter(it => it.aircraft == tail).map(it => Int(it.number))
}

test "a kept turn puts a flight after one that's due out later" {
  expect rota(turned_day(), "N2") == [2, 3, 1]
  expect Forecast.as_scheduled(turned_day()).leg(1)?.departure == 12 * 60
}

test "a flight with no kept turn goes before the first that's due out later" {
  for (time, expected) in [
    ("07:00", [9, 2, 3, 1]),
    ("08:30", [9, 2, 3, 1]),
    ("10:00", [2, 9, 3, 1]),
    ("10:30", [2, 3, 1, 9]),
  ] {
    var day = turned_day()
    day.flights.push(flight(9, "DEN-SEA", time, "N2", "B"))
    expect rota(day, "N2") == expected.map(it => Int(it))
  }
}

test "a flight that's held for a kept one waits, and so do those behind it" {
  var day = turned_day()
  day.flights.append([
    flight(4, "ORD-SEA", "09:30", "N1", "C"),
    flight(5, "SEA-ORD", "11:00", "N1", "C"),
  ])
  day.crews.push(Crew { name: "C", changeover: 30 })
  day.connections = [held(1, 4)]
  expect working_order(day).map(it => Int(it.number)) == [2, 3, 1, 4, 5]
}

test "a day in which a flight would wait for itself is refused" {
  var day = turned_day()
  day.connections = [held(1, 3)]
  expect faults.check(day) fails Fault {
    reason: "Flight 1 could never leave, since some flights would be waiting for each other. "
      + "Release a hold, or give up a flight's kept turn.",
  }

  day.connections[0].is_held = false
  faults.check(day)
}

test "any kept turns are followed, or refused, as the slow model says" (seed: u32, picks: u32) {
  day = with_random_turns(odd_day(seed), picks)
  model = Model.of(day, [])
  if model.is_deadlocked() {
    expect faults.check(day) fails Fault { .. }
    return
  }

  forecast = Scenario { day }.play().forecast
  expect departures_by_number(forecast) == model.departures()
  expect Forecast.as_scheduled(day).legs == forecast.legs
}

test "some days with generated turns have a deadlock, and most don't" {
  days = List.filled_by(200, seed => with_random_turns(odd_day(u32(seed)), u32(seed + 1)))
  expect 20 < days.count(day => Model.of(day, []).is_deadlocked()) < 100
}
