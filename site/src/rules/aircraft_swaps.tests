import ./clock
import ./day { Crew }
import ./fixtures/builders { aircraft, at, flight, fog }
import ./fixtures/generated { random_day }
import ./fixtures/small_days { hub_day }

// In this day, aircraft A is in Denver from 08:00 to 08:30, B until 08:20 and C until 08:25.
fn swapped(take day: Day, number: Int, tail: Str) -> List<Text> {
  forecast = Forecast.as_scheduled(day)
  position = forecast.day.position_of(number) else panic("no such flight")
  other = forecast.day.find_aircraft(tail) else panic("no such aircraft")
  swap_for(forecast, position, other).legs
    .sorted_by(leg => leg.flight.number)
    .map(leg => "{leg.flight.aircraft} {clock.time(leg.departure)}")
}

test "each aircraft flies the rest of the other's day" {
  expect swapped(hub_day(), 2, "B") == ["A 07:00", "B 07:40", "A 08:30", "C 08:25", "B 09:30"]
}

test "a spare aircraft takes over, and the late one stays on the ground" {
  var day = hub_day()
  day.aircraft.push(aircraft("S", "DEN"))
  expect swapped(day, 2, "S") == ["A 07:00", "S 07:40", "B 08:20", "C 08:25", "S 09:30"]
}

test "an aircraft at another airport is refused, and so is the flight's own" {
  expect swapped(hub_day(), 1, "B") fails :not_together(:aircraft)
  expect swapped(hub_day(), 2, "A") fails :same_worker(:aircraft)
}

test "an aircraft that leaves before the other lands is refused" {
  var day = hub_day()
  day.connections = []
  day.flights[3].scheduled = at("07:59")
  expect swapped(day, 2, "C") fails :not_together(:aircraft)
  day.flights[3].scheduled = at("08:00")
  expect swapped(day, 2, "C")[1] == "C 07:40"
}

test "the new aircraft needs the seats and the range for later flights too" {
  var day = hub_day()
  day.aircraft[1] = Aircraft { ..day.aircraft[1], seats: 100, range: 60 }
  expect swapped(day, 2, "B")[4] == "B 09:30"
  day.flights[4].passengers = 101
  expect swapped(day, 2, "B") fails :unsuited(Aircraft { tail: "B", .. }, Flight { number: 5, .. })
  day.flights[4] = Flight { ..day.flights[4], passengers: 100, duration: 61 }
  expect swapped(day, 2, "B") fails :unsuited(Aircraft { tail: "B", .. }, Flight { number: 5, .. })
}

test "the old aircraft has to suit what it takes in return" {
  var day = hub_day()
  day.aircraft[1].seats = 200
  day.flights[2].passengers = 151
  expect swapped(day, 2, "B") fails :unsuited(Aircraft { tail: "A", .. }, Flight { number: 3, .. })
}

test "a very late flight can take an aircraft that was still elsewhere when it was due out" {
  var day = hub_day()
  day.disruptions = [fog(1, "12:00")]
  day.aircraft.push(aircraft("S", "PHX"))
  day.crews.push(Crew { name: "Diaz", changeover: 20 })
  day.flights.push(flight(6, "PHX-DEN", "09:00", "S", "Diaz"))
  expect swapped(day, 2, "S")[1] == "S 10:30"
}

fn flights_of(forecast: Forecast, keep: fn(Flight) -> Bool) -> List<Flight> {
  forecast.legs.sorted_by(leg => leg.departure).map(leg => leg.flight).filter(keep)
}

test "after any swaps, no aircraft jumps between airports and no crew's day is reordered" (
  seed: u32,
  tries: List<(u8, u8)>,
) {
  var forecast = Forecast.as_scheduled(random_day(seed))
  if forecast.legs.is_empty() { return }
  for (which, with_which) in tries {
    (position, other) =
      (Int(which) % forecast.legs.size, copy forecast.day.aircraft[with_which % 4])
    after = swap_for(forecast, position, other) catch _ { continue }
    expect after.leg(forecast.legs[position].flight.number)?.flight.aircraft == other.tail
    expect after.missed().all(connection => not connection.is_held)
    for plane in after.day.aircraft {
      var place = plane.base
      for next in flights_of(after, it => it.aircraft == plane.tail) {
        expect next.from == place and next.passengers <= plane.seats
        place = next.to
      }
    }

    for crew in after.day.crews {
      expect flights_of(after, it => it.crew == crew.name).map(it => it.number)
        == flights_of(forecast, it => it.crew == crew.name).map(it => it.number)
    }

    forecast = after
  }
}
