import ./clock
import ./faults
import ./fixtures/builders { at, repair }
import ./fixtures/departures { departures_by_number }
import ./fixtures/generated { random_day }
import ./fixtures/small_days { hub_day, late_crew_day, small_day }

fn departures(take day: Day) -> List<Text> {
  Forecast.as_scheduled(day).legs.map(leg => clock.time(leg.departure))
}

test "a delay passes on by aircraft, by crew and by passengers" {
  expect departures(hub_day()) == ["07:00", "08:30", "08:20", "08:25", "10:00"]
}

test "no flight leaves early" {
  on_time = Day { ..hub_day(), disruptions: [] }
  expect departures(on_time) == ["06:00", "07:40", "07:50", "08:10", "09:30"]
}

test "the order in which flights were entered doesn't matter" {
  expect departures(Day { ..hub_day(), flights: hub_day().flights.reversed() })
    == departures(hub_day())
}

test "a flight that isn't held leaves its passengers behind, unless they just make it" {
  var day = hub_day()
  day.connections[0].is_held = false
  expect departures(day)[3] == "08:10"
  expect Forecast.as_scheduled(day).missed() == day.connections

  day.flights[3].scheduled = at("08:25")
  expect Forecast.as_scheduled(day).missed().is_empty()
}

test "a delay can run past midnight" {
  var day = hub_day()
  day.disruptions[0].until = at("23:30")
  expect departures(day) == ["23:30", "01:00+1", "00:50+1", "00:55+1", "02:30+1"]
}

test "an aircraft is held from the start minute, and one that has left goes on" {
  for start in ["07:00", "08:00"] {
    expect departures(small_day([repair("N1", start, "13:00")])) == ["13:00", "10:00", "15:30"]
  }

  expect departures(small_day([repair("N1", "08:01", "13:00")])) == ["08:00", "10:00", "13:00"]
}

test "a late crew keeps an aircraft that's ready" {
  // These are in the order that they're due out, so flight 4 comes before 3.
  expect departures(late_crew_day()) == ["08:00", "10:30", "11:00", "13:00"]
}

test "a crew's first flight waits for its start, with no time added" {
  var day = small_day([])
  day.crews[0].start = at("08:40")
  day.crews[1].start = at("10:00")
  expect departures(day) == ["08:40", "10:00", "11:10"]
  day.crews[1].start = clock.last_minute_tomorrow
  expect departures(day)[1] == "23:59+1"
}

// A slow model, which watches the clock and lets each flight go as soon as nothing stops it.
fn watch_the_clock(day: Day) -> Map<Int, Int> {
  var left = Map<Int, Int>(), now = 0
  while left.size < day.flights.size {
    for flight in day.flights {
      if not left.has(flight.number) and can_leave(day, left, flight, now) {
        left[flight.number] = now
      }
    }

    now += 10
  }

  left
}

fn can_leave(day: Day, left: Map<Int, Int>, flight: Flight, now: Int) -> Bool {
  if now < flight.scheduled { return false }
  if day.crews.any(it => it.name == flight.crew and now < (it.start else 0)) { return false }
  if day.disruptions.any(it => it.flights.has(flight.number) and now < it.until) { return false }
  for disruption in day.disruptions {
    held = disruption.grounding else continue
    if held.tail == flight.aircraft and held.start <= now < disruption.until { return false }
  }

  day.flights.all(other => {
    is_earlier = (other.scheduled, other.number) < (flight.scheduled, flight.number)
    on_ground_for = left.get(other.number).map(time => now - time - other.duration) else -1
    is_held_for = day.connections.any(it => it.is_held and it.joins(other.number, flight.number))
    not (is_earlier and other.aircraft == flight.aircraft and on_ground_for < 30)
      and not (is_earlier and other.crew == flight.crew and on_ground_for < 20)
      and not (is_held_for and on_ground_for < 20)
  })
}

test "the forecast agrees with watching the clock" (seed: u32) {
  day = random_day(seed)
  faults.check(day)
  forecast = Forecast.as_scheduled(day)
  expect departures_by_number(forecast) == watch_the_clock(day)
}
