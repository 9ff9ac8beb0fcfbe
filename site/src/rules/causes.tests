import ./day { Day }
import ./fixtures { at, fog, hub_day, random_day }

fn origins_of(take day: Day, position: Size) -> Set<Origin> {
  origins(Forecast.as_scheduled(day))[position]
}

test "a delay is traced to where it began" {
  expect origins_of(hub_day(), 4) == Set<Origin>.of([:disruption(0)])
}

test "a link that's late, but not the latest, isn't a cause" {
  var day = hub_day()
  day.disruptions.push(fog(2, "08:31"))
  expect origins_of(day, 4) == Set<Origin>.of([:disruption(1)])
  expect downstream(Forecast.as_scheduled(day), 0) == [2, 3]
}

test "both sides of a tie are kept, all the way down" {
  var day = hub_day()
  day.disruptions.push(fog(2, "08:30"))
  expect causes(Forecast.as_scheduled(day), 1) == [:aircraft(0), :disruption(1)]
  expect origins_of(day, 4) == Set<Origin>.of([:disruption(0), :disruption(1)])
}

test "a link that's ready exactly on schedule causes nothing" {
  var day = Day { ..hub_day(), disruptions: [] }
  day.flights[1].scheduled = at("07:30")
  expect origins_of(day, 1).size == 0
}

test "a turn that's too tight is an origin, beside any delay that comes into it" {
  var day = hub_day()
  day.flights[1].scheduled = at("07:29")
  expect origins_of(day, 1) == Set<Origin>.of([:disruption(0), :tight(1, :aircraft(0))])
  day.disruptions = []
  expect origins_of(day, 1) == Set<Origin>.of([:tight(1, :aircraft(0))])
}

test "a delay is followed both ways" {
  forecast = Forecast.as_scheduled(hub_day())
  expect upstream(forecast, 4).map((at, steps) => (at, steps)) == [(4, 0), (1, 1), (0, 2)]
  expect upstream(forecast, 0).keys() == [0]
  expect downstream(forecast, 0) == [1, 2, 3, 4] and downstream(forecast, 2) == []
}

test "looking back and looking forward agree" (seed: u32) {
  forecast = Forecast.as_scheduled(random_day(seed))
  for first in 0..forecast.legs.size {
    for second in 0..forecast.legs.size {
      is_ahead = first == second or downstream(forecast, first).has(second)
      expect is_ahead == upstream(forecast, second).has(first)
    }
  }
}

test "a disruption is an origin of just those flights that a minute more of it would delay" (
  seed: u32,
) {
  day = random_day(seed)
  forecast = Forecast.as_scheduled(day)
  found = origins(forecast)
  for index in 0..day.disruptions.size {
    var worse = copy day
    worse.disruptions[index].until += 1
    later = Forecast.as_scheduled(worse)
    for position, leg in forecast.legs {
      is_delayed = later.legs[position].departure > leg.departure
      if found[position].has(:disruption(index)) { expect is_delayed }
      if is_delayed and leg.is_late() and not found[position].has(:disruption(index)) {
        // The extra minute can only have come through a flight that was just on time.
        expect any it in 0..position {
          not forecast.legs[it].is_late() and later.legs[it].is_late()
        }
      }
    }
  }
}
