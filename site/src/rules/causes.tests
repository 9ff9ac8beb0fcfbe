import ./clock
import ./day { Day, Disruption }
import ./fixtures/builders { at, fog, repair }
import ./fixtures/generated { random_day }
import ./fixtures/small_days { hub_day, small_day }

fn origins_of(take day: Day, position: Size) -> Set<Origin> {
  origins(Forecast.as_scheduled(day))[position]
}

test "a delay is traced to where it began" {
  expect origins_of(hub_day(), 4) == Set<Origin>.of([:disruption(0)])
}

test "a link that's late, but not the latest, isn't a cause" {
  var day = hub_day()
  day.disruptions.push(fog(2, "08:31"))
  expect origins_of(day, 4) == Set<Origin>.of([:disruption(1)])
  expect downstream(Forecast.as_scheduled(day), 0) == [2, 3]
}

test "both sides of a tie are kept, all the way down" {
  var day = hub_day()
  day.disruptions.push(fog(2, "08:30"))
  expect causes(Forecast.as_scheduled(day), 1) == [:aircraft(0), :disruption(1)]
  expect origins_of(day, 4) == Set<Origin>.of([:disruption(0), :disruption(1)])
}

test "a link that's ready exactly on schedule causes nothing" {
  var day = Day { ..hub_day(), disruptions: [] }
  day.flights[1].scheduled = at("07:30")
  expect origins_of(day, 1).size == 0
}

test "a turn that's too tight is an origin, beside any delay that comes into it" {
  var day = hub_day()
  day.flights[1].scheduled = at("07:29")
  expect origins_of(day, 1) == Set<Origin>.of([:disruption(0), :tight(1, :aircraft(0))])
  day.disruptions = []
  expect origins_of(day, 1) == Set<Origin>.of([:tight(1, :aircraft(0))])
}

// When a flight of the small day leaves, and the disruptions that are its causes.
fn verdict(take disruptions: List<Disruption>, position: Size) -> (Text, List<Text>) {
  forecast = Forecast.as_scheduled(small_day(disruptions))
  var names = List<Text>()
  for link in causes(forecast, position) {
    if link is :disruption(index) { names.push(forecast.day.disruptions[index].name) }
  }

  (clock.time(forecast.legs[position].departure), names)
}

test "a flight that's already late can run into a repair, and can tie with it" {
  leak = repair("N1", "09:00", "13:00")
  expect verdict([leak, fog(1, "08:59")], 0) == ("08:59", ["Fog on 1"])
  expect verdict([leak, fog(1, "08:59")], 2) == ("13:00", ["Oil leak"])
  expect verdict([leak, fog(1, "09:00")], 0) == ("13:00", ["Oil leak"])
  expect verdict([leak, fog(1, "13:00")], 0) == ("13:00", ["Oil leak", "Fog on 1"])
}

test "one repair runs into the next, whichever is listed first" {
  (leak, tire) = (repair("N1", "07:00", "09:00"), repair("N1", "09:00", "09:45", name: "Tire"))
  expect verdict([leak, tire], 0) == ("09:45", ["Tire"])
  expect verdict([tire, leak], 0) == ("09:45", ["Tire"])
}

test "a delay is followed both ways" {
  forecast = Forecast.as_scheduled(hub_day())
  expect upstream(forecast, 4).map((at, steps) => (at, steps)) == [(4, 0), (1, 1), (0, 2)]
  expect upstream(forecast, 0).keys() == [0]
  expect downstream(forecast, 0) == [1, 2, 3, 4] and downstream(forecast, 2) == []
}

test "looking back and looking forward agree" (seed: u32) {
  forecast = Forecast.as_scheduled(random_day(seed))
  for first in 0..forecast.legs.size {
    for second in 0..forecast.legs.size {
      is_ahead = first == second or downstream(forecast, first).has(second)
      expect is_ahead == upstream(forecast, second).has(first)
    }
  }
}

test "a disruption is an origin of just those flights that a minute more of it would delay" (
  seed: u32,
) {
  day = random_day(seed)
  forecast = Forecast.as_scheduled(day)
  found = origins(forecast)
  for index in 0..day.disruptions.size {
    var worse = copy day
    worse.disruptions[index].until += 1
    later = Forecast.as_scheduled(worse)
    for position, leg in forecast.legs {
      is_delayed = later.legs[position].departure > leg.departure
      if found[position].has(:disruption(index)) { expect is_delayed }
      if is_delayed and leg.is_late() and not found[position].has(:disruption(index)) {
        // The extra minute can only have come through a flight that was just on time.
        expect any it in 0..position {
          not forecast.legs[it].is_late() and later.legs[it].is_late()
        }
      }
    }
  }
}
