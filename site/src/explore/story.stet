// The short answer to "why is this flight late?".
import ../rules/causes { Origin, causes, downstream, own_origin, upstream }
import ../rules/day { Airport, Flight }
import ../rules/forecast { Forecast }
import ../words

// An original cause, and where it struck, as in "5 flights back, in a city it never visits".
pub data Root { name: Text, place: Text }

pub fn roots(forecast: Forecast, origins: Set<Origin>, at: Size) -> List<Root> {
  steps = upstream(forecast, at)
  var found = List<Root>()
  for origin in origins {
    struck = steps.keys().filter(position => begins_at(forecast, position, origin))
    back = struck.map(position => steps.get(position) else 0).min() else panic("an untraced origin")
    flight = forecast.day.flights[at]
    airports = struck.flat_map(it => possible_airports(origin, forecast.day.flights[it]))
    is_far = not airports.has(flight.from) and not airports.has(flight.to)
    found.push(Root { name: words.origin_name(forecast, origin), place: place(back, is_far) })
  }

  found
}

fn begins_at(forecast: Forecast, at: Size, origin: Origin) -> Bool {
  causes(forecast, at).any(link => own_origin(forecast, at, link) == origin)
}

// Where an origin may be, given a flight that it struck. A disruption doesn't say, and weather
// often holds flights that are bound for a city, so it may be at either end.
fn possible_airports(origin: Origin, struck: Flight) -> List<Airport> {
  match origin {
    :disruption(_) => [struck.from, struck.to]
    :tight(_, _) => [struck.from]
  }
}

fn place(back: Int, is_far: Bool) -> Text {
  if back == 0 { return "at its own gate" }
  "{back.with_noun("flight")} back{if is_far { ", in a city it never visits" } else { "" }}"
}

// How far a late flight's delay goes on.
pub fn spread(forecast: Forecast, at: Size) -> Text {
  legs = downstream(forecast, at).map(position => forecast.legs[position])
  if legs.is_empty() { return "The delay stops here." }
  passengers = legs.sum(leg => leg.flight.passengers).with_noun("passenger")
  "It goes on to delay {legs.size.with_noun("more flight")}, with {passengers}."
}
