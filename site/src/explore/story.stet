// The short answer to "why is this flight late?".
import ../rules/causes {
  Origin, causes, downstream, is_links_apart, leads_to, own_origin, upstream,
}
import ../rules/day { Airport, Flight }
import ../rules/forecast { Forecast }

// An original cause, which struck `back` flights ago. If it `is_far`, that was in a city that the
// centered flight never visits.
pub data Root { origin: Origin, back: Int, is_far: Bool }

// Whether the flight at `position` is on the trail of the flight `at`, with the origin as a cause.
spec fn is_struck(forecast: Forecast, at: Size, origin: Origin, position: Size) -> Bool {
  require position < forecast.legs.size

  leads_to(forecast, position, at)
    and any link in causes(forecast, position) { own_origin(forecast, position, link) == origin }
}

// The rule under "In a city it never visits" in README.md.
spec fn is_never_visited(forecast: Forecast, at: Size, origin: Origin) -> Bool {
  require at < forecast.legs.size

  centered = forecast.day.flights[at]
  every position, flight in forecast.day.flights {
    if is_struck(forecast, at, origin, position) {
      flight.from != centered.from
        and flight.from != centered.to
        and (origin is not :disruption(_)
          or (flight.to != centered.from and flight.to != centered.to))
    }
  }
}

// Whether the nearest flight that the origin struck is this many links back.
spec fn is_nearest(forecast: Forecast, at: Size, origin: Origin, back: Int) -> Bool {
  (any position in 0..forecast.legs.size {
    is_struck(forecast, at, origin, position) and is_links_apart(forecast, position, at, back)
  })
    and every position in 0..forecast.legs.size {
      every fewer in 0..back {
        not (is_struck(forecast, at, origin, position)
          and is_links_apart(forecast, position, at, fewer))
      }
    }
}

pub fn roots(forecast: Forecast, origins: Set<Origin>, at: Size) -> List<Root> {
  require at < forecast.legs.size
  claim result.size == origins.size
    and every origin in origins { result.any(root => root.origin == origin) }
  claim every root in result { root.is_far == is_never_visited(forecast, at, root.origin) }
  claim every root in result { is_nearest(forecast, at, root.origin, root.back) }

  steps = upstream(forecast, at)
  var found = List<Root>()
  for origin in origins {
    struck = steps.keys().filter(position => begins_at(forecast, position, origin))
    prove every position in 0..forecast.legs.size {
      struck.has(position) == is_struck(forecast, at, origin, position)
    }

    counts = struck.map(position => steps[position])
    back = counts.min() else panic("an untraced origin")
    prove every position in struck { back <= steps[position] }
    prove is_nearest(forecast, at, origin, back)
    flight = forecast.day.flights[at]
    is_far = not struck.any(position => {
      airports = possible_airports(origin, forecast.day.flights[position])
      airports.has(flight.from) or airports.has(flight.to)
    })

    prove is_far == is_never_visited(forecast, at, origin)
    found.push(Root { origin, back, is_far })
  }

  found
}

fn begins_at(forecast: Forecast, at: Size, origin: Origin) -> Bool {
  causes(forecast, at).any(link => own_origin(forecast, at, link) == origin)
}

// Where an origin may be, given a flight that it struck. A disruption doesn't say, and weather
// often holds flights that are bound for a city, so it may be at either end.
fn possible_airports(origin: Origin, struck: Flight) -> List<Airport> {
  match origin {
    :disruption(_) => [struck.from, struck.to]
    :tight(_, _) | :start(_, _) => [struck.from]
  }
}

// Where it struck, as in "5 flights back, in a city it never visits".
pub fn Root.place(self) -> Text {
  if @back == 0 { return "at its own gate" }
  "{@back.with_noun("flight")} back{if @is_far { ", in a city it never visits" } else { "" }}"
}

// How far a late flight's delay goes on.
pub fn spread(forecast: Forecast, at: Size) -> Text {
  legs = downstream(forecast, at).map(position => forecast.legs[position])
  if legs.is_empty() { return "The delay stops here." }
  passengers = legs.sum(leg => leg.flight.passengers).with_noun("passenger")
  "It goes on to delay {legs.size.with_noun("more flight")}, with {passengers}."
}
