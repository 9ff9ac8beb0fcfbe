// A hold is *pivotal* if releasing it might change what becomes of another move that's being tried.
// They're found here without playing each release, and it does no harm to find too many.
//
// A release only takes one wait away, so there are just three ways for it to matter to another
// move. It can end a deadlock, change when a swap's two workers meet, or bring the flights of a
// crew swap within hours. Seats and range don't depend on the times, and nor do jumps.
import ./crew_swaps
import ./day { Day }
import ./dependencies { holds_among, links_behind }
import ./forecast { Forecast, Wait, first_free_minute }
import ./hours { minutes_over }
import ./moves { Swap }
import ./scenario { Outcome, Scenario }
import ./swaps { with_swap }

// The connections, by position, whose release might bring back a move that's being tried, rule one
// out, or change what a swap trades. Anything may change then, even earlier in the day.
pub fn pivotal_holds(scenario: Scenario, now: Outcome) -> Set<Size> {
  swaps = scenario.moves.filter_map(it => it.as_swap())
  if swaps.is_empty() and now.lapsed.size == 0 { return Set() }

  // Each move is judged in the forecast that it was made in.
  held = Day { ..scenario.day, connections: now.forecast.day.connections }
  var forecast = Scenario { day: held }.play().forecast
  var found = List<Size>()
  for _, obstacle in now.lapsed {
    if obstacle is :deadlock(inbound, outbound) {
      found.append(holds_between(forecast, outbound, inbound))
    }
  }

  for swap in swaps {
    if forecast.day.position_of(swap.flight) is some(at) {
      found.append(holds_on_meeting(forecast, swap, at) + holds_on_hours(forecast, swap, at))
    }

    forecast = with_swap(forecast, swap) catch _ { continue }
  }

  Set.of(found)
}

// The holds that could be part of why the flight `last` has to wait for the flight `first`. Any
// such chain of links lies between the two in the working order.
fn holds_between(forecast: Forecast, first: Int, last: Int) -> List<Size> {
  from = forecast.day.position_of(first) else panic("an unknown flight")
  to = forecast.day.position_of(last) else panic("an unknown flight")
  links = forecast.legs[from..to + 1].flat_map(leg => leg.waits.map(it => it.link))
  holds_among(links.filter(it => it.source() is some(source) and source >= from))
}

// The holds without which a swap's two workers would meet on another visit, or not at all, or would
// meet where they now don't.
fn holds_on_meeting(forecast: Forecast, swap: Swap, at: Size) -> List<Size> {
  now = overlap(forecast, swap, at, forecast.legs.map(it => it.departure))
  leg = forecast.legs[at]

  // A release makes nothing later, and nothing leaves early. So a flight of the other worker's
  // can't matter if it's due out after this one now leaves.
  deciding = positions(forecast).filter(it => {
    flight = forecast.day.flights[it]
    worker = flight.worker(swap.role)
    (worker == swap.worker and flight.scheduled <= leg.departure)
      or (worker == leg.flight.worker(swap.role) and it <= at)
  })

  holds_among(links_behind(forecast, deciding))
    .filter(it => overlap(forecast, swap, at, departures_without(forecast, it)) != now)
}

// The holds that may keep a crew swap's flights out of hours. A release can't put any out of them.
fn holds_on_hours(forecast: Forecast, swap: Swap, at: Size) -> List<Size> {
  require at < forecast.legs.size

  if swap.role is :aircraft { return [] }
  other = forecast.day.find_crew(swap.worker) else return []
  after = crew_swaps.traded(forecast, at, other) else return []
  pair = [forecast.legs[at].flight.crew, other.name]
  over = positions(after).filter(
    it => pair.has(after.legs[it].flight.crew) and minutes_over(after, after.legs[it]) is not none
  )

  holds_among(links_behind(after, over))
}

// All that the times have to say about a swap. While these stay the same, so does whether the two
// workers meet, and which flights they trade.
data Overlap {
  // Whether the other worker has started by the time that the flight leaves.
  has_started: Bool,
  // How many flights it has left on before the flight's own worker is there.
  flights_begun: Size,
  // How many it has landed from by the time that the flight leaves.
  flights_landed: Size,
}

fn overlap(forecast: Forecast, swap: Swap, at: Size, departures: [Int]) -> Overlap {
  (day, own) = (forecast.day, forecast.legs[at].flight.worker(swap.role))
  since = match day.flights[..at].find_last_where(it => it.worker(swap.role) == own) {
    some(previous) => departures[previous] + day.flights[previous].duration
    none => day.start_of(swap.role, own)
  }

  theirs = positions(forecast).filter(it => day.flights[it].worker(swap.role) == swap.worker)
  Overlap {
    has_started: day.start_of(swap.role, swap.worker) <= departures[at],
    flights_begun: theirs.count(it => departures[it] < since),
    flights_landed: theirs.count(it => departures[it] + day.flights[it].duration <= departures[at]),
  }
}

// When each flight would leave without one hold. No flight gets later, so none has a new link, and
// this is many times quicker than a new forecast.
fn departures_without(forecast: Forecast, connection: Size) -> List<Int> {
  var departures = List<Int>()
  for leg in forecast.legs {
    waits = leg.waits.filter_map(wait => {
      if wait.link is :passengers(_, index) and index == connection { return none }
      from = wait.link.source() else return wait
      Wait { ..wait, ready: wait.ready - (forecast.legs[from].departure - departures[from]) }
    })

    departures.push(first_free_minute(forecast.day, waits, leg.flight.scheduled))
  }

  departures
}

fn positions(forecast: Forecast) -> List<Size> {
  List.filled_by(forecast.legs.size, it => Size(it))
}
