// How far a change can reach, found without playing it: which links a delay depends on, and which
// releases could change what becomes of the other moves.
import ./causes { causes }
import ./crew_swaps
import ./day { Day }
import ./forecast { Forecast, Wait, first_free_minute }
import ./hours { minutes_over }
import ./links { Link }
import ./moves { Swap }
import ./scenario { Outcome, Scenario }
import ./swaps { with_swap }

pub fn is_grounding(forecast: Forecast, link: Link) -> Bool {
  link is :disruption(index) and forecast.day.disruptions[index].grounding is not none
}

// Every link that some flights' delays may depend on. It needn't be a cause for that, since it can
// keep a flight until its aircraft is grounded, and the disruption is then the only cause.
pub fn links_behind(forecast: Forecast, positions: [Size]) -> List<Link> {
  var reached = Set.of(positions), found = List<Link>()
  for position in reverse 0..forecast.legs.size {
    if not reached.has(position) { continue }
    (leg, holding) = (forecast.legs[position], causes(forecast, position))
    is_grounded = holding.any(link => is_grounding(forecast, link))
    for wait in leg.waits {
      if not (holding.has(wait.link) or (is_grounded and wait.ready > leg.flight.scheduled)) {
        continue
      }

      if wait.link.source() is some(from) { reached.add(from) }
      found.push(wait.link)
    }
  }

  found
}

// The connections, by position, whose release might bring back a move that's being tried, rule one
// out, or change what a swap trades. Anything may change then, even earlier in the day.
pub fn pivotal_holds(scenario: Scenario, now: Outcome) -> Set<Size> {
  swaps = scenario.moves.filter_map(it => it.as_swap())
  if swaps.is_empty() and now.lapsed.size == 0 { return Set() }

  // Each move is judged in the forecast that it was made in.
  held = Day { ..scenario.day, connections: now.forecast.day.connections }
  var forecast = Scenario { day: held }.play().forecast
  var found = List<Size>()
  for _, obstacle in now.lapsed {
    if obstacle is :deadlock(inbound, outbound) {
      found.append(holds_between(forecast, outbound, inbound))
    }
  }

  for swap in swaps {
    if forecast.day.position_of(swap.flight) is some(at) {
      found.append(holds_on_meeting(forecast, swap, at) + holds_on_hours(forecast, swap, at))
    }

    forecast = with_swap(forecast, swap) catch _ { continue }
  }

  Set.of(found)
}

// The holds that could be part of why the flight `last` has to wait for the flight `first`.
fn holds_between(forecast: Forecast, first: Int, last: Int) -> List<Size> {
  from = forecast.day.position_of(first) else panic("an unknown flight")
  to = forecast.day.position_of(last) else panic("an unknown flight")
  links = forecast.legs[from..to + 1].flat_map(leg => leg.waits.map(it => it.link))
  connections_of(links.filter(it => it.source() is some(source) and source >= from))
}

// The holds without which a swap's two workers would meet on another visit, or not at all, or would
// meet where they now don't.
fn holds_on_meeting(forecast: Forecast, swap: Swap, at: Size) -> List<Size> {
  now = visits(forecast, swap, at, forecast.legs.map(it => it.departure))
  leg = forecast.legs[at]
  deciding = positions(forecast).filter(it => {
    flight = forecast.day.flights[it]
    worker = flight.worker(swap.role)
    (worker == swap.worker and flight.scheduled <= leg.departure)
      or (worker == leg.flight.worker(swap.role) and it <= at)
  })

  connections_of(links_behind(forecast, deciding))
    .filter(it => visits(forecast, swap, at, departures_without(forecast, it)) != now)
}

// The holds that may keep a crew swap's flights out of hours.
fn holds_on_hours(forecast: Forecast, swap: Swap, at: Size) -> List<Size> {
  require at < forecast.legs.size

  if swap.role is :aircraft { return [] }
  other = forecast.day.find_crew(swap.worker) else return []
  after = crew_swaps.traded(forecast, at, other) else return []
  pair = [forecast.legs[at].flight.crew, other.name]
  over = positions(after).filter(
    it => pair.has(after.legs[it].flight.crew) and minutes_over(after, after.legs[it]) is not none
  )

  connections_of(links_behind(after, over))
}

// All that the times have to say about a swap: whether the other worker starts while the flight
// `at` is still there, how many flights it has left on before that one's worker comes, and how many
// it has landed from by the time that one leaves.
fn visits(forecast: Forecast, swap: Swap, at: Size, departures: [Int]) -> (Bool, Size, Size) {
  (day, own) = (forecast.day, forecast.legs[at].flight.worker(swap.role))
  since = match day.flights[..at].find_last_where(it => it.worker(swap.role) == own) {
    some(previous) => departures[previous] + day.flights[previous].duration
    none => day.start_of(swap.role, own)
  }

  theirs = positions(forecast).filter(it => day.flights[it].worker(swap.role) == swap.worker)
  (
    day.start_of(swap.role, swap.worker) <= departures[at],
    theirs.count(it => departures[it] < since),
    theirs.count(it => departures[it] + day.flights[it].duration <= departures[at]),
  )
}

// When each flight would leave without one hold. No flight gets later, so none has a new link, and
// this is many times quicker than a new forecast.
fn departures_without(forecast: Forecast, connection: Size) -> List<Int> {
  var departures = List<Int>()
  for leg in forecast.legs {
    waits = leg.waits.filter_map(wait => {
      if wait.link is :passengers(_, index) and index == connection { return none }
      from = wait.link.source() else return wait
      Wait { ..wait, ready: wait.ready - (forecast.legs[from].departure - departures[from]) }
    })

    departures.push(first_free_minute(forecast.day, waits, leg.flight.scheduled))
  }

  departures
}

fn positions(forecast: Forecast) -> List<Size> {
  List.filled_by(forecast.legs.size, it => Size(it))
}

fn connections_of(links: [Link]) -> List<Size> {
  links.filter_map(link => if link is :passengers(_, index) { index } else { none })
}
