// The moves on a flight's trail that are worth forecasting. A large day has thousands that can't
// help it, and it would take seconds to forecast each.
import ./causes { causes, upstream }
import ./day { Name, Role }
import ./forecast { Forecast, Leg }
import ./hours { minutes_over }
import ./links { Link }
import ./scenario { Move, Scenario, Swap, toggle }

// A flight on the trail, by its position, with its causes.
data Stop { position: Size, holding: List<Link> }

// Every move on its trail that might get the flight `at` away sooner, or bring it within hours.
pub fn candidates(scenario: Scenario, forecast: Forecast, at: Size) -> List<Move> {
  positions = upstream(forecast, at).keys()
  trail = positions.sorted().map(position => Stop { position, holding: causes(forecast, position) })

  var found = Set<Move>()
  for position in positions {
    flight = forecast.legs[position].flight
    for role in Role.all {
      for worker in forecast.day.workers(role) {
        if swap_might_help(forecast, trail, role, [flight.worker(role), worker]) {
          found.add(Swap { role, flight: flight.number, worker }.as_move())
        }
      }
    }

    for move in releases(scenario, forecast, trail, causes(forecast, position)) { found.add(move) }
  }

  for move in releases(scenario, forecast, trail, links_behind(forecast, at)) { found.add(move) }
  found.keys()
}

// The releases that might help, of the holds among some links.
fn releases(scenario: Scenario, forecast: Forecast, trail: [Stop], links: [Link]) -> List<Move> {
  // A release can rule out a swap or bring one back, and then anything may change.
  has_swaps = scenario.moves.any(it => it is not :hold(_, _, _))
  links.filter_map(link => {
    :passengers(_, index) = link else return none
    if not has_swaps and not might_leave_sooner(forecast, trail, (_, it) => it == link) {
      return none
    }

    toggle(forecast.day.connections[index])
  })
}

fn swap_might_help(forecast: Forecast, trail: [Stop], role: Role, pair: [Name]) -> Bool {
  centered = forecast.legs[trail[trail.size - 1].position]
  if role is :crew
      and pair.has(centered.flight.crew)
      and minutes_over(forecast, centered) is not none {
    return true
  }

  might_leave_sooner(forecast, trail, (leg, link) => {
    is_of_role = if role is :crew { link is :crew(_) | :start(_) } else { link is :aircraft(_) }
    is_of_role and pair.has(leg.flight.worker(role))
  })
}

// Whether a trail's last flight might leave sooner after a move that changes some links. It can't
// unless each of its causes is changed, or comes from a flight that might. A disruption that holds
// an aircraft can be escaped in other ways, so it never rules a move out.
fn might_leave_sooner(
  forecast: Forecast,
  trail: [Stop],
  is_changed: fn(Leg, Link) -> Bool,
) -> Bool {
  var sooner = Set<Size>(), might = false
  for stop in trail {
    might = not stop.holding.is_empty()
      and stop.holding.all(
        link => is_changed(forecast.legs[stop.position], link)
          or (link.source() is some(from) and sooner.has(from))
          or is_grounding(forecast, link)
      )

    if might { sooner.add(stop.position) }
  }

  might
}

fn is_grounding(forecast: Forecast, link: Link) -> Bool {
  link is :disruption(index) and forecast.day.disruptions[index].grounding is not none
}

// Every link that a flight's delay may depend on. It needn't be a cause for that, since it can keep
// a flight until its aircraft is grounded, and the disruption is then the only cause.
fn links_behind(forecast: Forecast, at: Size) -> List<Link> {
  var reached = Set.of([at]), found = List<Link>()
  for position in reverse 0..at + 1 {
    if not reached.has(position) { continue }
    (leg, holding) = (forecast.legs[position], causes(forecast, position))
    is_grounded = holding.any(link => is_grounding(forecast, link))
    for wait in leg.waits {
      if not (holding.has(wait.link) or (is_grounded and wait.ready > leg.flight.scheduled)) {
        continue
      }

      if wait.link.source() is some(from) { reached.add(from) }
      found.push(wait.link)
    }
  }

  found
}
