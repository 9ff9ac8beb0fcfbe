// The moves on a flight's trail that are worth forecasting. A large day has thousands that can't
// help it, and it would take seconds to forecast each.
import ./causes { causes, downstream, upstream }
import ./day { Name, Role }
import ./dependencies { is_grounding, links_behind }
import ./forecast { Forecast, Leg }
import ./holds { toggle }
import ./hours { minutes_over }
import ./links { Link }
import ./moves { Move, Swap }
import ./pivotal { pivotal_holds }
import ./scenario { Outcome, Scenario }
import ./trades { on_ground_from }

// A flight on the trail, by its position, with its causes.
data Stop { position: Size, holding: List<Link> }

// Every move on its trail that might get the flight `at` away sooner, or bring it within hours.
pub fn candidates(scenario: Scenario, now: Outcome, at: Size) -> List<Move> {
  forecast = now.forecast
  positions = upstream(forecast, at).keys()
  trail = positions.sorted().map(position => Stop { position, holding: causes(forecast, position) })
  behind = links_behind(forecast, [at])
  pivotal = pivotal_holds(scenario, now)

  var found = Set<Move>()
  for position in positions {
    for role in Role.all {
      for move in swaps(forecast, trail, role, position, forecast.day.workers(role)) {
        found.add(move)
      }
    }

    for move in releases(forecast, trail, pivotal, causes(forecast, position)) { found.add(move) }
  }

  for move in releases(forecast, trail, pivotal, behind) { found.add(move) }

  // A move further on can only help if it reaches back. A swap has to hand over a flight that the
  // delay depends on, and a release has to change what becomes of another move.
  earlier = Set.of([at] + behind.filter_map(it => it.source())).keys().map(it => forecast.legs[it])
  for position in downstream(forecast, at) {
    for role in Role.all {
      since = on_ground_from(forecast, role, position)
      givers = earlier.filter(it => it.departure >= since).map(it => Name(it.flight.worker(role)))
      for move in swaps(forecast, trail, role, position, givers) { found.add(move) }
    }

    for link in causes(forecast, position) {
      if link is :passengers(_, index) and pivotal.has(index) {
        found.add(toggle(forecast.day.connections[index]))
      }
    }
  }

  found.keys()
}

// The swaps that might help, of some workers onto the flight at `position`.
fn swaps(
  forecast: Forecast,
  trail: [Stop],
  role: Role,
  position: Size,
  workers: [Name],
) -> List<Move> {
  flight = forecast.legs[position].flight
  workers
    .filter(worker => swap_might_help(forecast, trail, role, [flight.worker(role), worker]))
    .map(worker => Swap { role, flight: flight.number, worker }.as_move())
}

// The releases that might help, of the holds among some links.
fn releases(forecast: Forecast, trail: [Stop], pivotal: Set<Size>, links: [Link]) -> List<Move> {
  links.filter_map(link => {
    :passengers(_, index) = link else return none
    if not pivotal.has(index) and not might_leave_sooner(forecast, trail, (_, it) => it == link) {
      return none
    }

    toggle(forecast.day.connections[index])
  })
}

fn swap_might_help(forecast: Forecast, trail: [Stop], role: Role, pair: [Name]) -> Bool {
  centered = forecast.legs[trail[trail.size - 1].position]
  if role is :crew
      and pair.has(centered.flight.crew)
      and minutes_over(forecast, centered) is not none {
    return true
  }

  might_leave_sooner(forecast, trail, (leg, link) => {
    is_of_role = if role is :crew { link is :crew(_) | :start(_) } else { link is :aircraft(_) }
    is_of_role and pair.has(leg.flight.worker(role))
  })
}

// Whether a trail's last flight might leave sooner after a move that changes some links. It can't
// unless each of its causes is changed, or comes from a flight that might. A disruption that holds
// an aircraft can be escaped in other ways, so it never rules a move out.
fn might_leave_sooner(
  forecast: Forecast,
  trail: [Stop],
  is_changed: fn(Leg, Link) -> Bool,
) -> Bool {
  var sooner = Set<Size>(), might = false
  for stop in trail {
    might = not stop.holding.is_empty()
      and stop.holding.all(
        link => is_changed(forecast.legs[stop.position], link)
          or (link.source() is some(from) and sooner.has(from))
          or is_grounding(forecast, link)
      )

    if might { sooner.add(stop.position) }
  }

  might
}
