// The moves on a flight's trail that are worth forecasting. A large day has thousands that can't
// help it, and it would take seconds to forecast each. That the others are safe to skip is only
// tested, so the reason is given wherever one is skipped.
import ./causes { causes, downstream, upstream }
import ./day { Name, Role }
import ./dependencies { holds_among, is_grounding, links_behind }
import ./forecast { Forecast, Leg }
import ./holds { toggle }
import ./hours { minutes_over }
import ./links { Link }
import ./moves { Move, Swap }
import ./pivotal { pivotal_holds }
import ./scenario { Outcome, Scenario }
import ./trades { on_ground_from }

// A flight, by its position, with its causes. A *lead-up* has one for each flight upstream of the
// centered one, in working order, and so ends with that flight.
data Stop { position: Size, holding: List<Link> }

// Every move on its trail that might get the flight `at` away sooner, or bring it within hours.
// Suggestions that rank the same stay in this order.
pub fn candidates(scenario: Scenario, now: Outcome, at: Size) -> List<Move> {
  forecast = now.forecast
  positions = upstream(forecast, at).keys()
  lead_up =
    positions.sorted().map(position => Stop { position, holding: causes(forecast, position) })
  behind = links_behind(forecast, [at])
  pivotal = pivotal_holds(scenario, now)

  // Up to the flight, any worker may be swapped in, and any cause may be released.
  var found = List<Move>()
  for position in positions {
    for role in Role.all {
      found.append(swaps(forecast, lead_up, role, position, forecast.day.workers(role)))
    }

    holding = causes(forecast, position)
    found.append(
      releases(forecast, holding, it => release_might_help(forecast, lead_up, pivotal, it))
    )
  }

  // A hold can also keep a flight until its aircraft is grounded. It's no cause then, so the loop
  // above misses it, but without it the flight may get away before the grounding starts.
  found.append(releases(forecast, behind, it => release_might_help(forecast, lead_up, pivotal, it)))

  // Further on, the flights come later in the working order, so the delay depends on none of their
  // links. A swap there can only help by what it trades in return, and a release only if it's
  // pivotal.
  depended_on = Set.of([at] + behind.filter_map(it => it.source())).keys()
  for position in downstream(forecast, at) {
    for role in Role.all {
      workers = givers(forecast, depended_on, role, position)
      found.append(swaps(forecast, lead_up, role, position, workers))
    }

    found.append(releases(forecast, causes(forecast, position), it => pivotal.has(it)))
  }

  Set.of(found).keys()
}

// The workers that might give up one of some flights, if they took the flight at `position`. A
// trade is made once that flight's own worker has landed, and flights that have left by then aren't
// in it.
fn givers(forecast: Forecast, flights: [Size], role: Role, position: Size) -> List<Name> {
  since = on_ground_from(forecast, role, position)
  flights
    .filter(it => forecast.legs[it].departure >= since)
    .map(it => Name(forecast.legs[it].flight.worker(role)))
}

// The swaps that might help, of some workers onto the flight at `position`.
fn swaps(
  forecast: Forecast,
  lead_up: [Stop],
  role: Role,
  position: Size,
  workers: [Name],
) -> List<Move> {
  flight = forecast.legs[position].flight
  workers
    .filter(worker => swap_might_help(forecast, lead_up, role, [flight.worker(role), worker]))
    .map(worker => Swap { role, flight: flight.number, worker }.as_move())
}

// The releases that might help, of the holds among some links.
fn releases(forecast: Forecast, links: [Link], might_help: fn(Size) -> Bool) -> List<Move> {
  holds_among(links).filter(might_help).map(it => toggle(forecast.day.connections[it]))
}

// A swap goes last, so it changes no other move. It only changes who works the pair's flights, and
// so only those flights' links of that role.
fn swap_might_help(forecast: Forecast, lead_up: [Stop], role: Role, pair: [Name]) -> Bool {
  // The one way to come within hours without leaving sooner is to get another crew.
  centered = forecast.legs[lead_up[lead_up.size - 1].position]
  if role is :crew
      and pair.has(centered.flight.crew)
      and minutes_over(forecast, centered) is not none {
    return true
  }

  might_leave_sooner(forecast, lead_up, (leg, link) => {
    is_of_role = if role is :crew { link is :crew(_) | :start(_) } else { link is :aircraft(_) }
    is_of_role and pair.has(leg.flight.worker(role))
  })
}

// A release only takes away its own link, unless it's pivotal. Then it may change anything.
fn release_might_help(forecast: Forecast, lead_up: [Stop], pivotal: Set<Size>, hold: Size) -> Bool {
  pivotal.has(hold)
    or might_leave_sooner(forecast, lead_up, (_, link) => link is :passengers(_, it) and it == hold)
}

// Whether the centered flight might leave sooner after a move that changes some links. Any one
// cause is enough to keep a flight until it now leaves. So it can't unless each of its causes is
// changed, or comes from a flight that might. A grounding never rules a move out, since a flight
// can escape it on another aircraft, or by being ready before it starts.
fn might_leave_sooner(
  forecast: Forecast,
  lead_up: [Stop],
  is_changed: fn(Leg, Link) -> Bool,
) -> Bool {
  var sooner = Set<Size>(), might = false
  for stop in lead_up {
    might = not stop.holding.is_empty()
      and stop.holding.all(
        link => is_changed(forecast.legs[stop.position], link)
          or (link.source() is some(from) and sooner.has(from))
          or is_grounding(forecast, link)
      )

    if might { sooner.add(stop.position) }
  }

  might
}
