// How far each original cause spreads across the day.
import ./causes { Origin }
import ./effects { Effect }
import ./forecast { Forecast, Leg }
import ./scenario { Outcome, Scenario }

// `legs` are the flights that trace back to the origin. One with tied origins is in each of theirs.
pub data Spread { origin: Origin, legs: List<Leg> }

spec fn is_a_disruption(forecast: Forecast, origin: Origin) -> Bool {
  origin is :disruption(index) and index < forecast.day.disruptions.size
}

// The legs that have this among their `origins`, in working order.
spec fn traced_to(forecast: Forecast, origins: [Set<Origin>], origin: Origin) -> [Leg] {
  require origins.size <= forecast.legs.size

  if origins.is_empty() { return [] }
  last = origins.size - 1
  traced_to(forecast, origins[..last], origin)
    + if origins[last].has(origin) { [forecast.legs[last]] } else { [] }
}

// Every disruption has one, even if it delays nothing, and so does each tight link or crew's
// start that causes delay.
pub fn of_each_origin(forecast: Forecast, origins: [Set<Origin>]) -> List<Spread> {
  require origins.size == forecast.legs.size
  claim result.all_distinct(it => it.origin)
  claim every origin: Origin {
    result.any(it => it.origin == origin)
      == (is_a_disruption(forecast, origin) or origins.any(found => found.has(origin)))
  }

  claim every it in result { it.legs == traced_to(forecast, origins, it.origin) }

  var reached = Map<Origin, List<Leg>>()
  for index in 0..forecast.day.disruptions.size { reached[:disruption(index)] = [] }
  for at, found in origins {
    invariant every origin: Origin {
      reached.has(origin)
        == (is_a_disruption(forecast, origin) or origins[..at].any(it => it.has(origin)))
    }

    invariant every origin: Origin {
      (reached.get(origin) else []) == traced_to(forecast, origins[..at], origin)
    }

    spec before = reached
    for origin in found {
      invariant every each: Origin {
        if found.has(each) and not _rest.has(each) {
          reached.get(each) == (before.get(each) else []) + [forecast.legs[at]]
        } else {
          reached.get(each) == before.get(each)
        }
      }

      reached.get_or_insert(origin, []).push(forecast.legs[at])
    }
  }

  reached.map((origin, legs) => Spread { origin, legs })
}

// The number of airports that a late flight leaves from.
pub fn Spread.airports(self) -> Size { Set.of(@legs.map(leg => leg.flight.from)).size }

// What would change if a disruption went. That may save less than its flights' delays add up to, as
// some may be late for another reason too, and a swap may only be possible while it holds them.
pub fn cost(scenario: Scenario, now: Outcome, disruption: Size) -> Effect {
  var without = copy scenario
  without.day.disruptions.remove(disruption)
  effects.of_move(now, without.play())
}
