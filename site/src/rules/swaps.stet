// Making a swap of either role. Each role's own conditions are in aircraft_swaps.stet and
// crew_swaps.stet, and the trade that both make is in trades.stet.
import ./aircraft_swaps
import ./crew_swaps
import ./day { Role }
import ./forecast { Forecast }
import ./moves { Obstacle, Swap }
import ./rotas { does_no_harm, keeps_rotas }
import ./trades { is_trade_for }

pub fn with_swap(forecast: Forecast, swap: Swap) -> Forecast {
  claim never panics
  claim succeeds == can_swap(forecast, swap)
  claim if succeeds {
    is_swap(forecast, swap, result) and does_no_harm(forecast.day, result.day)
  }

  claim every role: Role {
    if succeeds and role != swap.role { keeps_rotas(forecast.day, result.day, role) }
  }

  at = forecast.day.position_of(swap.flight) else fail Obstacle.gone
  match swap.role {
    :aircraft => {
      other = forecast.day.find_aircraft(swap.worker) else fail Obstacle.gone
      aircraft_swaps.swap_for(forecast, at, other) catch refusal { fail Obstacle.refused(refusal) }
    }
    :crew => {
      other = forecast.day.find_crew(swap.worker) else fail Obstacle.gone
      crew_swaps.swap_for(forecast, at, other) catch refusal { fail Obstacle.refused(refusal) }
    }
  }
}

pub spec fn can_swap(forecast: Forecast, swap: Swap) -> Bool {
  at = forecast.day.position_of(swap.flight) else return false
  match swap.role {
    :aircraft => any other in forecast.day.aircraft {
      other.tail == swap.worker and aircraft_swaps.can_swap_for(forecast, at, other)
    }
    :crew => any other in forecast.day.crews {
      other.name == swap.worker and crew_swaps.can_swap_for(forecast, at, other)
    }
  }
}

pub spec fn is_swap(before: Forecast, swap: Swap, after: Forecast) -> Bool {
  before.day.position_of(swap.flight) is some(at)
    and is_trade_for(before, swap.role, at, swap.worker, after.day)
    and after.day.flight(swap.flight) is some(flight)
    and flight.worker(swap.role) == swap.worker
    and (swap.role is :aircraft or crew_swaps.can_be_worked(before.day, after))
}
