// Swapping two aircraft. From the moment of the swap, each flies the rest of the other's day.
import ./day { Aircraft, Day, Flight }
import ./faults { is_coherent }
import ./forecast { Forecast }
import ./links { is_in_working_order }
import ./rotas { does_no_harm, keeps_rotas }
import ./trades {
  Refusal, Trade, are_together, is_meeting, is_trade, is_trade_for, meeting, whereabouts,
}

// Whether `taker` has the seats and the range for every flight that `giver` has still to make.
spec fn can_take_over(forecast: Forecast, taker: Aircraft, giver: Aircraft, moment: Int) -> Bool {
  every leg in forecast.legs {
    if leg.flight.aircraft == giver.tail and leg.departure >= moment {
      leg.flight.passengers <= taker.seats and leg.flight.duration <= taker.range
    }
  }
}

// Returns the day with the two aircraft swapped, in working order.
pub fn swap(forecast: Forecast, first: Aircraft, second: Aircraft, moment: Int) -> Day {
  proved require forecast.day.aircraft.has(first) and forecast.day.aircraft.has(second)

  // Aircraft can be swapped when, and only when, both are at the same airport and suit the flights.
  claim succeeds
    == (are_together(forecast, :aircraft, first.tail, second.tail, moment)
      and can_take_over(forecast, first, second, moment)
      and can_take_over(forecast, second, first, moment))

  spec trade = Trade { role: :aircraft, first: first.tail, second: second.tail, moment }
  claim if succeeds { is_trade(forecast, trade, result) }
  claim if succeeds {
    does_no_harm(forecast.day, result) and keeps_rotas(forecast.day, result, :crew)
  }

  // A forecast can still be made.
  claim if succeeds { is_coherent(result) and is_in_working_order(result) }

  if first.tail == second.tail { fail Refusal.same_worker(:aircraft) }
  airport =
    whereabouts(forecast, :aircraft, first.tail, moment) else fail Refusal.not_together(:aircraft)
  if whereabouts(forecast, :aircraft, second.tail, moment) != airport {
    fail Refusal.not_together(:aircraft)
  }

  check_suits(forecast, second, first, moment)
  check_suits(forecast, first, second, moment)
  Trade { role: :aircraft, first: first.tail, second: second.tail, moment }.make(forecast)
}

fn check_suits(forecast: Forecast, taker: Aircraft, giver: Aircraft, moment: Int) {
  claim succeeds == can_take_over(forecast, taker, giver, moment)

  for leg in forecast.legs {
    is_handed_over = leg.flight.aircraft == giver.tail and leg.departure >= moment
    if is_handed_over and not taker.suits(leg.flight) { fail Refusal.unsuited(taker, leg.flight) }
  }
}

// Whether there's any moment at which the flight's `own` aircraft and a different one both stand at
// the airport that it leaves from, and each suits all that the other has still to fly.
pub spec fn can_swap_for(forecast: Forecast, at: Size, other: Aircraft) -> Bool {
  require at < forecast.legs.size

  flight = forecast.legs[at].flight
  any own in forecast.day.aircraft {
    own.tail == flight.aircraft and own.tail != other.tail and any moment: Int {
      is_meeting(forecast, :aircraft, at, other.tail, moment)
        and whereabouts(forecast, :aircraft, own.tail, moment) == flight.from
        and can_take_over(forecast, own, other, moment)
        and can_take_over(forecast, other, own, moment)
    }
  }
}

// Gives the flight `at` to another aircraft.
pub fn swap_for(forecast: Forecast, at: Size, other: Aircraft) -> Forecast {
  require at < forecast.legs.size
  proved require forecast.day.aircraft.has(other)
  claim never panics
  claim succeeds == can_swap_for(forecast, at, other)
  claim if succeeds {
    is_trade_for(forecast, :aircraft, at, other.tail, result.day)
  }

  claim if succeeds {
    result.day.flights.has(Flight { ..forecast.legs[at].flight, aircraft: other.tail })
  }

  claim if succeeds {
    does_no_harm(forecast.day, result.day) and keeps_rotas(forecast.day, result.day, :crew)
  }

  own = forecast.day.find_aircraft(forecast.legs[at].flight.aircraft)
    else panic("an unknown aircraft")
  moment = meeting(forecast, :aircraft, at, other.tail) else fail Refusal.not_together(:aircraft)
  proof trades.waits_in_one_place(forecast, :aircraft, at, moment)
  Forecast.of(swap(forecast, own, other, moment))
}
