// Swapping two aircraft. From the moment of the swap, each flies the rest of the other's day.
import ./day { Aircraft, Airport, Day, Flight }
import ./faults { is_coherent }
import ./forecast { Forecast, Leg }
import ./harms
import ./links { is_in_working_order, is_listed_before }
import ./rotas { has_no_jumps, has_no_new_misfit, has_same_flights, keeps_crews_in_order }

part proofs/swaps

pub type Refusal = same_aircraft | not_together | unsuited(aircraft: Aircraft, flight: Flight)

// Where an aircraft is standing at a moment, or none while it's in the air. It counts as standing
// in the minute that it lands, and in the minute that it leaves.
pub fn whereabouts(forecast: Forecast, aircraft: Aircraft, moment: Int) -> Airport? {
  spec flown =
    forecast.legs.filter(leg => leg.flight.aircraft == aircraft.tail and leg.departure < moment)
  claim (result is none) == flown.any(leg => moment < leg.arrival())
  claim if result is some(airport) { airport == (flown.last()?.flight.to else aircraft.base) }

  legs =
    forecast.legs.filter(leg => leg.flight.aircraft == aircraft.tail and leg.departure < moment)
  if legs.any(leg => moment < leg.arrival()) { return none }
  legs.last()?.flight.to else aircraft.base
}

// Whether `taker` has the seats and the range for every flight that `giver` has still to make.
spec fn can_take_over(forecast: Forecast, taker: Aircraft, giver: Aircraft, moment: Int) -> Bool {
  every leg in forecast.legs {
    if leg.flight.aircraft == giver.tail and leg.departure >= moment {
      leg.flight.passengers <= taker.seats and leg.flight.duration <= taker.range
    }
  }
}

// Flights are listed afterward in the order in which they were going to leave.
spec fn follows_departures(before: Forecast, after: Day) -> Bool {
  every first in before.legs {
    every second in before.legs {
      if first.departure < second.departure {
        is_listed_before(after, first.flight.number, second.flight.number)
      }
    }
  }
}

// Returns the day with the two aircraft swapped, in working order.
pub fn swap(forecast: Forecast, first: Aircraft, second: Aircraft, moment: Int) -> Day {
  proved require forecast.day.aircraft.has(first) and forecast.day.aircraft.has(second)

  // Aircraft can be swapped when, and only when, both are at the same airport and suit the flights.
  claim succeeds
    == (first.tail != second.tail
      and whereabouts(forecast, first, moment) is not none
      and whereabouts(forecast, first, moment) == whereabouts(forecast, second, moment)
      and can_take_over(forecast, first, second, moment)
      and can_take_over(forecast, second, first, moment))

  // No flight is lost or repeated, and nothing changes but which aircraft flies it.
  claim if succeeds {
    is_permutation(result.flights, forecast.legs.map(leg => reassigned(leg, first, second, moment)))
      and result == Day { ..forecast.day, flights: result.flights }
  }

  // The list's order decides who waits for whom, and a forecast can still be made from it.
  claim if succeeds { follows_departures(forecast, result) }
  claim if succeeds { is_coherent(result) and is_in_working_order(result) }

  // No crew's day is reordered, and no aircraft gets a flight that it can't reach or can't fly.
  claim if succeeds {
    has_same_flights(forecast.day, result) and keeps_crews_in_order(forecast.day, result)
  }

  claim if succeeds and has_no_jumps(forecast.day) { has_no_jumps(result) }
  claim if succeeds { has_no_new_misfit(forecast.day, result) }

  if first.tail == second.tail { fail Refusal.same_aircraft }
  airport = whereabouts(forecast, first, moment) else fail Refusal.not_together
  if whereabouts(forecast, second, moment) != airport { fail Refusal.not_together }
  check_suits(forecast, second, first, moment)
  check_suits(forecast, first, second, moment)

  // Both aircraft have landed by the moment, and all that they swap leaves after it. So the order
  // in which the flights now leave is still a working order, though the timetable's might not be.
  in_order = (copy forecast.legs).sorted_by(leg => leg.departure)
  flights = in_order.map(leg => reassigned(leg, first, second, moment))
  after = Day { ..copy forecast.day, flights }
  proof sorting_keeps_the_day_whole(forecast, in_order, after, first, second, moment)
  proof crews_keep_their_order(forecast, after)
  proof no_aircraft_jumps(forecast, in_order, after, first, second, moment)
  after
}

fn check_suits(forecast: Forecast, taker: Aircraft, giver: Aircraft, moment: Int) {
  claim succeeds == can_take_over(forecast, taker, giver, moment)

  for leg in forecast.legs {
    is_handed_over = leg.flight.aircraft == giver.tail and leg.departure >= moment
    if is_handed_over and not taker.suits(leg.flight) { fail Refusal.unsuited(taker, leg.flight) }
  }
}

fn reassigned(leg: Leg, first: Aircraft, second: Aircraft, moment: Int) -> Flight {
  spec is_swapped = leg.departure >= moment
    and (leg.flight.aircraft == first.tail or leg.flight.aircraft == second.tail)
  claim result == Flight { ..leg.flight, aircraft: result.aircraft }
  claim if not is_swapped { result.aircraft == leg.flight.aircraft }
  claim if is_swapped and leg.flight.aircraft == first.tail { result.aircraft == second.tail }
  claim if is_swapped and leg.flight.aircraft == second.tail { result.aircraft == first.tail }

  if leg.departure < moment { return leg.flight }
  if leg.flight.aircraft == first.tail { return Flight { ..leg.flight, aircraft: second.tail } }
  if leg.flight.aircraft == second.tail { return Flight { ..leg.flight, aircraft: first.tail } }
  leg.flight
}

// When the aircraft for the flight `at` reaches its airport, which is 0 if it starts the day there.
pub fn on_ground_from(forecast: Forecast, at: Size) -> Int {
  tail = forecast.legs[at].flight.aircraft
  forecast.legs[..at].last_where(leg => leg.flight.aircraft == tail)?.arrival() else 0
}

// The last moment at which `other` stands beside the aircraft that's waiting to fly the flight
// `at`.
pub fn meeting(forecast: Forecast, at: Size, other: Aircraft) -> Int? {
  leg = forecast.legs[at]
  since = on_ground_from(forecast, at)

  // Two aircraft stop being together when either of them leaves.
  forecast.legs
    .filter(it => it.flight.aircraft == other.tail or it.flight.number == leg.flight.number)
    .map(it => it.departure)
    .filter(moment => since <= moment <= leg.departure)
    .filter(moment => whereabouts(forecast, other, moment) == leg.flight.from)
    .max()
}

// Gives the flight `at` to another aircraft.
pub fn swap_for(forecast: Forecast, at: Size, other: Aircraft) -> Forecast {
  proved require forecast.day.aircraft.has(other)

  own = forecast.day.find_aircraft(forecast.legs[at].flight.aircraft)
    else panic("an unknown aircraft")
  moment = meeting(forecast, at, other) else fail Refusal.not_together
  Forecast.of(swap(forecast, own, other, moment))
}
