// Swapping two aircraft. From the moment of the swap, each flies the rest of the other's day.
import ./day { Aircraft, Airport, Day, Flight }
import ./faults { is_coherent }
import ./forecast { Forecast, Leg }
import ./harms
import ./links { is_in_working_order, is_listed_before }
import ./rotas { does_no_harm, has_no_jumps, has_same_flights, keeps_crews_in_order }

part proofs/swaps

pub type Refusal = same_aircraft | not_together | unsuited(aircraft: Aircraft, flight: Flight)

// Where an aircraft is standing at a moment, or none while it's in the air. It counts as standing
// in the minute that it lands, and in the minute that it leaves.
pub fn whereabouts(forecast: Forecast, aircraft: Aircraft, moment: Int) -> Airport? {
  spec flown =
    forecast.legs.filter(leg => leg.flight.aircraft == aircraft.tail and leg.departure < moment)
  claim (result is none) == flown.any(leg => moment < leg.arrival())
  claim if result is some(airport) { airport == (flown.last()?.flight.to else aircraft.base) }

  legs =
    forecast.legs.filter(leg => leg.flight.aircraft == aircraft.tail and leg.departure < moment)
  if legs.any(leg => moment < leg.arrival()) { return none }
  legs.last()?.flight.to else aircraft.base
}

// Whether `taker` has the seats and the range for every flight that `giver` has still to make.
spec fn can_take_over(forecast: Forecast, taker: Aircraft, giver: Aircraft, moment: Int) -> Bool {
  every leg in forecast.legs {
    if leg.flight.aircraft == giver.tail and leg.departure >= moment {
      leg.flight.passengers <= taker.seats and leg.flight.duration <= taker.range
    }
  }
}

// No flight is lost or repeated, and nothing changes but which aircraft flies it.
spec fn is_trade(
  before: Forecast,
  first: Aircraft,
  second: Aircraft,
  moment: Int,
  after: Day,
) -> Bool {
  is_permutation(after.flights, before.legs.map(leg => reassigned(leg, first, second, moment)))
    and after == Day { ..before.day, flights: after.flights }
    and follows_departures(before, after)
}

// The list's order decides who waits for whom. It's the order in which the flights were to leave.
spec fn follows_departures(before: Forecast, after: Day) -> Bool {
  every first in before.legs {
    every second in before.legs {
      if first.departure < second.departure {
        is_listed_before(after, first.flight.number, second.flight.number)
      }
    }
  }
}

// Returns the day with the two aircraft swapped, in working order.
pub fn swap(forecast: Forecast, first: Aircraft, second: Aircraft, moment: Int) -> Day {
  proved require forecast.day.aircraft.has(first) and forecast.day.aircraft.has(second)

  // Aircraft can be swapped when, and only when, both are at the same airport and suit the flights.
  claim succeeds
    == (first.tail != second.tail
      and whereabouts(forecast, first, moment) is not none
      and whereabouts(forecast, first, moment) == whereabouts(forecast, second, moment)
      and can_take_over(forecast, first, second, moment)
      and can_take_over(forecast, second, first, moment))

  claim if succeeds { is_trade(forecast, first, second, moment, result) }
  claim if succeeds { does_no_harm(forecast.day, result) }

  // A forecast can still be made.
  claim if succeeds { is_coherent(result) and is_in_working_order(result) }

  if first.tail == second.tail { fail Refusal.same_aircraft }
  airport = whereabouts(forecast, first, moment) else fail Refusal.not_together
  if whereabouts(forecast, second, moment) != airport { fail Refusal.not_together }
  check_suits(forecast, second, first, moment)
  check_suits(forecast, first, second, moment)

  // Both aircraft have landed by the moment, and all that they swap leaves after it. So the order
  // in which the flights now leave is still a working order, though the timetable's might not be.
  in_order = (copy forecast.legs).sorted_by(leg => leg.departure)
  flights = in_order.map(leg => reassigned(leg, first, second, moment))
  after = Day { ..copy forecast.day, flights }
  proof sorting_keeps_the_day_whole(forecast, in_order, after, first, second, moment)
  proof crews_keep_their_order(forecast, after)
  proof no_aircraft_jumps(forecast, in_order, after, first, second, moment)
  after
}

fn check_suits(forecast: Forecast, taker: Aircraft, giver: Aircraft, moment: Int) {
  claim succeeds == can_take_over(forecast, taker, giver, moment)

  for leg in forecast.legs {
    is_handed_over = leg.flight.aircraft == giver.tail and leg.departure >= moment
    if is_handed_over and not taker.suits(leg.flight) { fail Refusal.unsuited(taker, leg.flight) }
  }
}

fn reassigned(leg: Leg, first: Aircraft, second: Aircraft, moment: Int) -> Flight {
  spec is_swapped = leg.departure >= moment
    and (leg.flight.aircraft == first.tail or leg.flight.aircraft == second.tail)
  claim result == Flight { ..leg.flight, aircraft: result.aircraft }
  claim if not is_swapped { result.aircraft == leg.flight.aircraft }
  claim if is_swapped and leg.flight.aircraft == first.tail { result.aircraft == second.tail }
  claim if is_swapped and leg.flight.aircraft == second.tail { result.aircraft == first.tail }

  if leg.departure < moment { return leg.flight }
  if leg.flight.aircraft == first.tail { return Flight { ..leg.flight, aircraft: second.tail } }
  if leg.flight.aircraft == second.tail { return Flight { ..leg.flight, aircraft: first.tail } }
  leg.flight
}

// Whether the aircraft for the flight `at` has landed from all its earlier flights, and has yet to
// leave on this one.
spec fn is_awaiting(forecast: Forecast, at: Size, moment: Int) -> Bool {
  require at < forecast.legs.size

  0 <= moment <= forecast.legs[at].departure and every leg in forecast.legs[..at] {
    if leg.flight.aircraft == forecast.legs[at].flight.aircraft {
      leg.departure + leg.flight.duration <= moment
    }
  }
}

// Whether `other` stands at that flight's airport at such a moment.
spec fn is_meeting(forecast: Forecast, at: Size, other: Aircraft, moment: Int) -> Bool {
  require at < forecast.legs.size

  is_awaiting(forecast, at, moment)
    and whereabouts(forecast, other, moment) == forecast.legs[at].flight.from
}

spec fn is_last_meeting(forecast: Forecast, at: Size, other: Aircraft, moment: Int) -> Bool {
  require at < forecast.legs.size

  is_meeting(forecast, at, other, moment) and every later: Int {
    if later > moment { not is_meeting(forecast, at, other, later) }
  }
}

// When the aircraft for the flight `at` reaches its airport, which is 0 if it starts the day there.
pub fn on_ground_from(forecast: Forecast, at: Size) -> Int {
  require at < forecast.legs.size
  claim every moment: Int {
    is_awaiting(forecast, at, moment) == (result <= moment <= forecast.legs[at].departure)
  }

  proof aircraft_fly_in_turn(forecast)
  tail = forecast.legs[at].flight.aircraft
  forecast.legs[..at].last_where(leg => leg.flight.aircraft == tail)?.arrival() else 0
}

// The last moment at which `other` stands beside the aircraft that's waiting to fly the flight
// `at`.
pub fn meeting(forecast: Forecast, at: Size, other: Aircraft) -> Int? {
  require at < forecast.legs.size
  claim match result {
    some(moment) => is_last_meeting(forecast, at, other, moment)
    none => every moment: Int { not is_meeting(forecast, at, other, moment) }
  }

  leg = forecast.legs[at]
  since = on_ground_from(forecast, at)

  // Two aircraft stop being together when either of them leaves.
  prove every moment: Int {
    if is_meeting(forecast, at, other, moment) {
      any it in forecast.legs { ends_meeting(forecast, at, other, moment, it) }
    }
  } by {
    meeting_lasts_until_one_leaves(forecast, at, other, moment)
  }

  departures = forecast.legs
    .filter(it => it.flight.aircraft == other.tail or it.flight.number == leg.flight.number)
    .map(it => it.departure)
  moments = departures.filter(
    it => since <= it <= leg.departure and whereabouts(forecast, other, it) == leg.flight.from
  )

  prove every moment in moments { is_meeting(forecast, at, other, moment) }
  prove every it in forecast.legs {
    if ends_meeting(forecast, at, other, 0, it) {
      departures.has(it.departure) and moments.has(it.departure)
    }
  }

  moments.max()
}

// Whether there's any moment at which the flight's `own` aircraft and a different one both stand at
// the airport that it leaves from, and each suits all that the other has still to fly.
pub spec fn can_swap_for(forecast: Forecast, at: Size, other: Aircraft) -> Bool {
  require at < forecast.legs.size

  flight = forecast.legs[at].flight
  any own in forecast.day.aircraft {
    own.tail == flight.aircraft and own.tail != other.tail and any moment: Int {
      is_meeting(forecast, at, other, moment)
        and whereabouts(forecast, own, moment) == flight.from
        and can_take_over(forecast, own, other, moment)
        and can_take_over(forecast, other, own, moment)
    }
  }
}

// Whether `after` is the day in which those two trade at the last moment that they're together.
pub spec fn is_swap_for(forecast: Forecast, at: Size, other: Aircraft, after: Day) -> Bool {
  require at < forecast.legs.size

  any own in forecast.day.aircraft {
    own.tail == forecast.legs[at].flight.aircraft and any moment: Int {
      is_last_meeting(forecast, at, other, moment) and is_trade(forecast, own, other, moment, after)
    }
  }
}

// Gives the flight `at` to another aircraft.
pub fn swap_for(forecast: Forecast, at: Size, other: Aircraft) -> Forecast {
  require at < forecast.legs.size
  proved require forecast.day.aircraft.has(other)
  claim never panics
  claim succeeds == can_swap_for(forecast, at, other)
  claim if succeeds { is_swap_for(forecast, at, other, result.day) }
  claim if succeeds {
    result.day.flights.has(Flight { ..forecast.legs[at].flight, aircraft: other.tail })
  }

  claim if succeeds { does_no_harm(forecast.day, result.day) }

  own = forecast.day.find_aircraft(forecast.legs[at].flight.aircraft)
    else panic("an unknown aircraft")
  moment = meeting(forecast, at, other) else fail Refusal.not_together
  prove every earlier: Int {
    if is_awaiting(forecast, at, earlier) {
      whereabouts(forecast, own, earlier) == whereabouts(forecast, own, moment)
    }
  } by {
    waits_in_one_place(forecast, at, own, earlier, moment)
  }

  Forecast.of(swap(forecast, own, other, moment))
}
