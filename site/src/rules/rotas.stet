// What a move must not do to the aircraft's and the crews' days. These are for claims alone, and
// each reads a day in working order (see links.stet).
import ./day { Day, Flight }
import ./links { is_listed_before }

// No flight is lost, no crew's day is reordered, and no aircraft is given a flight that it can't
// fly or, if the day could be flown before, that it can't reach.
pub spec fn does_no_harm(before: Day, after: Day) -> Bool {
  after == Day { ..before, flights: after.flights }
    and has_same_flights(before, after)
    and keeps_crews_in_order(before, after)
    and has_no_new_misfit(before, after)
    and (not has_no_jumps(before) or has_no_jumps(after))
}

// The two days have the same flights, which differ at most in their aircraft and their order.
pub spec fn has_same_flights(before: Day, after: Day) -> Bool {
  after.flights.size == before.flights.size and every flight in before.flights {
    any same in after.flights { same == Flight { ..flight, aircraft: same.aircraft } }
  }
}

// Each crew works its flights in the same order.
pub spec fn keeps_crews_in_order(before: Day, after: Day) -> Bool {
  every to, second in before.flights {
    every from, first in before.flights {
      if from < to and first.crew == second.crew {
        is_listed_before(after, first.number, second.number)
      }
    }
  }
}

// Each aircraft starts from its base, and then leaves from wherever it last landed.
pub spec fn has_no_jumps(day: Day) -> Bool {
  every at in 0..day.flights.size { starts_where_its_aircraft_is(day, at) }
}

pub spec fn starts_where_its_aircraft_is(day: Day, at: Size) -> Bool {
  require at < day.flights.size

  flight = day.flights[at]
  match day.flights[..at].find_last_where(it => it.aircraft == flight.aircraft) {
    some(from) => day.flights[from].to == flight.from
    none => every aircraft in day.aircraft {
      if aircraft.tail == flight.aircraft { aircraft.base == flight.from }
    }
  }
}

// Any flight whose aircraft has changed has one with the seats and the range for it.
pub spec fn has_no_new_misfit(before: Day, after: Day) -> Bool {
  every flight in after.flights {
    before.flights.has(flight) or every aircraft in after.aircraft {
      if aircraft.tail == flight.aircraft {
        flight.passengers <= aircraft.seats and flight.duration <= aircraft.range
      }
    }
  }
}
