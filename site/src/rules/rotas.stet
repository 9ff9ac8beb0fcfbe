// What a move must not do to the aircraft's and the crews' days. These are for claims alone, and
// each reads a day in working order (see links.stet).
import ./day { Day, Flight, Role }
import ./links { is_listed_before }

// No flight is lost, no aircraft is given a flight that it can't fly, and nobody is made to jump.
pub spec fn does_no_harm(before: Day, after: Day) -> Bool {
  after == Day { ..before, flights: after.flights }
    and has_same_flights(before, after)
    and has_no_new_misfit(before, after)
    and adds_no_jumps(before, after)
}

// The two days have the same flights, which differ at most in their workers and their order.
pub spec fn has_same_flights(before: Day, after: Day) -> Bool {
  after.flights.size == before.flights.size and every flight in before.flights {
    any same in after.flights {
      same == Flight { ..flight, aircraft: same.aircraft, crew: same.crew }
    }
  }
}

// Each worker in this role keeps its flights, and works them in the same order.
pub spec fn keeps_rotas(before: Day, after: Day, role: Role) -> Bool {
  (every flight in before.flights {
    any same in after.flights {
      same.number == flight.number and same.worker(role) == flight.worker(role)
    }
  })
    and every to, second in before.flights {
      every from, first in before.flights {
        if from < to and first.worker(role) == second.worker(role) {
          is_listed_before(after, first.number, second.number)
        }
      }
    }
}

// If no aircraft had to jump between airports before, none has to afterward. The same goes for
// crews.
pub spec fn adds_no_jumps(before: Day, after: Day) -> Bool {
  every role: Role {
    if has_no_jumps(before, role) { has_no_jumps(after, role) }
  }
}

// A flight that keeps its worker, and that needed no jump before, still needs none.
pub spec fn adds_jumps_only_by_trade(before: Day, after: Day, role: Role) -> Bool {
  every to, now in after.flights {
    every from, was in before.flights {
      if was.number == now.number
          and was.worker(role) == now.worker(role)
          and needs_no_jump(before, role, from) {
        needs_no_jump(after, role, to)
      }
    }
  }
}

// Each worker in this role starts from its base, and then leaves from wherever it last landed.
pub spec fn has_no_jumps(day: Day, role: Role) -> Bool {
  every at in 0..day.flights.size { needs_no_jump(day, role, at) }
}

// Whether the flight `at` leaves from where its worker is.
pub spec fn needs_no_jump(day: Day, role: Role, at: Size) -> Bool {
  require at < day.flights.size

  flight = day.flights[at]
  match day.flights[..at].find_last_where(it => it.worker(role) == flight.worker(role)) {
    some(from) => day.flights[from].to == flight.from
    none => day.base_of(role, flight.worker(role)) == flight.from
  }
}

// Any flight whose aircraft has changed has one with the seats and the range for it.
pub spec fn has_no_new_misfit(before: Day, after: Day) -> Bool {
  every flight in after.flights {
    (any same in before.flights { same == Flight { ..flight, crew: same.crew } })
      or every aircraft in after.aircraft {
        if aircraft.tail == flight.aircraft {
          flight.passengers <= aircraft.seats and flight.duration <= aircraft.range
        }
      }
  }
}
