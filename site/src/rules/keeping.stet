// Making the moves that stand part of the day.
import ./day { Crew, Day, Flight, Role }
import ./faults { is_coherent }
import ./forecast { Forecast }
import ./harms
import ./links { Link, holds_from, is_in_working_order, is_linked, is_required, time_needed }
import ./order { has_order, is_ahead, is_due_before, is_order, must_precede }
import ./scenario { Outcome, Scenario, is_outcome }

part proofs/keeping

// Whether `kept` is a sound day that has all of `before`: each flight with its scheduled time, its
// aircraft and its crew, each connection with its hold, and each worker's order.
pub spec fn is_kept(before: Day, kept: Day) -> Bool {
  is_coherent(kept)
    and has_order(kept.flights, kept.connections)
    and has_same_records(before, kept)
    and has_flights_of(before, kept)
    and has_flights_of(kept, before)
    and asks_for_order_of(before, kept)
}

spec fn is_same(one: Flight, other: Flight) -> Bool {
  other == Flight { ..one, kept_turn: other.kept_turn }
}

spec fn has_flights_of(one: Day, other: Day) -> Bool {
  every flight in one.flights {
    any same in other.flights { is_same(flight, same) }
  }
}

// Only the flights, and the crews' bases, may differ.
spec fn has_same_records(one: Day, other: Day) -> Bool {
  other == Day { ..one, flights: other.flights, crews: other.crews }
    and other.crews.size == one.crews.size
    and every index, crew in one.crews {
      other.crews[index] == Crew { ..crew, base: other.crews[index].base }
    }
}

spec fn asks_for_order_of(before: Day, kept: Day) -> Bool {
  every to, second in before.flights {
    every from, first in before.flights {
      every later in kept.flights {
        every earlier in kept.flights {
          if from < to
              and share_a_worker(first, second)
              and is_same(first, earlier)
              and is_same(second, later) {
            must_precede(kept.flights, kept.connections, earlier, later)
          }
        }
      }
    }
  }
}

// Whether two flights were entered for this worker and the same minute, and no earlier keeping gave
// them their order. No swap put them together, so they go by their numbers.
spec fn is_entered_tie(entered: Day, role: Role, one: Flight, other: Flight) -> Bool {
  entered.flight(one.number) is some(first)
    and entered.flight(other.number) is some(second)
    and one.scheduled == other.scheduled
    and first.worker(role) == one.worker(role)
    and second.worker(role) == other.worker(role)
    and (first.kept_turn is none or second.kept_turn is none)
}

spec fn differs_only_in_numbers(flights: [Flight], renumbered: [Flight]) -> Bool {
  renumbered.size == flights.size
    and every at, it in renumbered { it == Flight { ..flights[at], number: it.number } }
}

// Whether each worker takes any two of its flights in the same order in both, but for such ties.
spec fn has_same_turns(entered: Day, flights: [Flight], renumbered: [Flight], role: Role) -> Bool {
  require renumbered.size == flights.size

  every to, second in flights {
    every from, first in flights {
      if from != to and not is_entered_tie(entered, role, first, second) {
        is_ahead(renumbered, role, renumbered[from], renumbered[to])
          == is_ahead(flights, role, first, second)
      }
    }
  }
}

spec fn outlasts_renumbering(entered: Day, flights: [Flight]) -> Bool {
  every renumbered: List<Flight> {
    every role: Role {
      if differs_only_in_numbers(flights, renumbered) {
        has_same_turns(entered, flights, renumbered, role)
      }
    }
  }
}

// The day to enter in place of `entered`, so that it goes as `forecast` does with no moves. Its
// records stay in the order that they were entered in.
pub fn kept_day(entered: Day, forecast: Forecast) -> Day {
  claim is_kept(forecast.day, result)
  claim outlasts_renumbering(entered, result.flights)

  // Each crew still begins where it did, by its own base or else by its first flight.
  claim every index, crew in forecast.day.crews {
    result.crews[index].base == crew.base
      or (result.crews[index].base is none
        and forecast.day.flights.first_where(it => it.crew == crew.name)?.from == crew.base)
  }

  day = forecast.day
  flights = List.filled_by(day.flights.size, at => with_turn(entered, day.flights, at))
  spec turned = flights
  kept = Day {
    ..day,
    flights: flights.sorted_by(it => entered.position_of(it.number) else panic("a new flight")),
    crews: day.crews.map(crew => as_entered(entered, day.flights, crew)),
  }

  proof kept_day_has_that_order(day, turned, kept)
  proof turns_outlast_renumbering(entered, day.flights, turned, kept.flights)
  kept
}

// Whether `forecast` is of that day, with no moves.
spec fn is_forecast_of(day: Day, forecast: Forecast) -> Bool {
  has_same_records(day, forecast.day)
    and is_order(day.flights, day.connections, forecast.day.flights)
}

// Keeping changes no flight's time, aircraft or crew, however the day was entered.
pub proof fn keeping_changes_no_flight(before: Forecast, kept: Scenario, after: Outcome) {
  require is_kept(before.day, kept.day) and kept.moves.is_empty() and is_outcome(kept, after)
  claim every leg in before.legs {
    any same in after.forecast.legs {
      is_same(leg.flight, same.flight) and same.departure == leg.departure
    }
  }

  now = after.forecast
  forecast_is_worked_alike(before, kept.day, now)
  prove every at, leg in before.legs {
    any same in now.legs {
      is_same(leg.flight, same.flight) and same.departure == leg.departure
    }
  } by {
    twin = now.day.position_of(leg.flight.number) else 0
    leaves_no_later(before, now, at, twin)
    leaves_no_later(now, before, twin, at)
  }
}

// A flight only has a kept turn if the timetable can't be relied on to give it its place.
fn with_turn(entered: Day, flights: [Flight], at: Size) -> Flight {
  require at < flights.size

  needs_turn = is_out_of_order(flights, at) or hangs_on_numbers(entered, flights, at)
  Flight { ..flights[at], kept_turn: if needs_turn { at } else { none } }
}

// Whether one of a flight's workers takes it out of the timetable's order.
fn is_out_of_order(flights: [Flight], at: Size) -> Bool {
  require at < flights.size

  flight = flights[at]
  flights[..at].any(it => share_a_worker(it, flight) and is_due_before(flight, it))
    or flights[at + 1..].any(it => share_a_worker(it, flight) and is_due_before(it, flight))
}

// Whether a new number could move a flight from the place that a swap gave it. That takes another
// of its worker's that's due out at the same minute. Even if the two were entered so, the flight
// could pass any that are kept to follow the other.
fn hangs_on_numbers(entered: Day, flights: [Flight], at: Size) -> Bool {
  require at < flights.size
  claim result == has_loose_tie(entered, flights, at, flights.size)

  flight = flights[at]
  for position, other in flights {
    if position == at or other.scheduled != flight.scheduled { continue }
    if Role.all.any(
      role => other.worker(role) == flight.worker(role)
        and (is_out_of_order(flights, position) or is_swapped_pair(entered, role, flight, other))
    ) {
      return true
    }
  }

  false
}

// Whether a swap gave a worker either of two flights, or one that was kept earlier may have.
fn is_swapped_pair(entered: Day, role: Role, one: Flight, other: Flight) -> Bool {
  first = entered.flight(one.number) else panic("a new flight")
  second = entered.flight(other.number) else panic("a new flight")
  first.worker(role) != one.worker(role)
    or second.worker(role) != other.worker(role)
    or (first.kept_turn is not none and second.kept_turn is not none)
}

fn share_a_worker(one: Flight, other: Flight) -> Bool {
  one.aircraft == other.aircraft or one.crew == other.crew
}

// A forecast gives each crew its base. If none was entered, that's only kept where the crew's first
// flight no longer says it, as when all its flights have been swapped away.
fn as_entered(entered: Day, flights: [Flight], crew: Crew) -> Crew {
  is_implied = entered.find_crew(crew.name)?.base is none
    and flights.first_where(it => it.crew == crew.name)?.from == crew.base
  if is_implied { Crew { ..crew, base: none } } else { crew }
}
