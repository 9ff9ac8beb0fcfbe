// Making the moves that stand part of the day.
//
// A day has no list of swaps, so the order of work that they gave is kept by the flights' turns
// (see order.stet). Here a *tie* is two flights that one worker has, and that are due out at the
// same minute. Their numbers decide which goes first, unless they have turns. That will do if they
// were entered so, but not for a *swapped tie*, which a swap made.
//
// A function whose name ends in `_spec` is what the function of that name is proved against.
import ./day { Crew, Day, Flight, Role }
import ./faults { is_coherent }
import ./forecast { Forecast }
import ./harms
import ./links { Link, holds_from, is_in_working_order, is_linked, is_required, time_needed }
import ./order { has_order, is_ahead, is_due_before, is_order, must_precede }
import ./scenario { Outcome, Scenario, is_outcome }

part proofs/keeping

// Whether `kept` is a sound day that has all of `before`: each flight with its scheduled time, its
// aircraft and its crew, each connection with its hold, and each worker's order.
pub spec fn is_kept(before: Day, kept: Day) -> Bool {
  is_coherent(kept)
    and has_order(kept.flights, kept.connections)
    and has_same_records(before, kept)
    and has_flights_of(before, kept)
    and has_flights_of(kept, before)
    and asks_for_order_of(before, kept)
}

spec fn is_same(one: Flight, other: Flight) -> Bool {
  other == Flight { ..one, kept_turn: other.kept_turn }
}

spec fn has_flights_of(one: Day, other: Day) -> Bool {
  every flight in one.flights {
    any same in other.flights { is_same(flight, same) }
  }
}

// Only the flights, and the crews' bases, may differ.
spec fn has_same_records(one: Day, other: Day) -> Bool {
  other == Day { ..one, flights: other.flights, crews: other.crews }
    and other.crews.size == one.crews.size
    and every index, crew in one.crews {
      other.crews[index] == Crew { ..crew, base: other.crews[index].base }
    }
}

spec fn asks_for_order_of(before: Day, kept: Day) -> Bool {
  every to, second in before.flights {
    every from, first in before.flights {
      every later in kept.flights {
        every earlier in kept.flights {
          if from < to
              and share_a_worker(first, second)
              and is_same(first, earlier)
              and is_same(second, later) {
            must_precede(kept.flights, kept.connections, earlier, later)
          }
        }
      }
    }
  }
}

spec fn differs_only_in_numbers(flights: [Flight], renumbered: [Flight]) -> Bool {
  renumbered.size == flights.size
    and every at, it in renumbered { it == Flight { ..flights[at], number: it.number } }
}

// Whether each worker takes any two of its flights in the same order in both, but for ties that
// no swap made.
spec fn has_same_turns(entered: Day, flights: [Flight], renumbered: [Flight], role: Role) -> Bool {
  require renumbered.size == flights.size

  every to, second in flights {
    every from, first in flights {
      if from != to
          and (not is_tie(role, first, second)
            or is_swapped_tie_spec(entered, role, first, second)) {
        is_ahead(renumbered, role, renumbered[from], renumbered[to])
          == is_ahead(flights, role, first, second)
      }
    }
  }
}

spec fn outlasts_renumbering(entered: Day, flights: [Flight]) -> Bool {
  every renumbered: List<Flight> {
    every role: Role {
      if differs_only_in_numbers(flights, renumbered) {
        has_same_turns(entered, flights, renumbered, role)
      }
    }
  }
}

// The day to enter in place of `entered`, so that it goes as `forecast` does with no moves. Its
// records stay in the order that they were entered in.
pub fn kept_day(entered: Day, forecast: Forecast) -> Day {
  claim is_kept(forecast.day, result)
  claim outlasts_renumbering(entered, result.flights)

  // Each crew still begins where it did, by its own base or else by its first flight.
  claim every index, crew in forecast.day.crews {
    result.crews[index].base == crew.base
      or (result.crews[index].base is none
        and forecast.day.flights.first_where(it => it.crew == crew.name)?.from == crew.base)
  }

  day = forecast.day
  flights = List.filled_by(day.flights.size, at => with_turn(entered, day.flights, at))
  spec turned = flights
  kept = Day {
    ..day,
    flights: flights.sorted_by(it => entered.position_of(it.number) else panic("a new flight")),
    crews: day.crews.map(crew => as_entered(entered, day.flights, crew)),
  }

  proof kept_day_has_that_order(day, turned, kept)
  proof turns_outlast_renumbering(entered, day.flights, turned, kept.flights)
  kept
}

// Keeping changes no flight's time, aircraft or crew, however the day was entered.
pub proof fn keeping_changes_no_flight(before: Forecast, kept: Scenario, after: Outcome) {
  require is_kept(before.day, kept.day) and kept.moves.is_empty() and is_outcome(kept, after)
  claim every leg in before.legs {
    any same in after.forecast.legs {
      is_same(leg.flight, same.flight) and same.departure == leg.departure
    }
  }

  now = after.forecast
  forecast_is_worked_alike(before, kept.day, now)
  prove every at, leg in before.legs {
    any same in now.legs {
      is_same(leg.flight, same.flight) and same.departure == leg.departure
    }
  } by {
    twin = now.day.position_of(leg.flight.number) else 0
    leaves_no_later(before, now, at, twin)
    leaves_no_later(now, before, twin, at)
  }
}

// A flight only has a kept turn if the timetable can't be relied on to give it its place.
fn with_turn(entered: Day, flights: [Flight], at: Size) -> Flight {
  require at < flights.size

  needs_turn = is_out_of_order(flights, at) or needs_turn_for_tie(entered, flights, at)
  Flight { ..flights[at], kept_turn: if needs_turn { at } else { none } }
}

// Whether one of a flight's workers takes it out of the timetable's order.
fn is_out_of_order(flights: [Flight], at: Size) -> Bool {
  require at < flights.size

  flight = flights[at]
  flights[..at].any(it => share_a_worker(it, flight) and is_due_before(flight, it))
    or flights[at + 1..].any(it => share_a_worker(it, flight) and is_due_before(it, flight))
}

// Whether a flight is in a tie that a new number could turn around, against what a swap did.
//
// Say that 1 and 2 are both due out at 10:00, and a swap gives crew A flight 2 to work after 1.
// That's a swapped tie. Without turns, renumbering 1 as 9 would put 2 first.
//
// A tie that was entered counts too, if the other flight is out of order. Say that a crew was
// entered for 2 and 5, both at 10:00, and swaps put 3, due out at 09:00, between them. Then 2 and
// 3 have turns. If 5 had none, renumbering it as 1 would put it ahead of 3 as well as 2.
fn needs_turn_for_tie(entered: Day, flights: [Flight], at: Size) -> Bool {
  require at < flights.size
  claim result == needs_turn_for_tie_spec(entered, flights, at)

  flight = flights[at]
  for position, other in flights {
    if position == at or other.scheduled != flight.scheduled { continue }
    if Role.all.any(
      role => other.worker(role) == flight.worker(role)
        and (is_out_of_order(flights, position) or is_swapped_tie(entered, role, flight, other))
    ) {
      return true
    }
  }

  false
}

spec fn needs_turn_for_tie_spec(entered: Day, flights: [Flight], at: Size) -> Bool {
  require at < flights.size

  any position, other in flights {
    any role: Role {
      position != at
        and is_tie(role, flights[at], other)
        and (is_out_of_order(flights, position)
          or is_swapped_tie_spec(entered, role, flights[at], other))
    }
  }
}

// Whether a swap gave the worker either flight of a tie. If both already have turns, a swap that
// was kept earlier may have.
fn is_swapped_tie(entered: Day, role: Role, one: Flight, other: Flight) -> Bool {
  proved require is_tie(role, one, other)
  claim result == is_swapped_tie_spec(entered, role, one, other)

  first = entered.flight(one.number) else panic("a new flight")
  second = entered.flight(other.number) else panic("a new flight")
  first.worker(role) != one.worker(role)
    or second.worker(role) != other.worker(role)
    or (first.kept_turn is not none and second.kept_turn is not none)
}

// Any tie is a swapped one, unless both flights were entered for that worker, and no earlier
// keeping gave them their order.
spec fn is_swapped_tie_spec(entered: Day, role: Role, one: Flight, other: Flight) -> Bool {
  is_tie(role, one, other)
    and not (entered.flight(one.number) is some(first)
      and entered.flight(other.number) is some(second)
      and first.worker(role) == one.worker(role)
      and second.worker(role) == other.worker(role)
      and (first.kept_turn is none or second.kept_turn is none))
}

spec fn is_tie(role: Role, one: Flight, other: Flight) -> Bool {
  one.worker(role) == other.worker(role) and one.scheduled == other.scheduled
}

fn share_a_worker(one: Flight, other: Flight) -> Bool {
  one.aircraft == other.aircraft or one.crew == other.crew
}

// A forecast gives each crew its base. If none was entered, that's only kept where the crew's first
// flight no longer says it, as when all its flights have been swapped away.
fn as_entered(entered: Day, flights: [Flight], crew: Crew) -> Crew {
  is_implied = entered.find_crew(crew.name)?.base is none
    and flights.first_where(it => it.crew == crew.name)?.from == crew.base
  if is_implied { Crew { ..crew, base: none } } else { crew }
}
