// Why a kept day goes just as its moves did.
part of keeping

// What `kept_day` has built: `turned` is the forecast's list, with the turns that it needs.
spec fn is_turned(flights: [Flight], turned: [Flight]) -> Bool {
  turned.size == flights.size
    and (every at, it in turned {
      is_same(flights[at], it) and (it.kept_turn is none or it.kept_turn == at)
    })
    and every to, second in turned {
      every from, first in turned {
        if from < to and share_a_worker(first, second) and not is_due_before(first, second) {
          first.kept_turn is not none and second.kept_turn is not none
        }
      }
    }
}

proof fn turns_give_each_worker_its_order(
  flights: [Flight],
  turned: [Flight],
  entered: [Flight],
  role: Role,
) {
  require is_turned(flights, turned) and is_permutation(entered, turned)
  require turned.all_distinct(it => it.number)
  claim every to, second in turned {
    every from, first in turned {
      is_ahead(entered, role, first, second)
        == (from < to and first.worker(role) == second.worker(role))
    }
  }
}

proof fn kept_day_has_that_order(before: Day, turned: List<Flight>, kept: Day) {
  require is_coherent(before) and is_in_working_order(before) and has_same_records(before, kept)
  require is_turned(before.flights, turned) and is_permutation(kept.flights, turned)
  claim is_coherent(kept) and has_order(kept.flights, kept.connections)
  claim has_flights_of(before, kept) and has_flights_of(kept, before)
  claim asks_for_order_of(before, kept)

  permutation_has_same_items(kept.flights, turned)
  prove has_flights_of(before, kept)
  prove has_flights_of(kept, before)

  // The turns give each aircraft the order that it had.
  turns_give_each_worker_its_order(before.flights, turned, kept.flights, :aircraft)

  // The same goes for each crew, so the forecast's own order is one that the kept day allows.
  turns_give_each_worker_its_order(before.flights, turned, kept.flights, :crew)
  prove is_order(kept.flights, kept.connections, turned)
}

// Whether two flights that share a worker are listed in the same order in both days.
spec fn has_order_of(one: Day, other: Day) -> Bool {
  every to, second in one.flights {
    every from, first in one.flights {
      every later, same_second in other.flights {
        every earlier, same_first in other.flights {
          if same_first.number == first.number
              and same_second.number == second.number
              and share_a_worker(first, second) {
            (from < to) == (earlier < later)
          }
        }
      }
    }
  }
}

spec fn is_worked_alike(one: Day, other: Day) -> Bool {
  has_same_records(one, other)
    and has_flights_of(one, other)
    and has_flights_of(other, one)
    and has_order_of(one, other)
}

// Whether `forecast` is of that day, with no moves.
spec fn is_forecast_of(day: Day, forecast: Forecast) -> Bool {
  has_same_records(day, forecast.day)
    and is_order(day.flights, day.connections, forecast.day.flights)
}

proof fn forecast_is_worked_alike(before: Forecast, kept: Day, after: Forecast) {
  require is_kept(before.day, kept) and is_forecast_of(kept, after)
  claim is_worked_alike(before.day, after.day) and is_worked_alike(after.day, before.day)

  permutation_has_same_items(after.day.flights, kept.flights)
  prove has_flights_of(before.day, after.day)
  prove has_flights_of(after.day, before.day)
  prove every to, second in before.day.flights {
    every from, first in before.day.flights {
      every later, same_second in after.day.flights {
        every earlier, same_first in after.day.flights {
          if same_first.number == first.number
              and same_second.number == second.number
              and share_a_worker(first, second)
              and from < to {
            earlier < later
          }
        }
      }
    }
  } by {
    prove is_same(first, same_first) and is_same(second, same_second)
    prove must_precede(kept.flights, kept.connections, same_first, same_second)
  }
}

// Whatever keeps a flight on the ground at some minute in one forecast does so in the other.
proof fn leaves_no_later(one: Forecast, other: Forecast, at: Size, same: Size) {
  require is_worked_alike(one.day, other.day) and at < one.legs.size and same < other.legs.size
  require one.day.flights[at].number == other.day.flights[same].number
  claim one.legs[at].departure <= other.legs[same].departure
  decreases at

  prove is_same(one.day.flights[at], other.day.flights[same])

  (leg, minute) = (one.legs[at], other.legs[same].departure)
  if leg.departure <= minute { return }
  prove leg.flight.scheduled <= minute
  index = leg.waits.find_where(it => holds_from(one.day, it.link) <= minute < it.ready) else 0
  wait = leg.waits[index]
  prove is_required(one.day, at, leg.departure, wait.link)
  from = wait.link.source() else {
    prove is_required(other.day, same, minute, wait.link)
    return
  }

  twin = other.day.position_of(one.day.flights[from].number) else 0
  prove is_same(one.day.flights[from], other.day.flights[twin])
  leaves_no_later(one, other, from, twin)
  link: Link = match wait.link {
    :aircraft(_) => :aircraft(twin)
    :passengers(_, connection) => :passengers(twin, connection)
    else => :crew(twin)
  }

  prove is_linked(other.day, same, link)
  prove time_needed(other.day, link) == time_needed(one.day, wait.link)
  harms.waits_for(other, twin, same, link)
  prove wait.ready == one.legs[from].arrival() + time_needed(one.day, wait.link)
  prove one.legs[from].arrival() <= other.legs[twin].arrival()
}

// Numbers decide between equal turns, between flights that are due out together, and where a flight
// with no turn goes among those that have one. This rules out each, but for ties that no swap
// made.
spec fn leaves_nothing_to_numbers(entered: Day, flights: [Flight], role: Role) -> Bool {
  every to, second in flights {
    every from, first in flights {
      if from != to and first.worker(role) == second.worker(role) {
        (first.kept_turn is none or first.kept_turn != second.kept_turn)
          and (not is_swapped_tie_spec(entered, role, first, second)
            or (first.kept_turn is not none and second.kept_turn is not none))
          and every it in flights {
            if first.kept_turn is none
                and second.kept_turn is some(turn)
                and it.kept_turn is some(earlier)
                and earlier <= turn
                and it.worker(role) == first.worker(role)
                and second.scheduled < first.scheduled {
              it.scheduled < first.scheduled
            }
          }
      }
    }
  }
}

proof fn numbers_have_no_say(entered: Day, flights: [Flight], renumbered: [Flight], role: Role) {
  require leaves_nothing_to_numbers(entered, flights, role)
  claim if differs_only_in_numbers(flights, renumbered) {
    has_same_turns(entered, flights, renumbered, role)
  }
}

proof fn turns_outlast_renumbering(
  entered: Day,
  flights: [Flight],
  turned: [Flight],
  kept: [Flight],
) {
  require is_turned(flights, turned) and every at, it in turned {
    if needs_turn_for_tie_spec(entered, flights, at) { it.kept_turn is not none }
  }

  require is_permutation(kept, turned) and turned.all_distinct(it => it.number)
  claim outlasts_renumbering(entered, kept)

  permutation_has_same_items(kept, turned)
  prove every role: Role { leaves_nothing_to_numbers(entered, turned, role) }
  prove kept.all_distinct(it => it.number)
  prove every role: Role { leaves_nothing_to_numbers(entered, kept, role) }
  prove every renumbered: List<Flight> {
    every role: Role {
      if differs_only_in_numbers(kept, renumbered) {
        has_same_turns(entered, kept, renumbered, role)
      }
    }
  } by {
    numbers_have_no_say(entered, kept, renumbered, role)
  }
}
