// Why the search for a working order finds one just when there is one.
part of order

// Whether each flight in `order` comes after all that it needs.
spec fn is_order_so_far(day: Day, order: [Flight]) -> Bool {
  every to, second in order {
    every first in day.flights {
      if must_precede(day.flights, day.connections, first, second) {
        any from in 0..to { order[from].number == first.number }
      }
    }
  }
}

spec fn are_numbers_of(placed: Set<FlightNumber>, order: [Flight]) -> Bool {
  every number: FlightNumber { placed.has(number) == order.any(it => it.number == number) }
}

proof fn order_goes_on(
  day: Day,
  order: [Flight],
  next: Flight,
  needs: [FlightNumber],
  placed: Set<FlightNumber>,
) {
  require is_order_so_far(day, order) and are_numbers_of(placed, order)
  require are_needs(day, next, needs) and needs.all(it => placed.has(it))
  claim is_order_so_far(day, order + [next])
}

proof fn some_flight_can_go(
  day: Day,
  order: [Flight],
  rest: [Flight],
  needs: [List<FlightNumber>],
  placed: Set<FlightNumber>,
) {
  require not rest.is_empty()
    and is_permutation(order + rest, day.flights)
    and are_numbers_of(placed, order)
  require needs.size == rest.size and every at, it in rest { are_needs(day, it, needs[at]) }
  claim if has_order(day.flights, day.connections) {
    needs.any(numbers => numbers.all(it => placed.has(it)))
  }

  if needs.any(numbers => numbers.all(it => placed.has(it))) { return }

  deadlock_has_no_order(day.flights, day.connections, rest)
}

proof fn whole_order_is_one(day: Day, order: [Flight]) {
  require day.flights.all_distinct(it => it.number)
  require is_permutation(order, day.flights) and is_order_so_far(day, order)
  claim is_order(day.flights, day.connections, order)
}

// If each of some flights needs another of them, none of them can be the first to go.
proof fn deadlock_has_no_order(flights: [Flight], connections: [Connection], stuck: [Flight]) {
  require not stuck.is_empty() and every second in stuck {
    flights.has(second) and any first in stuck { must_precede(flights, connections, first, second) }
  }

  claim not has_order(flights, connections)

  prove every order: List<Flight> { not is_order(flights, connections, order) } by {
    if is_order(flights, connections, order) {
      to = order.find_where(it => stuck.has(it)) else 0
      prove any first in stuck { must_precede(flights, connections, first, order[to]) }
    }
  }
}

// A release can't make a flight wait for itself.
pub proof fn fewer_holds_keep_an_order(
  flights: [Flight],
  before: [Connection],
  after: [Connection],
) {
  spec are_fewer = every it in after {
    if it.is_held { before.has(it) }
  }

  claim if are_fewer and has_order(flights, before) { has_order(flights, after) }
}

// Nor can anything else, on a day with no kept turns.
pub proof fn timetable_is_an_order(day: Day) {
  require is_coherent(day)
  claim has_kept_turns(day.flights) or has_order(day.flights, day.connections)

  sorting_gives_an_order(day, day.flights.sorted_by(it => (it.scheduled, it.number)))
}

proof fn sorting_gives_an_order(day: Day, order: List<Flight>) {
  require is_coherent(day) and is_permutation(order, day.flights) and follows_timetable(order)
  claim if not has_kept_turns(day.flights) {
    is_order(day.flights, day.connections, order) and has_order(day.flights, day.connections)
  }

  if has_kept_turns(day.flights) { return }
  prove every to in 0..order.size {
    every from in 0..=to { not is_due_before(order[to], order[from]) }
  }
}
