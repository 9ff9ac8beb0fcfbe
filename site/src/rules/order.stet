// The order in which a day's flights are worked. It's the timetable's, but for kept turns, which
// keeping.stet gives for two reasons:
// - A swap can give a worker a late flight after one that's due out later, and that order has to
//   outlast the swap.
// - A swap can give a worker two flights that are due out at the same minute. Their numbers would
//   decide between them, so renumbering one could turn the swap around.
import ./day { Connection, Day, Flight, FlightNumber, Role }
import ./faults { is_coherent }
import ./links { is_in_working_order }

part proofs/order

// Some flights wait for each other, so that this one could never leave.
pub data Deadlock { flight: FlightNumber }

// Flights that are due out together go by their numbers, so it never matters which was entered
// first.
pub fn is_due_before(first: Flight, second: Flight) -> Bool {
  (first.scheduled, first.number) < (second.scheduled, second.number)
}

pub spec fn follows_timetable(flights: [Flight]) -> Bool {
  every at in 1..flights.size {
    (flights[at - 1].scheduled, flights[at - 1].number)
      <= (flights[at].scheduled, flights[at].number)
  }
}

// Whether one worker has both flights, and works `first` earlier.
pub fn is_ahead(flights: [Flight], role: Role, first: Flight, second: Flight) -> Bool {
  first.worker(role) == second.worker(role) and match (first.kept_turn, second.kept_turn) {
    (none, none) => is_due_before(first, second)
    (some(one), some(other)) => (one, first.number) < (other, second.number)
    (none, some(turn)) => fits_before(flights, role, first, (turn, second.number))
    (some(turn), none) => not fits_before(flights, role, second, (turn, first.number))
  }
}

// A flight with no kept turn goes before the first of its worker's that's due out later than it is,
// and so before all that follow that one.
fn fits_before(flights: [Flight], role: Role, flight: Flight, place: (Int, FlightNumber)) -> Bool {
  flights.any(
    it => it.kept_turn is some(turn)
      and (turn, it.number) <= place
      and it.worker(role) == flight.worker(role)
      and is_due_before(flight, it)
  )
}

// Whether `second` needs the aircraft, the crew or the held passengers of `first`.
pub spec fn must_precede(
  flights: [Flight],
  connections: [Connection],
  first: Flight,
  second: Flight,
) -> Bool {
  is_ahead(flights, :aircraft, first, second)
    or is_ahead(flights, :crew, first, second)
    or connections.any(it => it.is_held and it.joins(first.number, second.number))
}

// Whether `order` has those flights, each after all that it needs.
pub spec fn is_order(flights: [Flight], connections: [Connection], order: [Flight]) -> Bool {
  is_permutation(order, flights) and every to, second in order {
    every from, first in order {
      if must_precede(flights, connections, first, second) { from < to }
    }
  }
}

// Whether no flight waits for itself.
pub spec fn has_order(flights: [Flight], connections: [Connection]) -> Bool {
  any order: List<Flight> { is_order(flights, connections, order) }
}

pub fn has_kept_turns(flights: [Flight]) -> Bool { flights.any(it => it.kept_turn is not none) }

// The day's flights in working order. Each time, it takes the first that's due out of those that
// need none of the rest.
pub fn working_order(day: Day) -> List<Flight> {
  proved require is_coherent(day)
  claim never panics
  claim terminates
  claim succeeds == has_order(day.flights, day.connections)
  claim if succeeds { is_order(day.flights, day.connections, result) }
  claim if not has_kept_turns(day.flights) { succeeds and follows_timetable(result) }

  var rest = (copy day.flights).sorted_by(it => (it.scheduled, it.number))
  proof sorting_gives_an_order(day, rest)

  // Passengers only connect to a later flight, so the timetable is a working order.
  if not has_kept_turns(day.flights) { return rest }

  var needs = rest.map(flight => needed_by(day, flight))
  var order = List<Flight>(), placed = Set<FlightNumber>()
  while not rest.is_empty() {
    invariant is_permutation(order + rest, day.flights) and is_order_so_far(day, order)
    invariant needs.size == rest.size and every at, it in rest { are_needs(day, it, needs[at]) }
    invariant are_numbers_of(placed, order)

    proof some_flight_can_go(day, order, rest, needs, placed)
    next = needs.find_where(numbers => numbers.all(it => placed.has(it)))
      else fail Deadlock { flight: rest[0].number }
    proof order_goes_on(day, order, rest[next], needs[next], placed)
    placed.add(rest[next].number)
    order.push(rest.remove(next))
    needs.remove(next)
  }

  proof whole_order_is_one(day, order)
  order
}

// Whether `numbers` are those of the flights that this one needs.
spec fn are_needs(day: Day, flight: Flight, numbers: [FlightNumber]) -> Bool {
  (every first in day.flights {
    numbers.has(first.number) == must_precede(day.flights, day.connections, first, flight)
  }) and every number in numbers { day.flights.any(it => it.number == number) }
}

fn needed_by(day: Day, flight: Flight) -> List<FlightNumber> {
  proved require is_coherent(day)
  claim are_needs(day, flight, result)

  ahead = day.flights.filter(
    it => is_ahead(day.flights, :aircraft, it, flight) or is_ahead(day.flights, :crew, it, flight)
  )
  held = day.connections.filter(it => it.is_held and it.outbound == flight.number)
  ahead.map(it => it.number) + held.map(it => it.inbound)
}

pub fn put_in_order(edit day: Day) {
  proved require is_coherent(day) and has_order(day.flights, day.connections)
  claim never panics
  claim terminates
  claim day == Day { ..old day, flights: day.flights }
  claim is_order((old day).flights, day.connections, day.flights)
  claim has_kept_turns((old day).flights) or follows_timetable(day.flights)
  claim is_coherent(day) and is_in_working_order(day)

  day.flights = working_order(day) catch _ { panic("a sound day has an order") }
}
