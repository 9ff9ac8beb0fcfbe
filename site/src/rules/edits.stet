// Changes to a day. Each `put` adds a record, or replaces the one that `was` there, and carries a
// new name to everything that used the old one, including the moves that are being tried. It fails
// if `was` is out of date. The caller checks the result for faults.
import ./day { Aircraft, Connection, Crew, Day, Disruption, Flight, FlightNumber }
import ./faults { Fault }
import ./moves { Move }

pub fn put_flight(edit day: Day, edit moves: List<Move>, was: Flight?, take flight: Flight) {
  now = flight.number
  for edit connection in day.connections {
    connection.inbound = renumbered(connection.inbound, was, now)
    connection.outbound = renumbered(connection.outbound, was, now)
  }

  for edit disruption in day.disruptions {
    disruption.flights = disruption.flights.map(it => renumbered(it, was, now))
  }

  moves = moves.map(move => match move {
    :hold(inbound, outbound, is_held) =>
      Move.hold(renumbered(inbound, was, now), renumbered(outbound, was, now), is_held)
    :swap(number, tail) => Move.swap(renumbered(number, was, now), tail)
    :swap_crew(number, name) => Move.swap_crew(renumbered(number, was, now), name)
  })

  put(edit day.flights, was, flight)
}

fn renumbered(number: FlightNumber, was: Flight?, now: FlightNumber) -> FlightNumber {
  if was?.number == number { now } else { number }
}

// A flight's connections go with it.
pub fn remove_flight(edit day: Day, number: Int) {
  day.flights.retain(flight => flight.number != number)
  day.connections.retain(it => it.inbound != number and it.outbound != number)
  for edit disruption in day.disruptions { disruption.flights.retain(it => it != number) }
}

pub fn put_aircraft(
  edit day: Day,
  edit moves: List<Move>,
  was: Aircraft?,
  take aircraft: Aircraft,
) {
  for edit flight in day.flights {
    if was?.tail == flight.aircraft { flight.aircraft = aircraft.tail }
  }

  for edit disruption in day.disruptions {
    if edit disruption.grounding is some(held) and was?.tail == held.tail {
      held.tail = aircraft.tail
    }
  }

  for edit move in moves {
    if move is :swap(number, tail) and was?.tail == tail { move = :swap(number, aircraft.tail) }
  }

  put(edit day.aircraft, was, aircraft)
}

pub fn put_crew(edit day: Day, edit moves: List<Move>, was: Crew?, take crew: Crew) {
  for edit flight in day.flights {
    if was?.name == flight.crew { flight.crew = crew.name }
  }

  for edit move in moves {
    if move is :swap_crew(number, name) and was?.name == name {
      move = :swap_crew(number, crew.name)
    }
  }

  put(edit day.crews, was, crew)
}

pub fn put_connection(edit day: Day, was: Connection?, take connection: Connection) {
  put(edit day.connections, was, connection)
}

pub fn put_disruption(edit day: Day, was: Disruption?, take disruption: Disruption) {
  put(edit day.disruptions, was, disruption)
}

fn put<T: Owned + Equal>(edit records: List<T>, was: T?, take record: T) {
  original = was else {
    records.push(record)
    return
  }

  index = records.find(original) else fail Fault {
    reason: "This has changed in another tab. Cancel, and start from what's there now.",
  }

  records[index] = record
}
