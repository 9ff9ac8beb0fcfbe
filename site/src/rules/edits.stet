// Changes to a day. Each `put` adds a record, or replaces the one that went by the name `was`, and
// carries a new name to everything that used the old one, including the moves that are being tried.
// The caller checks the result for faults.
import ./day { Aircraft, Connection, Crew, Day, Disruption, Flight, FlightNumber }
import ./scenario { Move }

pub fn put_flight(edit day: Day, edit moves: List<Move>, was: Int?, take flight: Flight) {
  now = flight.number
  for edit connection in day.connections {
    connection.inbound = renumbered(connection.inbound, was, now)
    connection.outbound = renumbered(connection.outbound, was, now)
  }

  for edit disruption in day.disruptions {
    disruption.flights = disruption.flights.map(it => renumbered(it, was, now))
  }

  moves = moves.map(move => match move {
    :hold(inbound, outbound, is_held) =>
      Move.hold(renumbered(inbound, was, now), renumbered(outbound, was, now), is_held)
    :swap(number, tail) => Move.swap(renumbered(number, was, now), tail)
  })

  put(edit day.flights, flight, it => was == it.number)
}

fn renumbered(number: FlightNumber, was: Int?, now: FlightNumber) -> FlightNumber {
  if was == number { now } else { number }
}

// A flight's connections go with it.
pub fn remove_flight(edit day: Day, number: Int) {
  day.flights.retain(flight => flight.number != number)
  day.connections.retain(it => it.inbound != number and it.outbound != number)
  for edit disruption in day.disruptions { disruption.flights.retain(it => it != number) }
}

pub fn put_aircraft(edit day: Day, edit moves: List<Move>, was: Str?, take aircraft: Aircraft) {
  for edit flight in day.flights {
    if was == flight.aircraft { flight.aircraft = aircraft.tail }
  }

  for edit move in moves {
    if move is :swap(number, tail) and was == tail { move = :swap(number, aircraft.tail) }
  }

  put(edit day.aircraft, aircraft, it => was == it.tail)
}

pub fn put_crew(edit day: Day, was: Str?, take crew: Crew) {
  for edit flight in day.flights {
    if was == flight.crew { flight.crew = crew.name }
  }

  put(edit day.crews, crew, it => was == it.name)
}

pub fn put_connection(edit day: Day, was: Connection?, take connection: Connection) {
  put(
    edit day.connections,
    connection,
    it => was?.inbound == it.inbound and was?.outbound == it.outbound,
  )
}

pub fn put_disruption(edit day: Day, was: Str?, take disruption: Disruption) {
  put(edit day.disruptions, disruption, it => was == it.name)
}

fn put<T: Owned>(edit records: List<T>, take record: T, is_replaced: fn(T) -> Bool) {
  match records.find_where(is_replaced) {
    some(index) => records[index] = record
    none => records.push(record)
  }
}
