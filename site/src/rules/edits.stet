// Changes to a day. Each `put` adds a record, or replaces the one that went by the name `was`, and
// carries a new name to everything that used the old one. The caller checks the result for faults.
import ./day { Aircraft, Connection, Crew, Day, Disruption, Flight }

pub fn put_flight(edit day: Day, was: Int?, take flight: Flight) {
  for edit connection in day.connections {
    if was == connection.inbound { connection.inbound = flight.number }
    if was == connection.outbound { connection.outbound = flight.number }
  }

  for edit disruption in day.disruptions {
    disruption.flights = disruption.flights.map(it => if was == it { flight.number } else { it })
  }

  put(edit day.flights, flight, it => was == it.number)
}

// A flight's connections go with it.
pub fn remove_flight(edit day: Day, number: Int) {
  day.flights.retain(flight => flight.number != number)
  day.connections.retain(it => it.inbound != number and it.outbound != number)
  for edit disruption in day.disruptions { disruption.flights.retain(it => it != number) }
}

pub fn put_aircraft(edit day: Day, was: Str?, take aircraft: Aircraft) {
  for edit flight in day.flights {
    if was == flight.aircraft { flight.aircraft = aircraft.tail }
  }

  put(edit day.aircraft, aircraft, it => was == it.tail)
}

pub fn put_crew(edit day: Day, was: Str?, take crew: Crew) {
  for edit flight in day.flights {
    if was == flight.crew { flight.crew = crew.name }
  }

  put(edit day.crews, crew, it => was == it.name)
}

pub fn put_connection(edit day: Day, was: Connection?, take connection: Connection) {
  put(
    edit day.connections,
    connection,
    it => was?.inbound == it.inbound and was?.outbound == it.outbound,
  )
}

pub fn put_disruption(edit day: Day, was: Str?, take disruption: Disruption) {
  put(edit day.disruptions, disruption, it => was == it.name)
}

fn put<T: Owned>(edit records: List<T>, take record: T, is_replaced: fn(T) -> Bool) {
  match records.find_where(is_replaced) {
    some(index) => records[index] = record
    none => records.push(record)
  }
}
