// What a day must get right before it can be forecast. Every edit and every opened file goes
// through `check`, so the page never holds a day that has a fault.
import ./day { Connection, Crew, Day, Disruption, Flight }
import ./order { has_order, working_order }

// `reason` is a sentence for the controller.
pub data Fault { reason: Text }

pub type SoundDay = Day where is_sound(it)

// No name is repeated, all that's named is in the day, and a connection's flights meet in order. A
// disruption that holds an aircraft names no flights, and ends after it starts. So does a crew.
pub spec fn is_coherent(day: Day) -> Bool {
  day.flights.all_distinct(flight => flight.number)
    and day.aircraft.all_distinct(aircraft => aircraft.tail)
    and day.crews.all_distinct(crew => crew.name)
    and day.connections.all_distinct(connection => (connection.inbound, connection.outbound))
    and day.disruptions.all_distinct(disruption => disruption.name)
    and (every crew in day.crews { ends_after_it_starts(crew) })
    and (every flight in day.flights { can_be_flown(day, flight) })
    and (every connection in day.connections { can_be_made(day, connection) })
    and (every disruption in day.disruptions { can_hold(day, disruption) })
}

pub spec fn ends_after_it_starts(crew: Crew) -> Bool {
  if crew.start is some(start) and crew.end is some(end) { start < end } else { true }
}

pub spec fn can_be_flown(day: Day, flight: Flight) -> Bool {
  flight.from != flight.to
    and day.aircraft.any(aircraft => aircraft.tail == flight.aircraft)
    and day.crews.any(crew => crew.name == flight.crew)
}

pub spec fn can_be_made(day: Day, connection: Connection) -> Bool {
  any inbound in day.flights {
    any outbound in day.flights {
      inbound.number == connection.inbound
        and outbound.number == connection.outbound
        and inbound.to == outbound.from
        and inbound.scheduled < outbound.scheduled
    }
  }
}

pub spec fn can_hold(day: Day, disruption: Disruption) -> Bool {
  match disruption.grounding {
    some(grounding) => day.aircraft.any(aircraft => aircraft.tail == grounding.tail)
      and grounding.start < disruption.until
      and disruption.flights.is_empty()
    none => every number in disruption.flights {
      day.flights.any(flight => flight.number == number)
    }
  }
}

fn is_sound(day: Day) -> Bool {
  claim result == (is_coherent(day) and has_order(day.flights, day.connections))

  check(day) catch _ { return false }
  true
}

pub fn check(day: Day) {
  claim succeeds == (is_coherent(day) and has_order(day.flights, day.connections))

  check_unique(day.flights.map(flight => "flight {flight.number}"))
  check_unique(day.aircraft.map(aircraft => "aircraft {aircraft.tail}"))
  check_unique(day.crews.map(crew => "crew {crew.name}"))
  check_unique(day.connections.map(it => "a connection from {it.inbound} to {it.outbound}"))
  check_unique(day.disruptions.map(disruption => "“{disruption.name}”"))

  for crew in day.crews { check_crew(crew) }
  for flight in day.flights { check_flight(day, flight) }
  for connection in day.connections { check_connection(day, connection) }
  for disruption in day.disruptions { check_disruption(day, disruption) }
  _ = working_order(day) catch deadlock {
    fail Fault {
      reason: "Flight {deadlock.flight} could never leave, since some flights would be waiting for each other. "
        + "Release a hold, or give up a flight's kept turn.",
    }
  }
}

fn check_unique(names: [Text]) {
  claim succeeds == names.all_distinct(name => name)

  var seen = Set<Text>()
  for name in names {
    invariant every each: Text { seen.has(each) == names[..seen.size].has(each) }

    if seen.has(name) { fail Fault { reason: "The day already has {name}." } }
    seen.add(name)
  }
}

fn check_crew(crew: Crew) {
  claim succeeds == ends_after_it_starts(crew)

  if crew.start is some(start) and crew.end is some(end) and end <= start {
    fail Fault { reason: "Crew {crew.name} has to end after it starts." }
  }
}

fn check_flight(day: Day, flight: Flight) {
  claim succeeds == can_be_flown(day, flight)

  if flight.from == flight.to {
    fail Fault { reason: "Flight {flight.number} has to land at a different airport." }
  }

  if day.find_aircraft(flight.aircraft) is none {
    fail Fault { reason: "Flight {flight.number} needs aircraft {flight.aircraft}." }
  }

  if day.find_crew(flight.crew) is none {
    fail Fault { reason: "Flight {flight.number} needs crew {flight.crew}." }
  }
}

// Since passengers only connect to a later flight, none waits for itself in the timetable's order.
fn check_connection(day: Day, connection: Connection) {
  proved require day.flights.all_distinct(flight => flight.number)
  claim succeeds == can_be_made(day, connection)

  subject = "Passengers can't connect from {connection.inbound} to {connection.outbound}"
  (some(inbound), some(outbound)) = (
    day.flight(connection.inbound),
    day.flight(connection.outbound),
  ) else fail Fault { reason: "{subject}: one of those flights isn't in the day." }

  if inbound.to != outbound.from {
    fail Fault {
      reason: "{subject}: one lands at {inbound.to} and the other leaves {outbound.from}.",
    }
  }

  if inbound.scheduled >= outbound.scheduled {
    fail Fault { reason: "{subject}: {outbound.number} has to be the later flight." }
  }
}

fn check_disruption(day: Day, disruption: Disruption) {
  claim succeeds == can_hold(day, disruption)

  for number in disruption.flights {
    if day.flight(number) is none {
      fail Fault { reason: "“{disruption.name}” holds flight {number}, which isn't in the day." }
    }
  }

  grounding = disruption.grounding else return
  if day.find_aircraft(grounding.tail) is none {
    fail Fault {
      reason: "“{disruption.name}” holds aircraft {grounding.tail}, so the day needs it.",
    }
  }

  if disruption.until <= grounding.start {
    fail Fault { reason: "“{disruption.name}” has to end after it starts." }
  }

  if not disruption.flights.is_empty() {
    fail Fault { reason: "“{disruption.name}” can hold flights or an aircraft, but not both." }
  }
}
