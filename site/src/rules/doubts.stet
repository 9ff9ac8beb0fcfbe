// What looks wrong in a day that can still be forecast. These are warnings and not faults, because
// a day passes through them while it's being entered, as when only half of a round trip is in.
import ./clock
import ./day { Aircraft, Airport, Connection, Day, Flight }

// The day has to be sound, with its flights in working order.
pub fn find(day: Day) -> List<Text> {
  var doubts = List<Text>()
  for aircraft in day.aircraft {
    flights = day.flights.filter(flight => flight.aircraft == aircraft.tail)
    doubts.append(jumps(aircraft.tail, aircraft.base, flights))
    doubts.append(flights.filter(it => not aircraft.suits(it)).map(it => misfit(aircraft, it)))
  }

  for crew in day.crews {
    flights = day.flights.filter(flight => flight.crew == crew.name)
    start = crew.base else flights.first()?.from else continue
    doubts.append(jumps("Crew {crew.name}", start, flights))
  }

  for connection in day.connections { doubts.append(unlikely(day, connection)) }

  doubts
}

fn unlikely(day: Day, connection: Connection) -> List<Text> {
  inbound = day.flight(connection.inbound) else panic("an unknown flight")
  outbound = day.flight(connection.outbound) else panic("an unknown flight")
  subject = "The connection from {inbound.number} to {outbound.number}"
  smaller = if inbound.passengers < outbound.passengers { inbound } else { outbound }
  var found = List<Text>()
  if connection.passengers > smaller.passengers {
    count = connection.passengers.with_noun("passenger")
    found.push("{subject} has {count}, but {smaller.number} has only {smaller.passengers}.")
  }

  if outbound.scheduled < inbound.scheduled_arrival() {
    (due_out, due_in) = (clock.time(outbound.scheduled), clock.time(inbound.scheduled_arrival()))
    found.push("{subject} is due out at {due_out}, before {inbound.number} is due in at {due_in}.")
  }

  found
}

fn jumps(who: Str, start: Airport, flights: [Flight]) -> List<Text> {
  var found = List<Text>(), place = copy start
  for flight in flights {
    if flight.from != place {
      found.push("{who} is at {place}, but its flight {flight.number} leaves from {flight.from}.")
    }

    place = flight.to
  }

  found
}

// Why an aircraft doesn't suit a flight.
pub fn misfit(aircraft: Aircraft, flight: Flight) -> Text {
  if flight.passengers > aircraft.seats {
    "{aircraft.tail} has {aircraft.seats} seats, and flight {flight.number} has {flight.passengers} passengers."
  } else {
    "{aircraft.tail} can fly for {aircraft.range} min, and flight {flight.number} takes {flight.duration}."
  }
}
