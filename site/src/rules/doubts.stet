// What looks wrong in a day that can still be forecast. These are warnings and not faults, because
// a day passes through them while it's being entered, as when only half of a round trip is in.
import ./day { Aircraft, Airport, Day, Flight }

// The day's flights have to be in working order.
pub fn find(day: Day) -> List<Text> {
  var doubts = List<Text>()
  for aircraft in day.aircraft {
    flights = day.flights.filter(flight => flight.aircraft == aircraft.tail)
    doubts.append(jumps(aircraft.tail, aircraft.base, flights))
    doubts.append(flights.filter(it => not aircraft.suits(it)).map(it => misfit(aircraft, it)))
  }

  for crew in day.crews {
    flights = day.flights.filter(flight => flight.crew == crew.name)
    start = flights.first()?.from else continue
    doubts.append(jumps("Crew {crew.name}", start, flights))
  }

  doubts
}

fn jumps(who: Str, start: Airport, flights: [Flight]) -> List<Text> {
  var found = List<Text>(), place = copy start
  for flight in flights {
    if flight.from != place {
      found.push("{who} is at {place}, but its flight {flight.number} leaves from {flight.from}.")
    }

    place = flight.to
  }

  found
}

// Why an aircraft doesn't suit a flight.
pub fn misfit(aircraft: Aircraft, flight: Flight) -> Text {
  if flight.passengers > aircraft.seats {
    "{aircraft.tail} has {aircraft.seats} seats, and flight {flight.number} has {flight.passengers} passengers."
  } else {
    "{aircraft.tail} can fly for {aircraft.range} min, and flight {flight.number} takes {flight.duration}."
  }
}
