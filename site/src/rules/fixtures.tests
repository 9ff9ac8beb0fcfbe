// Small days for the tests of the rules.
import ./clock
import ./day { Aircraft, Connection, Crew, Day, Disruption, Flight }

pub fn at(time: Str) -> clock.Minute { clock.read(time) else panic("not a time") }

// A flight of one hour with 100 passengers, on a route such as "SFO-DEN".
pub fn flight(number: Int, route: Str, time: Str, aircraft: Str, crew: Str) -> Flight {
  (from, to) = (route[..3], route[4..])
  Flight { number, from, to, scheduled: at(time), duration: 60, passengers: 100, aircraft, crew }
}

// An aircraft with 150 seats, which needs 30 minutes between flights.
pub fn aircraft(tail: Str, base: Str) -> Aircraft {
  Aircraft { tail, base, seats: 150, range: 300, turnaround: 30 }
}

// Twelve passengers, who need 25 minutes.
pub fn held(inbound: Int, outbound: Int) -> Connection {
  Connection { inbound, outbound, passengers: 12, transfer: 25, is_held: true }
}

pub fn fog(number: Int, until: Str) -> Disruption {
  Disruption { name: "Fog on {number}", kind: :fog, flights: [number], until: at(until) }
}

// Flight 1 is an hour late into Denver, where it lands at 08:00. Its aircraft goes on as flight 2,
// its crew as flight 3, and some of its passengers on flight 4. A crew needs 20 minutes.
pub fn hub_day() -> Day {
  Day {
    flights: [
      flight(1, "SFO-DEN", "06:00", "A", "Ames"),
      flight(2, "DEN-ORD", "07:40", "A", "Bell"),
      flight(3, "DEN-SEA", "07:50", "B", "Ames"),
      flight(4, "DEN-DFW", "08:10", "C", "Cruz"),
      flight(5, "ORD-BOS", "09:30", "A", "Bell"),
    ],
    aircraft: [aircraft("A", "SFO"), aircraft("B", "DEN"), aircraft("C", "DEN")],
    crews: ["Ames", "Bell", "Cruz"].map(name => Crew { name, changeover: 20 }),
    connections: [held(1, 4)],
    disruptions: [fog(1, "07:00")],
  }
}
