// Small days for the tests of the rules.
import random
import ./clock
import ./day { Aircraft, Connection, Crew, Day, Disruption, Flight }

pub fn at(time: Str) -> clock.Minute { clock.read(time) else panic("not a time") }

// A flight of one hour with 100 passengers, on a route such as "SFO-DEN".
pub fn flight(number: Int, route: Str, time: Str, aircraft: Str, crew: Str) -> Flight {
  (from, to) = (route[..3], route[4..])
  Flight { number, from, to, scheduled: at(time), duration: 60, passengers: 100, aircraft, crew }
}

// An aircraft with 150 seats, which needs 30 minutes between flights.
pub fn aircraft(tail: Str, base: Str) -> Aircraft {
  Aircraft { tail, base, seats: 150, range: 300, turnaround: 30 }
}

// Twelve passengers, who need 25 minutes.
pub fn held(inbound: Int, outbound: Int) -> Connection {
  Connection { inbound, outbound, passengers: 12, transfer: 25, is_held: true }
}

pub fn fog(number: Int, until: Str) -> Disruption {
  Disruption { name: "Fog on {number}", kind: :fog, flights: [number], until: at(until) }
}

// Flight 1 is an hour late into Denver, where it lands at 08:00. Its aircraft goes on as flight 2,
// its crew as flight 3, and some of its passengers on flight 4. A crew needs 20 minutes.
pub fn hub_day() -> Day {
  Day {
    flights: [
      flight(1, "SFO-DEN", "06:00", "A", "Ames"),
      flight(2, "DEN-ORD", "07:40", "A", "Bell"),
      flight(3, "DEN-SEA", "07:50", "B", "Ames"),
      flight(4, "DEN-DFW", "08:10", "C", "Cruz"),
      flight(5, "ORD-BOS", "09:30", "A", "Bell"),
    ],
    aircraft: [aircraft("A", "SFO"), aircraft("B", "DEN"), aircraft("C", "DEN")],
    crews: ["Ames", "Bell", "Cruz"].map(name => Crew { name, changeover: 20 }),
    connections: [held(1, 4)],
    disruptions: [fog(1, "07:00")],
  }
}

// A busy day among a few airports, in which each aircraft leaves from where it last landed. Times
// are multiples of ten, so that ties are common, and some turns are tighter than they can be.
pub fn random_day(seed: u32, airport_count: Int = 3) -> Day {
  require 2 <= airport_count <= 6

  var rng = random.new(seed), day = Day.empty()
  airports: List<Text> = ["DEN", "ORD", "SFO", "BOS", "SEA", "DFW"]
  day.crews = ["Ames", "Bell", "Cruz", "Diaz"].map(name => Crew { name, changeover: 20 })
  for tail in ["A", "B", "C", "D"] {
    var place = rng.below(airport_count), time = 360 + 10 * rng.below(12)
    day.aircraft.push(Aircraft {
      ..aircraft(tail, airports[place]),
      seats: 120 + 30 * rng.below(2),
    })

    for _ in 0..rng.below(5) {
      next = (place + 1 + rng.below(airport_count - 1)) % airport_count
      day.flights.push(Flight {
        number: day.flights.size + 1,
        from: airports[place],
        to: airports[next],
        scheduled: time,
        duration: 50 + 10 * rng.below(2),
        passengers: min(100 + 10 * rng.below(4), day.aircraft[day.aircraft.size - 1].seats),
        aircraft: tail,
        crew: day.crews[rng.below(4)].name,
      })

      (place, time) = (next, time + 70 + 10 * rng.below(10))
    }
  }

  for inbound in day.flights {
    if rng.below(5) == 0 {
      until = inbound.scheduled + 10 * rng.below(20)
      day.disruptions.push(Disruption { ..fog(inbound.number, "00:00"), until })
    }

    for outbound in day.flights {
      if inbound.to == outbound.from
          and inbound.scheduled < outbound.scheduled
          and rng.below(3) == 0 {
        connection = held(inbound.number, outbound.number)
        day.connections.push(Connection { ..connection, transfer: 20, is_held: rng.below(2) == 0 })
      }
    }
  }

  day
}
