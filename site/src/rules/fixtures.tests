// Small days for the tests of the rules.
import random
import ./clock
import ./day { Aircraft, Connection, Crew, Day, Disruption, Flight, Grounding, Role }
import ./forecast { Forecast }
import ./model { Model }
import ./offers { swap_choices }
import ./scenario { Move, Scenario, toggle }

pub fn at(time: Str) -> clock.Minute { clock.read(time) else panic("not a time") }

// A flight of one hour with 100 passengers, on a route such as "SFO-DEN".
pub fn flight(number: Int, route: Str, time: Str, aircraft: Str, crew: Str) -> Flight {
  (from, to) = (route[..3], route[4..])
  Flight { number, from, to, scheduled: at(time), duration: 60, passengers: 100, aircraft, crew }
}

// An aircraft with 150 seats, which needs 30 minutes between flights.
pub fn aircraft(tail: Str, base: Str) -> Aircraft {
  Aircraft { tail, base, seats: 150, range: 300, turnaround: 30 }
}

// Twelve passengers, who need 25 minutes.
pub fn held(inbound: Int, outbound: Int) -> Connection {
  Connection { inbound, outbound, passengers: 12, transfer: 25, is_held: true }
}

pub fn fog(number: Int, until: Str) -> Disruption {
  Disruption { name: "Fog on {number}", kind: :fog, flights: [number], until: at(until) }
}

pub fn repair(tail: Str, start: Str, until: Str, name: Str = "Oil leak") -> Disruption {
  grounding = Grounding { tail, start: at(start) }
  Disruption { name, kind: :repair, flights: [], grounding, until: at(until) }
}

// Each aircraft starts where the first of its `flights` leaves, and each crew needs 30 minutes.
pub fn day_of(take flights: List<Flight>, take disruptions: List<Disruption> = []) -> Day {
  var day = Day { ..Day.empty(), disruptions }
  for each in flights {
    if day.find_aircraft(each.aircraft) is none {
      day.aircraft.push(aircraft(each.aircraft, each.from))
    }

    if day.find_crew(each.crew) is none { day.crews.push(Crew { name: each.crew, changeover: 30 }) }
  }

  Day { ..day, flights }
}

// Flight 1 is an hour late into Denver, where it lands at 08:00. Its aircraft goes on as flight 2,
// its crew as flight 3, and some of its passengers on flight 4. A crew needs 20 minutes.
pub fn hub_day() -> Day {
  Day {
    flights: [
      flight(1, "SFO-DEN", "06:00", "A", "Ames"),
      flight(2, "DEN-ORD", "07:40", "A", "Bell"),
      flight(3, "DEN-SEA", "07:50", "B", "Ames"),
      flight(4, "DEN-DFW", "08:10", "C", "Cruz"),
      flight(5, "ORD-BOS", "09:30", "A", "Bell"),
    ],
    aircraft: [aircraft("A", "SFO"), aircraft("B", "DEN"), aircraft("C", "DEN")],
    crews: ["Ames", "Bell", "Cruz"].map(name => Crew { name, changeover: 20 }),
    connections: [held(1, 4)],
    disruptions: [fog(1, "07:00")],
  }
}

// Three aircraft start in Denver, and N3 is a spare. Each flight takes two hours.
pub fn small_day(take disruptions: List<Disruption>) -> Day {
  flights = [
    flight(1, "DEN-ORD", "08:00", "N1", "A"),
    flight(2, "DEN-SFO", "10:00", "N2", "B"),
    flight(3, "ORD-BOS", "11:00", "N1", "A"),
  ]

  Day {
    flights: flights.map(it => Flight { ..it, duration: 120 }),
    aircraft: ["N1", "N2", "N3"].map(tail => aircraft(tail, "DEN")),
    crews: ["A", "B"].map(name => Crew { name, changeover: 30 }),
    connections: [],
    disruptions,
  }
}

// Fog holds flight 1 until 08:00, so crew A is late into Denver for flights 2 and 3. Crew B is
// there until it leaves on flight 4. Each flight takes two hours.
pub fn late_crew_day(a_ends: Str? = none, b_ends: Str? = none) -> Day {
  flights = [
    flight(1, "SFO-DEN", "06:00", "N1", "A"),
    flight(2, "DEN-ORD", "09:00", "N2", "A"),
    flight(3, "ORD-BOS", "12:00", "N2", "A"),
    flight(4, "DEN-LAX", "11:00", "N3", "B"),
  ]

  Day {
    flights: flights.map(it => Flight { ..it, duration: 120 }),
    aircraft: [aircraft("N1", "SFO"), aircraft("N2", "DEN"), aircraft("N3", "DEN")],
    crews: [
      Crew { name: "A", changeover: 30, end: a_ends.map(it => clock.LateMinute(at(it))) },
      Crew { name: "B", changeover: 30, end: b_ends.map(it => clock.LateMinute(at(it))) },
    ],
    connections: [Connection { ..held(1, 2), passengers: 10, transfer: 30, is_held: false }],
    disruptions: [Disruption { ..fog(1, "08:00"), name: "Fog" }],
  }
}

// Adds a reserve, R, who's in Denver until 20:00.
pub fn with_reserve(take day: Day, start: Str) -> Day {
  day.crews.push(Crew {
    name: "R",
    changeover: 30,
    base: "DEN",
    start: at(start),
    end: at("20:00"),
  })

  day
}

// The late crew's day with no fog. A leak holds N2 until noon, and crew B can't wait for it.
pub fn leaking_day() -> Day {
  Day { ..late_crew_day(b_ends: "13:30"), disruptions: [repair("N2", "07:00", "12:00")] }
}

// A repair holds N1 and flight 1 until 15:00. By 11:30, N2 is back in Denver from flights 2 and 3,
// which are due out later.
pub fn overtaken_day() -> Day {
  Day {
    flights: [
      flight(1, "DEN-ORD", "08:00", "N1", "A"),
      flight(2, "DEN-ORD", "09:00", "N2", "B"),
      flight(3, "ORD-DEN", "10:30", "N2", "B"),
    ],
    aircraft: ["N1", "N2"].map(tail => aircraft(tail, "DEN")),
    crews: ["A", "B"].map(name => Crew { name, changeover: 30 }),
    connections: [],
    disruptions: [repair("N1", "07:00", "15:00")],
  }
}

// Flight 1 is due out first, but N2 and crew B are kept to take it last, at 12:00. Its passengers
// miss flight 3.
pub fn turned_day() -> Day {
  Day {
    flights: [
      Flight { ..flight(1, "DEN-ORD", "08:00", "N2", "B"), kept_turn: 2 },
      Flight { ..flight(2, "DEN-ORD", "09:00", "N2", "B"), kept_turn: 0 },
      Flight { ..flight(3, "ORD-DEN", "10:30", "N2", "B"), kept_turn: 1 },
    ],
    aircraft: [aircraft("N1", "ORD"), aircraft("N2", "DEN")],
    crews: [Crew { name: "B", changeover: 30 }],
    connections: [Connection { ..held(1, 3), is_held: false }],
    disruptions: [],
  }
}

// A busy day among a few airports, in which each aircraft leaves from where it last landed. Times
// are multiples of ten, so that ties are common, and some turns are tighter than they can be.
pub fn random_day(seed: u32, airport_count: Int = 3) -> Day {
  require 2 <= airport_count <= 6

  var rng = random.new(seed), day = Day.empty()
  airports: List<Text> = ["DEN", "ORD", "SFO", "BOS", "SEA", "DFW"]
  day.crews = ["Ames", "Bell", "Cruz", "Diaz"].map(name => Crew { name, changeover: 20 })
  for tail in ["A", "B", "C", "D"] {
    var place = rng.below(airport_count), time = 360 + 10 * rng.below(12)
    day.aircraft.push(Aircraft {
      ..aircraft(tail, airports[place]),
      seats: 120 + 30 * rng.below(2),
    })

    for _ in 0..rng.below(5) {
      next = (place + 1 + rng.below(airport_count - 1)) % airport_count
      day.flights.push(Flight {
        number: day.flights.size + 1,
        from: airports[place],
        to: airports[next],
        scheduled: time,
        duration: 50 + 10 * rng.below(2),
        passengers: min(100 + 10 * rng.below(4), day.aircraft[day.aircraft.size - 1].seats),
        aircraft: tail,
        crew: day.crews[rng.below(4)].name,
      })

      (place, time) = (next, time + 70 + 10 * rng.below(10))
    }
  }

  for inbound in day.flights {
    if rng.below(5) == 0 {
      until = inbound.scheduled + 10 * rng.below(20)
      day.disruptions.push(Disruption { ..fog(inbound.number, "00:00"), until })
    }

    for outbound in day.flights {
      if inbound.to == outbound.from
          and inbound.scheduled < outbound.scheduled
          and rng.below(3) == 0 {
        connection = held(inbound.number, outbound.number)
        day.connections.push(Connection { ..connection, transfer: 20, is_held: rng.below(2) == 0 })
      }
    }
  }

  // An aircraft may have several repairs, which overlap or follow on, and are listed in no order.
  for count in 0..rng.below(6) {
    grounding = Grounding { tail: day.aircraft[rng.below(3)].tail, start: 360 + 10 * rng.below(40) }
    until = grounding.start + 10 + 10 * rng.below(15)
    day.disruptions.push(Disruption {
      name: "Repair {count}",
      kind: :repair,
      flights: [],
      grounding,
      until,
    })
  }

  for edit crew in day.crews {
    if rng.below(3) == 0 { crew.start = 360 + 10 * rng.below(20) }
    if rng.below(2) == 0 { crew.end = 600 + 10 * rng.below(50) }
  }

  day
}

// A day whose trails are tangled. One fog holds every flight, and every link takes one hour or
// two, so most causes are tied.
pub fn tied_day(seed: u32) -> Day {
  var rng = random.new(seed), day = random_day(seed, airport_count: 2)
  for edit each in day.flights { each.duration = 30 }
  for edit each in day.aircraft { each.turnaround = 30 + 60 * rng.below(2) }
  for edit each in day.crews { each.changeover = 30 + 60 * rng.below(2) }
  for edit each in day.connections {
    (each.transfer, each.is_held) = (30 + 60 * rng.below(2), true)
  }

  day.disruptions = [Disruption { ..fog(1, "16:00"), flights: day.flights.map(it => it.number) }]
  day
}

// Gives nearly every flight a crew that's at its airport, so that crews can be swapped, and adds
// two reserves. Some crews have a base, a start or an end.
fn give_crews_that_are_there(edit day: Day, seed: u32) {
  var rng = random.new(seed), places = Map<Text, Text>()
  day.crews = []
  day.flights.sort_by(it => (it.scheduled, it.number))
  for edit each in day.flights {
    near = places.filter((_, place) => place == each.from or rng.below(30) == 0).keys()
    if near.is_empty() or rng.below(6) == 0 {
      each.crew = "Crew{day.crews.size}"
      day.crews.push(Crew { name: each.crew, changeover: 20 })
      if rng.below(2) == 0 { day.crews[day.crews.size - 1].base = each.from }
    } else {
      each.crew = near[rng.below(near.size)]
    }

    places[each.crew] = each.to
  }

  day.flights.sort_by(it => it.number)
  for base in ["DEN", "ORD"] {
    day.crews.push(Crew { name: "In{base}", changeover: 20, base })
  }

  for edit crew in day.crews {
    if rng.below(2) == 0 { crew.start = 360 + 10 * rng.below(24) }
    if rng.below(2) == 0 { crew.end = 600 + 10 * rng.below(70) }
  }
}

// A day that's sound and awkward. Its flights are entered in no order, and some are due out
// together or close to midnight. No two aircraft or crews need the same time, and some need none.
// An aircraft may have to jump, or may not suit its own flight.
pub fn odd_day(seed: u32) -> Day {
  var rng = random.new(seed), day = random_day(seed, airport_count: 2 + Int(seed % 2))
  if seed % 3 > 0 { give_crews_that_are_there(edit day, seed) }
  shift = if rng.below(4) == 0 { 470 } else { 0 }
  for index, edit plane in day.aircraft {
    (plane.turnaround, plane.range) = (15 * index, 60 - 5 * rng.below(2) * rng.below(2))
    if rng.below(12) == 0 { plane.base = "SFO" }
  }

  for index, edit crew in day.crews {
    crew.changeover = 7 * index
    crew.start = crew.start.map(it => clock.LateMinute(it + shift))
    crew.end = crew.end.map(it => clock.LateMinute(it + shift))
  }

  for edit each in day.flights { each.scheduled = min(each.scheduled + shift, 1439) }
  for edit connection in day.connections { connection.transfer = rng.below(3) * rng.below(30) }
  for edit disruption in day.disruptions {
    disruption.until += shift + rng.below(2)
    if edit disruption.grounding is some(grounding) {
      grounding.start += shift + rng.below(2)
      continue
    }

    for each in day.flights {
      if rng.below(8) == 0 { disruption.flights.push(each.number) }
    }
  }

  flights = copy day.flights
  day.connections.retain(
    it => flights[it.inbound - 1].scheduled < flights[it.outbound - 1].scheduled
  )
  rng.shuffle(edit day.flights)
  day
}

// Gives some flights kept turns, as edits or a file might leave them. Some turns are the same, and
// the day may have a flight that waits for itself.
pub fn with_random_turns(take day: Day, seed: u32) -> Day {
  var rng = random.new(seed)
  for edit each in day.flights {
    if rng.below(2) == 0 { each.kept_turn = rng.below(5) }
  }

  day
}

// A day with kept turns, and a connection wherever there can be one. Many of those can be held, but
// not all together. About half of those that can are.
pub fn knotted_day(seed: u32) -> Day {
  var rng = random.new(seed), day = Day { ..random_day(seed, airport_count: 2), connections: [] }
  for edit each in day.flights {
    (each.crew, each.kept_turn) = ("Of{each.aircraft}", rng.below(5))
  }

  day.crews = day.aircraft.map(it => Crew { name: "Of{it.tail}", changeover: 20 })
  flights = copy day.flights
  for inbound in flights {
    for outbound in flights.filter(
      it => it.from == inbound.to and it.scheduled > inbound.scheduled
    ) {
      day.connections.push(held(inbound.number, outbound.number))
      if rng.below(2) == 0 or Model.of(day, []).is_deadlocked() {
        day.connections[day.connections.size - 1].is_held = false
      }
    }
  }

  day
}

// Holds and releases in any order. A connection may have several, as it can after a renumbering.
pub fn random_holds(day: Day, seed: u32, count: Int) -> List<Move> {
  if day.connections.is_empty() { return [] }
  var rng = random.new(seed), moves = List<Move>()
  for _ in 0..count {
    connection = day.connections[rng.below(day.connections.size)]
    moves.push(:hold(connection.inbound, connection.outbound, rng.below(2) == 0))
  }

  moves
}

// Moves of every kind on a day from `random_day` or `odd_day`. Most of the swaps were possible when
// they were picked, and later holds may rule them out. A few moves name what isn't in the day.
pub fn random_moves(take day: Day, seed: u32, count: Int) -> List<Move> {
  var rng = random.new(seed), scenario = Scenario { day }
  for _ in 0..count {
    forecast = scenario.play().forecast
    (connections, number) = (forecast.day.connections, 1 + rng.below(forecast.legs.size + 1))
    var choices = List<Move>()
    match rng.below(11) {
      0 => choices = [:hold(number, 99, false), :swap(number, "A"), :swap(number, "Z")]
      1 => choices = [:swap_crew(number, "InDEN"), :swap_crew(number, "Ames")]
      2..=4 => choices = connections.map(toggle)
      5..=6 => choices = possible_swaps(forecast, :crew)
      else => choices = possible_swaps(forecast, :aircraft)
    }

    if not choices.is_empty() { scenario.add(choices[rng.below(choices.size)]) }
  }

  scenario.moves
}

fn possible_swaps(forecast: Forecast, role: Role) -> List<Move> {
  List
    .filled_by(forecast.legs.size, at => swap_choices(forecast, role, at))
    .flat_map(choices => choices.possible.map(it => it.offer.move))
}
