// What the controller enters: a day's flights, the things that they share, and what goes wrong.
import fields { Fields }
import json { Json }
import ./clock { LateMinute, Minute, minutes_in_day }

pub type FlightNumber = Int where 1 <= it <= 9999, "must be from 1 to 9999"
pub type People = Int where 0 <= it <= 999, "must be from 0 to 999"
pub type Gap = Int where 0 <= it <= minutes_in_day, "must be from 0 to 1440 minutes"
pub type FlyingTime = Int where 1 <= it <= minutes_in_day, "must be from 1 to 1440 minutes"
pub type Name = Text where not it.is_blank(), "can't be blank"

pub type Airport = Text
  where it.size == 3 and it.bytes.all(letter => letter is 'A'..='Z'),
    "must be three capital letters"

// `aircraft` is a tail number, and `crew` is a crew's name. A worker takes those of its flights
// that have a `kept_turn` in the order of those, whenever they're due out (see order.stet).
pub data Flight {
  key number: FlightNumber,
  from: Airport,
  to: Airport,
  scheduled: Minute,
  duration: FlyingTime,
  passengers: People,
  aircraft: Name,
  crew: Name,
  kept_turn: Int? = none,
}

// `base` is where it starts the day, and `range` is the longest flight that it can make.
pub data Aircraft {
  key tail: Name,
  base: Airport,
  seats: People,
  range: FlyingTime,
  turnaround: Gap,
}

// It's at its `base` from its `start`, and should have landed by its `end`.
pub data Crew {
  key name: Name,
  changeover: Gap,
  base: Airport? = none,
  start: LateMinute? = none,
  end: LateMinute? = none,
}

// Passengers who change flights. The outbound flight only waits for them if it's held.
pub data Connection {
  inbound: FlightNumber,
  outbound: FlightNumber,
  passengers: People,
  transfer: Gap,
  is_held: Bool,
}

pub table Trouble | label: Str {
  fog             | "Fog"
  storm           | "Storm"
  snow            | "Snow or ice"
  repair          | "Repair"
  traffic         | "Air traffic"
  other           | "Something else"
}

// The aircraft that a disruption holds, and the first minute at which it can't take off.
pub data Grounding { tail: Name, start: LateMinute }

// Something from outside the schedule, which keeps either some flights or one aircraft on the
// ground until a given time.
pub data Disruption {
  key name: Name,
  kind: Trouble,
  flights: List<FlightNumber>,
  grounding: Grounding? = none,
  until: LateMinute,
}

// The two kinds of thing that work flights. A *worker* is the name of one: a tail or a crew's name.
pub type Role = aircraft | crew

pub data Day {
  flights: List<Flight>,
  aircraft: List<Aircraft>,
  crews: List<Crew>,
  connections: List<Connection>,
  disruptions: List<Disruption>,
}

pub Day is Json

// These can be the rows of a table.
pub Aircraft is Fields
pub Crew is Fields

pub fn Day.empty() -> Day {
  Day { flights: [], aircraft: [], crews: [], connections: [], disruptions: [] }
}

pub fn Day.position_of(self, number: Int) -> Size? {
  claim match result {
    some(at) => at < @flights.size and @flights[at].number == number
    none => every flight in @flights { flight.number != number }
  }

  @flights.find_where(flight => flight.number == number)
}

pub fn Day.flight(self, number: Int) -> read Flight? { @flights[try @position_of(number)] }

pub fn Day.find_aircraft(self, tail: Str) -> read Aircraft? {
  @aircraft.first_where(aircraft => aircraft.tail == tail)
}

pub fn Day.find_crew(self, name: Str) -> read Crew? {
  @crews.first_where(crew => crew.name == name)
}

pub fn Day.workers(self, role: Role) -> List<Name> {
  match role {
    :aircraft => @aircraft.map(it => it.tail)
    :crew => @crews.map(it => it.name)
  }
}

// Where a worker begins the day.
pub fn Day.base_of(self, role: Role, worker: Str) -> Airport? {
  match role {
    :aircraft => @find_aircraft(worker)?.base
    :crew => @find_crew(worker)?.base
  }
}

// When a worker is first at its base.
pub fn Day.start_of(self, role: Role, worker: Str) -> Int {
  if role is :crew { @find_crew(worker)?.start else 0 } else { 0 }
}

pub fn Flight.worker(self, role: Role) -> read Name {
  if role is :aircraft { @aircraft } else { @crew }
}

pub fn Flight.scheduled_arrival(self) -> Int { @scheduled + @duration }

pub fn Aircraft.suits(self, flight: Flight) -> Bool {
  flight.passengers <= @seats and flight.duration <= @range
}

pub fn Connection.joins(self, inbound: Int, outbound: Int) -> Bool {
  @inbound == inbound and @outbound == outbound
}
