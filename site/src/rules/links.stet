// What a flight has to wait for. Flights are known here by their positions in the day's list.
//
// That list is in *working order*: each aircraft and each crew works its flights in the order that
// they're listed, and a flight that's held comes after the one that it's held for. So every link
// points back to an earlier position, and one pass down the list can forecast the whole day.
import ./clock { LateMinute, minutes_in_day }
import ./day { Day }

// `from` is the position of the flight that brings the aircraft, the crew or the passengers.
// `connection` and `index` are positions in the day's other lists. A crew's first flight waits for
// its `start`.
pub type Link =
  | aircraft(from: Size)
  | crew(from: Size)
  | passengers(from: Size, connection: Size)
  | disruption(index: Size)
  | start(minute: LateMinute)

// The flight that a link comes from. Only a disruption and a crew's start have none.
pub fn Link.source(self) -> Size? {
  claim (result is none) == (self is :disruption(_) | :start(_))
  claim if result is some(from) {
    self == :aircraft(from) or self == :crew(from) or (self is :passengers(it, _) and it == from)
  }

  match self {
    :aircraft(from) | :crew(from) | :passengers(from, _) => from
    :disruption(_) | :start(_) => none
  }
}

// An aircraft's and a crew's links point back whatever the order, so only holds can break it.
pub spec fn is_in_working_order(day: Day) -> Bool {
  every connection in day.connections {
    if connection.is_held {
      is_listed_before(day, connection.inbound, connection.outbound)
    }
  }
}

// `first` and `second` are flight numbers.
pub spec fn is_listed_before(day: Day, first: Int, second: Int) -> Bool {
  day.position_of(first) is some(from) and day.position_of(second) is some(to) and from < to
}

// The meaning of "required link". A disruption that holds an aircraft is only required of the
// flights that leave at or after its start.
pub spec fn is_required(day: Day, at: Size, departure: Int, link: Link) -> Bool {
  require at < day.flights.size

  is_linked(day, at, link) and holds_from(day, link) <= departure
}

// Whether a link would be required of a flight that left late enough.
pub spec fn is_linked(day: Day, at: Size, link: Link) -> Bool {
  require at < day.flights.size

  flights = day.flights
  match link {
    :aircraft(from) => from < at
      and flights[from].aircraft == flights[at].aircraft
      and every between in from + 1..at { flights[between].aircraft != flights[at].aircraft }
    :crew(from) => from < at
      and flights[from].crew == flights[at].crew
      and every between in from + 1..at { flights[between].crew != flights[at].crew }
    :passengers(from, index) => index < day.connections.size
      and day.connections[index].is_held
      and day.connections[index].outbound == flights[at].number
      and day.position_of(day.connections[index].inbound) == from
    :disruption(index) => index < day.disruptions.size
      and (day.disruptions[index].flights.has(flights[at].number)
        or day.disruptions[index].grounding?.tail == flights[at].aircraft)
    :start(minute) => day.find_crew(flights[at].crew)?.start == minute
      and every earlier in 0..at { flights[earlier].crew != flights[at].crew }
  }
}

pub fn links_into(day: Day, at: Size) -> List<Link> {
  require at < day.flights.size
  claim every link: Link { result.has(link) == is_linked(day, at, link) }
  claim result.all_distinct(link => link)

  (flight, earlier) = (day.flights[at], day.flights[..at])
  var links = List<Link>()
  if earlier.find_last_where(it => it.aircraft == flight.aircraft) is some(from) {
    links.push(:aircraft(from))
  }

  if earlier.find_last_where(it => it.crew == flight.crew) is some(from) {
    links.push(:crew(from))
  } else if day.find_crew(flight.crew)?.start is some(minute) {
    links.push(:start(minute))
  }

  for index, connection in day.connections {
    // Each loop adds just the links of its own kind. Saying so keeps the proof quick.
    invariant every link: Link {
      links.has(link) == (is_linked(day, at, link) and is_looked_at(link, index, 0))
    }

    if not connection.is_held or connection.outbound != flight.number { continue }
    if day.position_of(connection.inbound) is some(from) { links.push(:passengers(from, index)) }
  }

  for index, disruption in day.disruptions {
    // The same again, now that every connection has been looked at.
    invariant every link: Link {
      links.has(link)
        == (is_linked(day, at, link) and is_looked_at(link, day.connections.size, index))
    }

    if disruption.flights.has(flight.number) or disruption.grounding?.tail == flight.aircraft {
      links.push(:disruption(index))
    }
  }

  links
}

spec fn is_looked_at(link: Link, connections: Size, disruptions: Size) -> Bool {
  match link {
    :aircraft(_) | :crew(_) | :start(_) => true
    :passengers(_, index) => index < connections
    :disruption(index) => index < disruptions
  }
}

// The first minute at which a link can keep a flight on the ground.
pub fn holds_from(day: Day, link: Link) -> Int {
  require if link is :disruption(index) { index < day.disruptions.size } else { true }
  claim if link is :disruption(index) and day.disruptions[index].grounding is some(held) {
    result == held.start
  } else {
    result == 0
  }

  :disruption(index) = link else return 0
  day.disruptions[index].grounding?.start else 0
}

// The minutes that a link needs after its flight has landed.
pub fn time_needed(day: Day, link: Link) -> Int {
  claim 0 <= result <= minutes_in_day
  claim match link {
    :aircraft(from) =>
      day.aircraft.any(it => it.tail == day.flights[from].aircraft and it.turnaround == result)
    :crew(from) =>
      day.crews.any(it => it.name == day.flights[from].crew and it.changeover == result)
    :passengers(_, index) => result == day.connections[index].transfer
    :disruption(_) | :start(_) => result == 0
  }

  match link {
    :aircraft(from) =>
      day.find_aircraft(day.flights[from].aircraft)?.turnaround else panic("an unknown aircraft")
    :crew(from) => day.find_crew(day.flights[from].crew)?.changeover else panic("an unknown crew")
    :passengers(_, index) => day.connections[index].transfer
    :disruption(_) | :start(_) => 0
  }
}
