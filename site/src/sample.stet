// A made-up day at a made-up airline. Morning fog in San Francisco crosses the country by crew, by
// aircraft and by passengers, and ties in Denver with a repair in Dallas.
import ./rules/clock
import ./rules/day { Aircraft, Connection, Crew, Day, Disruption, Flight, Grounding }

// New York to Boston at six in the evening, where the page begins.
pub const evening_flight = 405

pub fn day() -> Day {
  flights = timetable()
  crews = roster(flights)
  Day { flights, aircraft: fleet(), crews, connections: connections(), disruptions: disruptions() }
}

// Each crew has 14 hours from when its first flight is due out, but for Amari and the reserve.
fn roster(flights: [Flight]) -> List<Crew> {
  var crews = List<Crew>()
  for name in Set.of(flights.map(it => it.crew)) {
    start = flights.filter(it => it.crew == name).map(it => it.scheduled).min() else continue
    end = if name == "Amari" { at("22:00") } else { start + 14 * 60 }
    crews.push(Crew { name, changeover: 35, start, end })
  }

  crews.push(Crew {
    name: "Ito",
    changeover: 35,
    base: "BOS",
    start: at("20:00"),
    end: at("04:00+1"),
  })

  crews
}

fn fleet() -> List<Aircraft> {
  [
    Aircraft { tail: "N71LK", base: "SFO", seats: 160, range: 330, turnaround: 40 },
    Aircraft { tail: "N72LK", base: "SFO", seats: 160, range: 330, turnaround: 40 },
    Aircraft { tail: "N73LK", base: "PHX", seats: 160, range: 330, turnaround: 40 },
    Aircraft { tail: "N74LK", base: "BOS", seats: 130, range: 240, turnaround: 35 },
    Aircraft { tail: "N75LK", base: "ATL", seats: 160, range: 330, turnaround: 40 },
    Aircraft { tail: "N76LK", base: "BOS", seats: 76, range: 150, turnaround: 30 },
    Aircraft { tail: "N77LK", base: "DTW", seats: 76, range: 150, turnaround: 30 },
    Aircraft { tail: "N78LK", base: "DFW", seats: 130, range: 240, turnaround: 40 },
    Aircraft { tail: "N79LK", base: "DEN", seats: 130, range: 240, turnaround: 35 },
  ]
}

fn timetable() -> List<Flight> {
  [
    flight(101, "SFO-DEN", "06:30", 150, 152, "N71LK", "Okafor"),
    flight(102, "DEN-DFW", "09:55", 110, 148, "N71LK", "Lindqvist"),
    flight(103, "DFW-ATL", "12:50", 120, 139, "N71LK", "Lindqvist"),
    flight(104, "ATL-MIA", "16:05", 110, 155, "N71LK", "Baptiste"),
    flight(105, "MIA-ATL", "19:30", 115, 131, "N71LK", "Baptiste"),
    flight(201, "SFO-SEA", "07:00", 120, 144, "N72LK", "Tanaka"),
    flight(202, "SEA-SLC", "09:55", 120, 127, "N72LK", "Tanaka"),
    flight(203, "SLC-DEN", "12:50", 85, 118, "N72LK", "Tanaka"),
    flight(204, "DEN-PHX", "15:25", 110, 124, "N72LK", "Reyes"),
    flight(205, "PHX-SFO", "18:45", 125, 129, "N72LK", "Reyes"),
    flight(301, "PHX-DEN", "06:45", 110, 133, "N73LK", "Lindqvist"),
    flight(302, "DEN-MSP", "10:00", 115, 141, "N73LK", "Okafor"),
    flight(303, "MSP-ORD", "12:45", 85, 150, "N73LK", "Okafor"),
    flight(304, "ORD-DEN", "15:30", 150, 157, "N73LK", "Novak"),
    flight(305, "DEN-LAX", "19:40", 145, 146, "N73LK", "Novak"),
    flight(401, "BOS-ORD", "07:30", 160, 117, "N74LK", "Haddad"),
    flight(402, "ORD-STL", "11:00", 70, 96, "N74LK", "Haddad"),
    flight(403, "STL-ORD", "12:55", 70, 104, "N74LK", "Haddad"),
    flight(404, "ORD-JFK", "14:55", 140, 126, "N74LK", "Whitfield"),
    flight(405, "JFK-BOS", "18:00", 75, 122, "N74LK", "Moreau"),
    flight(406, "BOS-DCA", "20:00", 95, 109, "N74LK", "Moreau"),
    flight(501, "ATL-MCO", "08:15", 85, 158, "N75LK", "Baptiste"),
    flight(502, "MCO-ATL", "10:40", 90, 149, "N75LK", "Baptiste"),
    flight(503, "ATL-JFK", "15:00", 135, 136, "N75LK", "Moreau"),
    flight(504, "JFK-MIA", "18:55", 185, 121, "N75LK", "Whitfield"),
    flight(601, "BOS-DCA", "08:00", 95, 71, "N76LK", "Singh"),
    flight(602, "DCA-BOS", "10:20", 90, 64, "N76LK", "Singh"),
    flight(603, "BOS-JFK", "15:30", 75, 69, "N76LK", "Castillo"),
    flight(604, "JFK-DCA", "18:45", 80, 73, "N76LK", "Castillo"),
    flight(701, "DTW-ORD", "12:30", 75, 58, "N77LK", "Amari"),
    flight(702, "ORD-BOS", "15:00", 135, 74, "N77LK", "Amari"),
    flight(703, "BOS-YUL", "19:55", 80, 62, "N77LK", "Amari"),
    flight(801, "DFW-IAH", "07:30", 70, 101, "N78LK", "Dunne"),
    flight(802, "IAH-DFW", "09:25", 70, 112, "N78LK", "Dunne"),
    flight(803, "DFW-DEN", "11:50", 120, 125, "N78LK", "Dunne"),
    flight(804, "DEN-LAS", "14:45", 115, 119, "N78LK", "Petrov"),
    flight(805, "LAS-DEN", "18:00", 110, 108, "N78LK", "Petrov"),
  ]
}

fn connections() -> List<Connection> {
  [
    Connection { inbound: 101, outbound: 302, passengers: 9, transfer: 30, is_held: false },
    Connection { inbound: 203, outbound: 804, passengers: 7, transfer: 30, is_held: false },
    Connection { inbound: 303, outbound: 404, passengers: 23, transfer: 35, is_held: true },
    Connection { inbound: 303, outbound: 702, passengers: 6, transfer: 35, is_held: false },
    Connection { inbound: 803, outbound: 204, passengers: 18, transfer: 35, is_held: true },
    Connection { inbound: 404, outbound: 405, passengers: 4, transfer: 25, is_held: false },
    Connection { inbound: 404, outbound: 504, passengers: 8, transfer: 30, is_held: false },
    Connection { inbound: 405, outbound: 703, passengers: 14, transfer: 30, is_held: true },
  ]
}

fn disruptions() -> List<Disruption> {
  [
    Disruption {
      name: "Fog in San Francisco",
      kind: :fog,
      flights: [101, 201],
      until: at("08:30"),
    },
    Disruption {
      name: "Oil leak in Dallas",
      kind: :repair,
      flights: [],
      grounding: Grounding { tail: "N78LK", start: at("10:35") },
      until: at("13:20"),
    },
  ]
}

fn flight(
  number: Int,
  route: Str,
  time: Str,
  duration: Int,
  passengers: Int,
  aircraft: Str,
  crew: Str,
) -> Flight {
  (from, to) = (route[..3], route[4..])
  Flight { number, from, to, scheduled: at(time), duration, passengers, aircraft, crew }
}

fn at(time: Str) -> clock.LateMinute { clock.read_late(time) else panic("not a time") }
