// What must never happen in any forecast, said from the side of the people that it would hurt.
import ./forecast { Forecast }
import ./links { Link, is_linked, is_required, time_needed }

// Passengers who are being waited for never miss their flight.
pub proof fn held_connections_are_made(forecast: Forecast, index: Size, from: Size, to: Size) {
  require index < forecast.day.connections.size and forecast.day.connections[index].is_held
  require forecast.day.position_of(forecast.day.connections[index].inbound) == from
  require forecast.day.position_of(forecast.day.connections[index].outbound) == to
  claim forecast.margin(forecast.day.connections[index]) >= 0

  waits_for(forecast, from, to, :passengers(from, index))
}

// No aircraft takes off while a disruption holds it. Every move ends in a Forecast, so none can
// get round this.
pub proof fn no_held_aircraft_takes_off(forecast: Forecast, at: Size, index: Size) {
  require at < forecast.legs.size and index < forecast.day.disruptions.size

  spec leg = forecast.legs[at]
  spec disruption = forecast.day.disruptions[index]
  claim if disruption.grounding is some(held) and held.tail == leg.flight.aircraft {
    leg.departure < held.start or leg.departure >= disruption.until
  }

  link = Link.disruption(index)
  prove is_required(forecast.day, at, leg.departure, link) == leg.waits.any(it => it.link == link)
}

// No aircraft takes off on one flight before it has landed from another.
pub proof fn no_aircraft_is_in_two_places(forecast: Forecast, first: Size, second: Size) {
  require first < second < forecast.legs.size
  require forecast.day.flights[first].aircraft == forecast.day.flights[second].aircraft
  claim forecast.legs[first].arrival() <= forecast.legs[second].departure
  decreases second

  flights = forecast.day.flights
  previous = flights[..second].find_last_where(it => it.aircraft == flights[second].aircraft) else 0
  waits_for(forecast, previous, second, :aircraft(previous))
  if first < previous { no_aircraft_is_in_two_places(forecast, first, previous) }
}

// Nor does any crew.
pub proof fn no_crew_is_in_two_places(forecast: Forecast, first: Size, second: Size) {
  require first < second < forecast.legs.size
  require forecast.day.flights[first].crew == forecast.day.flights[second].crew
  claim forecast.legs[first].arrival() <= forecast.legs[second].departure
  decreases second

  flights = forecast.day.flights
  previous = flights[..second].find_last_where(it => it.crew == flights[second].crew) else 0
  waits_for(forecast, previous, second, :crew(previous))
  if first < previous { no_crew_is_in_two_places(forecast, first, previous) }
}

// No crew takes off before its start, on its first flight or on any other.
pub proof fn no_crew_flies_before_its_start(forecast: Forecast, at: Size) {
  require at < forecast.legs.size
  claim every crew in forecast.day.crews {
    if crew.name == forecast.legs[at].flight.crew and crew.start is some(start) {
      forecast.legs[at].departure >= start
    }
  }

  (flights, name) = (forecast.day.flights, forecast.day.flights[at].crew)
  first = flights.find_where(it => it.crew == name) else at
  start = forecast.day.find_crew(name)?.start else return
  prove is_required(forecast.day, first, forecast.legs[first].departure, :start(start))
  if first < at { no_crew_is_in_two_places(forecast, first, at) }
}

pub proof fn waits_for(forecast: Forecast, from: Size, to: Size, link: Link) {
  require to < forecast.legs.size and is_linked(forecast.day, to, link) and link.source() == from
  claim from < to
  claim forecast.legs[from].arrival() + time_needed(forecast.day, link)
    <= forecast.legs[to].departure
}
