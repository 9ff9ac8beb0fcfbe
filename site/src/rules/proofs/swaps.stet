// Why a swap leaves a day that can be flown.
part of swaps

proof fn sorting_keeps_the_day_whole(
  before: Forecast,
  in_order: [Leg],
  after: Day,
  first: Aircraft,
  second: Aircraft,
  moment: Int,
) {
  require before.day.aircraft.has(first) and before.day.aircraft.has(second)
  require is_permutation(in_order, before.legs)
  require every j in 0..in_order.size {
    every i in 0..j { in_order[i].departure <= in_order[j].departure }
  }

  require after == Day { ..before.day, flights: after.flights }
  require after.flights.size == in_order.size
  require every at, leg in in_order { after.flights[at] == reassigned(leg, first, second, moment) }
  claim follows_departures(before, after)
  claim is_coherent(after) and is_in_working_order(after)

  permutation_has_same_items(in_order, before.legs)
  prove before.legs.all_distinct(leg => leg.flight.number)
  permutation_distinct(in_order, before.legs, leg => leg.flight.number)
  prove after.flights.all_distinct(flight => flight.number)
  prove every at, leg in in_order { after.position_of(leg.flight.number) == at }
  prove follows_departures(before, after)
  prove every flight in before.day.flights {
    any same in after.flights { same == Flight { ..flight, aircraft: same.aircraft } }
  }

  prove every flight in after.flights { faults.can_be_flown(after, flight) }
  prove every connection in after.connections { faults.can_be_made(after, connection) }
  prove every disruption in after.disruptions { faults.holds_real_flights(after, disruption) }
  prove every index, connection in before.day.connections {
    if connection.is_held {
      is_listed_before(after, connection.inbound, connection.outbound)
    }
  } by {
    from = before.day.position_of(connection.inbound) else 0
    to = before.day.position_of(connection.outbound) else 0
    harms.held_connections_are_made(before, index, from, to)
    prove before.legs[from].departure < before.legs[to].departure
  }
}
