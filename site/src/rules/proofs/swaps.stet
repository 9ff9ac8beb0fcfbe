// Why a swap leaves a day that can be flown.
part of swaps

// What `swap` has built: the legs `in_order` of departure, and from those the flights of `after`.
spec fn is_sorted_swap(
  before: Forecast,
  in_order: [Leg],
  after: Day,
  first: Aircraft,
  second: Aircraft,
  moment: Int,
) -> Bool {
  before.day.aircraft.has(first)
    and before.day.aircraft.has(second)
    and is_permutation(in_order, before.legs)
    and (every j in 0..in_order.size {
      every i in 0..j { in_order[i].departure <= in_order[j].departure }
    })
    and after == Day { ..before.day, flights: after.flights }
    and after.flights.size == in_order.size
    and every at, leg in in_order { after.flights[at] == reassigned(leg, first, second, moment) }
}

proof fn sorting_keeps_the_day_whole(
  before: Forecast,
  in_order: [Leg],
  after: Day,
  first: Aircraft,
  second: Aircraft,
  moment: Int,
) {
  require is_sorted_swap(before, in_order, after, first, second, moment)
  claim has_same_flights(before.day, after)
  claim follows_departures(before, after)
  claim is_coherent(after) and is_in_working_order(after)

  permutation_has_same_items(in_order, before.legs)
  prove before.legs.all_distinct(leg => leg.flight.number)
  prove after.flights.all_distinct(flight => flight.number)
  prove every flight in before.day.flights {
    any same in after.flights { same == Flight { ..flight, aircraft: same.aircraft } }
  }

  prove every index, connection in before.day.connections {
    if connection.is_held {
      is_listed_before(after, connection.inbound, connection.outbound)
    }
  } by {
    from = before.day.position_of(connection.inbound) else 0
    to = before.day.position_of(connection.outbound) else 0
    harms.held_connections_are_made(before, index, from, to)
  }
}

proof fn crews_keep_their_order(before: Forecast, after: Day) {
  require follows_departures(before, after)
  claim keeps_crews_in_order(before.day, after)

  prove every to in 0..before.legs.size {
    every from in 0..to {
      if before.day.flights[from].crew == before.day.flights[to].crew {
        before.legs[from].departure < before.legs[to].departure
      }
    }
  } by {
    harms.no_crew_is_in_two_places(before, from, to)
  }
}

// An aircraft's flights are listed in the order that they leave, and none overlaps the next.
spec fn flies_in_turn(forecast: Forecast) -> Bool {
  every to, second in forecast.legs {
    every from, first in forecast.legs {
      if from < to and first.flight.aircraft == second.flight.aircraft {
        first.departure + first.flight.duration <= second.departure
      }
    }
  }
}

proof fn aircraft_fly_in_turn(forecast: Forecast) {
  claim flies_in_turn(forecast)

  prove every to in 0..forecast.legs.size {
    every from in 0..to {
      if forecast.day.flights[from].aircraft == forecast.day.flights[to].aircraft {
        forecast.legs[from].arrival() <= forecast.legs[to].departure
      }
    }
  } by {
    harms.no_aircraft_is_in_two_places(forecast, from, to)
  }
}

// Whether `airport` is where the aircraft was last bound before the moment, or else its base. This
// doesn't depend on the order of `legs`.
spec fn has_reached(legs: [Leg], aircraft: Aircraft, moment: Int, airport: Str) -> Bool {
  if every leg in legs { not has_left(leg, aircraft, moment) } { return airport == aircraft.base }
  any last in legs {
    is_last_to_leave(legs, last, aircraft, moment) and last.flight.to == airport
  }
}

spec fn has_left(leg: Leg, aircraft: Aircraft, moment: Int) -> Bool {
  leg.flight.aircraft == aircraft.tail and leg.departure < moment
}

spec fn is_last_to_leave(legs: [Leg], last: Leg, aircraft: Aircraft, moment: Int) -> Bool {
  has_left(last, aircraft, moment) and every leg in legs {
    if has_left(leg, aircraft, moment) { leg.departure <= last.departure }
  }
}

proof fn stands_where_it_landed(forecast: Forecast, aircraft: Aircraft, moment: Int) {
  claim if whereabouts(forecast, aircraft, moment) is some(airport) {
    has_reached(forecast.legs, aircraft, moment, airport)
  }

  aircraft_fly_in_turn(forecast)
  flown =
    forecast.legs.filter(leg => leg.flight.aircraft == aircraft.tail and leg.departure < moment)
  match forecast.legs.find_last_where(
    leg => leg.flight.aircraft == aircraft.tail and leg.departure < moment
  ) {
    // The last to be listed is the last to have left.
    some(at) => prove is_last_to_leave(forecast.legs, forecast.legs[at], aircraft, moment)
    none => prove flown.is_empty()
  }
}

proof fn leaves_where_it_landed(forecast: Forecast, aircraft: Aircraft, at: Size) {
  require has_no_jumps(forecast.day) and forecast.day.aircraft.has(aircraft)
  require at < forecast.legs.size and forecast.legs[at].flight.aircraft == aircraft.tail
  claim has_reached(
    forecast.legs,
    aircraft,
    forecast.legs[at].departure,
    forecast.legs[at].flight.from,
  )

  aircraft_fly_in_turn(forecast)
  if forecast.day.flights[..at].find_last_where(it => it.aircraft == aircraft.tail) is some(from) {
    prove is_last_to_leave(
      forecast.legs,
      forecast.legs[from],
      aircraft,
      forecast.legs[at].departure,
    )
  }
}

// No aircraft leaves twice in the same minute.
spec fn has_no_clash(legs: [Leg]) -> Bool {
  every j in 0..legs.size {
    every i in 0..j {
      legs[i].flight.aircraft != legs[j].flight.aircraft or legs[i].departure != legs[j].departure
    }
  }
}

proof fn no_aircraft_jumps(
  before: Forecast,
  in_order: [Leg],
  after: Day,
  first: Aircraft,
  second: Aircraft,
  moment: Int,
) {
  require is_sorted_swap(before, in_order, after, first, second, moment)
  require first.tail != second.tail and whereabouts(before, first, moment) is not none
  require whereabouts(before, first, moment) == whereabouts(before, second, moment)
  claim if has_no_jumps(before.day) { has_no_jumps(after) }

  if not has_no_jumps(before.day) { return }
  airport = whereabouts(before, first, moment) else return
  permutation_has_same_items(in_order, before.legs)
  aircraft_fly_in_turn(before)

  // The first aircraft had last landed at the airport where they meet.
  stands_where_it_landed(before, first, moment)
  order_is_ignored(before.legs, in_order, first, moment, airport)

  // So had the second.
  stands_where_it_landed(before, second, moment)

  // As for the first, sorting the legs doesn't change that.
  order_is_ignored(before.legs, in_order, second, moment, airport)

  // And before the swap, each flight left from where its aircraft had last landed.
  prove every aircraft in after.aircraft {
    every leg in in_order {
      if leg.flight.aircraft == aircraft.tail {
        has_reached(in_order, aircraft, leg.departure, leg.flight.from)
      }
    }
  } by {
    at = before.legs.find_where(it => identical(it, leg)) else 0
    leaves_where_it_landed(before, aircraft, at)
  }

  prove every at in 0..after.flights.size { rotas.starts_where_its_aircraft_is(after, at) } by {
    prove after.aircraft.any(aircraft => aircraft.tail == in_order[at].flight.aircraft)
    one_flight_is_reached(in_order, after, first, second, moment, airport, at)
  }
}

proof fn order_is_ignored(
  legs: [Leg],
  in_order: [Leg],
  aircraft: Aircraft,
  moment: Int,
  airport: Str,
) {
  require is_permutation(in_order, legs) and has_reached(legs, aircraft, moment, airport)
  claim has_reached(in_order, aircraft, moment, airport)
}

// A flight follows the one that it did before, unless it's the first to be handed over. Then it
// leaves from the airport where the two aircraft met.
proof fn one_flight_is_reached(
  legs: [Leg],
  after: Day,
  first: Aircraft,
  second: Aircraft,
  moment: Int,
  airport: Str,
  at: Size,
) {
  require at < legs.size and after.flights.size == legs.size and first.tail != second.tail
  require after.aircraft.has(first) and after.aircraft.has(second)
  require after.aircraft.all_distinct(aircraft => aircraft.tail)
  require after.aircraft.any(aircraft => aircraft.tail == legs[at].flight.aircraft)
  require every j in 0..legs.size {
    every i in 0..j { legs[i].departure <= legs[j].departure }
  }

  require has_no_clash(legs)
  require every index, leg in legs {
    after.flights[index] == reassigned(leg, first, second, moment)
  }

  require has_reached(legs, first, moment, airport) and has_reached(legs, second, moment, airport)
  require every aircraft in after.aircraft {
    if legs[at].flight.aircraft == aircraft.tail {
      has_reached(legs, aircraft, legs[at].departure, legs[at].flight.from)
    }
  }

  claim rotas.starts_where_its_aircraft_is(after, at)

  leg = legs[at]
  own = after.aircraft.first_where(it => it.tail == leg.flight.aircraft) else return
  previous = after.flights[..at].find_last_where(it => it.aircraft == after.flights[at].aircraft)
  is_handed_over = leg.departure >= moment and (own.tail == first.tail or own.tail == second.tail)
  if not is_handed_over or (previous is some(from) and legs[from].departure >= moment) {
    match previous {
      some(from) => prove is_last_to_leave(legs, legs[from], own, leg.departure)
      none => prove every each in legs { not has_left(each, own, leg.departure) }
    }

    return
  }

  taker = if own.tail == first.tail { second } else { first }
  prove leg.flight.from == airport
  match previous {
    some(from) => prove is_last_to_leave(legs, legs[from], taker, moment)
    none => prove every each in legs { not has_left(each, taker, moment) }
  }
}

// Whether the two aircraft are still together when `leg`, which is a flight of either, leaves.
spec fn ends_meeting(forecast: Forecast, at: Size, other: Aircraft, moment: Int, leg: Leg) -> Bool {
  require at < forecast.legs.size

  (leg.flight.aircraft == other.tail or leg.flight.number == forecast.legs[at].flight.number)
    and leg.departure >= moment
    and is_meeting(forecast, at, other, leg.departure)
}

proof fn meeting_lasts_until_one_leaves(
  forecast: Forecast,
  at: Size,
  other: Aircraft,
  moment: Int,
) {
  require at < forecast.legs.size and is_meeting(forecast, at, other, moment)
  claim any leg in forecast.legs { ends_meeting(forecast, at, other, moment, leg) }

  aircraft_fly_in_turn(forecast)
  last = forecast.legs[at].departure
  next = forecast.legs.find_where(
    it => it.flight.aircraft == other.tail and moment <= it.departure <= last
  ) else at
  stays_until_it_leaves(forecast, other, moment, forecast.legs[next].departure)
}

proof fn stays_until_it_leaves(forecast: Forecast, aircraft: Aircraft, moment: Int, later: Int) {
  require moment <= later and whereabouts(forecast, aircraft, moment) is not none
  require every leg in forecast.legs {
    has_left(leg, aircraft, moment) == has_left(leg, aircraft, later)
  }

  claim whereabouts(forecast, aircraft, later) == whereabouts(forecast, aircraft, moment)

  prove forecast.legs.filter(leg => leg.flight.aircraft == aircraft.tail and leg.departure < moment)
    == forecast.legs.filter(leg => leg.flight.aircraft == aircraft.tail and leg.departure < later)
}

proof fn waits_in_one_place(forecast: Forecast, at: Size, own: Aircraft, first: Int, second: Int) {
  require at < forecast.legs.size and own.tail == forecast.legs[at].flight.aircraft
  require is_awaiting(forecast, at, first) and is_awaiting(forecast, at, second)
  claim whereabouts(forecast, own, first) == whereabouts(forecast, own, second)

  aircraft_fly_in_turn(forecast)
  stays_until_it_leaves(forecast, own, min(first, second), max(first, second))
}
