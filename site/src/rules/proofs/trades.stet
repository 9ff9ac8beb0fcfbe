// Why a trade leaves a day that can be flown.
part of trades

// What `make` has built: the legs `in_order` of departure, and from those the flights of `after`.
spec fn is_sorted_trade(before: Forecast, in_order: [Leg], after: Day, trade: Trade) -> Bool {
  trade.first != trade.second
    and is_in_day(before.day, trade.role, trade.first)
    and is_in_day(before.day, trade.role, trade.second)
    and is_permutation(in_order, before.legs)
    and is_sorted(in_order)
    and after == Day { ..before.day, flights: after.flights }
    and after.flights.size == in_order.size
    and every at, leg in in_order { after.flights[at] == trade.reassigned(leg) }
}

spec fn is_sorted(legs: [Leg]) -> Bool {
  every j in 0..legs.size {
    every i in 0..j { legs[i].departure <= legs[j].departure }
  }
}

proof fn sorting_keeps_the_day_whole(before: Forecast, in_order: [Leg], after: Day, trade: Trade) {
  require is_sorted_trade(before, in_order, after, trade)
  claim has_same_flights(before.day, after)
  claim follows_departures(before, after)
  claim is_coherent(after) and is_in_working_order(after)

  permutation_has_same_items(in_order, before.legs)
  prove before.legs.all_distinct(leg => leg.flight.number)
  prove after.flights.all_distinct(flight => flight.number)
  prove every flight in before.day.flights {
    any same in after.flights {
      same == Flight { ..flight, aircraft: same.aircraft, crew: same.crew }
    }
  }

  prove every index, connection in before.day.connections {
    if connection.is_held {
      is_listed_before(after, connection.inbound, connection.outbound)
    }
  } by {
    from = before.day.position_of(connection.inbound) else 0
    to = before.day.position_of(connection.outbound) else 0
    harms.held_connections_are_made(before, index, from, to)
  }
}

// A worker's flights are listed in the order that they leave, and none overlaps the next.
spec fn flies_in_turn(forecast: Forecast, role: Role) -> Bool {
  every to, second in forecast.legs {
    every from, first in forecast.legs {
      if from < to and first.flight.worker(role) == second.flight.worker(role) {
        first.departure + first.flight.duration <= second.departure
      }
    }
  }
}

proof fn workers_fly_in_turn(forecast: Forecast, role: Role) {
  claim flies_in_turn(forecast, role)

  prove every to in 0..forecast.legs.size {
    every from in 0..to {
      if forecast.day.flights[from].worker(role) == forecast.day.flights[to].worker(role) {
        forecast.legs[from].arrival() <= forecast.legs[to].departure
      }
    }
  } by {
    match role {
      :aircraft => harms.no_aircraft_is_in_two_places(forecast, from, to)
      :crew => harms.no_crew_is_in_two_places(forecast, from, to)
    }
  }
}

// Whether `airport` is where the worker was last bound before the moment, or else its base. This
// doesn't depend on the order of `legs`.
spec fn was_last_bound_for(
  day: Day,
  legs: [Leg],
  role: Role,
  worker: Str,
  moment: Int,
  airport: Airport,
) -> Bool {
  if every leg in legs { not has_left(leg, role, worker, moment) } {
    return day.base_of(role, worker) == airport
  }

  any last in legs {
    is_last_to_leave(legs, last, role, worker, moment) and last.flight.to == airport
  }
}

spec fn is_last_to_leave(legs: [Leg], last: Leg, role: Role, worker: Str, moment: Int) -> Bool {
  has_left(last, role, worker, moment) and every leg in legs {
    if has_left(leg, role, worker, moment) { leg.departure <= last.departure }
  }
}

proof fn stands_where_it_landed(forecast: Forecast, role: Role, worker: Str, moment: Int) {
  claim if whereabouts(forecast, role, worker, moment) is some(airport) {
    was_last_bound_for(forecast.day, forecast.legs, role, worker, moment, airport)
  }

  workers_fly_in_turn(forecast, role)
  flown = forecast.legs.filter(leg => has_left(leg, role, worker, moment))
  match forecast.legs.find_last_where(leg => has_left(leg, role, worker, moment)) {
    // The last to be listed is the last to have left.
    some(at) => prove is_last_to_leave(forecast.legs, forecast.legs[at], role, worker, moment)
    none => prove flown.is_empty()
  }
}

// Whether a leg leaves from where its worker was last bound.
spec fn leaves_from_there(day: Day, legs: [Leg], role: Role, leg: Leg) -> Bool {
  was_last_bound_for(day, legs, role, leg.flight.worker(role), leg.departure, leg.flight.from)
}

proof fn leaves_where_it_landed(forecast: Forecast, role: Role, at: Size) {
  require at < forecast.legs.size and needs_no_jump(forecast.day, role, at)
  claim leaves_from_there(forecast.day, forecast.legs, role, forecast.legs[at])

  workers_fly_in_turn(forecast, role)
  (leg, worker) = (forecast.legs[at], forecast.legs[at].flight.worker(role))
  if forecast.day.flights[..at].find_last_where(it => it.worker(role) == worker) is some(from) {
    prove is_last_to_leave(forecast.legs, forecast.legs[from], role, worker, leg.departure)
  }
}

// No worker leaves twice in the same minute.
spec fn has_no_clash(legs: [Leg], role: Role) -> Bool {
  every j in 0..legs.size {
    every i in 0..j {
      legs[i].flight.worker(role) != legs[j].flight.worker(role)
        or legs[i].departure != legs[j].departure
    }
  }
}

spec fn other_role(role: Role) -> Role {
  if role is :crew { :aircraft } else { :crew }
}

proof fn others_keep_their_rotas(
  before: Forecast,
  in_order: [Leg],
  after: Day,
  trade: Trade,
  role: Role,
) {
  require is_sorted_trade(before, in_order, after, trade) and role != trade.role
  require follows_departures(before, after)
  claim keeps_rotas(before.day, after, role)
  claim if has_no_jumps(before.day, role) { has_no_jumps(after, role) }

  workers_fly_in_turn(before, role)

  prove every to in 0..before.legs.size {
    every from in 0..to {
      if before.day.flights[from].worker(role) == before.day.flights[to].worker(role) {
        before.legs[from].departure < before.legs[to].departure
      }
    }
  }

  if not has_no_jumps(before.day, role) { return }
  prove every to in 0..after.flights.size { needs_no_jump(after, role, to) } by {
    from = before.legs.find_where(it => identical(it, in_order[to])) else 0
    kept_flight_needs_no_jump(before, in_order, after, trade, role, from, to)
  }
}

proof fn kept_flights_need_no_jump(
  before: Forecast,
  in_order: [Leg],
  after: Day,
  trade: Trade,
  role: Role,
) {
  require is_sorted_trade(before, in_order, after, trade)
  claim adds_jumps_only_by_trade(before.day, after, role)

  permutation_has_same_items(in_order, before.legs)
  prove every to, now in after.flights {
    every from, was in before.day.flights {
      if was.number == now.number
          and was.worker(role) == now.worker(role)
          and needs_no_jump(before.day, role, from) {
        needs_no_jump(after, role, to)
      }
    }
  } by {
    kept_flight_needs_no_jump(before, in_order, after, trade, role, from, to)
  }
}

// A flight that keeps its worker follows the one that it did before.
proof fn kept_flight_needs_no_jump(
  before: Forecast,
  in_order: [Leg],
  after: Day,
  trade: Trade,
  role: Role,
  from: Size,
  to: Size,
) {
  require is_sorted_trade(before, in_order, after, trade)
  require from < before.legs.size
    and to < in_order.size
    and identical(before.legs[from], in_order[to])
  require role != trade.role or not trade.hands_over(in_order[to])
  require needs_no_jump(before.day, role, from)
  claim needs_no_jump(after, role, to)

  (leg, own) = (in_order[to], in_order[to].flight.worker(role))
  sorting_makes_no_clash(before, in_order, role)
  leaves_where_it_landed(before, role, from)
  order_is_ignored(before, in_order, after, role, own, leg.departure, leg.flight.from)

  follows_the_same_flight(in_order, after, role, to)
}

proof fn sorting_makes_no_clash(before: Forecast, in_order: [Leg], role: Role) {
  require is_permutation(in_order, before.legs)
  claim has_no_clash(in_order, role)

  workers_fly_in_turn(before, role)
}

proof fn follows_the_same_flight(legs: [Leg], after: Day, role: Role, at: Size) {
  require at < legs.size and after.flights.size == legs.size
  require is_sorted(legs) and has_no_clash(legs, role)
  require every index in 0..=at {
    after.flights[index].to == legs[index].flight.to
      and (after.flights[index].worker(role) == legs[at].flight.worker(role))
        == (legs[index].flight.worker(role) == legs[at].flight.worker(role))
  }

  require after.flights[at].from == legs[at].flight.from
  require leaves_from_there(after, legs, role, legs[at])
  claim needs_no_jump(after, role, at)

  (leg, own) = (legs[at], legs[at].flight.worker(role))
  match after.flights[..at].find_last_where(
    it => it.worker(role) == after.flights[at].worker(role)
  ) {
    some(from) => prove is_last_to_leave(legs, legs[from], role, own, leg.departure)
    none => prove every each in legs { not has_left(each, role, own, leg.departure) }
  }
}

proof fn no_trader_jumps(before: Forecast, in_order: [Leg], after: Day, trade: Trade) {
  require is_sorted_trade(before, in_order, after, trade)
  claim if are_together(before, trade.role, trade.first, trade.second, trade.moment)
      and has_no_jumps(before.day, trade.role) {
    has_no_jumps(after, trade.role)
  }

  Trade { role, first, second, moment } = trade
  if not are_together(before, role, first, second, moment) { return }
  if not has_no_jumps(before.day, role) { return }
  airport = whereabouts(before, role, first, moment) else return
  permutation_has_same_items(in_order, before.legs)
  workers_fly_in_turn(before, role)

  // The first worker had last landed at the airport where they meet.
  stands_where_it_landed(before, role, first, moment)
  order_is_ignored(before, in_order, after, role, first, moment, airport)

  // So had the second.
  stands_where_it_landed(before, role, second, moment)

  // As for the first, sorting the legs doesn't change that.
  order_is_ignored(before, in_order, after, role, second, moment, airport)

  // And before the trade, each flight left from where its worker had last landed.
  prove every leg in in_order { leaves_from_there(after, in_order, role, leg) } by {
    at = before.legs.find_where(it => identical(it, leg)) else 0
    leaves_where_it_landed(before, role, at)
  }

  prove every at in 0..after.flights.size { needs_no_jump(after, role, at) } by {
    one_flight_needs_no_jump(in_order, after, trade, airport, at)
  }
}

proof fn order_is_ignored(
  before: Forecast,
  in_order: [Leg],
  after: Day,
  role: Role,
  worker: Str,
  moment: Int,
  airport: Airport,
) {
  require is_permutation(in_order, before.legs)
    and after == Day { ..before.day, flights: after.flights }
  require was_last_bound_for(before.day, before.legs, role, worker, moment, airport)
  claim was_last_bound_for(after, in_order, role, worker, moment, airport)
}

// A flight follows the one that it did before, unless it's the first to be handed over. Then it
// leaves from the airport where the two workers met.
proof fn one_flight_needs_no_jump(
  legs: [Leg],
  after: Day,
  trade: Trade,
  airport: Airport,
  at: Size,
) {
  require at < legs.size and after.flights.size == legs.size and trade.first != trade.second
  require is_sorted(legs) and has_no_clash(legs, trade.role)
  require every index, leg in legs { after.flights[index] == trade.reassigned(leg) }
  require was_last_bound_for(after, legs, trade.role, trade.first, trade.moment, airport)
  require was_last_bound_for(after, legs, trade.role, trade.second, trade.moment, airport)
  require leaves_from_there(after, legs, trade.role, legs[at])
  claim needs_no_jump(after, trade.role, at)

  Trade { role, first, second, moment } = trade
  (leg, own) = (legs[at], legs[at].flight.worker(role))
  previous =
    after.flights[..at].find_last_where(it => it.worker(role) == after.flights[at].worker(role))
  if not trade.hands_over(leg) or (previous is some(from) and legs[from].departure >= moment) {
    match previous {
      some(from) => prove is_last_to_leave(legs, legs[from], role, own, leg.departure)
      none => prove every each in legs { not has_left(each, role, own, leg.departure) }
    }

    return
  }

  taker = if own == first { second } else { first }
  prove leg.flight.from == airport
  match previous {
    some(from) => prove is_last_to_leave(legs, legs[from], role, taker, moment)
    none => prove every each in legs { not has_left(each, role, taker, moment) }
  }
}

// Whether the two workers are still together when `leg`, which is a flight of either, leaves.
spec fn ends_meeting(
  forecast: Forecast,
  role: Role,
  at: Size,
  other: Str,
  moment: Int,
  leg: Leg,
) -> Bool {
  require at < forecast.legs.size

  (leg.flight.worker(role) == other or leg.flight.number == forecast.legs[at].flight.number)
    and leg.departure >= moment
    and is_meeting(forecast, role, at, other, leg.departure)
}

proof fn meeting_lasts_until_one_leaves(
  forecast: Forecast,
  role: Role,
  at: Size,
  other: Str,
  moment: Int,
) {
  require at < forecast.legs.size and is_meeting(forecast, role, at, other, moment)
  claim any leg in forecast.legs { ends_meeting(forecast, role, at, other, moment, leg) }

  workers_fly_in_turn(forecast, role)
  last = forecast.legs[at].departure
  next = forecast.legs.find_where(
    it => it.flight.worker(role) == other and moment <= it.departure <= last
  ) else at
  stays_until_it_leaves(forecast, role, other, moment, forecast.legs[next].departure)
}

proof fn stays_until_it_leaves(
  forecast: Forecast,
  role: Role,
  worker: Str,
  moment: Int,
  later: Int,
) {
  require moment <= later and whereabouts(forecast, role, worker, moment) is not none
  require every leg in forecast.legs {
    has_left(leg, role, worker, moment) == has_left(leg, role, worker, later)
  }

  claim whereabouts(forecast, role, worker, later) == whereabouts(forecast, role, worker, moment)
}

// Once a worker is somewhere, waiting for the flight `at`, it's still there at this later moment.
pub proof fn waits_in_one_place(forecast: Forecast, role: Role, at: Size, moment: Int) {
  require at < forecast.legs.size and is_awaiting(forecast, role, at, moment)

  spec own = forecast.legs[at].flight.worker(role)
  claim every earlier: Int {
    if earlier <= moment
        and is_awaiting(forecast, role, at, earlier)
        and whereabouts(forecast, role, own, earlier) is not none {
      whereabouts(forecast, role, own, moment) == whereabouts(forecast, role, own, earlier)
    }
  }

  workers_fly_in_turn(forecast, role)
  prove every earlier: Int {
    if earlier <= moment
        and is_awaiting(forecast, role, at, earlier)
        and whereabouts(forecast, role, own, earlier) is not none {
      whereabouts(forecast, role, own, moment) == whereabouts(forecast, role, own, earlier)
    }
  } by {
    stays_until_it_leaves(forecast, role, own, earlier, moment)
  }
}
