// When each flight leaves. A Forecast can only be made here, and its claims are the brief's rule.
import ./clock { minutes_in_day }
import ./day { Connection, Day, Flight }
import ./faults { is_coherent }
import ./harms
import ./links { Link, holds_from, is_in_working_order, is_required, links_into, time_needed }
import ./order { follows_timetable, has_kept_turns, has_order, is_order, put_in_order }

// A link, and the time at which it's ready.
pub data Wait { link: Link, ready: Int }

// A flight as it will really go.
pub data Leg { flight: Flight, departure: Int, waits: List<Wait> }

// Other claims are worded in these, so each is pinned by its own.
pub fn Leg.arrival(self) -> Int {
  claim result - @departure == @flight.duration

  @departure + @flight.duration
}

pub fn Leg.delay(self) -> Int {
  claim @flight.scheduled + result == @departure

  @departure - @flight.scheduled
}

pub fn Leg.is_late(self) -> Bool {
  claim result == (@departure - @flight.scheduled >= 1)

  @departure > @flight.scheduled
}

// There's a leg for each of the day's flights, at the same position.
pub type Forecast { pub readonly day: Day, pub readonly legs: List<Leg> }
  claim is_coherent(@day) and is_in_working_order(@day)
  claim @legs.size == @day.flights.size
  claim every at, leg in @legs { leg.departure < latest_possible(at) }
  claim every leg in @legs { leg.waits.all_distinct(wait => wait.link) }
  claim every at in 0..@legs.size { keeps_the_rule(@day, @legs, at) }
  claim every leg in @legs {
    is_held_throughout(@day, leg.waits, leg.flight.scheduled, leg.departure)
  }

// A flight leaves at the latest of its scheduled time and the times its required links are ready.
spec fn keeps_the_rule(day: Day, legs: [Leg], at: Size) -> Bool {
  require at < legs.size <= day.flights.size

  leg = legs[at]
  leg.flight == day.flights[at]
    and (every link: Link {
      is_required(day, at, leg.departure, link) == leg.waits.any(it => it.link == link)
    })
    and (every wait in leg.waits { is_timed_right(day, legs, at, wait) })
    and leg.departure >= leg.flight.scheduled
    and (every wait in leg.waits { leg.departure >= wait.ready })
    and (leg.departure == leg.flight.scheduled or leg.waits.any(it => it.ready == leg.departure))
}

// No flight waits longer than its links require. The rule above isn't enough for that, since a
// flight could keep it by waiting for a disruption that starts after it might have left.
spec fn is_held_throughout(day: Day, waits: [Wait], scheduled: Int, departure: Int) -> Bool {
  every minute in scheduled..departure {
    any wait in waits { holds_from(day, wait.link) <= minute < wait.ready }
  }
}

spec fn is_timed_right(day: Day, legs: [Leg], at: Size, wait: Wait) -> Bool {
  require at < legs.size

  match wait.link {
    :aircraft(from) | :crew(from) | :passengers(from, _) => from < at
      and wait.ready
        == legs[from].departure + legs[from].flight.duration + time_needed(day, wait.link)
    :disruption(index) =>
      index < day.disruptions.size and wait.ready == day.disruptions[index].until
    :start(minute) => wait.ready == minute
  }
}

// Disruptions end and crews start by tomorrow, and a flight and the time needed after it each take
// a day at most, so no sum of times can overflow.
spec fn latest_possible(at: Size) -> Int { (2 * at + 2) * minutes_in_day }

pub fn Forecast.of(take day: Day) -> Forecast {
  proved require is_coherent(day) and is_in_working_order(day)
  claim never panics
  claim terminates
  claim result.day == day

  proof pigeonhole_in_range(day.flights, flight => flight.number, 1, 10_000)
  var legs = List<Leg>()
  for at, flight in day.flights {
    invariant every earlier, leg in legs { leg.departure < latest_possible(earlier) }
    invariant every earlier in 0..legs.size { keeps_the_rule(day, legs, earlier) }

    // Left to itself, the prover takes a long search to find this.
    invariant every leg in legs { leg.waits.all_distinct(wait => wait.link) }

    var waits = links_into(day, at).map(link => Wait { link, ready: ready_at(day, legs, link) })
    departure = first_free_minute(day, waits, flight.scheduled)
    waits.retain(wait => holds_from(day, wait.link) <= departure)
    prove every link: Link {
      is_required(day, at, departure, link) == waits.any(it => it.link == link)
    }

    // The same goes for this.
    prove waits.all_distinct(wait => wait.link)
    legs.push(Leg { flight, departure, waits })
    prove keeps_the_rule(day, legs, at)
  }

  Forecast { day, legs }
}

// Waiting for one link can run a flight into a disruption that hadn't started, so it looks again.
pub fn first_free_minute(day: Day, waits: [Wait], scheduled: Int) -> Int {
  proved require every wait in waits {
    if wait.link is :disruption(index) { index < day.disruptions.size }
  }

  claim result == scheduled or (result > scheduled and waits.any(it => it.ready == result))
  claim every wait in waits { not (holds_from(day, wait.link) <= result < wait.ready) }
  claim is_held_throughout(day, waits, scheduled, result)

  var minute = scheduled
  while waits.first_where(it => minute < it.ready and holds_from(day, it.link) <= minute)
      is some(wait) {
    decreases waits.count(it => minute < it.ready)

    minute = wait.ready
  }

  minute
}

// The forecast for a day whose flights are worked in the order of the timetable and its kept turns.
pub fn Forecast.as_scheduled(take day: Day) -> Forecast {
  proved require is_coherent(day) and has_order(day.flights, day.connections)
  claim never panics
  claim terminates
  spec flights = result.day.flights
  claim result.day == Day { ..old day, flights }
  claim is_order((old day).flights, (old day).connections, flights)
  claim has_kept_turns((old day).flights) or follows_timetable(flights)

  put_in_order(edit day)
  Forecast.of(day)
}

fn ready_at(day: Day, earlier: [Leg], link: Link) -> Int {
  match link {
    :aircraft(from) | :crew(from) | :passengers(from, _) => {
      inbound = earlier.get(from) else panic("the flights aren't in working order")
      inbound.arrival() + time_needed(day, link)
    }
    :disruption(index) => day.disruptions[index].until
    :start(minute) => minute
  }
}

pub fn Forecast.leg(self, number: Int) -> read Leg? { @legs[try @day.position_of(number)] }

// The minutes that connecting passengers have to spare. It's negative if they miss their flight.
pub fn Forecast.margin(self, connection: Connection) -> Int {
  inbound = @leg(connection.inbound) else panic("an unknown flight")
  outbound = @leg(connection.outbound) else panic("an unknown flight")
  outbound.departure - (inbound.arrival() + connection.transfer)
}

// A connection is missed if its passengers are ready after their flight leaves.
pub spec fn is_missed(forecast: Forecast, connection: Connection) -> Bool {
  any inbound in forecast.legs {
    any outbound in forecast.legs {
      inbound.flight.number == connection.inbound
        and outbound.flight.number == connection.outbound
        and inbound.departure + inbound.flight.duration + connection.transfer > outbound.departure
    }
  }
}

// The connections whose passengers reach the gate too late.
pub fn Forecast.missed(self) -> List<Connection> {
  claim never panics
  claim result == @day.connections.filter(connection => is_missed(self, connection))
  claim every connection in result { not connection.is_held }

  prove every connection in @day.connections {
    (@margin(connection) < 0) == is_missed(self, connection)
  }

  prove every index, connection in @day.connections {
    if connection.is_held { @margin(connection) >= 0 }
  } by {
    from = @day.position_of(connection.inbound) else 0
    to = @day.position_of(connection.outbound) else 0
    harms.held_connections_are_made(self, index, from, to)
  }

  @day.connections.filter(connection => @margin(connection) < 0)
}
