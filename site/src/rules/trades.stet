// What swaps of aircraft and of crews have in common: when two workers are together, and how they
// trade. From that moment, each works the rest of the other's day.
import ./day { Aircraft, Airport, Day, Flight, Name, Role }
import ./faults { is_coherent }
import ./forecast { Forecast, Leg }
import ./harms
import ./links { is_in_working_order, is_listed_before }
import ./rotas {
  adds_jumps_only_by_trade, adds_no_jumps, has_no_jumps, has_same_flights, keeps_rotas,
  needs_no_jump,
}

part proofs/trades

// Why two workers can't be swapped. Only an aircraft can be `unsuited`, and only a crew is refused
// for a `jump` or for its hours. For those two, `flight` and `leg` are as they would be after the
// swap, and `place` is where the crew would be.
pub type Refusal =
  | same_worker(Role)
  | not_together(Role)
  | unsuited(aircraft: Aircraft, flight: Flight)
  | jump(flight: Flight, place: Airport?)
  | out_of_hours(leg: Leg, minutes: Int)

// Where a worker is at a moment, or none while it's in the air or has yet to start. It counts as on
// the ground in the minute that it lands, and in the minute that it leaves.
pub fn whereabouts(forecast: Forecast, role: Role, worker: Str, moment: Int) -> Airport? {
  spec flown = forecast.legs.filter(leg => has_left(leg, role, worker, moment))
  claim if flown.any(leg => moment < leg.arrival()) {
    result is none
  } else if flown.last() is some(last) {
    result == last.flight.to
  } else if moment >= forecast.day.start_of(role, worker) {
    result == forecast.day.base_of(role, worker)
  } else {
    result is none
  }

  legs = forecast.legs.filter(leg => leg.departure < moment and leg.flight.worker(role) == worker)
  if legs.any(leg => moment < leg.arrival()) { return none }
  if legs.last() is some(last) { return last.flight.to }
  if moment < forecast.day.start_of(role, worker) { return none }
  forecast.day.base_of(role, worker)
}

spec fn has_left(leg: Leg, role: Role, worker: Str, moment: Int) -> Bool {
  leg.departure < moment and leg.flight.worker(role) == worker
}

// The claims about swaps are worded in a day's bases and starts, so this pins them to what's
// entered.
pub proof fn bases_and_starts_are_as_entered(day: Day) {
  require is_coherent(day)
  claim every it in day.aircraft {
    day.base_of(:aircraft, it.tail) == it.base and day.start_of(:aircraft, it.tail) == 0
  }

  claim every it in day.crews {
    day.base_of(:crew, it.name) == it.base and day.start_of(:crew, it.name) == (it.start else 0)
  }
}

// Whether two different workers are on the ground at one airport.
pub spec fn are_together(
  forecast: Forecast,
  role: Role,
  first: Str,
  second: Str,
  moment: Int,
) -> Bool {
  first != second
    and whereabouts(forecast, role, first, moment) is not none
    and whereabouts(forecast, role, first, moment) == whereabouts(forecast, role, second, moment)
}

// Two workers of one role, and the moment from which each has the other's flights.
pub data Trade { role: Role, first: Name, second: Name, moment: Int }

pub spec fn is_in_day(day: Day, role: Role, worker: Str) -> Bool {
  match role {
    :aircraft => day.aircraft.any(it => it.tail == worker)
    :crew => day.crews.any(it => it.name == worker)
  }
}

// No flight is lost or repeated, and nothing changes but who works it in that role.
pub spec fn is_trade(before: Forecast, trade: Trade, after: Day) -> Bool {
  is_permutation(after.flights, before.legs.map(leg => trade.reassigned(leg)))
    and after == Day { ..before.day, flights: after.flights }
    and follows_departures(before, after)
}

// The list's order decides who waits for whom. It's the order in which the flights were to leave.
spec fn follows_departures(before: Forecast, after: Day) -> Bool {
  every first in before.legs {
    every second in before.legs {
      if first.departure < second.departure {
        is_listed_before(after, first.flight.number, second.flight.number)
      }
    }
  }
}

// Returns the day after the trade, in working order.
pub fn Trade.make(self, forecast: Forecast) -> Day {
  proved require is_in_day(forecast.day, @role, @first) and is_in_day(forecast.day, @role, @second)
  proved require @first != @second
  claim is_trade(forecast, self, result) and has_same_flights(forecast.day, result)
  claim every role: Role {
    if role != @role { keeps_rotas(forecast.day, result, role) }
  }

  claim every role: Role { adds_jumps_only_by_trade(forecast.day, result, role) }
  claim if are_together(forecast, @role, @first, @second, @moment) {
    adds_no_jumps(forecast.day, result)
  }

  // A forecast can still be made.
  claim is_coherent(result) and is_in_working_order(result)

  // Both workers have landed by the moment, and all that they trade leaves after it. So the order
  // in which the flights now leave is still a working order, though the timetable's might not be.
  in_order = (copy forecast.legs).sorted_by(leg => leg.departure)
  flights = in_order.map(leg => @reassigned(leg))
  after = Day { ..copy forecast.day, flights }
  proof sorting_keeps_the_day_whole(forecast, in_order, after, self)
  proof others_keep_their_rotas(forecast, in_order, after, self, other_role(@role))

  // A flight that keeps its aircraft follows the one that it did before.
  proof kept_flights_need_no_jump(forecast, in_order, after, self, :aircraft)

  // So does one that keeps its crew.
  proof kept_flights_need_no_jump(forecast, in_order, after, self, :crew)
  proof no_trader_jumps(forecast, in_order, after, self)
  after
}

fn Trade.hands_over(self, leg: Leg) -> Bool {
  worker = leg.flight.worker(@role)
  leg.departure >= @moment and (worker == @first or worker == @second)
}

fn Trade.reassigned(self, leg: Leg) -> Flight {
  spec was = leg.flight.worker(@role)
  spec now = result.worker(@role)
  claim result == match @role {
    :aircraft => Flight { ..leg.flight, aircraft: result.aircraft }
    :crew => Flight { ..leg.flight, crew: result.crew }
  }

  claim if leg.departure < @moment or (was != @first and was != @second) { now == was }
  claim if leg.departure >= @moment and was == @first { now == @second }
  claim if leg.departure >= @moment and was == @second { now == @first }

  if not @hands_over(leg) { return leg.flight }
  taker = if leg.flight.worker(@role) == @first { @second } else { @first }
  match @role {
    :aircraft => Flight { ..leg.flight, aircraft: taker }
    :crew => Flight { ..leg.flight, crew: taker }
  }
}

// Whether the worker for the flight `at` has landed from all its earlier flights, and has yet to
// leave on this one.
pub spec fn is_awaiting(forecast: Forecast, role: Role, at: Size, moment: Int) -> Bool {
  require at < forecast.legs.size

  0 <= moment <= forecast.legs[at].departure and every leg in forecast.legs[..at] {
    if leg.flight.worker(role) == forecast.legs[at].flight.worker(role) {
      leg.departure + leg.flight.duration <= moment
    }
  }
}

// Whether `other` is at that flight's airport at such a moment.
pub spec fn is_meeting(forecast: Forecast, role: Role, at: Size, other: Str, moment: Int) -> Bool {
  require at < forecast.legs.size

  is_awaiting(forecast, role, at, moment)
    and whereabouts(forecast, role, other, moment) == forecast.legs[at].flight.from
}

pub spec fn is_last_meeting(
  forecast: Forecast,
  role: Role,
  at: Size,
  other: Str,
  moment: Int,
) -> Bool {
  require at < forecast.legs.size

  is_meeting(forecast, role, at, other, moment) and every later: Int {
    if later > moment { not is_meeting(forecast, role, at, other, later) }
  }
}

// When the worker for the flight `at` lands from the one before, which is 0 if there's none.
pub fn on_ground_from(forecast: Forecast, role: Role, at: Size) -> Int {
  require at < forecast.legs.size
  claim every moment: Int {
    is_awaiting(forecast, role, at, moment) == (result <= moment <= forecast.legs[at].departure)
  }

  proof workers_fly_in_turn(forecast, role)
  worker = forecast.legs[at].flight.worker(role)
  forecast.legs[..at].last_where(leg => leg.flight.worker(role) == worker)?.arrival() else 0
}

// The last moment at which `other` is at the airport of the flight `at`, while that flight's own
// worker waits for it.
pub fn meeting(forecast: Forecast, role: Role, at: Size, other: Str) -> Int? {
  require at < forecast.legs.size
  claim match result {
    some(moment) => is_last_meeting(forecast, role, at, other, moment)
    none => every moment: Int { not is_meeting(forecast, role, at, other, moment) }
  }

  leg = forecast.legs[at]
  since = on_ground_from(forecast, role, at)

  // Two workers stop being together when either of them leaves.
  prove every moment: Int {
    if is_meeting(forecast, role, at, other, moment) {
      any it in forecast.legs { ends_meeting(forecast, role, at, other, moment, it) }
    }
  } by {
    meeting_lasts_until_one_leaves(forecast, role, at, other, moment)
  }

  departures = forecast.legs
    .filter(it => it.flight.worker(role) == other or it.flight.number == leg.flight.number)
    .map(it => it.departure)
  moments = departures.filter(
    it => since <= it <= leg.departure and whereabouts(forecast, role, other, it) == leg.flight.from
  )

  prove every moment in moments { is_meeting(forecast, role, at, other, moment) }
  prove every it in forecast.legs {
    if ends_meeting(forecast, role, at, other, 0, it) {
      departures.has(it.departure) and moments.has(it.departure)
    }
  }

  moments.max()
}

// Whether `after` is the day in which those two trade at the last moment that they're together.
pub spec fn is_trade_for(
  forecast: Forecast,
  role: Role,
  at: Size,
  other: Name,
  after: Day,
) -> Bool {
  require at < forecast.legs.size

  own = forecast.legs[at].flight.worker(role)
  any moment: Int {
    is_last_meeting(forecast, role, at, other, moment)
      and is_trade(forecast, Trade { role, first: own, second: other, moment }, after)
  }
}
