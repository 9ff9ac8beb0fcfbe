// What a change does to the day.
import ./day { Connection, FlightNumber }
import ./forecast { Forecast, is_missed }
import ./holds { is_released_later }
import ./hours { has_out_of_hours, minutes_over, out_of_hours }
import ./moves { Move }
import ./scenario { Outcome, Scenario }

// `minutes_saved` is negative for a change that adds delay. `lost` are the connections that are
// only missed after the change, and `rescued` are those that were only missed before it. The
// flights that it puts out of hours and brings within them are told apart in the same way.
// `further_out_of_hours` has those that were out already, and are by more, with the extra minutes.
pub data Effect {
  minutes_saved: Int,
  lost: List<Connection>,
  rescued: List<Connection>,
  put_out_of_hours: List<FlightNumber> = [],
  further_out_of_hours: Map<FlightNumber, Int> = Map(),
  brought_within_hours: List<FlightNumber> = [],
  rules_out_swap: Bool = false,
}

// The minutes by which all the day's flights leave late.
pub fn total_delay(forecast: Forecast) -> Int {
  claim result == minutes_late(forecast)
  claim result >= 0
    and (result == 0) == every leg in forecast.legs { leg.departure == leg.flight.scheduled }

  forecast.legs.sum(leg => leg.delay())
}

spec fn minutes_late(forecast: Forecast) -> Int {
  forecast.legs.sum(leg => leg.departure - leg.flight.scheduled)
}

pub fn passengers_on(connections: [Connection]) -> Int { connections.sum(it => it.passengers) }

// A connection is known by its two flights here, since a hold changes the rest of it.
spec fn is_also_missed(forecast: Forecast, connection: Connection) -> Bool {
  any same in forecast.day.connections {
    same.inbound == connection.inbound
      and same.outbound == connection.outbound
      and is_missed(forecast, same)
  }
}

spec fn missed_only_in(one: Forecast, other: Forecast) -> [Connection] {
  one.day.connections.filter(it => is_missed(one, it)).filter(it => not is_also_missed(other, it))
}

// Whether `numbers` has each flight that's out of hours in `one` alone, once.
spec fn are_out_only_in(one: Forecast, other: Forecast, numbers: [FlightNumber]) -> Bool {
  numbers.all_distinct(number => number) and every number: FlightNumber {
    numbers.has(number) == (has_out_of_hours(one, number) and not has_out_of_hours(other, number))
  }
}

// The minutes that a change adds to a flight that was out of hours before it, if it adds any.
spec fn extra_minutes(before: Forecast, after: Forecast, number: Int) -> Int? {
  was = try minutes_over(before, try before.leg(number))
  now = try minutes_over(after, try after.leg(number))
  if now > was { now - was } else { none }
}

// Whether `effect` has the minutes saved, the connections lost and rescued, and the flights that go
// out of hours, go further out of them or come within them.
pub spec fn is_effect(before: Forecast, after: Forecast, effect: Effect) -> Bool {
  effect.minutes_saved == minutes_late(before) - minutes_late(after)
    and effect.lost == missed_only_in(after, before)
    and effect.rescued == missed_only_in(before, after)
    and are_out_only_in(after, before, effect.put_out_of_hours)
    and are_out_only_in(before, after, effect.brought_within_hours)
    and every number: FlightNumber {
      effect.further_out_of_hours.get(number) == extra_minutes(before, after, number)
    }
}

pub fn between(before: Forecast, after: Forecast) -> Effect {
  claim is_effect(before, after, result) and not result.rules_out_swap

  (missed_before, missed_after) = (before.missed(), after.missed())
  prove every it in missed_after { is_among(it, missed_before) == is_also_missed(before, it) }
  prove every it in missed_before { is_among(it, missed_after) == is_also_missed(after, it) }
  (out_before, out_after) = (out_of_hours(before), out_of_hours(after))
  Effect {
    minutes_saved: total_delay(before) - total_delay(after),
    lost: without(missed_after, missed_before),
    rescued: without(missed_before, missed_after),
    put_out_of_hours: out_after.filter(it => not out_before.has(it)),
    further_out_of_hours: further_out(before, after),
    brought_within_hours: out_before.filter(it => not out_after.has(it)),
  }
}

fn further_out(before: Forecast, after: Forecast) -> Map<FlightNumber, Int> {
  claim every number: FlightNumber { result.get(number) == extra_minutes(before, after, number) }

  var found = Map<FlightNumber, Int>()
  for at, leg in before.legs {
    invariant every number: FlightNumber {
      found.get(number)
        == if before.legs[..at].any(it => it.flight.number == number) {
          extra_minutes(before, after, number)
        } else {
          none
        }
    }

    was = minutes_over(before, leg) else continue
    now = minutes_over(after, after.leg(leg.flight.number) else continue) else continue
    if now > was { found[leg.flight.number] = now - was }
  }

  found
}

fn without(connections: [Connection], others: [Connection]) -> List<Connection> {
  connections.filter(it => not is_among(it, others))
}

fn is_among(connection: Connection, others: [Connection]) -> Bool {
  others.any(other => other.joins(connection.inbound, connection.outbound))
}

// The effect of one more move, which may leave an earlier swap impossible.
pub fn of_move(before: Outcome, after: Outcome) -> Effect {
  claim is_effect(before.forecast, after.forecast, result)

  effect = between(before.forecast, after.forecast)
  still_made = swaps_made(after)
  Effect { ..effect, rules_out_swap: swaps_made(before).any(it => not still_made.has(it)) }
}

// Each is known by its place among the swaps alone, since adding a hold can take another out.
fn swaps_made(outcome: Outcome) -> List<Size> {
  var made = List<Size>(), place: Size = 0
  for index, move in outcome.moves {
    if move.kind() is not :swap { continue }
    if not outcome.lapsed.has(index) { made.push(place) }
    place += 1
  }

  made
}

// What each move adds to the ones before it, so that their minutes add up to the whole saving. A
// move that has lapsed adds nothing. They're counted in the order that they were tried in, unless
// one of them is only possible because of a later one.
pub fn of_each_move(scenario: Scenario) -> List<Effect> {
  lapsed = scenario.play().lapsed
  as_tried = List.filled_by(scenario.moves.size, it => Size(it)).filter(it => not lapsed.has(it))
  shares(scenario, as_tried)
    else shares(scenario, with_swaps_last(scenario.moves, as_tried))
    else shares(scenario, as_played(scenario.moves, as_tried))
    else panic("this is the order in which they were played")
}

// This order is for when a swap needs a later hold or release. Those keep their own order.
fn with_swaps_last(moves: [Move], positions: [Size]) -> List<Size> {
  positions.sorted_by(it => moves[it].kind() is :swap)
}

// This one is for when a hold needs a later release. It's how `Scenario.play` goes: the releases,
// then the holds that last, and then the swaps.
fn as_played(moves: [Move], positions: [Size]) -> List<Size> {
  positions.filter(it => not is_released_later(moves, it)).sorted_by(it => Int(moves[it].kind()))
}

// Makes the moves at these positions one at a time. It's none if any is impossible along the way.
fn shares(scenario: Scenario, order: [Size]) -> List<Effect>? {
  var found = List.filled(scenario.moves.size, Effect { minutes_saved: 0, lost: [], rescued: [] })
  var so_far = Scenario { day: scenario.day }
  var before = so_far.play()
  for index in order {
    so_far.moves.push(scenario.moves[index])
    after = so_far.play()
    if after.lapsed.size > 0 { return none }
    found[index] = between(before.forecast, after.forecast)
    before = after
  }

  found
}
