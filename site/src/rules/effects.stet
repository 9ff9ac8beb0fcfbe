// What a change does to the day.
import ./day { Connection }
import ./forecast { Forecast }
import ./scenario { Outcome, Scenario }

// `minutes_saved` is negative for a change that adds delay. `lost` are the connections that are
// only missed after the change, and `rescued` are those that were only missed before it.
pub data Effect {
  minutes_saved: Int,
  lost: List<Connection>,
  rescued: List<Connection>,
  rules_out_swap: Bool = false,
}

// The minutes by which all the day's flights leave late.
pub fn total_delay(forecast: Forecast) -> Int { forecast.legs.sum(leg => leg.delay()) }

pub fn passengers_on(connections: [Connection]) -> Int { connections.sum(it => it.passengers) }

pub fn between(before: Forecast, after: Forecast) -> Effect {
  (missed_before, missed_after) = (before.missed(), after.missed())
  Effect {
    minutes_saved: total_delay(before) - total_delay(after),
    lost: without(missed_after, missed_before),
    rescued: without(missed_before, missed_after),
  }
}

fn without(connections: [Connection], others: [Connection]) -> List<Connection> {
  connections.filter(it => not others.any(other => other.joins(it.inbound, it.outbound)))
}

// The effect of one more move, which may leave an earlier swap impossible.
pub fn of_move(before: Outcome, after: Outcome) -> Effect {
  effect = between(before.forecast, after.forecast)
  Effect { ..effect, rules_out_swap: after.lapsed.size > before.lapsed.size }
}

// What each move adds to the ones before it, so that their minutes add up to the whole saving. A
// move that has lapsed adds nothing.
pub fn of_each_move(scenario: Scenario) -> List<Effect> {
  lapsed = scenario.play().lapsed
  var so_far = Scenario { day: scenario.day }, found = List<Effect>()
  var before = so_far.play().forecast
  for index, move in scenario.moves {
    if not lapsed.has(index) { so_far.moves.push(move) }
    after = so_far.play().forecast
    found.push(between(before, after))
    before = after
  }

  found
}
