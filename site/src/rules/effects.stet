// What a change does to the day.
import ./day { Connection }
import ./forecast { Forecast }
import ./scenario { Scenario }

// `minutes_saved` is negative for a change that adds delay. `lost` are the connections that are
// only missed after the change, and `rescued` are those that were only missed before it.
pub data Effect { minutes_saved: Int, lost: List<Connection>, rescued: List<Connection> }

// The minutes by which all the day's flights leave late.
pub fn total_delay(forecast: Forecast) -> Int { forecast.legs.sum(leg => leg.delay()) }

pub fn passengers_on(connections: [Connection]) -> Int { connections.sum(it => it.passengers) }

pub fn between(before: Forecast, after: Forecast) -> Effect {
  (missed_before, missed_after) = (before.missed(), after.missed())
  Effect {
    minutes_saved: total_delay(before) - total_delay(after),
    lost: without(missed_after, missed_before),
    rescued: without(missed_before, missed_after),
  }
}

fn without(connections: [Connection], others: [Connection]) -> List<Connection> {
  connections.filter(it => not others.any(other => other.joins(it.inbound, it.outbound)))
}

// What each move adds to the ones before it, so that their minutes add up to the whole saving.
pub fn of_each_move(scenario: Scenario) -> List<Effect> {
  stages = List.filled_by(
    scenario.moves.size + 1,
    count => Scenario {
      day: copy scenario.day,
      moves: copy scenario.moves[..count],
    }.play().forecast,
  )

  List.filled_by(scenario.moves.size, index => between(stages[index], stages[index + 1]))
}
