import ./fixtures { hub_day, random_day }
import ./scenario { toggle }

fn effect_of(scenario: Scenario, move: scenario.Move) -> Effect {
  of_move(scenario.play(), scenario.preview(move))
}

test "a release saves minutes and loses the connection, and a hold does the reverse" {
  var scenario = Scenario { day: hub_day() }
  expect total_delay(scenario.play().forecast) == 60 + 50 + 30 + 15 + 30

  release = effect_of(scenario, :hold(1, 4, false))
  expect release.minutes_saved == 15 and passengers_on(release.lost) == 12 and release.rescued == []

  scenario.add(:hold(1, 4, false))
  hold = effect_of(scenario, :hold(1, 4, true))
  expect hold.minutes_saved == -15 and passengers_on(hold.rescued) == 12 and hold.lost == []
}

test "each move is counted on top of those before it" {
  // The swap puts flights 2 and 5 on time, and makes flight 3 ten minutes later.
  scenario = Scenario { day: hub_day(), moves: [:swap(2, "B"), :hold(1, 4, false)] }
  expect of_each_move(scenario).map(effect => effect.minutes_saved) == [50 + 30 - 10, 15]
}

test "a release makes no flight later" (seed: u32) {
  scenario = Scenario { day: random_day(seed) }
  before = scenario.play().forecast
  for connection in scenario.day.connections.filter(it => it.is_held) {
    for position, leg in scenario.preview(toggle(connection)).forecast.legs {
      expect leg.departure <= before.legs[position].departure
    }
  }
}
