import ./fixtures/generated { knotted_day, odd_day, random_holds, random_moves }
import ./holds { toggle }

test "the quick departures without a hold are those of a new forecast" (seed: u32) {
  scenario = Scenario { day: odd_day(seed) }
  now = scenario.play().forecast
  for index, connection in now.day.connections {
    if not connection.is_held { continue }
    expect departures_without(now, index)
      == scenario.preview(toggle(connection)).forecast.legs.map(it => it.departure)
  }
}

// Who works each flight.
fn workers(outcome: Outcome) -> List<(Int, Text, Text)> {
  flights = outcome.forecast.day.flights
  flights.map(it => (Int(it.number), Text(it.aircraft), Text(it.crew))).sorted()
}

fn expect_only_pivots_to_matter(scenario: Scenario) {
  now = scenario.play()
  pivotal = pivotal_holds(scenario, now)
  for index, connection in now.forecast.day.connections {
    if not connection.is_held or pivotal.has(index) { continue }
    after = scenario.preview(toggle(connection))
    expect workers(after) == workers(now)
    for position in now.lapsed.keys() { expect after.lapsed.has(position) }
    expect after.lapsed.size == now.lapsed.size
  }
}

test "only a pivotal hold's release changes a swap, whether that stands or is struck out" (
  seed: u32,
  picks: u32,
) {
  var day = odd_day(seed)
  for edit it in day.connections { (it.is_held, it.transfer) = (false, it.transfer + 60) }
  swaps = random_moves(day, picks, 8).filter(it => it.kind() is :swap)
  for edit it in day.connections { it.is_held = true }
  expect_only_pivots_to_matter(Scenario { day, moves: swaps })
  expect_only_pivots_to_matter(Scenario { day, moves: random_moves(day, picks, 8) })
}

test "only a pivotal hold's release changes whether another hold is struck out" (
  seed: u32,
  picks: u32,
) {
  day = knotted_day(seed)
  expect_only_pivots_to_matter(Scenario { day, moves: random_holds(day, picks, 10) })
}
