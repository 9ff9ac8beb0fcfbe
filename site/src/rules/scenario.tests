import ./clock
import ./fixtures/builders { at }
import ./fixtures/departures { departures_by_number }
import ./fixtures/generated { knotted_day, odd_day, random_holds, random_moves, with_random_turns }
import ./fixtures/small_days { hub_day, late_crew_day, turned_day, with_reserve }
import ./holds { toggle }
import ./model { Model }

fn departure(scenario: Scenario, number: Int) -> Text {
  clock.time(scenario.play().forecast.leg(number)?.departure else panic("no such flight"))
}

test "a release lets the flight go, and holding it again leaves no moves" {
  var scenario = Scenario { day: hub_day() }
  scenario.add(:hold(1, 4, false))
  scenario.add(:hold(1, 4, false))
  expect departure(scenario, 4) == "08:10" and scenario.moves.size == 1
  scenario.add(:hold(1, 4, true))
  expect departure(scenario, 4) == "08:25" and scenario.moves.is_empty()
}

test "a swap lapses when the day changes so that the aircraft no longer meet" {
  var day = hub_day()
  day.connections = []
  moves: List<Move> = [:swap(2, "C")]
  expect departure(Scenario { day, moves }, 2) == "07:40"

  day.disruptions[0].until = at("07:30")
  expect Scenario { day, moves }.play().lapsed.get(0) == Obstacle.refused(:not_together(:aircraft))
  expect departure(Scenario { day, moves }, 2) == "09:00"
}

test "a swap lapses when a later release sends the other aircraft away" {
  var day = hub_day()
  day.flights[3].scheduled = at("07:55")
  var scenario = Scenario { day, moves: [:swap(2, "C")] }
  expect scenario.play().lapsed.size == 0
  scenario.add(:hold(1, 4, false))
  expect scenario.play().lapsed.keys() == [0]
}

test "a move lapses when what it names is gone" {
  scenario = Scenario { day: hub_day(), moves: [:swap(9, "B"), :swap(2, "Z"), :hold(1, 3, false)] }
  expect scenario.play().lapsed.values() == [:gone, :gone, :gone]
}

test "a crew with no base is still where it began, once its flights have been swapped away" {
  day = with_reserve(late_crew_day(), "09:40")
  outcome = Scenario { day, moves: [:swap_crew(4, "R"), :swap_crew(2, "B")] }.play()
  expect outcome.lapsed.size == 0
  expect outcome.forecast.legs.map(leg => Text(leg.flight.crew)) == ["A", "B", "R", "B"]
}

test "swaps of both kinds are made in the order that they were tried" {
  // N1 lands in Denver at 10:00, and with crew B, flight 2 is gone by 09:00.
  day = late_crew_day()
  expect Scenario { day, moves: [:swap(2, "N1"), :swap_crew(2, "B")] }.play().lapsed.size == 0
  expect Scenario { day, moves: [:swap_crew(2, "B"), :swap(2, "N1")] }.play().lapsed.keys() == [1]
}

test "a hold lapses if it would leave a flight waiting for itself" {
  scenario = Scenario { day: turned_day(), moves: [:hold(1, 3, true)] }
  expect scenario.play().lapsed.values() == [:deadlock(1, 3)] and departure(scenario, 3) == "10:30"
}

test "any moves on an awkward day go as the slow model says" (seed: u32, picks: u32) {
  day = odd_day(seed)
  expect_as_modeled(day, random_moves(day, picks, 8))
}

test "any moves on a day with kept turns go as the slow model says" (seed: u32, picks: u32) {
  if sound_day_with_turns(seed, picks) is some(day) {
    expect_as_modeled(day, random_moves(day, picks, 8))
  }
}

test "holds that exclude each other go as the slow model says" (seed: u32, picks: u32) {
  day = knotted_day(seed)
  expect_as_modeled(day, random_holds(day, picks, 10))
}

test "the moves generated for days with kept turns include holds that are deadlocks" {
  var deadlocks = 0
  for seed in 0..300 {
    day = sound_day_with_turns(u32(seed), u32(seed)) else continue
    lapsed = Scenario { day, moves: random_moves(day, u32(seed), 8) }.play().lapsed
    deadlocks += lapsed.count((_, it) => it is :deadlock(_, _))
  }

  expect deadlocks > 20
}

fn sound_day_with_turns(seed: u32, picks: u32) -> Day? {
  var day = with_random_turns(odd_day(seed), picks)
  if not Model.of(day, []).is_deadlocked() { return day }
  for edit it in day.connections { it.is_held = false }
  if Model.of(day, []).is_deadlocked() { none } else { day }
}

fn expect_as_modeled(day: Day, moves: List<Move>) {
  (outcome, model) = (Scenario { day, moves }.play(), Model.of(day, moves))
  legs = outcome.forecast.legs
  expect Set.of(outcome.lapsed.keys()) == model.struck_out
  expect departures_by_number(outcome.forecast) == model.departures()
  expect Map.of(legs, leg => (Int(leg.flight.number), Text(leg.flight.aircraft))) == model.tails()
  expect Map.of(legs, leg => (Int(leg.flight.number), Text(leg.flight.crew))) == model.crews()
  expect outcome.forecast.missed().map(it => (Int(it.inbound), Int(it.outbound))) == model.missed()
}

test "generated moves include swaps that are made, and swaps that lapse for each reason" {
  var seen = Map<Text, Int>()
  for seed in 0..200 {
    day = odd_day(u32(seed))
    moves = random_moves(day, u32(seed + 1), 8)
    lapsed = Scenario { day, moves }.play().lapsed
    for index, move in moves {
      role = move.as_swap()?.role else continue
      fate = match lapsed.get(index) {
        none => "made"
        some(:gone) => "gone"
        some(:deadlock(_, _)) => panic("only a hold can be a deadlock")
        some(:refused(:same_worker(named))) => "same {named.name}"
        some(:refused(:not_together(_))) => "not together"
        some(:refused(:unsuited(_, _))) => "unsuited"
        some(:refused(:jump(_, _))) => "jump"
        some(:refused(:out_of_hours(_, _))) => "out of hours"
      }

      seen.get_or_insert("{role.name} {fate}", 0) += 1
    }
  }

  fates = [
    "aircraft made", "aircraft gone", "aircraft same aircraft", "aircraft not together",
    "aircraft unsuited", "crew made", "crew gone", "crew same crew", "crew not together",
    "crew jump", "crew out of hours",
  ]
  expect seen.size == fates.size and fates.all(it => seen.has(it))
  expect seen["aircraft made"] > 200 and seen["crew made"] > 150
}

// Whether the slow model finds a flight waiting for itself once a hold joins those that stand.
fn would_deadlock(day: Day, now: Outcome, hold: Move) -> Bool {
  connections = now.forecast.day.connections.map(it => Connection {
    ..it,
    is_held: it.is_held or hold == :hold(it.inbound, it.outbound, true),
  })

  Model.of(Day { ..day, connections }, []).is_deadlocked()
}

test "a hold is only struck out if it can't be made beside those that stand" (
  seed: u32,
  picks: u32,
) {
  day = knotted_day(seed)
  moves = random_holds(day, picks, 10)
  now = Scenario { day, moves }.play()
  for index in now.lapsed.keys() { expect would_deadlock(day, now, moves[index]) }
}

test "a hold or a release is offered unless it's a deadlock, and then does what its preview did" (
  seed: u32,
  picks: u32,
) {
  day = knotted_day(seed)
  scenario = Scenario { day, moves: random_holds(day, picks, 10) }
  now = scenario.play()
  for move in now.forecast.day.connections.map(toggle) {
    preview = scenario.preview(move)
    expect (preview.obstacle(move) is not none) == would_deadlock(day, now, move)
    if preview.obstacle(move) is not none { continue }
    var tried = copy scenario
    tried.add(move)
    expect tried.play().forecast.legs == preview.forecast.legs
  }
}
