import ./day { Day }
import ./fixtures/builders { at }
import ./fixtures/generated { knotted_day, odd_day, random_day, random_holds, random_moves }
import ./fixtures/small_days { hub_day, late_crew_day, with_reserve }
import ./holds { toggle }
import ./model { Model }

fn effect_of(scenario: Scenario, move: Move) -> Effect {
  of_move(scenario.play(), scenario.preview(move))
}

test "a release saves minutes and loses the connection, and a hold does the reverse" {
  var scenario = Scenario { day: hub_day() }
  expect total_delay(scenario.play().forecast) == 60 + 50 + 30 + 15 + 30

  release = effect_of(scenario, :hold(1, 4, false))
  expect release.minutes_saved == 15 and passengers_on(release.lost) == 12 and release.rescued == []

  scenario.add(:hold(1, 4, false))
  hold = effect_of(scenario, :hold(1, 4, true))
  expect hold.minutes_saved == -15 and passengers_on(hold.rescued) == 12 and hold.lost == []
}

test "each move is counted on top of those before it" {
  // The swap puts flights 2 and 5 on time, and makes flight 3 ten minutes later.
  scenario = Scenario { day: hub_day(), moves: [:swap(2, "B"), :hold(1, 4, false)] }
  expect of_each_move(scenario).map(effect => effect.minutes_saved) == [50 + 30 - 10, 15]
}

test "a crew swap can bring a flight within hours, and needn't save any time" {
  swap = effect_of(Scenario { day: late_crew_day(a_ends: "13:00") }, :swap_crew(2, "B"))
  expect swap.minutes_saved == 150 and swap.brought_within_hours == [3]
  expect swap.put_out_of_hours == []

  reserve = Scenario { day: with_reserve(late_crew_day(), "10:30"), moves: [:swap_crew(2, "R")] }
  expect reserve.play().lapsed.size == 0 and of_each_move(reserve)[0].minutes_saved == 0
}

test "a release that rules out a crew swap says what that puts out of hours" {
  // With the hold, crew B is still in Denver when A lands. Without it, B is gone by 09:55.
  var day = late_crew_day(a_ends: "14:00")
  day.flights[3].scheduled = at("09:55")
  day.connections.push(Connection { ..day.connections[0], outbound: 4, is_held: true })
  release = effect_of(Scenario { day, moves: [:swap_crew(2, "B")] }, :hold(1, 4, false))
  expect release.rules_out_swap and release.put_out_of_hours == [3]
}

test "a release makes no flight later" (seed: u32) {
  scenario = Scenario { day: random_day(seed) }
  before = scenario.play().forecast
  for connection in scenario.day.connections.filter(it => it.is_held) {
    for position, leg in scenario.preview(toggle(connection)).forecast.legs {
      expect leg.departure <= before.legs[position].departure
    }
  }
}

test "a hold warns that it rules out one swap, even if it brings another back" {
  // Aircraft C only meets A if flight 4 is held. Once C has flight 2, it's too small to trade with
  // B.
  var day = hub_day()
  day.flights[3].scheduled = at("07:55")
  (day.aircraft[2].seats, day.flights[2].passengers) = (120, 121)
  var scenario = Scenario { day, moves: [:swap(2, "C"), :hold(1, 4, false), :swap(2, "B")] }
  expect scenario.play().lapsed.keys() == [0]
  expect effect_of(scenario, :hold(1, 4, true)).rules_out_swap
  scenario.add(:hold(1, 4, true))
  expect scenario.play().lapsed.keys() == [1]
}

fn out_only_in(one: Model, other: Model) -> Set<Int> {
  others = other.overruns()
  Set.of(one.overruns().keys().filter(number => not others.has(number)))
}

test "no flight is out of hours through the moves unless one of them says so" (
  seed: u32,
  picks: u32,
) {
  day = odd_day(seed)
  moves = random_moves(day, picks, 8)
  said = of_each_move(Scenario { day, moves }).flat_map(it => it.put_out_of_hours)
  for number in out_only_in(Model.of(day, moves), Model.of(day, [])) {
    expect said.any(it => it == number)
  }
}

test "a hold or a release has the effect that the slow model gives it" (seed: u32, picks: u32) {
  day = odd_day(seed)
  scenario = Scenario { day, moves: random_moves(day, picks, 6) }
  before = Model.of(day, scenario.moves)
  for connection in before.day.connections {
    move = Move.hold(connection.inbound, connection.outbound, not connection.is_held)
    (effect, after) = (effect_of(scenario, move), Model.of(day, scenario.moves + [move]))
    (lost, rescued) = (
      effect.lost.map(it => (Int(it.inbound), Int(it.outbound))),
      effect.rescued.map(it => (Int(it.inbound), Int(it.outbound))),
    )
    expect effect.minutes_saved == before.total_delay() - after.total_delay()
    expect lost == after.missed().filter(it => not before.missed().has(it))
    expect rescued == before.missed().filter(it => not after.missed().has(it))
    expect Set.of(effect.put_out_of_hours.map(it => Int(it))) == out_only_in(after, before)
    expect Set.of(effect.brought_within_hours.map(it => Int(it))) == out_only_in(before, after)
    expect effect.rules_out_swap == after.struck_out.any(it => not before.struck_out.has(it))
  }
}

test "the moves' minutes add up to the whole saving, and a lapsed one adds nothing" (
  seed: u32,
  picks: u32,
) {
  (odd, knotted) = (odd_day(seed), knotted_day(seed))
  expect_to_add_up(odd, random_moves(odd, picks, 8))
  expect_to_add_up(knotted, random_moves(knotted, picks, 4) + random_holds(knotted, picks, 10))
}

fn expect_to_add_up(day: Day, moves: List<Move>) {
  (found, model) = (of_each_move(Scenario { day, moves }), Model.of(day, moves))
  expect found.size == moves.size
  expect found.sum(it => it.minutes_saved) == Model.of(day, []).total_delay() - model.total_delay()
  for index in model.struck_out {
    expect found[index] == Effect { minutes_saved: 0, lost: [], rescued: [] }
  }
}

// The minutes that a swap saves on top of some other moves, or none if any is then impossible.
fn saving(day: Day, others: [Move], swap: Move) -> Int? {
  after = Model.of(day, others + [swap])
  if after.struck_out.size > 0 { return none }
  Model.of(day, others).total_delay() - after.total_delay()
}

test "a swap's share is what it saves on a day where it can really be made" (
  seed: u32,
  picks: u32,
) {
  // The holds go last, as when each is released and made again, so a swap may need a later one.
  day = odd_day(seed)
  for count in [4, 8, 12] {
    moves = random_moves(day, picks, count).sorted_by(it => it.kind() is not :swap)
    (found, struck_out) = (of_each_move(Scenario { day, moves }), Model.of(day, moves).struck_out)
    made = List.filled_by(moves.size, it => it).filter(it => not struck_out.has(it))
    holds = made.map(it => moves[it]).filter(it => it.kind() is not :swap)
    for index in made.filter(it => moves[it].kind() is :swap) {
      earlier = made.filter(it => it < index).map(it => moves[it])
      expect [earlier, holds + earlier].any(
        others => saving(day, others, moves[index]) == found[index].minutes_saved
      )
    }
  }
}
