import ./fixtures/generated { knotted_day, odd_day, random_holds, random_moves, tied_day }
import ./fixtures/small_days { hub_day }

test "a swap that could only mend one side of a tie isn't worth forecasting" {
  // Flight 2 waits for its aircraft alone, and then flight 5 for that and its crew together.
  var day = hub_day()
  day.crews[1].changeover = 30
  scenario = Scenario { day }
  found = candidates(scenario, scenario.play(), 4)
  expect found.has(:swap(2, "B")) and not found.any(it => it is :swap_crew(_, _))
}

// Every swap on a flight of the trail, and every release of a hold that's a cause of one.
fn moves_on_trail(now: Forecast, at: Size) -> List<Move> {
  var moves = List<Move>()
  for position in upstream(now, at).keys() + downstream(now, at) {
    number = now.legs[position].flight.number
    moves.append(now.day.aircraft.map(it => Move.swap(number, it.tail)))
    moves.append(now.day.crews.map(it => Move.swap_crew(number, it.name)))
    for link in causes(now, position) {
      if link is :passengers(_, index) { moves.push(toggle(now.day.connections[index])) }
    }
  }

  moves
}

fn expect_none_left_out(scenario: Scenario) {
  var previews = Map<Move, Forecast>()
  outcome = scenario.play()
  now = outcome.forecast
  for at, leg in now.legs {
    kept = candidates(scenario, outcome, at)
    for move in moves_on_trail(now, at).filter(it => not kept.has(it)) {
      if not previews.has(move) { previews[move] = scenario.preview(move).forecast }
      moved = previews[move].leg(leg.flight.number) else panic("a lost flight")
      expect moved.departure >= leg.departure
      expect minutes_over(now, leg) is none or minutes_over(previews[move], moved) is not none
    }
  }
}

test "no move that's skipped on a trail would have helped, whatever is being tried" (
  seed: u32,
  picks: u32,
) {
  day = if picks % 3 == 0 { tied_day(seed) } else { odd_day(seed) }
  expect_none_left_out(Scenario { day, moves: random_moves(day, picks, picks % 4) })
}

test "no move that's skipped would have helped, where holds exclude each other" (
  seed: u32,
  picks: u32,
) {
  day = knotted_day(seed)
  expect_none_left_out(Scenario { day, moves: random_holds(day, picks, 10) })
}

test "no move that's skipped would have helped, where later holds have changed what the swaps do" (
  seed: u32,
  picks: u32,
) {
  var day = odd_day(seed)
  for edit it in day.connections { (it.is_held, it.transfer) = (false, it.transfer + 60) }
  swaps = random_moves(day, picks, 6).filter(it => it.kind() is :swap)
  expect_none_left_out(Scenario { day, moves: swaps + day.connections.map(toggle) })
}
