import ./fixtures { hub_day, odd_day, random_moves, tied_day }

test "a swap that could only mend one side of a tie isn't worth forecasting" {
  // Flight 2 waits for its aircraft alone, and then flight 5 for that and its crew together.
  var day = hub_day()
  day.crews[1].changeover = 30
  scenario = Scenario { day }
  found = candidates(scenario, scenario.play().forecast, 4)
  expect found.has(:swap(2, "B")) and not found.any(it => it is :swap_crew(_, _))
}

test "no swap or release on a trail that's left out would have helped, whatever is being tried" (
  seed: u32,
  picks: u32,
) {
  day = if picks % 3 == 0 { tied_day(seed) } else { odd_day(seed) }
  scenario = Scenario { day, moves: random_moves(day, picks, picks % 4) }
  now = scenario.play().forecast
  for at, leg in now.legs {
    var moves = List<Move>()
    for position in upstream(now, at).keys() {
      number = now.legs[position].flight.number
      moves.append(day.aircraft.map(it => Move.swap(number, it.tail)))
      moves.append(day.crews.map(it => Move.swap_crew(number, it.name)))
      for link in causes(now, position) {
        if link is :passengers(_, index) { moves.push(toggle(now.day.connections[index])) }
      }
    }

    kept = candidates(scenario, now, at)
    for move in moves.filter(it => not kept.has(it)) {
      after = scenario.preview(move).forecast
      moved = after.leg(leg.flight.number) else panic("a lost flight")
      expect moved.departure >= leg.departure
      expect minutes_over(now, leg) is none or minutes_over(after, moved) is not none
    }
  }
}
