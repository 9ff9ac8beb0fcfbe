import ./fixtures { fog, hub_day, random_day }

test "a flight is offered the swaps further up its trail" {
  scenario = Scenario { day: hub_day() }
  found = suggestions(scenario, scenario.play(), 4)
  expect found.map(it => (it.move, it.effect.minutes_saved))
    == [(:swap(2, "C"), 75), (:swap(2, "B"), 70)]
}

test "nothing is suggested that a tie would cancel" {
  var day = hub_day()
  day.disruptions.push(fog(2, "08:30"))
  scenario = Scenario { day }
  expect suggestions(scenario, scenario.play(), 1) == []
}

test "a swap that's offered does just what its offer said" (seed: u32, picks: List<u8>) {
  var scenario = Scenario { day: random_day(seed) }
  if scenario.day.flights.is_empty() { return }
  for pick in picks[..min(picks.size, 6)] {
    before = scenario.play().forecast
    choice = swap_choices(before, Int(pick) % before.legs.size).possible.first() else continue
    scenario.add(choice.offer.move)
    outcome = scenario.play()
    expect outcome.lapsed.size == 0
    expect effects.between(before, outcome.forecast) == choice.offer.effect
  }
}
