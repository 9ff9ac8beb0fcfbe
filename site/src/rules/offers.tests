import ./fixtures { fog, hub_day, odd_day, random_day, random_moves, repair }
import ./model { Model }

test "a flight is offered the swaps further up its trail" {
  scenario = Scenario { day: hub_day() }
  found = suggestions(scenario, scenario.play(), 4)
  expect found.map(it => (it.move, it.effect.minutes_saved))
    == [(:swap(2, "C"), 75), (:swap(2, "B"), 70)]
}

test "nothing is suggested that a tie would cancel" {
  var day = hub_day()
  day.disruptions.push(fog(2, "08:30"))
  scenario = Scenario { day }
  expect suggestions(scenario, scenario.play(), 1) == []
}

test "a release is suggested that gets a flight away before its aircraft is grounded" {
  var day = hub_day()
  day.disruptions.push(repair("C", "08:20", "12:00"))
  scenario = Scenario { day }
  best = suggestions(scenario, scenario.play(), 3).first()
  expect best?.move == Move.hold(1, 4, false) and best?.effect.minutes_saved == 230
}

test "a swap that's offered does just what its offer said" (seed: u32, picks: List<(Role, u8)>) {
  var scenario = Scenario { day: if seed % 2 == 0 { random_day(seed) } else { odd_day(seed) } }
  if scenario.day.flights.is_empty() { return }
  for (role, pick) in picks[..min(picks.size, 6)] {
    before = scenario.play().forecast
    choice = swap_choices(before, role, Int(pick) % before.legs.size).possible.first() else continue
    scenario.add(choice.offer.move)
    outcome = scenario.play()
    expect outcome.lapsed.size == 0
    expect effects.between(before, outcome.forecast) == choice.offer.effect
  }
}

fn lists_in(model: Model, role: Role) -> Map<Text, List<Flight>> {
  if role is :crew { model.duties } else { model.rotas }
}

test "each other aircraft or crew is offered or refused as the slow model says" (
  seed: u32,
  picks: u32,
  role: Role,
) {
  day = odd_day(seed)
  moves = random_moves(day, picks, 3)
  (forecast, before) = (Scenario { day, moves }.play().forecast, Model.of(day, moves))
  lists = lists_in(before, role)
  for at, flight in forecast.day.flights {
    choices = swap_choices(forecast, role, at)
    savings = choices.possible.map(it => it.offer.effect.minutes_saved)
    expect savings == savings.sorted().reversed()
    expect choices.possible.size + choices.refused.size == lists.size - 1
    for other in lists.keys().filter(it => it != flight.worker(role)) {
      move: Move = if role is :crew {
        :swap_crew(flight.number, other)
      } else {
        :swap(flight.number, other)
      }

      after = Model.of(day, moves + [move])
      choice = choices.possible.first_where(it => it.worker == other)
      expect (choice is none) == after.struck_out.has(moves.size)
      offered = choice else continue
      expect offered.offer.departure == after.departures()[flight.number]
      expect offered.offer.effect.minutes_saved == before.total_delay() - after.total_delay()
      expect offered.in_return?.number
        == lists_in(after, role)[flight.worker(role)]
          .first_where(it => lists[other].has(it))?.number
    }
  }
}

test "the suggestions are every release, and every swap on the trail, that helps" (
  seed: u32,
  pick: u8,
) {
  scenario = Scenario { day: odd_day(seed) }
  (day, now) = (scenario.day, scenario.play())
  if day.flights.is_empty() { return }
  at = Int(pick) % day.flights.size
  leg = now.forecast.legs[at]
  var moves = day.connections.map(it => Move.hold(it.inbound, it.outbound, false))
  for position in upstream(now.forecast, at).keys() {
    number = now.forecast.legs[position].flight.number
    moves.append(day.aircraft.map(it => Move.swap(number, it.tail)))
  }

  helpful = moves
    .map(move => (move, Model.of(day, [move]).departures()[leg.flight.number]))
    .filter(it => it.1 < leg.departure)
  found = suggestions(scenario, now, at)
  expect found.size == helpful.size and found.all(it => helpful.has((it.move, it.departure)))
  ranks = found.map(
    it => (it.departure, it.effect.lost.sum(lost => lost.passengers), -it.effect.minutes_saved)
  )
  expect ranks == ranks.sorted()
}
