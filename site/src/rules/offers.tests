import ./causes { downstream, upstream }
import ./clock
import ./fixtures/builders { fog, repair }
import ./fixtures/generated { odd_day, random_day, random_moves }
import ./fixtures/small_days { hub_day, late_crew_day, with_reserve }
import ./model { Model }

test "a flight is offered the swaps further up its trail" {
  scenario = Scenario { day: hub_day() }
  found = suggestions(scenario, scenario.play(), 4)
  expect found.map(it => (it.move, it.effect.minutes_saved))
    == [(:swap(2, "C"), 75), (:swap(2, "B"), 70)]
}

test "a move that brings a flight within hours comes before one that gets it away sooner" {
  // With the release alone, crew A would still land flight 3 two hours after its end.
  var day = with_reserve(late_crew_day(a_ends: "13:00"), "10:30")
  (day.connections[0].is_held, day.connections[0].transfer) = (true, 60)
  day.crews.remove(1)
  day.flights.remove(3)
  scenario = Scenario { day }
  found = suggestions(scenario, scenario.play(), 2)
  expect found.map(it => (it.move, clock.time(it.departure)))
    == [(:swap_crew(2, "R"), "13:30"), (:hold(1, 2, false), "13:00")]
}

test "nothing is suggested that a tie would cancel" {
  var day = hub_day()
  day.disruptions.push(fog(2, "08:30"))
  scenario = Scenario { day }
  expect suggestions(scenario, scenario.play(), 1) == []
}

test "a release is suggested that gets a flight away before its aircraft is grounded" {
  var day = hub_day()
  day.disruptions.push(repair("C", "08:20", "12:00"))
  scenario = Scenario { day }
  best = suggestions(scenario, scenario.play(), 3).first()
  expect best?.move == Move.hold(1, 4, false) and best?.effect.minutes_saved == 230
}

test "a swap that's offered does just what its offer said" (seed: u32, picks: List<(Role, u8)>) {
  var scenario = Scenario { day: if seed % 2 == 0 { random_day(seed) } else { odd_day(seed) } }
  if scenario.day.flights.is_empty() { return }
  for (role, pick) in picks[..min(picks.size, 6)] {
    before = scenario.play().forecast
    choice = swap_choices(before, role, Int(pick) % before.legs.size).possible.first() else continue
    scenario.add(choice.offer.move)
    outcome = scenario.play()
    expect outcome.lapsed.size == 0
    expect effects.between(before, outcome.forecast) == choice.offer.effect
  }
}

fn lists_in(model: Model, role: Role) -> Map<Text, List<Flight>> {
  if role is :crew { model.duties } else { model.rotas }
}

test "each other aircraft or crew is offered or refused as the slow model says" (
  seed: u32,
  picks: u32,
  role: Role,
) {
  day = odd_day(seed)
  moves = random_moves(day, picks, 3)
  (forecast, before) = (Scenario { day, moves }.play().forecast, Model.of(day, moves))
  lists = lists_in(before, role)
  for at, flight in forecast.day.flights {
    choices = swap_choices(forecast, role, at)
    savings = choices.possible.map(it => it.offer.effect.minutes_saved)
    expect savings == savings.sorted().reversed()
    expect choices.possible.size + choices.refused.size == lists.size - 1
    for other in lists.keys().filter(it => it != flight.worker(role)) {
      move: Move = if role is :crew {
        :swap_crew(flight.number, other)
      } else {
        :swap(flight.number, other)
      }

      after = Model.of(day, moves + [move])
      choice = choices.possible.first_where(it => it.worker == other)
      expect (choice is none) == after.struck_out.has(moves.size)
      offered = choice else continue
      expect offered.offer.departure == after.departures()[flight.number]
      expect offered.offer.effect.minutes_saved == before.total_delay() - after.total_delay()
      expect offered.in_return?.number
        == lists_in(after, role)[flight.worker(role)]
          .first_where(it => lists[other].has(it))?.number
    }
  }
}

test "the suggestions are every release, and every swap on the trail, that helps" (
  seed: u32,
  pick: u8,
) {
  scenario = Scenario { day: odd_day(seed) }
  (day, now) = (scenario.day, scenario.play())
  if day.flights.is_empty() { return }
  at = Int(pick) % day.flights.size
  leg = now.forecast.legs[at]
  var moves = day.connections.map(it => Move.hold(it.inbound, it.outbound, false))
  for position in upstream(now.forecast, at).keys() + downstream(now.forecast, at) {
    number = now.forecast.legs[position].flight.number
    moves.append(day.aircraft.map(it => Move.swap(number, it.tail)))
    moves.append(day.crews.map(it => Move.swap_crew(number, it.name)))
  }

  // Each helpful move, with whether it brings the flight within hours, and when that would leave.
  var helpful = Map<Move, (Bool, Int)>()
  (centered, out_before) = (leg.flight.number, Model.of(day, []).overruns())
  for move in moves {
    after = Model.of(day, [move])
    (departure, out_after) = (after.departures()[centered], after.overruns())
    if out_after.keys().any(number => not out_before.has(number)) { continue }
    is_rescued = out_before.has(centered) and not out_after.has(centered)
    if is_rescued or departure < leg.departure { helpful[move] = (is_rescued, departure) }
  }

  found = suggestions(scenario, now, at)
  expect found.size == helpful.size and found.all(it => helpful.get(it.move)?.1 == it.departure)
  ranks = found.map(
    it => (
      not helpful[it.move].0,
      it.departure,
      it.effect.lost.sum(lost => lost.passengers),
      -it.effect.minutes_saved,
    )
  )
  expect ranks == ranks.sorted()
}
