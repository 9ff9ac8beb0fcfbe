import random
import ./clock
import ./doubts
import ./edits
import ./fixtures/builders { aircraft, day_of, flight }
import ./fixtures/departures { departures_by_number }
import ./fixtures/generated { odd_day, random_moves }
import ./fixtures/small_days { late_crew_day, overtaken_day, with_reserve }
import ./model { Model }
import ./moves { Move }
import ./order { has_kept_turns }
import ./scenario { Scenario }

fn kept(day: Day, moves: List<Move>) -> Day {
  kept_day(day, Scenario { day, moves }.play().forecast)
}

test "keeping changes only what the moves that stand have changed" {
  var expected = late_crew_day()
  for index, name in ["A", "B", "B", "A"] { expected.flights[index].crew = name }
  expected.connections[0].is_held = true
  expect kept(late_crew_day(), [:swap_crew(2, "B"), :swap(3, "N1"), :hold(1, 2, true)]) == expected
}

test "an aircraft that takes a late flight after one that's due out later goes on doing so" {
  day = kept(overtaken_day(), [:swap(1, "N2")])
  forecast = Forecast.as_scheduled(day)
  expect forecast.legs.map(
    leg => "{leg.flight.number} {leg.flight.aircraft} {clock.time(leg.departure)}"
  ) == ["2 N2 09:00", "3 N2 10:30", "1 N2 12:00"]
  expect doubts.find(forecast.day).is_empty()
}

test "a crew whose flights have all been swapped away is still where it began" {
  day = kept(with_reserve(late_crew_day(), "09:40"), [:swap_crew(4, "R")])
  expect day.crews.map(it => Text(it.base else "")) == ["", "DEN", "DEN"]
  expect Scenario { day, moves: [:swap_crew(2, "B")] }.play().lapsed.size == 0
}

test "keeping no moves changes nothing" (seed: u32) {
  expect kept(odd_day(seed), []) == odd_day(seed)
  expect kept(crowded_day(seed), []) == crowded_day(seed)
}

// What was entered about each flight, but for who works it and when.
fn timetable(day: Day) -> List<Flight> {
  day.flights.map(it => Flight { ..it, aircraft: "any", crew: "any", kept_turn: none })
}

test "a kept day goes as the slow model says that its moves did, again and again" (
  seed: u32,
  picks: u32,
) {
  var day = odd_day(seed)
  for round in 0..3 {
    moves = random_moves(day, picks +% u32(round), 8)
    (tried, model) = (Scenario { day, moves }.play().forecast, Model.of(day, moves))
    day = kept(day, moves)
    now = Scenario { day }.play().forecast
    expect timetable(day) == timetable(odd_day(seed)) and day.connections == model.day.connections
    expect departures_by_number(now) == model.departures()
    expect Model.of(day, []).departures() == model.departures()
    expect Model.of(day, []).tails() == model.tails() and Model.of(day, []).crews() == model.crews()
    expect now.day.crews == tried.day.crews
    expect doubts.find(Forecast.as_scheduled(day).day) == doubts.find(tried.day)
  }
}

test "a later swap does the same whether or not the earlier moves were kept" (
  seed: u32,
  picks: u32,
) {
  day = odd_day(seed)
  moves = random_moves(day, picks, 8)
  later = random_moves(kept(day, moves), picks +% 1, 8).filter(it => it.kind() is :swap)
  (with_all, with_rest) = (Model.of(day, moves + later), Model.of(kept(day, moves), later))
  expect with_rest.departures() == with_all.departures()
  expect with_rest.tails() == with_all.tails() and with_rest.crews() == with_all.crews()
}

test "many generated days need kept turns, or a base, once their moves are kept" {
  var turned = 0, based = 0
  for seed in 0..200 {
    day = odd_day(u32(seed))
    after = kept(day, random_moves(day, u32(seed + 1), 8))
    if has_kept_turns(after.flights) { turned += 1 }
    if after.crews != day.crews { based += 1 }
  }

  expect turned > 20 and based > 10
}

// An awkward day whose flights are due out only every three hours, so that many are due together.
fn crowded_day(seed: u32) -> Day {
  var day = odd_day(seed)
  for edit each in day.flights { each.scheduled -= each.scheduled % 180 }
  due = Map.of(day.flights, it => (it.number, it.scheduled))
  day.connections.retain(it => due[it.inbound] < due[it.outbound])
  day
}

// Each two flights that one worker has, by their positions in the day, in the order that it takes
// them.
fn turns(day: Day, role: Role) -> Set<(Size, Size)> {
  model = Model.of(day, [])
  var found = Set<(Size, Size)>()
  for _, flights in if role is :crew { model.duties } else { model.rotas } {
    line = flights.filter_map(it => day.position_of(it.number))
    for index, second in line {
      for first in line[..index] { found.add((first, second)) }
    }
  }

  found
}

fn with_shuffled_numbers(take day: Day, seed: u32) -> Day {
  var rng = random.new(seed), moves = List<Move>()
  var numbers = day.flights.map(it => it.number + 100)
  rng.shuffle(edit numbers)
  for index, number in numbers {
    was = copy day.flights[index]
    edits.put_flight(edit day, edit moves, was, Flight { ..was, number })
  }

  day
}

test "after keeping, numbers only order flights that were entered for one worker and one minute" (
  seed: u32,
  picks: u32,
) {
  entered = crowded_day(seed)
  var day = copy entered
  for round in 0..3 {
    day = kept(day, random_moves(day, picks +% u32(round), 6))
    for role in Role.all {
      renumbered = turns(with_shuffled_numbers(day, picks +% u32(round)), role)
      for (first, second) in turns(day, role) {
        (one, other) = (entered.flights[first], entered.flights[second])
        expect renumbered.has((first, second))
          or (one.scheduled, one.worker(role)) == (other.scheduled, other.worker(role))
      }
    }
  }
}

test "flights that were entered for one crew and one minute still go lowest number first" {
  var day =
    day_of([flight(1, "DEN-ORD", "10:00", "N1", "A"), flight(2, "ORD-DEN", "10:00", "N2", "A")])
  day.aircraft.push(aircraft("N3", "ORD"))
  day = kept(day, [:swap(2, "N3")])
  expect day.flights[1].aircraft == "N3" and turns(day, :crew) == Set.of([(0, 1)])
  day.flights[0].number = 9
  expect turns(day, :crew) == Set.of([(1, 0)])
}
