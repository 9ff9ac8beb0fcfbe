// A day, and the moves that the controller is trying on it. The day itself is never changed by a
// move, so any of them can be taken back, and each is checked again whenever the day changes.
import json { Json }
import ./bases { has_its_base, with_base }
import ./day { Connection, Day, FlightNumber, Role }
import ./faults { SoundDay, is_coherent }
import ./forecast { Forecast }
import ./holds {
  connections_after, has_all_it_can, is_deadlock, is_held_after, is_impossible_hold, is_lost_hold,
  with_holds,
}
import ./moves { Move, Obstacle }
import ./order { follows_timetable, has_kept_turns, is_order, put_in_order }
import ./rotas { does_no_harm, keeps_rotas }
import ./swaps { can_swap, is_swap, with_swap }

part move_list, proofs/move_list, proofs/scenario

pub data Scenario { day: SoundDay, moves: List<Move> = [] }
pub Scenario is Json

// `lapsed` has the positions of the `moves` that were left out, as they're no longer possible.
pub data Outcome { forecast: Forecast, moves: List<Move>, lapsed: Map<Size, Obstacle> }

// Releases and holds come first, as they change who is on the ground when, and so who can be
// swapped.
pub fn Scenario.play(self) -> Outcome {
  claim never panics
  claim is_outcome(self, result)
  claim every index, _ in result.lapsed { index < @moves.size }

  // No hold is struck out that could still be made.
  spec standing = result.forecast.day.connections
  claim every index, move in @moves {
    if move.kind() is not :swap and result.lapsed.has(index) {
      is_lost_hold(@day, move) or is_deadlock(@day.flights, standing, move)
    }
  }

  var lapsed = Map<Size, Obstacle>()
  var day = with_holds(@day, @moves, edit lapsed)
  proof holds.holds_are_all_they_can_be(@day, @moves, day)
  put_in_order(edit day)
  day.crews = day.crews.map(crew => with_base(day.flights, crew))
  var forecast = Forecast.of(day)
  spec start = forecast
  prove is_start(self, start)
  proof doing_nothing_does_no_harm(start.day)
  for index, move in @moves {
    invariant is_replay(start, @moves[..index], forecast) and does_no_harm(start.day, forecast.day)
    invariant keeps_unswapped_rotas(start.day, @moves[..index], forecast.day)
    invariant every at in 0..index { is_judged_right(self, start, at, lapsed.has(at)) }
    invariant every at: Size {
      if at >= index {
        lapsed.has(at) == (at < @moves.size and is_impossible_hold(@day, @moves, at))
      }
    }

    spec before = forecast
    swap = move.as_swap() else continue
    forecast = with_swap(forecast, swap) catch obstacle {
      lapsed[index] = obstacle
      continue
    }

    proof no_harm_adds_up(start.day, before.day, forecast.day)
    proof kept_rotas_add_up(start.day, before.day, forecast.day, :aircraft)

    // The same goes for the crews' flights.
    proof kept_rotas_add_up(start.day, before.day, forecast.day, :crew)
  }

  Outcome { forecast, moves: @moves, lapsed }
}

// Why a move was struck out, if it's among those that were played.
pub fn Outcome.obstacle(self, move: Move) -> Obstacle? {
  @lapsed.get(try @moves.find_last_where(it => it == move))
}

// Whether `outcome` comes of making a scenario's holds, and then its swaps in turn.
pub spec fn is_outcome(scenario: Scenario, outcome: Outcome) -> Bool {
  any start: Forecast {
    is_start(scenario, start)
      and outcome.moves == scenario.moves
      and has_all_it_can(scenario.day, scenario.moves, outcome.forecast.day.connections)
      and is_replay(start, scenario.moves, outcome.forecast)
      and (every index in 0..scenario.moves.size {
        is_judged_right(scenario, start, index, outcome.lapsed.has(index))
      })
      and does_no_harm(start.day, outcome.forecast.day)
      and keeps_unswapped_rotas(start.day, scenario.moves, outcome.forecast.day)
  }
}

// Whether `start` is the forecast with all of a scenario's holds, and none of its swaps.
spec fn is_start(scenario: Scenario, start: Forecast) -> Bool {
  (flights, crews) = (scenario.day.flights, scenario.day.crews)
  scenario.day == Day { ..start.day, flights, crews, connections: scenario.day.connections }
    and start.day.connections
      == connections_after(scenario.day, scenario.moves, scenario.moves.size)
    and start.day.crews.size == crews.size
    and (every index, crew in crews {
      has_its_base(start.day.flights, crew, start.day.crews[index])
    })
    and is_order(flights, start.day.connections, start.day.flights)
    and (has_kept_turns(flights) or follows_timetable(start.day.flights))
}

// Whether `end` comes of making each swap in turn that's possible by then, and skipping the rest.
spec fn is_replay(start: Forecast, moves: [Move], end: Forecast) -> Bool {
  last = moves.last() else return end == start
  any before: Forecast {
    is_replay(start, moves[..moves.size - 1], before) and is_step(before, last, end)
  }
}

spec fn is_step(before: Forecast, move: Move, after: Forecast) -> Bool {
  if move.as_swap() is some(swap) and can_swap(before, swap) {
    is_swap(before, swap, after)
  } else {
    after == before
  }
}

// Whether a move is struck out just if it's impossible when its turn comes.
spec fn is_judged_right(
  scenario: Scenario,
  start: Forecast,
  index: Size,
  has_lapsed: Bool,
) -> Bool {
  require index < scenario.moves.size

  moves = scenario.moves
  swap =
    moves[index].as_swap() else return has_lapsed == is_impossible_hold(scenario.day, moves, index)
  any before: Forecast {
    is_replay(start, moves[..index], before) and has_lapsed == not can_swap(before, swap)
  }
}

// Only a swap of aircraft changes an aircraft's flights or their order, and the same goes for
// crews.
spec fn keeps_unswapped_rotas(start: Day, moves: [Move], end: Day) -> Bool {
  every role: Role {
    moves.any(it => it.as_swap()?.role == role) or keeps_rotas(start, end, role)
  }
}
