// A day, and the moves that the controller is trying on it. The day itself is never changed by a
// move, so any of them can be taken back, and each is checked again whenever the day changes.
import json { Json }
import ./day { Connection, Day, FlightNumber, Name }
import ./faults { SoundDay }
import ./forecast { Forecast }
import ./swaps

// `hold` makes a flight wait for connecting passengers, or with `is_held: false` releases it.
pub type Move =
  | hold(inbound: FlightNumber, outbound: FlightNumber, is_held: Bool)
  | swap(flight: FlightNumber, tail: Name)

pub data Scenario { day: SoundDay, moves: List<Move> = [] }
pub Scenario is Json

// Why a move can't be made.
pub type Obstacle = gone | refused(swaps.Refusal)

// `lapsed` has the positions of the moves that were left out, as they're no longer possible.
pub data Outcome { forecast: Forecast, lapsed: Map<Size, Obstacle> }

// Holds come first, as they change when aircraft are on the ground, and so which can be swapped.
pub fn Scenario.play(self) -> Outcome {
  var day: Day = @day, lapsed = Map<Size, Obstacle>()
  for index, move in @moves {
    :hold(inbound, outbound, is_held) = move else continue
    match day.connections.find_where(connection => connection.joins(inbound, outbound)) {
      some(found) => day.connections[found].is_held = is_held
      none => lapsed[index] = :gone
    }
  }

  var forecast = Forecast.as_scheduled(day)
  for index, move in @moves {
    :swap(number, tail) = move else continue
    forecast = with_swap(forecast, number, tail) catch obstacle {
      lapsed[index] = obstacle
      continue
    }
  }

  Outcome { forecast, lapsed }
}

pub fn with_swap(forecast: Forecast, number: Int, tail: Str) -> Forecast {
  at = forecast.day.position_of(number) else fail Obstacle.gone
  other = forecast.day.find_aircraft(tail) else fail Obstacle.gone
  swaps.swap_for(forecast, at, other) catch refusal { fail Obstacle.refused(refusal) }
}

// Adds a move. A hold and a release of the same connection cancel out.
pub fn Scenario.add(edit self, move: Move) {
  if move is :hold(inbound, outbound, is_held) {
    @moves.retain(other => other != move and other != :hold(inbound, outbound, not is_held))
    if @day.connections.any(it => it.joins(inbound, outbound) and it.is_held == is_held) { return }
  }

  @moves.push(move)
}

// The move that releases a held connection, or holds one that isn't.
pub fn toggle(connection: Connection) -> Move {
  :hold(connection.inbound, connection.outbound, not connection.is_held)
}

// How the day would go after one more move.
pub fn Scenario.preview(self, move: Move) -> Outcome {
  var next = copy self
  next.add(move)
  next.play()
}
