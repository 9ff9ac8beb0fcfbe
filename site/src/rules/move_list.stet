// Adding a move to a scenario's list, and seeing first what it would do.
part of scenario

// Adds a move. A hold and a release of the same connection cancel out.
pub fn Scenario.add(edit self, move: Move) {
  claim is_added(old self, move, self)

  if move is :hold(inbound, outbound, is_held) {
    @moves.retain(other => other != move and other != :hold(inbound, outbound, not is_held))
    proof dropping_holds_keeps_swaps(old @moves, inbound, outbound, is_held)
    prove every connection in @day.connections {
      is_held_after(connection, @moves)
        == if connection.joins(inbound, outbound) {
          connection.is_held
        } else {
          is_held_after(connection, old @moves)
        }
    } by {
      dropping_holds(connection, old @moves, inbound, outbound, is_held)
    }

    if @day.connections.any(it => it.joins(inbound, outbound) and it.is_held == is_held) { return }
  }

  @moves.push(move)
}

// How the day would go after one more move. It isn't canceled against an earlier one, as in `add`,
// so a hold that undoes a release is judged like any other.
pub fn Scenario.preview(self, move: Move) -> Outcome {
  claim any next: Scenario { is_added(self, move, next) and is_outcome(next, result) }

  var next = copy self
  next.moves.push(move)
  next.play()
}

// Whether `after` has the same holds, and tries the same swaps, as if the move were simply put
// last.
pub spec fn is_added(before: Scenario, move: Move, after: Scenario) -> Bool {
  after.day == before.day
    and swaps_among(after.moves) == swaps_among(before.moves + [move])
    and every connection in before.day.connections {
      is_held_after(connection, after.moves) == is_held_after(connection, before.moves + [move])
    }
}

spec fn swaps_among(moves: [Move]) -> [Move] { moves.filter(it => it.kind() is :swap) }
