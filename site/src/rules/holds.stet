// Which connections are held, once the releases and holds that are being tried have been made.
import ./day { Connection, Day, Flight }
import ./faults { SoundDay, is_coherent }
import ./moves { Move, Obstacle }
import ./order { has_kept_turns, has_order, working_order }

part proofs/holds

// The day with its releases and holds. The releases go first, wherever they are in the list, since
// one can make a hold possible.
pub fn with_holds(entered: SoundDay, moves: [Move], edit lapsed: Map<Size, Obstacle>) -> Day {
  proved require lapsed.size == 0
  claim never panics
  claim result == Day { ..entered, connections: result.connections }
  claim result.connections == connections_after(entered, moves, moves.size)
  claim is_coherent(result) and has_order(result.flights, result.connections)
  claim every at: Size {
    lapsed.has(at) == (at < moves.size and is_impossible_hold(entered, moves, at))
  }

  var day: Day = entered
  day.connections = day.connections.map(it => {
    is_released = moves.any(move => move == :hold(it.inbound, it.outbound, false))
    Connection { ..it, is_held: it.is_held and not is_released }
  })

  prove identical(day.connections, connections_after(entered, moves, 0))
  proof order.fewer_holds_keep_an_order(day.flights, entered.connections, day.connections)
  for index, move in moves {
    invariant day == Day { ..entered, connections: day.connections }
    invariant day.connections == connections_after(entered, moves, index)
    invariant is_coherent(day) and has_order(day.flights, day.connections)
    invariant every at: Size {
      lapsed.has(at) == (at < index and is_impossible_hold(entered, moves, at))
    }

    proof only_holds_change(entered, moves, index)
    :hold(inbound, outbound, is_held) = move else continue
    found = day.connections.find_where(it => it.joins(inbound, outbound)) else {
      lapsed[index] = :gone
      continue
    }

    if not is_held or is_released_later(moves, index) { continue }
    hold(edit day, found) catch obstacle { lapsed[index] = obstacle }
  }

  day
}

// Whether the move at `index` is a hold that a later move releases. `Scenario.add` leaves no such
// pair, but renumbering a flight can bring an old move onto a connection that has another.
pub fn is_released_later(moves: [Move], index: Size) -> Bool {
  require index < moves.size

  moves[index] is :hold(inbound, outbound, true)
    and moves[index + 1..].has(:hold(inbound, outbound, false))
}

fn hold(edit day: Day, at: Size) {
  proved require at < day.connections.size
  proved require is_coherent(day) and has_order(day.flights, day.connections)
  spec move = Move.hold((old day).connections[at].inbound, (old day).connections[at].outbound, true)
  claim never panics
  claim fails == is_deadlock(day.flights, (old day).connections, move)
  claim day == Day { ..old day, connections: day.connections }
  claim day.connections
    == if fails { (old day).connections } else { with_hold((old day).connections, move) }
  claim is_coherent(day) and has_order(day.flights, day.connections)

  day.connections[at].is_held = true
  prove identical(day.connections, with_hold((old day).connections, move))
  proof order.timetable_is_an_order(day)
  if not has_kept_turns(day.flights) { return }
  _ = working_order(day) catch _ {
    day.connections[at].is_held = false
    fail Obstacle.deadlock(day.connections[at].inbound, day.connections[at].outbound)
  }
}

// The move that releases a held connection, or holds one that isn't.
pub fn toggle(connection: Connection) -> Move {
  claim is_held_after(connection, [result]) != connection.is_held

  :hold(connection.inbound, connection.outbound, not connection.is_held)
}

// A connection is held as its last hold or release says, or if it has none, as it was entered.
pub spec fn is_held_after(connection: Connection, moves: [Move]) -> Bool {
  last = moves.last() else return connection.is_held
  if last is :hold(inbound, outbound, is_held)
      and inbound == connection.inbound
      and outbound == connection.outbound {
    return is_held
  }

  is_held_after(connection, moves[..moves.size - 1])
}

// Whether each connection is held as its last move says, unless that would be a deadlock beside the
// holds that stand. So no release is passed over, and with no kept turns, no hold is either.
pub spec fn has_all_it_can(day: Day, moves: [Move], standing: [Connection]) -> Bool {
  standing.size == day.connections.size and every index, it in day.connections {
    standing[index].is_held
      == (is_held_after(it, moves)
        and not is_deadlock(day.flights, standing, :hold(it.inbound, it.outbound, true)))
  }
}

// The connections once every release has been made, and then each hold among the first `count`
// moves in turn, but for any deadlock. This says what `has_all_it_can` leaves open: of two holds
// that exclude each other, the first is made.
pub spec fn connections_after(day: Day, moves: [Move], count: Size) -> [Connection] {
  require count <= moves.size
  decreases count

  if count == 0 {
    return day.connections.map(it => Connection {
      ..it,
      is_held: it.is_held and not moves.has(:hold(it.inbound, it.outbound, false)),
    })
  }

  (before, move) = (connections_after(day, moves, count - 1), moves[count - 1])
  is_made = is_lasting_hold(moves, count - 1) and not is_deadlock(day.flights, before, move)
  if is_made { with_hold(before, move) } else { before }
}

// Whether the move at `index` is a hold that no later move releases.
spec fn is_lasting_hold(moves: [Move], index: Size) -> Bool {
  require index < moves.size

  moves[index] is :hold(inbound, outbound, true)
    and every later in index + 1..moves.size { moves[later] != :hold(inbound, outbound, false) }
}

spec fn with_hold(connections: [Connection], move: Move) -> [Connection] {
  connections.map(it => Connection { ..it, is_held: is_held_after(it, [move]) })
}

pub spec fn is_deadlock(flights: [Flight], connections: [Connection], move: Move) -> Bool {
  move.kind() is :hold and not has_order(flights, with_hold(connections, move))
}

pub spec fn is_impossible_hold(day: Day, moves: [Move], index: Size) -> Bool {
  require index < moves.size

  is_lost_hold(day, moves[index])
    or (is_lasting_hold(moves, index)
      and is_deadlock(day.flights, connections_after(day, moves, index), moves[index]))
}

pub spec fn is_lost_hold(day: Day, move: Move) -> Bool {
  move is :hold(inbound, outbound, _)
    and not day.connections.any(it => it.inbound == inbound and it.outbound == outbound)
}
