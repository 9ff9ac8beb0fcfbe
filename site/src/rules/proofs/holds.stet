// Why making the releases, and then each hold in turn, holds all that can be held.
part of holds

// Whether one of the first `count` moves is a hold of this connection that lasts.
spec fn is_asked_for(connection: Connection, moves: [Move], count: Size) -> Bool {
  require count <= moves.size

  any index in 0..count {
    is_lasting_hold(moves, index)
      and moves[index] == :hold(connection.inbound, connection.outbound, true)
  }
}

spec fn stays_held(connection: Connection, moves: [Move]) -> Bool {
  connection.is_held and not moves.has(:hold(connection.inbound, connection.outbound, false))
}

proof fn last_move_decides(connection: Connection, moves: [Move]) {
  claim is_held_after(connection, moves)
    == (stays_held(connection, moves) or is_asked_for(connection, moves, moves.size))
  decreases moves.size

  if moves.size > 0 { last_move_decides(connection, moves[..moves.size - 1]) }
}

proof fn only_holds_change(day: Day, moves: [Move], count: Size) {
  require count <= moves.size

  spec now = connections_after(day, moves, count)
  claim now.size == day.connections.size and every index, it in day.connections {
    now[index] == Connection { ..it, is_held: now[index].is_held }
  }

  decreases count

  if count > 0 { only_holds_change(day, moves, count - 1) }
}

proof fn deadlock_lasts(flights: [Flight], before: [Connection], made: Move, refused: Move) {
  require made.kind() is :hold
  claim if is_deadlock(flights, before, refused) {
    is_deadlock(flights, with_hold(before, made), refused)
  }

  order.fewer_holds_keep_an_order(
    flights,
    with_hold(with_hold(before, made), refused),
    with_hold(before, refused),
  )
}

// Once the releases are made, holds are only added. So one that's struck out stays impossible.
proof fn struck_out_for_good(day: Day, moves: [Move], index: Size, count: Size) {
  require index <= count <= moves.size and index < moves.size
  claim if is_deadlock(day.flights, connections_after(day, moves, index), moves[index]) {
    is_deadlock(day.flights, connections_after(day, moves, count), moves[index])
  }

  decreases count

  if count == index { return }
  struck_out_for_good(day, moves, index, count - 1)
  if is_lasting_hold(moves, count - 1) {
    deadlock_lasts(
      day.flights,
      connections_after(day, moves, count - 1),
      moves[count - 1],
      moves[index],
    )
  }
}

proof fn held_if_asked_for(day: Day, moves: [Move], count: Size, at: Size) {
  require count <= moves.size and at < day.connections.size

  spec now = connections_after(day, moves, count)
  spec it = day.connections[at]
  spec move = Move.hold(it.inbound, it.outbound, true)
  spec is_wanted = stays_held(it, moves) or is_asked_for(it, moves, count)
  claim at < now.size
    and if now[at].is_held {
      is_wanted
    } else {
      not is_wanted or is_deadlock(day.flights, now, move)
    }

  decreases count

  only_holds_change(day, moves, count)
  if count == 0 { return }
  held_if_asked_for(day, moves, count - 1, at)
  if is_lasting_hold(moves, count - 1) {
    deadlock_lasts(day.flights, connections_after(day, moves, count - 1), moves[count - 1], move)
  }
}

pub proof fn holds_are_all_they_can_be(day: Day, moves: [Move], held: Day) {
  require held == Day { ..day, connections: held.connections } and is_coherent(held)
  require held.connections == connections_after(day, moves, moves.size)
  require has_order(day.flights, held.connections)
  claim has_all_it_can(day, moves, held.connections)
  claim every index, move in moves {
    if is_deadlock(day.flights, connections_after(day, moves, index), move) {
      is_deadlock(day.flights, held.connections, move)
    }
  }

  only_holds_change(day, moves, moves.size)
  prove every index, move in moves {
    if is_deadlock(day.flights, connections_after(day, moves, index), move) {
      is_deadlock(day.flights, held.connections, move)
    }
  } by {
    struck_out_for_good(day, moves, index, moves.size)
  }

  prove every at, it in day.connections {
    held.connections[at].is_held
      == (is_held_after(it, moves)
        and not is_deadlock(day.flights, held.connections, :hold(it.inbound, it.outbound, true)))
  } by {
    last_move_decides(it, moves)
    held_if_asked_for(day, moves, moves.size, at)
    more = with_hold(held.connections, :hold(it.inbound, it.outbound, true))
    order.fewer_holds_keep_an_order(day.flights, held.connections, more)
  }
}
