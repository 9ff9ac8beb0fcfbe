// Why canceling a hold against a release changes nothing else in the list.
part of scenario

proof fn dropping_holds(
  connection: Connection,
  moves: [Move],
  inbound: FlightNumber,
  outbound: FlightNumber,
  is_held: Bool,
) {
  spec kept = moves.filter(
    it => it != Move.hold(inbound, outbound, is_held)
      and it != Move.hold(inbound, outbound, not is_held)
  )
  claim is_held_after(connection, kept)
    == if connection.joins(inbound, outbound) {
      connection.is_held
    } else {
      is_held_after(connection, moves)
    }

  decreases moves.size

  if moves.size > 0 {
    dropping_holds(connection, moves[..moves.size - 1], inbound, outbound, is_held)
  }
}

proof fn dropping_holds_keeps_swaps(
  moves: [Move],
  inbound: FlightNumber,
  outbound: FlightNumber,
  is_held: Bool,
) {
  spec kept = moves.filter(
    it => it != Move.hold(inbound, outbound, is_held)
      and it != Move.hold(inbound, outbound, not is_held)
  )
  claim swaps_among(kept) == swaps_among(moves)

  decreases moves.size

  if moves.size > 0 {
    dropping_holds_keeps_swaps(moves[..moves.size - 1], inbound, outbound, is_held)
  }
}
