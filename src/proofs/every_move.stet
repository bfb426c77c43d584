// Why listing each kind of move for each peg leaves out no legal move.
part of moves

spec fn has_hangs(moves: [Move], pegs: [Peg]) -> Bool {
  every peg in pegs {
    every kind: Kind { moves.has(:hang(kind, peg)) }
  }
}

// It has each way of moving or unpegging what the actor has on these pegs.
spec fn has_takings(moves: [Move], yard: Yard, actor: Neighbor, pegs: [Peg]) -> Bool {
  every from in pegs {
    if yard.is_owned_by(from, actor) {
      moves.has(:unpeg(from)) and every to in all_pegs { moves.has(:shift(from, to)) }
    }
  }
}

proof fn no_move_is_missed(moves: [Move], yard: Yard, actor: Neighbor) {
  require moves.has(:pass), has_hangs(moves, all_pegs), has_takings(moves, yard, actor, all_pegs)
  require every lane: Lane { moves.has(:throw(lane)) }
  claim every move: Move {
    if is_legal(yard, actor, move) { moves.has(move) }
  }

  prove every peg: Peg { all_pegs.has(peg) }
  prove every peg: Peg {
    every kind: Kind { moves.has(:hang(kind, peg)) }
  }

  prove every peg: Peg {
    if yard.is_owned_by(peg, actor) { moves.has(:unpeg(peg)) }
  }

  prove every from: Peg {
    every to: Peg {
      if yard.is_owned_by(from, actor) { moves.has(:shift(from, to)) }
    }
  }
}
