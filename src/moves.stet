// What a neighbor can do in one turn.
import ./yard { Garment, Kind, Lane, Neighbor, Peg, Yard, all_pegs, lane_count }

part proofs/every_move

pub type Move = hang(Kind, Peg) | shift(from: Peg, to: Peg) | unpeg(Peg) | throw(Lane) | pass

// Why the rules don't allow a move, or a threat. It's the round that judges a threat.
pub type Refusal =
  | not_in_basket(Kind)
  | peg_taken(Peg)
  | not_yours(Peg)
  | already_posted
  | against_self
  | too_late(Neighbor)
  | nobody_left

// Returns why this neighbor can't make this move, or none if they can.
pub fn refusal(yard: Yard, actor: Neighbor, move: Move) -> Refusal? {
  match move {
    :hang(kind, _) if yard.in_basket(Garment { owner: actor, kind }) == 0 => :not_in_basket(kind)
    :shift(peg, _) | :unpeg(peg) if not yard.is_owned_by(peg, actor) => :not_yours(peg)
    :hang(_, peg) | :shift(_, peg) if yard.at(peg) is not none => :peg_taken(peg)
    else => none
  }
}

pub fn is_legal(yard: Yard, actor: Neighbor, move: Move) -> Bool {
  // The other claims only say "legal", so this one says that it's just what the help allows.
  claim result == match move {
    :hang(kind, to) => yard.baskets[Int(actor)][Int(kind)] > 0 and yard.at(to) is none
    :shift(from, to) => yard.at(from)?.owner == actor and yard.at(to) is none
    :unpeg(from) => yard.at(from)?.owner == actor
    :throw(_) | :pass => true
  }

  refusal(yard, actor, move) is none
}

// Returns the yard as this move leaves it.
pub fn after_move(yard: Yard, actor: Neighbor, move: Move) -> Yard {
  proved require is_legal(yard, actor, move)

  // No washing is lost or doubled, and nobody touches another neighbor's.
  claim every garment: Garment { stock(result, garment) == stock(yard, garment) }
  claim every peg: Peg {
    if yard.at(peg) is some(garment) and garment.owner != actor { result.at(peg) == garment }
  }

  claim every garment: Garment {
    if garment.owner != actor { result.in_basket(garment) == yard.in_basket(garment) }
  }

  // The garment goes just where it was sent, and every other peg is left alone.
  claim every peg: Peg {
    match move {
      :hang(kind, to) if peg == to => result.at(peg) == Garment { owner: actor, kind }
      :shift(from, to) if peg == to => result.at(peg) == yard.at(from)
      :shift(from, _) | :unpeg(from) if peg == from => result.at(peg) is none
      else => result.at(peg) == yard.at(peg)
    }
  }

  // The dog goes where the ball does, and otherwise stays put.
  claim result.dog == if move is :throw(lane) { lane } else { yard.dog }

  var next = yard
  match move {
    :hang(kind, peg) => {
      next.baskets[Int(actor)][Int(kind)] -= 1
      next.lanes[peg.lane][peg.line] = Garment { owner: actor, kind }
    }
    :shift(from, to) => next.lanes[to.lane][to.line] = next.lanes[from.lane][from.line].take()
    :unpeg(peg) => {
      garment = next.lanes[peg.lane][peg.line].take() else panic("a legal move unpegs something")
      next.baskets[Int(actor)][Int(garment.kind)] += 1
    }
    :throw(lane) => next.dog = lane
    :pass => {}
  }

  next
}

// How many of these there are, in their owner's basket and on the lines.
spec fn stock(yard: Yard, garment: Garment) -> Int {
  yard.in_basket(garment) + yard.lanes.sum(lane => lane.count(hung => hung == garment))
}

// Passing comes first, so that a search which keeps the first of equal moves does nothing needless.
pub fn legal_moves(yard: Yard, actor: Neighbor) -> List<Move> {
  claim every move in result { is_legal(yard, actor, move) }
  claim every move: Move {
    if is_legal(yard, actor, move) { result.has(move) }
  }

  var moves: List<Move> = [:pass]
  for at, peg in all_pegs {
    invariant moves.has(:pass) and has_hangs(moves, all_pegs[..at])

    for kind in Kind.all { moves.push(:hang(kind, peg)) }
  }

  for at, from in all_pegs {
    invariant has_takings(moves, yard, actor, all_pegs[..at])

    if not yard.is_owned_by(from, actor) { continue }
    moves.append(all_pegs.map(to => Move.shift(from, to)))
    moves.push(:unpeg(from))
  }

  for lane in 0..lane_count {
    invariant every done in 0..lane { moves.has(:throw(done)) }

    moves.push(:throw(lane))
  }

  proof no_move_is_missed(moves, yard, actor)
  moves.retain(move => is_legal(yard, actor, move))
  moves
}
