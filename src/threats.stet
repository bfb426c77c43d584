// What a threat says: which deeds meet its condition, and what it then makes its maker do.
import ./moves { Move, is_legal }
import ./yard { Neighbor, Peg, Yard, all_pegs, points }

// Each is something that the target does to the maker of the threat.
pub type Condition =
  | uncovers  // leaves a sheltered garment of the maker's with nothing in front
  | splashes  // puts a dry garment of the maker's in the way of the spray
  | hides     // pegs a garment somewhere behind one of the maker's
  | throws    // throws the ball, wherever it lands

// Each is something that the maker then has to do to the target.
pub type Penalty =
  | throw  // throw the ball at the target's best garment that has no shelter
  | unpeg  // take down a garment that's the only shelter of one of the target's

pub data Threat { target: Neighbor, condition: Condition, penalty: Penalty }

// A move that was made, by choice or under a threat, with the yard on each side of it.
pub data Deed { actor: Neighbor, move: Move, before: Yard, after: Yard }

pub fn Threat.is_met(self, maker: Neighbor, deed: Deed) -> Bool {
  // The neighbor who was named sets a threat off by doing what it says, and nothing else does.
  claim result == (deed.actor == @target and offends(deed, @condition, maker))

  // A threat against splashing misses no way of getting the maker's dry washing wet.
  claim if @condition is :splashes and deed.actor == @target and not result {
    every peg: Peg {
      if deed.before.is_owned_by(peg, maker) and deed.after.is_soaked(peg) {
        deed.before.is_soaked(peg)
      }
    }
  }

  // Nobody is punished for doing nothing.
  claim if deed.move is :pass and deed.after == deed.before { not result }

  deed.actor == @target and match @condition {
    :uncovers => all_pegs.any(peg => deed.uncovers(peg, maker))
    :splashes => all_pegs.any(peg => deed.splashes(peg, maker))
    :hides => all_pegs.any(peg => deed.hides_behind(peg, maker))
    :throws => deed.move is :throw(_)
  }
}

// What each condition means, in the words of the help.
spec fn offends(deed: Deed, condition: Condition, maker: Neighbor) -> Bool {
  match condition {
    :uncovers => any peg: Peg {
      deed.before.at(peg)?.owner == maker
        and deed.before.is_sheltered(peg)
        and not deed.after.is_sheltered(peg)
    }
    :splashes => any peg: Peg {
      deed.before.at(peg)?.owner == maker
        and not deed.before.is_soaked(peg)
        and deed.after.is_soaked(peg)
    }
    :hides => deed.move is :hang(_, to) | :shift(_, to)
      and any line in 0..to.line { deed.after.lanes[to.lane][line]?.owner == maker }
    :throws => deed.move is :throw(_)
  }
}

fn Deed.uncovers(self, peg: Peg, owner: Neighbor) -> Bool {
  @before.is_owned_by(peg, owner) and @before.is_sheltered(peg) and not @after.is_sheltered(peg)
}

fn Deed.splashes(self, peg: Peg, owner: Neighbor) -> Bool {
  @before.is_owned_by(peg, owner) and not @before.is_soaked(peg) and @after.is_soaked(peg)
}

fn Deed.hides_behind(self, peg: Peg, owner: Neighbor) -> Bool {
  @move is :hang(_, to) | :shift(_, to)
    and to.lane == peg.lane
    and to.line > peg.line
    and @after.is_owned_by(peg, owner)
}

// The move that this threat forces on its maker, which is a pass if it has nothing to act on.
// It never looks at what the move would cost the maker.
pub fn Threat.forced_move(self, maker: Neighbor, yard: Yard) -> Move {
  claim is_legal(yard, maker, result)

  // The maker can't get out of a throw while the target has anything in the open.
  claim if @penalty is :throw and result is not :throw(_) {
    every peg: Peg {
      if yard.is_owned_by(peg, @target) { yard.is_sheltered(peg) }
    }
  }

  // It acts on the best of the target's garments that it can, and only passes if there's none.
  claim if result is :pass {
    every peg: Peg { not @can_hit(peg, maker, yard) }
  } else {
    any aim: Peg { @is_best_aim(aim, maker, yard) and @acts_on(aim, result) }
  }

  match @penalty {
    :throw => {
      aim = best_garment(yard, @target, peg => not yard.is_sheltered(peg)) else return :pass
      prove @is_best_aim(aim, maker, yard)
      :throw(aim.lane)
    }
    :unpeg => {
      aim = best_garment(yard, @target, peg => only_shelter(yard, peg, maker) is not none)
        else return :pass
      prove @is_best_aim(aim, maker, yard)
      :unpeg(only_shelter(yard, aim, maker) else panic("it was chosen for having this shelter"))
    }
  }
}

// A throw can hit the target's washing in the open, and an unpegging can hit what only one garment
// shelters, if that's the maker's.
spec fn Threat.can_hit(self, peg: Peg, maker: Neighbor, yard: Yard) -> Bool {
  in_front = yard.lanes[peg.lane][..peg.line]
  yard.at(peg)?.owner == @target and match @penalty {
    :throw => in_front.all(garment => garment is none)
    :unpeg => in_front.count(garment => garment is not none) == 1
      and in_front.any(garment => garment?.owner == maker)
  }
}

// The best garment would score the most if dry, and the lane nearest to a wins a tie.
spec fn Threat.is_best_aim(self, aim: Peg, maker: Neighbor, yard: Yard) -> Bool {
  @can_hit(aim, maker, yard) and every other: Peg {
    if @can_hit(other, maker, yard) {
      worth_at(yard, other) < worth_at(yard, aim)
        or worth_at(yard, other) == worth_at(yard, aim) and aim.lane <= other.lane
    }
  }
}

spec fn worth_at(yard: Yard, peg: Peg) -> Int {
  if yard.at(peg) is some(garment) { points(garment.kind, peg.line) } else { 0 }
}

spec fn Threat.acts_on(self, aim: Peg, move: Move) -> Bool {
  match @penalty {
    :throw => move == :throw(aim.lane)
    :unpeg => move is :unpeg(shelter) and shelter.lane == aim.lane and shelter.line < aim.line
  }
}

// Finds the owner's highest-scoring garment among the pegs that qualify. The earliest lane wins
// ties.
fn best_garment(yard: Yard, owner: Neighbor, qualifies: fn(Peg) -> Bool) -> Peg? {
  var best: Peg? = none, most = 0
  for peg in all_pegs {
    garment = yard.at(peg) else continue
    if garment.owner == owner and points(garment.kind, peg.line) > most and qualifies(peg) {
      best = peg
      most = points(garment.kind, peg.line)
    }
  }

  best
}

// Finds the garment in front of this peg, if there's just one and it's this owner's.
fn only_shelter(yard: Yard, peg: Peg, owner: Neighbor) -> Peg? {
  in_front = yard.lanes[peg.lane][..peg.line]
  if in_front.count(garment => garment is not none) != 1 { return none }
  Peg { lane: peg.lane, line: try in_front.find_where(garment => garment?.owner == owner) }
}
