// One round, from the first turn to the shake. Only this module can post a threat or fire one.
import ./moves { Move, Refusal, after_move, is_legal, refusal }
import ./threats { Deed, Threat }
import ./yard { Neighbor, Yard, neighbor_count }

part proofs/firing_order

pub const turns_each = 4

// What has become of a neighbor's one threat.
pub type Pledge = unposted | armed(Threat) | fired(Threat)

// All that a neighbor does in one turn.
pub data Choice { threat: Threat?, move: Move }

pub type Round {
  pub readonly yard: Yard,
  pub readonly mover: Neighbor,
  pub readonly turns_left: Size,
  pledges: [Pledge; neighbor_count],
}
  // Nobody's threat is against themselves.
  claim every maker: Neighbor {
    if @pledges[Int(maker)] is :armed(threat) { threat.target != maker }
  }

  // No method, even one that's added later, takes a threat back, alters it or arms it again.
  claim every method { keeps_threats(old self, self) }

pub fn Round.new(
  yard: Yard,
  starter: Neighbor,
  turns: Size = neighbor_count * turns_each,
) -> Round {
  claim every maker: Neighbor { result.pledge(maker) == :unposted }

  Round { yard, mover: starter, turns_left: turns, pledges: [:unposted; neighbor_count] }
}

pub fn Round.pledge(self, maker: Neighbor) -> Pledge { @pledges[Int(maker)] }

pub fn Round.is_over(self) -> Bool { @turns_left == 0 }

// Returns why the mover can't threaten this neighbor now, or none if they can.
pub fn Round.post_refusal(self, target: Neighbor) -> Refusal? {
  if @pledge(@mover) is not :unposted { return :already_posted }
  if target == @mover { return :against_self }
  if @turns_until(target) >= @turns_left { return :too_late(target) }
  none
}

// Returns why the mover can't threaten anybody now, or none if they can. If the next neighbor has
// no turn left, nor has the one after.
pub fn Round.any_post_refusal(self) -> Refusal? {
  claim (result is none) == any target: Neighbor { @post_refusal(target) is none }

  reason = try @post_refusal(@mover.next)
  if reason is :too_late(_) { :nobody_left } else { reason }
}

pub fn Round.turns_until(self, neighbor: Neighbor) -> Int {
  if neighbor == @mover { 0 } else if neighbor == @mover.next { 1 } else { 2 }
}

// Posts the mover's threat. It's still their turn afterward.
pub fn Round.post(edit self, threat: Threat) {
  // Each neighbor posts once, and can't replace a threat or rearm one that has fired. Its target
  // must have a turn to come, or the last mover could answer every threat and not be answered.
  claim succeeds
    == ((old self).pledge(@mover) == :unposted
      and (threat.target == @mover.next and @turns_left >= 2
        or threat.target == @mover.next.next and @turns_left >= 3))
  claim if fails { self == old self }
  claim if succeeds { @pledge(@mover) == :armed(threat) }
  claim every other: Neighbor {
    if other != @mover { @pledge(other) == (old self).pledge(other) }
  }

  claim self == Round { ..old self, pledges: @pledges }

  if @post_refusal(threat.target) is some(reason) { fail reason }
  @pledges[Int(@mover)] = :armed(threat)
}

// Makes the mover's move, and fires the threats that follow from it. Returns the move itself, and
// then the forced move of each threat that fired, in order.
pub fn Round.play(edit self, move: Move) -> List<Deed> {
  require not @is_over()

  // Every legal move is accepted, and any other changes nothing.
  claim succeeds == is_legal(old @yard, old @mover, move)
  claim if fails { self == old self }

  // Every chain ends, after three threats at the most.
  claim terminates
  claim if succeeds { 1 <= result.size <= 4 }

  // A threat fires once if it was armed before the move and some deed met its condition, and
  // otherwise not at all. Firing spends it, and nothing else happens to any threat.
  claim if succeeds {
    every maker: Neighbor {
      if (old self).pledge(maker) is :armed(threat)
          and result.any(deed => threat.is_met(maker, deed)) {
        firings(result, maker) == 1 and @pledge(maker) == :fired(threat)
      } else {
        firings(result, maker) == 0 and @pledge(maker) == (old self).pledge(maker)
      }
    }
  }

  // The deeds tell the whole story: the yard changes by them and in no other way.
  claim if succeeds {
    is_chain(old self, move, result) and @yard == result[result.size - 1].after
  }

  // Threats fire in the order that they were set off.
  claim if succeeds { is_in_order(old self, result) }

  // The turn passes on, and a forced move costs its maker none.
  claim if succeeds {
    @mover == (old @mover).next and @turns_left == old @turns_left - 1
  }

  if refusal(@yard, @mover, move) is some(reason) { fail reason }
  var deeds: List<Deed> = [perform(@yard, @mover, move)]
  while @next_to_fire(deeds) is some((maker, threat)) {
    invariant is_chain(old self, move, deeds)

    // Each forced deed spends an armed threat, which is why a chain has four deeds at the most.
    invariant deeds.size + @armed_count() == 1 + (old self).armed_count()
    invariant every other: Neighbor {
      if @pledge(other) == (old self).pledge(other) {
        firings(deeds, other) == 0
      } else {
        (old self).pledge(other) is :armed(spent)
          and @pledge(other) == :fired(spent)
          and firings(deeds, other) == 1
          and deeds.any(deed => spent.is_met(other, deed))
      }
    }

    invariant is_in_order(old self, deeds) and is_queue(old self, self, deeds)

    decreases @armed_count()

    proof next_in_turn_is_next_in_order(old self, self, deeds, maker)
    spec earlier = deeds
    spec was = self
    yard = deeds[deeds.size - 1].after
    @pledges[Int(maker)] = :fired(threat)
    deeds.push(perform(yard, maker, threat.forced_move(maker, yard)))
    proof firing_keeps_order(old self, was, self, earlier, deeds[deeds.size - 1])
  }

  @yard = deeds[deeds.size - 1].after
  @mover = @mover.next
  @turns_left -= 1
  deeds
}

fn perform(yard: Yard, actor: Neighbor, move: Move) -> Deed {
  proved require is_legal(yard, actor, move)

  Deed { actor, move, before: yard, after: after_move(yard, actor, move) }
}

// Finds an armed threat whose condition any of these deeds has met, so a threat that's waiting
// behind another still fires if that one undoes the offense. Going round from whoever acted last
// fires threats in the order that they were set off.
fn Round.next_to_fire(self, deeds: [Deed]) -> (Neighbor, Threat)? {
  require not deeds.is_empty()
  claim if result is some((maker, threat)) {
    @pledge(maker) == :armed(threat) and deeds.any(deed => threat.is_met(maker, deed))
  } else {
    every maker: Neighbor {
      if @pledge(maker) is :armed(threat) { not deeds.any(deed => threat.is_met(maker, deed)) }
    }
  }

  claim if result is some((maker, _)) { @is_next_in_turn(maker, deeds) }

  last = deeds[deeds.size - 1].actor
  for maker in [last.next, last.next.next, last] {
    if @pledge(maker) is :armed(threat) and deeds.any(deed => threat.is_met(maker, deed)) {
      return (maker, threat)
    }
  }

  none
}

// Each threat that was posted is still there as it was worded, and each that fired is still spent.
pub spec fn keeps_threats(before: Round, after: Round) -> Bool {
  every maker: Neighbor {
    match before.pledge(maker) {
      :unposted => true
      :armed(threat) => after.pledge(maker) is :armed(same) | :fired(same) and same == threat
      :fired(threat) => after.pledge(maker) == :fired(threat)
    }
  }
}

spec fn Round.armed_count(self) -> Int { @pledges.count(pledge => pledge is :armed(_)) }

spec fn firings(deeds: [Deed], maker: Neighbor) -> Int {
  if deeds.is_empty() { 0 } else { deeds[1..].count(deed => deed.actor == maker) }
}

// The first deed is the chosen move. Each later one is the stated penalty of a threat that was
// armed at the start, and comes after a deed that met its condition.
spec fn is_chain(start: Round, move: Move, deeds: [Deed]) -> Bool {
  deeds.size >= 1
    and deeds[0].actor == start.mover
    and deeds[0].move == move
    and deeds[0].before == start.yard
    and (every deed in deeds {
      is_legal(deed.before, deed.actor, deed.move)
        and deed.after == after_move(deed.before, deed.actor, deed.move)
    })
    and every at in 1..deeds.size {
      deeds[at].before == deeds[at - 1].after
        and start.pledge(deeds[at].actor) is :armed(threat)
        and deeds[..at].any(cause => threat.is_met(deeds[at].actor, cause))
        and deeds[at].move == threat.forced_move(deeds[at].actor, deeds[at].before)
    }
}

// Of any two threats that fired, the earlier one was set off first. If one deed set off both, it's
// the one whose maker sits next after the offender.
spec fn is_in_order(start: Round, deeds: [Deed]) -> Bool {
  every later in 1..deeds.size {
    every earlier in 1..later {
      goes_before(start, deeds, deeds[earlier].actor, deeds[later].actor)
    }
  }
}

spec fn goes_before(start: Round, deeds: [Deed], first: Neighbor, second: Neighbor) -> Bool {
  start.set_off_at(first, deeds) is some(at)
    and start.set_off_at(second, deeds) is some(other)
    and (at < other or at == other and first == deeds[at].actor.next)
}

// The position of the first deed that meets the condition of this neighbor's armed threat.
spec fn Round.set_off_at(self, maker: Neighbor, deeds: [Deed]) -> Int? {
  :armed(threat) = @pledge(maker) else return none
  deeds.find_where(deed => threat.is_met(maker, deed))
}

// Going round from whoever acted last, this is the first neighbor whose threat is waiting to fire.
spec fn Round.is_next_in_turn(self, maker: Neighbor, deeds: [Deed]) -> Bool {
  last = deeds.last()?.actor else return false
  @set_off_at(maker, deeds) is not none
    and (maker == last.next
      or @set_off_at(last.next, deeds) is none
        and (maker != last or @set_off_at(last.next.next, deeds) is none))
}
