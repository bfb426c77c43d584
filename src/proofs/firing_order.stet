// Why going round from whoever acted last fires threats in the order that they were set off.
part of round

// Partway through a chain, every threat that has fired goes before those that are still waiting.
spec fn is_queue(start: Round, now: Round, deeds: [Deed]) -> Bool {
  every waiting: Neighbor {
    if now.pledge(waiting) is :armed(_) {
      now.pledge(waiting) == start.pledge(waiting) and every at in 1..deeds.size {
        if start.set_off_at(waiting, deeds) is not none {
          goes_before(start, deeds, deeds[at].actor, waiting)
        }
      }
    }
  }
}

// Two threats can only be waiting if at most one has fired, so there are few cases.
proof fn next_in_turn_is_next_in_order(start: Round, now: Round, deeds: [Deed], maker: Neighbor) {
  require is_queue(start, now, deeds), now.is_next_in_turn(maker, deeds)
  require deeds.size + now.armed_count() <= 4
  require every at in 1..deeds.size { now.pledge(deeds[at].actor) is not :armed(_) }
  claim every other: Neighbor {
    if other != maker and now.set_off_at(other, deeds) is not none {
      goes_before(start, deeds, maker, other)
    }
  } by {
    if now.set_off_at(other, deeds) is some(other_at) and now.set_off_at(maker, deeds) is some(at) {
      prove now.armed_count() >= 2
      prove deeds.size <= 2
      prove start.set_off_at(other, deeds) == other_at and start.set_off_at(maker, deeds) == at
      prove deeds[at].actor != maker and deeds[other_at].actor != other
      if deeds.size == 2 {
        prove goes_before(start, deeds, deeds[1].actor, other)
        prove goes_before(start, deeds, deeds[1].actor, maker)
        prove maker == deeds[1].actor.next and other == maker.next
      }

      prove goes_before(start, deeds, maker, other)
    }
  }
}

// A new deed doesn't change when a threat was set off, and any that it sets off join at the back.
proof fn firing_keeps_order(start: Round, was: Round, now: Round, deeds: [Deed], forced: Deed) {
  require is_in_order(start, deeds), is_queue(start, was, deeds), deeds.size >= 1
  require every at in 1..deeds.size { start.set_off_at(deeds[at].actor, deeds) is not none }
  require was.set_off_at(forced.actor, deeds) is not none
  require every other: Neighbor {
    if now.pledge(other) is :armed(_) {
      other != forced.actor and now.pledge(other) == was.pledge(other)
    }
  }

  require every other: Neighbor {
    if other != forced.actor and was.set_off_at(other, deeds) is not none {
      goes_before(start, deeds, forced.actor, other)
    }
  }

  claim is_in_order(start, deeds + [forced]) and is_queue(start, now, deeds + [forced])
}
