// The terms in which the session's claims say that every threat is announced in time.
part of session

spec fn posted(round: Round, maker: Neighbor) -> Threat? {
  if round.pledge(maker) is :armed(threat) | :fired(threat) { threat } else { none }
}

// Any threat that this neighbor has posted in the round is announced in these lines.
spec fn is_told(round: Round, maker: Neighbor, lines: [Text]) -> Bool {
  if posted(round, maker) is some(threat) { lines.has(tell_posting(maker, threat)) }
}

// An earlier turn of the same list has already put the announcement in the reply.
spec fn is_told_in_earlier_turn(round: Round, maker: Neighbor) -> Bool {
  any Session.take_turn(_, _, reply) returned _ { is_told(round, maker, reply) }
}

// The threat was there already. One that's posted again in a new round is news again.
spec fn is_old_news(before: Round, after: Round, maker: Neighbor) -> Bool {
  posted(after, maker) == posted(before, maker) and after.turns_left <= before.turns_left
}

// Each threat that has been posted in between is announced in these lines.
spec fn is_all_told(before: Round, after: Round, lines: [Text]) -> Bool {
  every maker: Neighbor {
    is_told(after, maker, lines) or is_old_news(before, after, maker)
  }
}

// Play went on within one round, no line was dropped, and each new threat was announced.
spec fn tells_news(before: Round, after: Round, earlier: [Text], lines: [Text]) -> Bool {
  after.turns_left <= before.turns_left
    and (every line in earlier { lines.has(line) })
    and is_all_told(before, after, lines)
}
