// Plays a list of turns, which the player typed on one line with semicolons between them.
part of session

const new_threat_notice: Str =
  "Your next turn would set off a new threat. Type it again if you still want it."

// Plays the turns in order, until one is refused, the dog shakes, or the next would set off a
// threat that the player couldn't have seen when they typed it. Returns how many were played.
fn Session.play_list(edit self, turns: [Choice], edit out: List<Text>) -> Size {
  // The turns that are played do and print just what they would one at a time. If any are left, the
  // player is shown why: by the shake, or else by one more line.
  claim result <= turns.size and self == (old self).after_each(turns[..result])
  claim out
    == old out + (old self).lines_of_each(turns[..result]) + why_stopped(@round, turns[result..])
  claim if ends_round(old self, self) { out.has(shake_notice) }

  // It only stops early for one of the three reasons.
  claim if result < turns.size and (old self).awaits_player() {
    @round.is_over()
      or is_refused(@round, turns[result])
      or is_ambushed(@round, turns[result], old @round)
  }

  // It plays no turn after the shake, or after `sets_off_unseen` or `take_turn` has refused one.
  claim before Session.take_turn(session, _, _) {
    sets_off_unseen never failed and Session.take_turn never failed and not session.round.is_over()
  }

  // What holds of one turn holds of them all together.
  claim if (old self).awaits_player() { @awaits_player() }
  claim keeps_threats(old @round, @round) and tells_news(old @round, @round, old out, out)
  claim is_tallied(old self, self)
  claim @is_finished == (old @is_finished or ends_game(old self, self))
  claim posted(@round, :you) == posted(old @round, :you)
    or turns.any(choice => posted(@round, :you) == choice.threat)
  claim before Session.play(session, choice, _, _) {
    session.round.mover != :you or turns.has(choice)
  }

  seen = copy @round
  for played, choice in turns {
    invariant self == (old self).after_each(turns[..played])
    invariant out == old out + (old self).lines_of_each(turns[..played])
    invariant if ends_round(old self, self) { out.has(shake_notice) }
    invariant if (old self).awaits_player() { @awaits_player() }
    invariant keeps_threats(seen, @round) and tells_news(seen, @round, old out, out)
    invariant every maker: Neighbor {
      is_told_in_earlier_turn(@round, maker) or is_old_news(seen, @round, maker)
    }

    invariant is_tallied(old self, self)
    invariant @is_finished == (old @is_finished or ends_game(old self, self))
    invariant posted(@round, :you) == posted(seen, :you)
      or turns.any(turn => posted(@round, :you) == turn.threat)

    if @round.is_over() { return played }
    {
      if sets_off_unseen(@round, choice, seen) {
        out.push(new_threat_notice)
        return played
      }

      prove not is_ambushed(@round, choice, seen)
      @take_turn(choice, edit out)
    } catch refusal {
      out.push(tell_refusal(refusal))
      return played
    }
  }

  turns.size
}

// Whether this turn's move, or a forced move after it, would fire a threat that a neighbor has
// posted since the round was seen. It fails if the turn is refused.
fn sets_off_unseen(round: Round, choice: Choice, seen: Round) -> Bool {
  trial = try_turn(round, choice)
  trial.deeds[1..].any(forced => forced.actor != :you and seen.pledge(forced.actor) is :unposted)
}

// The session once these turns have been played, each as it would be on a line of its own.
spec fn Session.after_each(self, turns: [Choice]) -> Session {
  last = turns.last() else return self
  before = @after_each(turns[..turns.size - 1])
  before.after_turn(last).session catch _ { before }
}

// All that those turns print, apart from the prompts.
spec fn Session.lines_of_each(self, turns: [Choice]) -> [Text] {
  last = turns.last() else return []
  earlier = turns[..turns.size - 1]
  sequel = @after_each(earlier).after_turn(last) catch _ { return @lines_of_each(earlier) }
  @lines_of_each(earlier) + sequel.lines
}

// What a list has to add when it leaves these turns unplayed. The shake speaks for itself, and a
// refusal comes before any threat that the turn would have set off.
spec fn why_stopped(round: Round, unplayed: [Choice]) -> [Text] {
  next = unplayed.first() else return []
  if round.is_over() {
    []
  } else if next.threat is some(threat) and round.post_refusal(threat.target) is some(reason) {
    [tell_refusal(reason)]
  } else if moves.refusal(round.yard, round.mover, next.move) is some(reason) {
    [tell_refusal(reason)]
  } else {
    [new_threat_notice]
  }
}

// The player's move fires a neighbor's threat that wasn't armed in the round as they last saw it.
spec fn is_ambushed(round: Round, choice: Choice, seen: Round) -> Bool {
  round.mover == :you
    and not round.is_over()
    and not is_refused(round, choice)
    and any maker: Neighbor {
      maker != :you
        and round.pledge(maker) is :armed(threat)
        and after_playing(armed(round, choice), choice.move).pledge(maker) == :fired(threat)
        and seen.pledge(maker) != :armed(threat)
    }
}
