// Plays the player's turn, and then the computer neighbors' turns.
part of session

// All that follows from a turn of the player's, up to the next prompt or the end of the game.
type Sequel { session: Session, lines: List<Text>, replies: Replies }

fn Session.take_turn(edit self, choice: Choice, edit out: List<Text>) {
  claim posted(@round, :you) == posted(old @round, :you) or posted(@round, :you) == choice.threat
  claim tells_news(old @round, @round, old out, out)

  sequel = @after_turn(choice)
  self = sequel.session
  out.extend(sequel.lines)
}

// Plays the player's turn and the neighbors' replies on a copy. A real turn and a look ahead both
// come from here, so they can't differ.
fn Session.after_turn(self, choice: Choice) -> Sequel {
  claim fails == is_refused(@round, choice)
  claim if succeeds {
    any Session.let_neighbors_play returned made { result.replies == made }
  }

  claim if succeeds { is_all_told(@round, result.session.round, result.lines) }

  claim before Session.play(trial, played, _, _) {
    trial.round.mover != :you or played == choice and trial == self
  }

  claim before Session.play(trial, _, _, told) { is_all_told(@round, trial.round, told) }

  var session = copy self, lines = List<Text>()
  session.play(choice, none, edit lines)
  replies = session.let_neighbors_play(edit lines)
  Sequel { session, lines, replies }
}

// Goes on until the player's turn, or the end of the round.
fn Session.let_neighbors_play(edit self, edit out: List<Text>) -> Replies {
  claim tells_news(old @round, @round, old out, out)
  claim before Session.play(session, _, _, lines) {
    tells_news(old @round, session.round, old out, lines)
  }

  claim keeps_threats(old @round, @round)
  claim @awaits_player()
  claim if @round.is_over() { is_counted(@round, old @game, @game) } else { @game == old @game }
  claim @is_finished == (old @is_finished or @round.is_over() and @game.rounds_played >= 3)
  claim if @round.is_over() { out.has(shake_notice) }

  // It never moves or threatens for the player.
  claim posted(@round, :you) == posted(old @round, :you)
  claim before Session.play(session, _, _, _) { session.round.mover != :you }
  claim @round.turns_left == max(old @round.turns_left - (old @round).turns_until(:you), 0)

  // A neighbor posts and plays just what it planned from the real totals and the real round.
  claim before Session.play(session, choice, _, _) {
    any plan_turn(game, round) returned plan {
      game == session.game
        and round == session.round
        and choice.threat == plan.posting?.threat
        and choice.move == plan.move
    }
  }

  // It returns each move that was made, and none for a neighbor who had no turn.
  claim every Session.play(played, choice, _, _) returned _ {
    result[Int(played.round.mover.next.next)] == choice.move
  }

  claim every who: Neighbor {
    (result[Int(who)] is not none) == has_moved(old @round, @round, who)
  }

  var replies: Replies = [none; neighbor_count]
  while not @round.is_over() and @round.mover != :you {
    invariant tells_news(old @round, @round, old out, out)
    invariant keeps_threats(old @round, @round)
    invariant posted(@round, :you) == posted(old @round, :you)
    invariant @round.turns_left - @round.turns_until(:you)
      == old @round.turns_left - (old @round).turns_until(:you)
    invariant every who: Neighbor {
      (replies[Int(who)] is not none) == has_moved(old @round, @round, who)
    }

    plan = plan_turn(@game, @round)
    replies[Int(@round.mover)] = plan.move
    @play(plan.choice(), plan.posting?.motive, edit out) catch _ {
      panic("a neighbor only plans a legal turn")
    }
  }

  if @round.is_over() { @shake(edit out) } else { @show_yard(edit out) }
  replies
}

// Posts a threat that the player typed on a line of its own.
fn Session.post(edit self, threat: Threat, edit out: List<Text>) {
  claim if succeeds {
    @round.pledge(@round.mover) == :armed(threat)
      and out == old out + [tell_posting(@round.mover, threat)]
  }

  @round.post(threat)
  out.push(tell_posting(@round.mover, threat))
}

// Plays one neighbor's turn. Every real move goes through here.
fn Session.play(edit self, choice: Choice, motive: Motive?, edit out: List<Text>) {
  claim Round.play.calls.size <= 1 and if succeeds { Round.play.calls.size == 1 }
  claim before Round.play(round, move) {
    (if choice.threat is some(threat) { (old @round).post_refusal(threat.target) is none })
      and round == armed(old @round, choice)
      and move == choice.move
  }

  // A real move does just what the computer's trial of it did.
  claim if succeeds {
    @round == after_playing(armed(old @round, choice), choice.move)
  }

  // The turn's own threat is announced first, ahead of its move.
  claim if succeeds and choice.threat is some(threat) {
    out.starts_with(old out + [tell_posting(old @round.mover, threat)])
  }

  trial = try_turn(@round, choice)
  out.append(tell_turn(trial, motive))
  @round = trial.round
}

spec fn Session.awaits_player(self) -> Bool { @round.is_over() or @round.mover == :you }

// The round as it is when this choice's move is made.
spec fn armed(round: Round, choice: Choice) -> Round {
  if choice.threat is some(threat) { after_posting(round, threat) } else { round }
}

spec fn is_refused(round: Round, choice: Choice) -> Bool {
  choice.threat is some(threat) and round.post_refusal(threat.target) is not none
    or not is_legal(round.yard, round.mover, choice.move)
}

spec fn has_moved(before: Round, after: Round, who: Neighbor) -> Bool {
  before.turns_until(who) < before.turns_left - after.turns_left
}
