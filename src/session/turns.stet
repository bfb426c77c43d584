// Plays a turn, or posts a threat by itself, and tells what happened.
part of session

// All that follows from a turn of the player's, up to the next prompt or the end of the game.
type Sequel { session: Session, lines: List<Text>, replies: Replies }

fn Session.take_turn(edit self, choice: Choice, edit out: List<Text>) {
  claim posted(@round, :you) == posted(old @round, :you) or posted(@round, :you) == choice.threat
  claim tells_news(old @round, @round, old out, out)

  sequel = @after_turn(choice)
  self = sequel.session
  out.extend(sequel.lines)
}

// Plays the player's turn and the neighbors' replies on a copy. A real turn and a look ahead both
// come from here, so they can't differ.
fn Session.after_turn(self, choice: Choice) -> Sequel {
  claim fails == is_refused(@round, choice)
  claim if succeeds {
    any Session.let_neighbors_play returned made { result.replies == made }
  }

  claim if succeeds { is_all_told(@round, result.session.round, result.lines) }

  claim before Session.play(trial, played, _, _) {
    trial.round.mover != :you or played == choice and trial == self
  }

  claim before Session.play(trial, _, _, told) { is_all_told(@round, trial.round, told) }

  var session = copy self, lines = List<Text>()
  session.play(choice, none, edit lines)
  replies = session.let_neighbors_play(edit lines)
  Sequel { session, lines, replies }
}

// Posts a threat that the player typed on a line of its own.
fn Session.post(edit self, threat: Threat, edit out: List<Text>) {
  claim if succeeds {
    @round.pledge(@round.mover) == :armed(threat)
      and out == old out + [tell_posting(@round.mover, threat)]
  }

  @round.post(threat)
  out.push(tell_posting(@round.mover, threat))
}

// Plays one neighbor's turn. Every real move goes through here.
fn Session.play(edit self, choice: Choice, motive: Motive?, edit out: List<Text>) {
  claim Round.play.calls.size <= 1 and if succeeds { Round.play.calls.size == 1 }
  claim before Round.play(round, move) {
    (if choice.threat is some(threat) { (old @round).post_refusal(threat.target) is none })
      and round == armed(old @round, choice)
      and move == choice.move
  }

  // A real move does just what the computer's trial of it did.
  claim if succeeds {
    @round == after_playing(armed(old @round, choice), choice.move)
  }

  // The turn's own threat is announced first, ahead of its move.
  claim if succeeds and choice.threat is some(threat) {
    out.starts_with(old out + [tell_posting(old @round.mover, threat)])
  }

  trial = try_turn(@round, choice)
  out.append(tell_turn(trial, motive))
  @round = trial.round
}

spec fn Session.awaits_player(self) -> Bool { @round.is_over() or @round.mover == :you }

// The round as it is when this choice's move is made.
spec fn armed(round: Round, choice: Choice) -> Round {
  if choice.threat is some(threat) { after_posting(round, threat) } else { round }
}

spec fn is_refused(round: Round, choice: Choice) -> Bool {
  choice.threat is some(threat) and round.post_refusal(threat.target) is not none
    or not is_legal(round.yard, round.mover, choice.move)
}
