// Tries a threat, a move or a whole turn on a copy of a round, and leaves the real one alone.
import ./moves { Move }
import ./round { Choice, Round }
import ./threats { Condition, Deed, Penalty, Threat }
import ./yard { Neighbor }

pub data Trial {
  threat: Threat?,
  deeds: List<Deed>,  // the move, and then each forced move
  round: Round,       // as the turn leaves it
}

// Posts the threat, if there is one, and then plays the move. It fails if either is refused.
pub fn try_turn(take round: Round, choice: Choice) -> Trial {
  if choice.threat is some(threat) { round.post(threat) }
  deeds = round.play(choice.move)
  Trial { threat: choice.threat, deeds, round }
}

// These three are for a search, which only tries what's legal and only wants the round.
pub fn after_choice(round: Round, choice: Choice) -> Round {
  trial = try_turn(round, choice) catch _ { panic("only legal turns are tried") }
  trial.round
}

pub fn after_posting(take round: Round, threat: Threat) -> Round {
  round.post(threat) catch _ { panic("only legal threats are tried") }
  round
}

pub fn after_playing(take round: Round, move: Move) -> Round {
  _ = round.play(move) catch _ { panic("only legal moves are tried") }
  round
}

// Each threat that the mover may post.
pub fn possible_threats(round: Round) -> List<Threat> {
  claim every threat in result { round.post_refusal(threat.target) is none }
  claim every threat: Threat {
    if round.post_refusal(threat.target) is none { result.has(threat) }
  }

  var threats = List<Threat>()
  for target in Neighbor.all {
    if round.post_refusal(target) is not none { continue }
    for condition in Condition.all {
      for penalty in Penalty.all { threats.push(Threat { target, condition, penalty }) }
    }
  }

  threats
}
