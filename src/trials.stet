// Tries a threat, a move or a whole turn on a copy of a round, and leaves the real one alone.
import ./moves { Move }
import ./round { Choice, Round }
import ./threats { Condition, Penalty, Threat }
import ./yard { Neighbor }

pub fn after_posting(take round: Round, threat: Threat) -> Round {
  round.post(threat) catch _ { panic("only legal threats are tried") }
  round
}

pub fn after_playing(take round: Round, move: Move) -> Round {
  _ = round.play(move) catch _ { panic("only legal moves are tried") }
  round
}

pub fn after_choice(round: Round, choice: Choice) -> Round {
  after_playing(
    if choice.threat is some(threat) { after_posting(round, threat) } else { round },
    choice.move,
  )
}

// Each threat that the mover may post.
pub fn possible_threats(round: Round) -> List<Threat> {
  claim every threat in result { round.post_refusal(threat.target) is none }
  claim every threat: Threat {
    if round.post_refusal(threat.target) is none { result.has(threat) }
  }

  var threats = List<Threat>()
  for target in Neighbor.all {
    if round.post_refusal(target) is not none { continue }
    for condition in Condition.all {
      for penalty in Penalty.all { threats.push(Threat { target, condition, penalty }) }
    }
  }

  threats
}
