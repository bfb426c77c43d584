// How a computer neighbor takes its turn. It only proposes: the round checks what it does.
import ./endgame { last_move }
import ./game { Game }
import ./lookahead { Forecast, forecast, forecast_after }
import ./moves { Move, is_legal }
import ./round { Round }
import ./threats { Condition, Penalty, Threat }
import ./yard { Neighbor }

// What a threat has to gain, for each later turn in which it could have been posted instead. It's
// in the units of `Forecast.lead`.
const price_per_turn = 16

// Why a threat is worth posting.
pub type Motive =
  | sways(from: Move, to: Move)  // it should change the target's next move
  | pays_off                     // it shouldn't, but its maker should gain anyway

pub data Posting { threat: Threat, motive: Motive }
pub data Plan { posting: Posting?, move: Move }

// Plays for the lead in the round, until the game's last turn.
pub fn plan_turn(game: Game, round: Round) -> Plan {
  require not round.is_over()

  // The round will accept this plan, so a computer neighbor or a hint never breaks a rule.
  claim is_legal(round.yard, round.mover, result.move)
  claim if result.posting is some(posting) { round.post_refusal(posting.threat.target) is none }

  // A threat that should sway nobody is only posted when there won't be another chance.
  claim if result.posting is some(posting) and posting.motive is :pays_off { round.turns_left <= 4 }

  if game.is_in_last_round() and round.turns_left == 1 {
    Plan { posting: none, move: last_move(game, round) }
  } else {
    plan_for_lead(round)
  }
}

// Tries every threat that the mover could post, and looks ahead to see what each would change.
fn plan_for_lead(round: Round) -> Plan {
  maker = round.mover
  quiet = forecast(round)
  var best = Plan { posting: none, move: quiet.moves[0] }

  // The round's very last turn is no chance to post, since nobody moves after it.
  later_turns = max(round.turns_left - 2, 0) / 3
  var lead_to_beat = quiet.lead(maker) + later_turns * price_per_turn
  for threat in possible_threats(round) {
    var threatened = round
    threatened.post(threat) catch _ { panic("only legal threats are tried") }
    line = forecast(threatened)
    if line.lead(maker) <= lead_to_beat { continue }

    // Until the last chance, the threat is saved for a choice that it can change.
    motive = motive_for(round, threat, line)
    if motive is :pays_off and later_turns > 0 { continue }
    best = Plan { posting: Posting { threat, motive }, move: line.moves[0] }
    lead_to_beat = line.lead(maker)
  }

  best
}

fn possible_threats(round: Round) -> List<Threat> {
  claim every threat in result { round.post_refusal(threat.target) is none }

  var threats = List<Threat>()
  for target in Neighbor.all {
    if round.post_refusal(target) is not none { continue }
    for condition in Condition.all {
      for penalty in Penalty.all { threats.push(Threat { target, condition, penalty }) }
    }
  }

  threats
}

// Compares the target's reply under the threat with their reply to the same move without it.
fn motive_for(round: Round, threat: Threat, threatened: Forecast) -> Motive {
  unthreatened = forecast_after(round, threatened.moves[0])
  reply = round.turns_until(threat.target)
  if threatened.moves[reply] != unthreatened.moves[reply] {
    :sways(unthreatened.moves[reply], threatened.moves[reply])
  } else {
    :pays_off
  }
}
