// How a computer neighbor takes its turn. It only proposes: the round checks what it does.
import ./endgame { best_choice, endgame_turns, foreseen_reply }
import ./forecasting { Forecast, forecast, forecast_after }
import ./game { Game }
import ./moves { Move, is_legal }
import ./round { Choice, Round }
import ./threats { Threat }
import ./trials { after_posting, possible_threats }
import ./yard { Neighbor, neighbor_count }

// What a threat has to gain, for each later turn in which it could have been posted instead. It's
// in the units of `Forecast.lead`.
const price_per_turn = 16

// Why a threat is worth posting.
pub type Motive =
  | sways(from: Move, to: Move)  // it should change the target's next move
  | pays_off                     // it shouldn't, but its maker should gain anyway

pub data Posting { threat: Threat, motive: Motive }
pub data Plan { posting: Posting?, move: Move }

// What's planned, without the reason for it.
pub fn Plan.choice(self) -> Choice { Choice { threat: @posting?.threat, move: @move } }

// Plays for the lead in the round, until the game's last three turns.
pub fn plan_turn(game: Game, round: Round) -> Plan {
  require not round.is_over()

  // The round will accept this plan, so a computer neighbor or a hint never breaks a rule.
  claim is_legal(round.yard, round.mover, result.move)
  claim if result.posting is some(posting) { round.post_refusal(posting.threat.target) is none }

  // A threat that should sway nobody is only posted when there won't be another chance.
  claim if result.posting is some(posting) and posting.motive is :pays_off { round.turns_left <= 4 }

  // On the game's last three turns, it's the choice that's proved to pass up no win.
  claim if game.rounds_played == 2 and round.turns_left <= 3 {
    result.choice() == best_choice(game, round)
  }

  if game.is_in_last_round() and round.turns_left <= endgame_turns {
    plan_to_win(game, round)
  } else {
    plan_for_lead(round)
  }
}

fn plan_to_win(game: Game, round: Round) -> Plan {
  choice = best_choice(game, round)
  threat = choice.threat else return Plan { posting: none, move: choice.move }
  from = foreseen_reply(game, round, Choice { threat: none, move: choice.move }, threat.target)
  to = foreseen_reply(game, round, choice, threat.target)
  Plan { posting: Posting { threat, motive: motive_of(from, to) }, move: choice.move }
}

// Tries every threat that the mover could post, and looks ahead to see what each would change.
fn plan_for_lead(round: Round) -> Plan {
  maker = round.mover
  quiet = forecast(round)
  var best = Plan { posting: none, move: quiet.moves[0] }

  // The round's very last turn is no chance to post, since nobody moves after it.
  later_turns = max(round.turns_left - 2, 0) / neighbor_count
  var lead_to_beat = quiet.lead(maker) + later_turns * price_per_turn
  for threat in possible_threats(round) {
    line = forecast(after_posting(round, threat))
    if line.lead(maker) <= lead_to_beat { continue }

    // Until the last chance, the threat is saved for a choice that it can change.
    motive = motive_for(round, threat, line)
    if motive is :pays_off and later_turns > 0 { continue }
    best = Plan { posting: Posting { threat, motive }, move: line.moves[0] }
    lead_to_beat = line.lead(maker)
  }

  best
}

// Compares the target's reply under the threat with their reply to the same move without it.
fn motive_for(round: Round, threat: Threat, threatened: Forecast) -> Motive {
  unthreatened = forecast_after(round, threatened.moves[0])
  reply = round.turns_until(threat.target)
  motive_of(unthreatened.moves[reply], threatened.moves[reply])
}

fn motive_of(from: Move, to: Move) -> Motive {
  if from != to { :sways(from, to) } else { :pays_off }
}
