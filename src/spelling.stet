// Spells pegs, moves and threats as a player types them, for the lines that the game prints.
import ./moves { Move }
import ./round { Choice }
import ./threats { Threat }
import ./yard { Lane, Peg }

pub fn lane_name(lane: Lane) -> Char { Char(u8(Int('a') + lane)) }

pub fn peg_name(peg: Peg) -> Text { "{lane_name(peg.lane)}{peg.line + 1}" }

// What a player types for this move.
pub fn spell_move(move: Move) -> Text {
  match move {
    :hang(kind, peg) => "hang {kind.name} {peg_name(peg)}"
    :shift(from, to) => "move {peg_name(from)} {peg_name(to)}"
    :unpeg(peg) => "unpeg {peg_name(peg)}"
    :throw(lane) => "throw {lane_name(lane)}"
    :pass => "pass"
  }
}

pub fn spell_threat(threat: Threat) -> Text { "threat {spell_terms(threat)}" }

pub fn spell_terms(threat: Threat) -> Text {
  "{threat.target.name} {threat.condition.name} {threat.penalty.name}"
}

pub fn spell_turn(choice: Choice) -> Text {
  threat = choice.threat else return spell_move(choice.move)
  "{spell_threat(threat)}, and then {spell_move(choice.move)}"
}
