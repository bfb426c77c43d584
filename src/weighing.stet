// Compares what one move leads to under each threat, and draws that as a table.
import ./endgame { Outcome, outcome }
import ./game { Game }
import ./moves { Move }
import ./round { Round }
import ./spelling { spell_move, spell_terms }
import ./threats { Threat }
import ./yard { Neighbor, Scores, lead, neighbor_count }

// The move that each neighbor chose after the player's, if they had a turn left.
pub type Replies = [Move?; neighbor_count]

// How things stand at the player's next turn, or at the shake if that comes first.
pub data Effect {
  replies: Replies,
  fires: Bool,
  dry_points: Scores,
  outcome: Outcome?,  // only if the game has ended
}

pub data Row { threat: Threat?, effect: Effect }
pub data Comparison { rows: List<Row>, left_out: Int }

// The game is as it was before the turn, so its totals don't include this round.
pub fn effect_of(game: Game, reached: Round, replies: Replies) -> Effect {
  Effect {
    replies,
    fires: reached.pledge(:you) is :fired(_),
    dry_points: reached.yard.all_dry_points(),
    outcome: if game.is_in_last_round() and reached.is_over() {
      outcome(game, reached, :you)
    } else {
      none
    },
  }
}

// Leaves out the threats that make no difference, and puts the best row first. Equal rows stay in
// the order that they were given.
pub fn compare(quiet: Effect, threatened: [Row]) -> Comparison {
  claim every row: Row {
    result.rows.has(row)
      == (row == Row { threat: none, effect: quiet } or threatened.has(row) and row.effect != quiet)
  }

  claim result.rows.size + result.left_out == 1 + threatened.size
  claim is_best_first(result.rows)

  var rows: List<Row> = [Row { threat: none, effect: quiet }]
  rows.append(threatened.filter(row => row.effect != quiet))
  rows.sort_by(row => (-(row.effect.outcome?.rank else 0), -lead(row.effect.dry_points, :you)))
  Comparison { rows, left_out: threatened.count(row => row.effect == quiet) }
}

pub fn Comparison.draw(self) -> List<Text> {
  var lines: List<Text> = [
    "If you did that, with each threat:",
    columns("threat", "Bea would", "Cal would", "fires") + "  You  Bea  Cal",
  ]

  for row in @rows { lines.push(row.draw()) }
  if @left_out > 0 {
    lines.push("Threats that would give the same row as none: {@left_out}.")
  }

  lines
}

fn Row.draw(self) -> Text {
  threat = if @threat is some(posted) { spell_terms(posted) } else { "none" }
  fires = if @effect.fires { "yes" } else { "no" }
  var line = columns(threat, @effect.reply(:bea), @effect.reply(:cal), fires)
  for points in @effect.dry_points { line.add("{points}".pad_start(5)) }
  line
}

fn Effect.reply(self, who: Neighbor) -> Text {
  if @replies[Int(who)] is some(move) { spell_move(move) } else { "-" }
}

fn columns(threat: Str, bea: Str, cal: Str, fires: Str) -> Text {
  "{threat.pad_end(20)}{bea.pad_end(15)}{cal.pad_end(15)}{fires.pad_end(5)}"
}

pub spec fn is_best_first(rows: [Row]) -> Bool {
  every at in 1..rows.size { is_as_good(rows[at - 1].effect, rows[at].effect) }
}

// The game's result comes first, and then the player's lead over the average of the other two.
spec fn is_as_good(one: Effect, other: Effect) -> Bool {
  gain = (one.outcome?.rank else 0) - (other.outcome?.rank else 0)
  gain > 0 or gain == 0 and double_lead(one.dry_points) >= double_lead(other.dry_points)
}

spec fn double_lead(dry: [Int; 3]) -> Int {
  2 * dry[Int(Neighbor.you)] - dry[Int(Neighbor.bea)] - dry[Int(Neighbor.cal)]
}
