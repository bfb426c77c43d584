// The computer's guess at the next few moves, if each neighbor does what's best for themselves. It
// plays them on copies of the real round, so it sees just the threats that everyone can see.
import ./moves { Move, is_legal, legal_moves }
import ./round { Round }
import ./trials { after_playing }
import ./yard { Neighbor, Peg, Scores, all_pegs, lead, neighbor_count, points }

// The mover's own move, and one reply from each of the others.
const horizon = neighbor_count

// How many of the moves that look best at first sight are followed further.
pub const shortlist_size = 8

pub data Forecast {
  moves: List<Move>,  // one for each turn, starting with the mover's
  prospects: Scores,
}

// How far this neighbor ends up ahead of the average of the other two, in eighths of a point.
pub fn Forecast.lead(self, who: Neighbor) -> Int { lead(@prospects, who) }

// The same lead, as the round stands.
pub fn lead_in(round: Round, who: Neighbor) -> Int { lead(prospects(round), who) }

// Predicts the mover's best move, and what follows from it.
pub fn forecast(round: Round, turns: Int = horizon) -> Forecast {
  claim if turns != 0 and not round.is_over() {
    result.moves.first() is some(move) and is_legal(round.yard, round.mover, move)
  }

  if turns == 0 or round.is_over() { return Forecast { moves: [], prospects: prospects(round) } }

  ranked_moves(round)
      .first_items(if turns == 1 { 1 } else { shortlist_size })
      .map(move => forecast_after(round, move, turns))
      .min_by(line => -line.lead(round.mover))
    else panic("passing is always legal")
}

// All of the mover's legal moves, starting with those that look best at first sight.
pub fn ranked_moves(round: Round) -> List<Move> {
  claim every move: Move { result.has(move) == is_legal(round.yard, round.mover, move) }

  var moves = legal_moves(round.yard, round.mover)
    .map(move => (move, lead_in(after_playing(round, move), round.mover)))
  moves.sort_by_int(((_, first_sight)) => -first_sight)
  moves.map(((move, _)) => move)
}

// Predicts what follows if the mover makes this legal move.
pub fn forecast_after(round: Round, move: Move, turns: Int = horizon) -> Forecast {
  claim result.moves.first() == move

  var line = forecast(after_playing(round, move), turns - 1)
  line.moves.insert(0, move)
  line
}

// What each neighbor can hope to score, in quarters of a point.
fn prospects(round: Round) -> Scores {
  if round.is_over() {
    [you, bea, cal] = round.yard.all_dry_points()
    return [4 * you, 4 * bea, 4 * cal]
  }

  var totals = [0; neighbor_count]
  for peg in all_pegs {
    garment = round.yard.at(peg) else continue
    totals[Int(garment.owner)] += points(garment.kind, peg.line) * quarters(round, peg)
  }

  totals
}

// While the dog may still move, a garment in the spray isn't lost, and one in the open isn't safe.
fn quarters(round: Round, peg: Peg) -> Int {
  if round.yard.is_soaked(peg) { 1 } else if round.yard.is_sheltered(peg) { 4 } else { 2 }
}
