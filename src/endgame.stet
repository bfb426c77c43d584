// The game's last turns, where a neighbor plays to win. They're few enough to search to the shake.
import ./game { Game }
import ./lookahead { after, lead_in }
import ./moves { Move, is_legal, legal_moves }
import ./round { Round }
import ./yard { Neighbor }

// How the game ends for one neighbor. A higher rank is better.
table Outcome  | rank: Int {
  no_win       | 0
  shared_win   | 1
  outright_win | 2
}

fn outcome(game: Game, finished: Round, who: Neighbor) -> Outcome {
  own = final_total(game, finished, who)
  rival = max(final_total(game, finished, who.next), final_total(game, finished, who.next.next))
  if own > rival { :outright_win } else if own == rival { :shared_win } else { :no_win }
}

fn final_total(game: Game, finished: Round, who: Neighbor) -> Int {
  game.score(who) + finished.yard.dry_points(who)
}

// What an ending is worth to a neighbor. The outcome comes first, and then the lead in the round.
fn merit(game: Game, finished: Round, who: Neighbor) -> (Int, Int) {
  (outcome(game, finished, who).rank, lead_in(finished, who))
}

// The game's very last move, which is the best of all that are legal.
pub fn last_move(game: Game, round: Round) -> Move {
  claim is_legal(round.yard, round.mover, result)

  legal_moves(round.yard, round.mover).max_by(move => merit(game, after(round, move), round.mover))
    else panic("passing is always legal")
}
