// The game's last turns, where a neighbor plays to win. They're few enough to search to the shake.
import ./game { Game }
import ./lookahead { after, after_posting, lead_in, possible_threats, ranked_moves }
import ./moves { Move, is_legal, legal_moves }
import ./round { Round }
import ./threats { Threat }
import ./yard { Neighbor }

// All that a neighbor does in one turn.
pub data Choice { threat: Threat?, move: Move }

// How the game ends for one neighbor. A higher rank is better.
table Outcome  | rank: Int {
  no_win       | 0
  shared_win   | 1
  outright_win | 2
}

fn outcome(game: Game, finished: Round, who: Neighbor) -> Outcome {
  own = final_total(game, finished, who)
  rival = max(final_total(game, finished, who.next), final_total(game, finished, who.next.next))
  if own > rival { :outright_win } else if own == rival { :shared_win } else { :no_win }
}

fn final_total(game: Game, finished: Round, who: Neighbor) -> Int {
  game.score(who) + finished.yard.dry_points(who)
}

// What an ending is worth to a neighbor. The outcome comes first, and then the lead in the round.
fn merit(game: Game, finished: Round, who: Neighbor) -> (Int, Int) {
  (outcome(game, finished, who).rank, lead_in(finished, who))
}

pub fn best_choice(game: Game, round: Round) -> Choice {
  require 1 <= round.turns_left <= 2

  if round.turns_left == 1 { return Choice { threat: none, move: last_move(game, round) } }
  choices(round)
      .max_by(choice => merit(game, finish(game, after_choice(round, choice)), round.mover))
    else panic("passing is always legal")
}

// What the next neighbor will do after this choice.
pub fn foreseen_reply(game: Game, round: Round, choice: Choice) -> Move {
  last_move(game, after_choice(round, choice))
}

// The game's very last move, which is the best of all that are legal.
fn last_move(game: Game, round: Round) -> Move {
  claim is_legal(round.yard, round.mover, result)

  legal_moves(round.yard, round.mover).max_by(move => merit(game, after(round, move), round.mover))
    else panic("passing is always legal")
}

fn finish(game: Game, round: Round) -> Round { after(round, last_move(game, round)) }

// All that the mover may do. Those with no threat come first, so a search which keeps the first of
// equal choices posts no needless threat.
fn choices(round: Round) -> List<Choice> {
  var found = ranked_moves(round).map(move => Choice { threat: none, move })
  for threat in possible_threats(round) {
    found.append(ranked_moves(after_posting(round, threat)).map(move => Choice { threat, move }))
  }

  found
}

fn after_choice(round: Round, choice: Choice) -> Round {
  after(
    if choice.threat is some(threat) { after_posting(round, threat) } else { round },
    choice.move,
  )
}
