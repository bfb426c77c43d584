// Deals close endings, and judges them from the rules alone, by trying everything. It shares
// nothing with the computer's search.
import random
import ./game { Game, in_last_round }
import ./moves { Move, legal_moves }
import ./round { Round }
import ./threats { Condition, Penalty, Threat }
import ./yard { Neighbor, Yard }

// The last round, played at random until this many turns are left, with totals that keep it close.
pub fn close_ending(seed: u64, turns: Int) -> (Game, Round) {
  close_ending_from(Round(dealt_yard(seed), :cal), seed, turns)
}

pub fn dealt_yard(seed: u64) -> Yard {
  Game(seed).next_round()?.yard else panic("a game has a round")
}

pub fn close_ending_from(take round: Round, seed: u64, turns: Int) -> (Game, Round) {
  var rng = random.new(seed)
  while round.turns_left > turns {
    if rng.below(5) == 0 {
      round = rng.choice(postings(round)) else panic("nobody has to post")
    }

    moves = legal_moves(round.yard, round.mover)
    round = played(round, rng.choice(moves) else panic("passing is always legal"))
  }

  spread = [3, 10, 25][rng.below(3)]
  var totals = [0; 3]
  for who in Neighbor.all {
    totals[Int(who)] = 30 - round.yard.dry_points(who) + rng.below(spread)
  }

  (in_last_round(totals), round)
}

// The round as it is, and with each threat that it accepts from the mover.
fn postings(round: Round) -> List<Round> {
  var rounds: List<Round> = [round]
  for target in Neighbor.all {
    for condition in Condition.all {
      for penalty in Penalty.all {
        var trial = copy round
        trial.post(Threat { target, condition, penalty }) catch _ { continue }
        rounds.push(trial)
      }
    }
  }

  rounds
}

pub fn played(take round: Round, move: Move) -> Round {
  _ = round.play(move) catch _ { panic("only legal moves are tried") }
  round
}

// Every way that the mover's turn could leave the round.
pub fn next_rounds(round: Round) -> List<Round> {
  moves = legal_moves(round.yard, round.mover)
  postings(round).flat_map(posted => moves.map(move => played(posted, move)))
}

// This is 2 for an outright win, 1 for a shared one and 0 for neither.
pub fn result_rank(game: Game, finished: Round, who: Neighbor) -> Int {
  [own, next, last] = [who, who.next, who.next.next].map(
    owner => game.score(owner) + finished.yard.dry_points(owner)
  ) else panic("three play")
  1 + (own - max(next, last)).sign()
}

// The result comes first, and then the lead in the round.
pub fn standing(game: Game, finished: Round, who: Neighbor) -> (Int, Int) {
  yard = finished.yard
  lead = 2 * yard.dry_points(who) - yard.dry_points(who.next) - yard.dry_points(who.next.next)
  (result_rank(game, finished, who), lead)
}

// The worst result that the rest of the round could bring this neighbor, whatever is done in it.
pub fn sure_result(game: Game, round: Round, who: Neighbor) -> Int {
  if round.is_over() { return result_rank(game, round, who) }
  var worst = 2
  for posted in postings(round) {
    for move in legal_moves(round.yard, round.mover) {
      worst = min(worst, sure_result(game, played(posted, move), who))
      if worst == 0 { return 0 }
    }
  }

  worst
}
