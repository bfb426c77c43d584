// The game's last turns, where a neighbor plays to win. They're few enough to search to the shake.
import ./forecasting { lead_in, ranked_moves, shortlist_size }
import ./game { Game }
import ./moves { Move, is_legal, legal_moves }
import ./round { Choice, Round }
import ./trials { after_choice, after_playing, after_posting, possible_threats }
import ./yard { Neighbor, Scores }

// How many of the game's last turns are played to win.
pub const endgame_turns = 3

// How the game ends for one neighbor. A higher rank is better.
pub table Outcome | rank: Int {
  no_win          | 0
  shared_win      | 1
  outright_win    | 2
}

pub fn outcome(game: Game, finished: Round, who: Neighbor) -> Outcome {
  // A winner is behind nobody, and an outright winner is level with nobody either.
  claim (result.rank >= 1) == every other: Neighbor { margin(game, finished, who, other) >= 0 }
  claim (result.rank == 2)
    == every other: Neighbor { other == who or margin(game, finished, who, other) > 0 }

  dry = finished.yard.all_dry_points()
  own = final_total(game, dry, who)
  rival = max(final_total(game, dry, who.next), final_total(game, dry, who.next.next))
  if own > rival { :outright_win } else if own == rival { :shared_win } else { :no_win }
}

fn final_total(game: Game, dry: Scores, who: Neighbor) -> Int { game.score(who) + dry[Int(who)] }

// What an ending is worth to a neighbor. The outcome comes first, and then the lead in the round.
fn merit(game: Game, finished: Round, who: Neighbor) -> (Int, Int) {
  (outcome(game, finished, who).rank, lead_in(finished, who))
}

pub fn best_choice(game: Game, round: Round) -> Choice {
  require 1 <= round.turns_left <= 3

  // It's allowed, and no other choice that's allowed would be better for the mover.
  claim is_allowed(round, result)
  claim every other: Choice {
    if is_allowed(round, other) { is_as_good(game, round, result, other) }
  }

  // The last move that the others count on is the one that's really made.
  claim if round.turns_left == 1 { after_choice(round, result) == finish(game, round) }

  match round.turns_left {
    1 => Choice { threat: none, move: last_move(game, round) }
    2 => second_last_choice(game, round)
    else => third_last_choice(game, round)
  }
}

// The move that this neighbor is expected to make after the mover's choice. With two turns left
// it's the move that they will really make, and with three it's a guess.
pub fn foreseen_reply(game: Game, round: Round, choice: Choice, who: Neighbor) -> Move {
  var next = after_choice(round, choice)
  if next.mover != who { next = after_playing(next, likely_move(game, next)) }
  if next.turns_left == 1 { last_move(game, next) } else { likely_move(game, next) }
}

// The game's very last move, which is the best of all that are legal.
fn last_move(game: Game, round: Round) -> Move {
  claim is_legal(round.yard, round.mover, result)

  legal_moves(round.yard, round.mover)
      .max_by(move => merit(game, after_playing(round, move), round.mover))
    else panic("passing is always legal")
}

fn finish(game: Game, round: Round) -> Round { after_playing(round, last_move(game, round)) }

// The best of all choices, against the last move that will really follow.
fn second_last_choice(game: Game, round: Round) -> Choice {
  choices(round)
      .max_by(choice => merit(game, finish(game, after_choice(round, choice)), round.mover))
    else panic("passing is always legal")
}

// A cheap guess at the second last move. It follows only a shortlist, and leaves out a new threat.
fn likely_move(game: Game, round: Round) -> Move {
  ranked_moves(round)
      .first_items(shortlist_size)
      .max_by(move => merit(game, finish(game, after_playing(round, move)), round.mover))
    else panic("passing is always legal")
}

// Of the choices that make sure of the best outcome, this is the one that should end best.
fn third_last_choice(game: Game, round: Round) -> Choice {
  ranked = choices(round).sorted_by(choice => {
    next = after_choice(round, choice)
    (rank, lead) =
      merit(game, finish(game, after_playing(next, likely_move(game, next))), round.mover)
    (-rank, -lead)
  })

  for goal in [Outcome.outright_win, :shared_win] {
    if first_sure_choice(game, round, ranked, goal) is some(choice) { return choice }
  }

  ranked[0]
}

// Finds the first candidate that gets the mover this outcome or better, whatever follows it.
fn first_sure_choice(game: Game, round: Round, candidates: [Choice], goal: Outcome) -> Choice? {
  claim if result is some(found) {
    candidates.has(found) and is_sure(game, after_choice(round, found), goal)
  } else {
    every choice in candidates { not is_sure(game, after_choice(round, choice), goal) }
  }

  // What spoils one choice tends to spoil many, so trying those first saves most of the search.
  var spoilers = List<Choice>()
  for choice in candidates {
    next = after_choice(round, choice)
    if spoilers.any(reply => is_allowed(next, reply) and spoils(game, next, reply, goal)) {
      continue
    }

    spoiler = choices(next).first_where(reply => spoils(game, next, reply, goal)) else return choice
    spoilers.push(spoiler)
  }

  none
}

// Whether this second last choice lets some last move keep the third neighbor from their goal.
fn spoils(game: Game, round: Round, choice: Choice, goal: Outcome) -> Bool {
  claim result == not is_safe(game, after_choice(round, choice), goal)

  last = after_choice(round, choice)
  legal_moves(last.yard, last.mover)
    .any(move => outcome(game, after_playing(last, move), last.mover.next).rank < goal.rank)
}

fn is_allowed(round: Round, choice: Choice) -> Bool {
  if choice.threat is some(threat) and round.post_refusal(threat.target) is not none {
    return false
  }

  is_legal(round.yard, round.mover, choice.move)
}

// All that the mover may do. Those with no threat come first, so a search which keeps the first of
// equal choices posts no needless threat.
fn choices(round: Round) -> List<Choice> {
  claim every choice: Choice { result.has(choice) == is_allowed(round, choice) }

  var found = ranked_moves(round).map(move => Choice { threat: none, move })
  threats = possible_threats(round)
  for at, threat in threats {
    invariant every choice: Choice {
      found.has(choice)
        == (is_legal(round.yard, round.mover, choice.move)
          and if choice.threat is some(posted) { threats[..at].has(posted) })
    }

    found.append(ranked_moves(after_posting(round, threat)).map(move => Choice { threat, move }))
  }

  found
}

// How far one neighbor's final total is ahead of another's.
spec fn margin(game: Game, finished: Round, who: Neighbor, other: Neighbor) -> Int {
  game.score(who)
    + finished.yard.dry_points(who)
    - game.score(other)
    - finished.yard.dry_points(other)
}

// The mover passes nothing up by making one choice and not the other.
spec fn is_as_good(game: Game, round: Round, chosen: Choice, other: Choice) -> Bool {
  ours = after_choice(round, chosen)
  theirs = after_choice(round, other)
  match round.turns_left {
    1 => ends_as_well(game, ours, theirs, round.mover)
    2 => ends_as_well(game, finish(game, ours), finish(game, theirs), round.mover)
    else => every goal: Outcome {
      if is_sure(game, theirs, goal) { is_sure(game, ours, goal) }
    }
  }
}

spec fn ends_as_well(game: Game, ours: Round, theirs: Round, who: Neighbor) -> Bool {
  gain = outcome(game, ours, who).rank - outcome(game, theirs, who).rank
  gain > 0 or gain == 0 and lead_in(ours, who) >= lead_in(theirs, who)
}

// Whatever is posted and played in these last two turns, the third neighbor does at least this
// well.
spec fn is_sure(game: Game, round: Round, goal: Outcome) -> Bool {
  every reply: Choice {
    if is_allowed(round, reply) { is_safe(game, after_choice(round, reply), goal) }
  }
}

spec fn is_safe(game: Game, last: Round, goal: Outcome) -> Bool {
  every move: Move {
    if is_legal(last.yard, last.mover, move) {
      outcome(game, after_playing(last, move), last.mover.next).rank >= goal.rank
    }
  }
}
