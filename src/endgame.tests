import ./referee {
  close_ending, close_ending_from, dealt_yard, next_rounds, played, standing, sure_result,
}
import ./threats { Threat }

// Cal's last turn, when you have no washing and have posted your threat. That leaves you so few
// choices that he has nothing to guess.
fn foreseeable_ending(seed: u64) -> (Game, Round) {
  var yard = dealt_yard(seed)
  yard.baskets[Int(Neighbor.you)] = [0; 3]
  threat = Threat { target: :bea, condition: :throws, penalty: :throw }
  close_ending_from(after_posting(played(Round(yard, :cal), :pass), threat), seed, 3)
}

// The round's end, and who moved how, when everyone left plays to win.
fn played_out(game: Game, take round: Round) -> (Round, Map<Neighbor, Move>) {
  var moves = Map<Neighbor, Move>()
  while not round.is_over() {
    choice = best_choice(game, round)
    moves[round.mover] = choice.move
    round = after_choice(round, choice)
  }

  (round, moves)
}

test "Cal only does worse than he might have where the better choice was a gamble" (seed: u64) {
  set_time_limit(120s)
  (game, round) = foreseeable_ending(seed)
  chosen = after_choice(round, best_choice(game, round))
  got = standing(game, played_out(game, chosen).0, :cal)
  sure = sure_result(game, chosen, :cal)
  expect next_rounds(round).all(other => {
    standing(game, played_out(game, other).0, :cal) <= got or sure_result(game, other, :cal) < sure
  })
}

test "Cal expects both of the others to play to win" (seed: u64, pick: Size) {
  (game, round) = foreseeable_ending(seed)
  options = choices(round)
  choice = options[pick % options.size]
  for who, move in played_out(game, after_choice(round, choice)).1 {
    expect foreseen_reply(game, round, choice, who) == move
  }
}

test "a threat is only posted if no choice without one is as good" (seed: u64) {
  set_time_limit(120s)
  (game, round) = close_ending(seed, 2)
  choice = best_choice(game, round)
  got = standing(game, played_out(game, after_choice(round, choice)).0, :you)
  quiet = legal_moves(round.yard, :you)
    .map(move => standing(game, played_out(game, played(round, move)).0, :you))
  expect (choice.threat is none) == quiet.has(got)
}
