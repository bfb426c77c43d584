import ./sketch { sketch }

fn finished(washing: [Str]) -> Round { Round(sketch('a', washing), :you, turns: 0) }

test "each neighbor starts one round, and everyone gets the same wash" (seed: u64) {
  var game = Game(seed), starters = List<Neighbor>()
  while game.next_round() is some(round) {
    starters.push(round.mover)
    expect round.yard.baskets.all(basket => basket == round.yard.baskets[0])
    expect round.yard.lanes == sketch('a', []).lanes
    game.shake(finished([]))
  }

  expect starters == [:you, :bea, :cal]
}

test "each round deals three or four garments and four turns each, and the dog starts anywhere" {
  var lanes = Set<Int>()
  for seed in 0..100 {
    for round in Game(u64(seed)).openings {
      expect round.yard.baskets[0].sum() is 3 | 4
      expect round.turns_left == 12
      lanes.add(round.yard.dog)
    }
  }

  expect lanes.size == 5
}

test "a seed repeats its game, and another seed deals another" {
  expect Game(1) == Game(1) and Game(1) != Game(2)
}

test "scores add up over the rounds, and a tie is shared" {
  var game = Game(1)
  game.shake(finished(["a1 cal sheet", "a2 you sheet", "e1 bea sock"]))
  expect game.leaders() == [:you]
  game.shake(finished(["d3 bea sheet", "e3 cal sock"]))
  expect Neighbor.all.map(owner => game.score(owner)) == [6, 6, 1]
  expect game.leaders() == [:you, :bea]
}

// A game whose last round is being played. The totals are yours, Bea's and Cal's.
pub fn in_last_round(totals: [Int; 3]) -> Game {
  Game { ..Game(0), rounds_played: round_count - 1, totals }
}
