// A whole game: the deal for each round, the shake that ends it, and the totals.
import random
import ./round { Round }
import ./yard { Basket, Neighbor, Scores, Yard, lane_count, neighbor_count }

// The last move of a round is a strong one, so each neighbor gets it once.
pub const round_count = 3

// Each round uses a different one of these counts of sheets, shirts and socks. With three garments
// there's a turn to spare, and with four a throw means leaving one in the basket.
const washes: List<Basket> = [
  [1, 1, 1],
  [2, 0, 1],
  [1, 2, 0],
  [2, 1, 0],
  [1, 1, 2],
  [2, 0, 2],
  [2, 1, 1],
]

pub type Game { openings: List<Round>, pub readonly rounds_played: Size, totals: Scores }
  // No threat is carried into a round.
  claim every opening in @openings {
    every maker: Neighbor { opening.pledge(maker) == :unposted }
  }

  // A game has three rounds, and everyone has four turns in each.
  claim @openings.size == 3
  claim every opening in @openings { opening.turns_left == 12 }

pub fn Game.new(seed: u64) -> Game {
  claim result.rounds_played == 0 and every owner: Neighbor { result.score(owner) == 0 }

  var rng = random.new(seed), openings = List<Round>(), starter = Neighbor.you
  for wash in rng.sample(washes, round_count) {
    openings.push(Round(Yard(rng.below(lane_count), wash), starter))
    starter = starter.next
  }

  Game { openings, rounds_played: 0, totals: [0; neighbor_count] }
}

// The start of the next round, or none once the game is over.
pub fn Game.next_round(self) -> Round? { @openings.get(@rounds_played) }

pub fn Game.is_in_last_round(self) -> Bool { @rounds_played == round_count - 1 }

pub fn Game.shake(edit self, finished: Round) {
  require finished.is_over()
  claim @rounds_played == old @rounds_played + 1
  claim every owner: Neighbor {
    @score(owner) == (old self).score(owner) + finished.yard.dry_points(owner)
  }

  for owner in Neighbor.all { @totals[Int(owner)] += finished.yard.dry_points(owner) }
  @rounds_played += 1
}

pub fn Game.score(self, owner: Neighbor) -> Int { @totals[Int(owner)] }

// Those with the highest score. A tie is shared.
pub fn Game.leaders(self) -> List<Neighbor> {
  // Somebody wins, and it's everyone who has the best total, once each.
  claim not result.is_empty()
  claim every who: Neighbor {
    result.count(leader => leader == who)
      == if @score(who) == max(@score(:you), max(@score(:bea), @score(:cal))) { 1 } else { 0 }
  }

  Neighbor.all.filter(one => Neighbor.all.all(other => @score(one) >= @score(other)))
}
