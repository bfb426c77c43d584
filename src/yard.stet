// The drying yard: what hangs where, what the dog's spray reaches, and what stays dry.

pub const lane_count = 5
pub const line_count = 3
pub const neighbor_count = 3

// Lanes run away from the dog, and the washing lines cross them. Line 0 is the nearest to him.
pub type Lane = Int where 0 <= it < lane_count
pub type Line = Int where 0 <= it < line_count
pub data Peg { lane: Lane, line: Line }

// Every peg, lane by lane, from front to back.
pub const all_pegs: List<Peg> = List.filled_by(lane_count * line_count, at => Peg {
  lane: at / line_count,
  line: at % line_count,
})

claim every peg: Peg { all_pegs.count(listed => listed == peg) == 1 }

pub table Neighbor | next: Neighbor {
  you              | :bea
  bea              | :cal
  cal              | :you
}

pub table Kind | worth: Int {
  sheet        | 3
  shirt        | 2
  sock         | 1
}

pub data Garment { owner: Neighbor, kind: Kind }

// How many garments of each kind there are, in the order of `Kind.all`.
pub type Basket = [u8; 3]

// A number of points for each neighbor, in the order of `Neighbor.all`.
pub type Scores = [Int; neighbor_count]

pub data Yard {
  lanes: [[Garment?; line_count]; lane_count],
  baskets: [Basket; neighbor_count],
  dog: Lane,
}

// Everyone starts with the same washing.
pub fn Yard.new(dog: Lane, basket: Basket) -> Yard {
  Yard { lanes: [[none; line_count]; lane_count], baskets: [basket; neighbor_count], dog }
}

pub fn Yard.in_basket(self, garment: Garment) -> Int {
  @baskets[Int(garment.owner)][Int(garment.kind)]
}

pub fn Yard.at(self, peg: Peg) -> Garment? { @lanes[peg.lane][peg.line] }

pub fn Yard.is_owned_by(self, peg: Peg, owner: Neighbor) -> Bool { @at(peg)?.owner == owner }

// The dog sprays up his own lane and the lane on each side of it.
pub fn Yard.is_sprayed(self, lane: Lane) -> Bool { (lane - @dog).abs() <= 1 }

// Returns whether anything hangs between this peg and the dog's end of its lane.
pub fn Yard.is_sheltered(self, peg: Peg) -> Bool {
  claim result == any line in 0..peg.line { @lanes[peg.lane][line] is not none }

  @lanes[peg.lane][..peg.line].any(garment => garment is not none)
}

// Returns whether a garment hangs here that the dog would soak if he shook now.
pub fn Yard.is_soaked(self, peg: Peg) -> Bool {
  // The spray hits the first garment in each of its three lanes, and nothing else.
  claim result
    == (@dog - 1 <= peg.lane <= @dog + 1
      and @lanes[peg.lane].find_where(garment => garment is not none) == peg.line)

  @at(peg) is not none and @is_sprayed(peg.lane) and not @is_sheltered(peg)
}

// Whatever hangs behind another garment stays dry, wherever the dog is.
pub proof fn spray_never_passes_a_garment(yard: Yard, front: Peg, back: Peg) {
  require front.lane == back.lane and front.line < back.line and yard.at(front) is not none
  claim not yard.is_soaked(back)
}

// The lines nearest the dog get the most sun, so there's a reason to risk them.
pub fn sunshine(line: Line) -> Int { line_count - line }

pub fn points(kind: Kind, line: Line) -> Int { kind.worth * sunshine(line) }

// Twice as much as this neighbor is ahead of the average of the other two, so it's a whole number.
pub fn lead(scores: Scores, who: Neighbor) -> Int {
  claim result == 2 * scores[Int(who)] - scores[Int(who.next)] - scores[Int(who.next.next)]

  neighbor_count * scores[Int(who)] - scores.sum()
}

// What this peg would earn this neighbor if the dog shook now.
fn Yard.points_at(self, peg: Peg, owner: Neighbor) -> Int {
  // Only the neighbor's own dry laundry scores, and all of it does.
  claim result >= 0
  claim (result > 0) == (@at(peg)?.owner == owner and not @is_soaked(peg))
  claim result == @earns(peg, owner)

  garment = @at(peg) else return 0
  if garment.owner == owner and not @is_soaked(peg) { points(garment.kind, peg.line) } else { 0 }
}

// What this neighbor would score if the dog shook now.
pub fn Yard.dry_points(self, owner: Neighbor) -> Int {
  claim result == all_pegs.sum(peg => @earns(peg, owner))

  all_pegs.sum(peg => @points_at(peg, owner))
}

// Everyone's dry points from one look at the yard, for a search that scores a great many.
pub fn Yard.all_dry_points(self) -> Scores {
  claim every owner: Neighbor { result[Int(owner)] == @dry_points(owner) }

  var totals = [0; neighbor_count]
  for lane in 0..lane_count {
    invariant @adds_up(totals, lane * line_count)

    var is_in_spray = @is_sprayed(lane)
    for line in 0..line_count {
      invariant @adds_up(totals, lane * line_count + line)
      invariant is_in_spray
        == (@is_sprayed(lane) and every front in 0..line { @lanes[lane][front] is none })

      garment = @lanes[lane][line] else continue
      if not is_in_spray { totals[Int(garment.owner)] += points(garment.kind, line) }
      is_in_spray = false
    }
  }

  totals
}

// These are the totals of this many pegs, from the start of `all_pegs`.
spec fn Yard.adds_up(self, totals: [Int; 3], pegs: Int) -> Bool {
  every owner: Neighbor {
    totals[Int(owner)] == all_pegs[..pegs].sum(peg => @earns(peg, owner))
  }
}

// The amounts that the help gives.
spec fn Yard.earns(self, peg: Peg, owner: Neighbor) -> Int {
  garment = @at(peg) else return 0
  if garment.owner != owner or @is_soaked(peg) { return 0 }
  match garment.kind {
    :sheet => [9, 6, 3][peg.line]
    :shirt => [6, 4, 2][peg.line]
    :sock => [3, 2, 1][peg.line]
  }
}
