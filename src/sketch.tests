// Lets a test draw a yard, and name a peg as a player does.
import ./yard { Garment, Kind, Lane, Neighbor, Peg, Yard }

pub fn lane(letter: Char) -> Lane { Int(letter) - Int('a') }

pub fn peg(name: Str) -> Peg {
  Peg { lane: lane(Char(name[0])), line: Int(name[1]) - Int('1') }
}

// Each entry is a peg, an owner and a kind, as in "a1 bea sock". Each basket has a sheet and a
// shirt.
pub fn sketch(dog: Char, washing: [Str]) -> Yard {
  var drawn = Yard.new(lane(dog), [1, 1, 0])
  for entry in washing {
    [place, owner, kind] = entry.words().list() else panic("an entry has three words")
    drawn.lanes[peg(place).lane][peg(place).line] = Garment {
      owner: Neighbor.from_name(owner) else panic("no such neighbor"),
      kind: Kind.from_name(kind) else panic("no such garment"),
    }
  }

  drawn
}

// The same, with nothing left in any basket.
pub fn all_hung(dog: Char, washing: [Str]) -> Yard {
  Yard { ..sketch(dog, washing), baskets: [[0; 3]; 3] }
}
