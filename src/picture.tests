import ./sketch { sketch }
import ./threats { Threat }
import ./yard { all_pegs }

test "the spray is drawn as far as the first garment in each of its lanes" {
  yard = sketch('b', ["a1 you sock", "a2 bea sheet", "b3 cal shirt", "e1 you sheet"])
  expect draw_yard(yard, :dripping) == [
    "            a             b             c             d             e",
    "                       U(o.o)U",
    "          .   .         .   .         .   .",
    "1 x3  -*Your sock*--------+-------------+-------------+--------[Your sheet]-",
    "                        .   .         .   .",
    "2 x2  [Bea's sheet]-------+-------------+-------------+-------------+-------",
    "                        .   .         .   .",
    "3 x1  ------+-------*Cal's shirt*-------+-------------+-------------+-------",
  ]
}

test "just the soaked garments are starred" (yard: Yard, dog: Dog) {
  rows = draw_yard(yard, dog)
  for peg in all_pegs {
    cell = rows[3 + 2 * peg.line][margin_width + cell_width * peg.lane..][..cell_width]
    expect cell.has('*') == yard.is_soaked(peg)
  }
}

test "the stakes show each basket, and each armed threat in full" {
  var round = Round(sketch('b', ["e1 you sheet"]), :bea)
  round.post(Threat { target: :you, condition: :hides, penalty: :unpeg })
  expect draw_stakes(Game(0), round) == [
    "      score  dry now  threat   basket",
    "You       0        9  unused   sheet, shirt",
    "Bea       0        0  ARMED    sheet, shirt",
    "Cal       0        0  unused   sheet, shirt",
    "Bea to you: \"If you hide behind my washing, I unpeg your shelter.\"",
  ]
}

test "any threat fits on a line" (maker: Neighbor, threat: Threat) {
  expect tell_threat(maker, threat).size <= 80
}
