import ./sketch { lane, peg, sketch }
import ./threats { Threat }
import ./yard { all_pegs }

test "the spray is drawn as far as the first garment in each of its lanes" {
  yard = sketch('b', ["a1 you sock", "a2 bea sheet", "b3 cal shirt", "e1 you sheet"])
  expect draw_yard(yard, :dripping) == [
    "            a             b             c             d             e",
    "                       U(o.o)U",
    "          .   .         .   .         .   .",
    "1 x3  -*Your sock*--------+-------------+-------------+--------[Your sheet]-",
    "                        .   .         .   .",
    "2 x2  [Bea's sheet]-------+-------------+-------------+-------------+-------",
    "                        .   .         .   .",
    "3 x1  ------+-------*Cal's shirt*-------+-------------+-------------+-------",
  ]
}

test "just the soaked garments are starred" (yard: Yard, dog: Dog) {
  rows = draw_yard(yard, dog)
  for peg in all_pegs {
    cell = rows[3 + 2 * peg.line][margin_width + cell_width * peg.lane..][..cell_width]
    expect cell.has('*') == yard.is_soaked(peg)
  }
}

test "the stakes show each basket, and each armed threat in full" {
  var round = Round(sketch('b', ["e1 you sheet"]), :bea)
  round.post(Threat { target: :you, condition: :hides, penalty: :unpeg })
  expect draw_stakes(Game(0), round) == [
    "      score  dry now  threat   basket",
    "You       0        9  unused   sheet, shirt",
    "Bea       0        0  ARMED    sheet, shirt",
    "Cal       0        0  unused   sheet, shirt",
    "Bea to you: \"If you hide behind my washing, I unpeg your shelter.\"",
  ]
}

test "the stakes show the totals so far, and just the threats that can still fire" {
  var game = Game(0)
  game.shake(Round(sketch('a', ["e1 you sheet", "d1 bea shirt", "c3 cal sock"]), :you, turns: 0))
  var round = Round(sketch('a', ["e2 cal sock"]), :you)
  round.post(Threat { target: :bea, condition: :throws, penalty: :unpeg })
  _ = round.play(:hang(:sheet, peg("d3")))
  round.post(Threat { target: :cal, condition: :splashes, penalty: :throw })
  _ = round.play(:throw(lane('a')))
  round.post(Threat { target: :you, condition: :uncovers, penalty: :unpeg })
  expect draw_stakes(game, round) == [
    "      score  dry now  threat   basket",
    "You       9        3  fired    shirt",
    "Bea       6        0  ARMED    sheet, shirt",
    "Cal       1        2  ARMED    sheet, shirt",
    "Bea to Cal: \"If you splash my washing, I throw the ball at your washing.\"",
    "Cal to you: \"If you uncover my washing, I unpeg your shelter.\"",
  ]
}

test "any threat fits on a line" (maker: Neighbor, threat: Threat) {
  expect tell_threat(maker, threat).size <= 80
}

test basket {
  Yard(0, [2, 0, 1]), :bea => "sheet, sheet, sock"
  Yard(0, [0, 0, 0]), :bea => "empty"
}
