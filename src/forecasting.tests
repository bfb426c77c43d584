import ./sketch { lane, peg, sketch }
import ./threats { Threat }
import ./yard { Yard }

test "the last mover throws the ball to save their own sheet and soak another" {
  yard = sketch('a', ["a1 you sheet", "b1 you sheet", "e1 bea sheet"])
  expect forecast(Round(yard, :you, turns: 1)).moves == [:throw(lane('d'))]
}

test "a threat that would undo a throw is taken into account" {
  var round = Round(sketch('a', ["a1 you sheet", "b1 you sheet", "e1 bea sheet"]), :cal, turns: 2)
  round.post(Threat { target: :you, condition: :throws, penalty: :throw })
  _ = round.play(:pass)
  expect forecast(round).moves[0] is not :throw(_)
}

test "a sheet goes in the sun on the last turn, and behind a shelter if a throw can follow" {
  var yard = sketch('a', ["e1 cal sheet"])
  yard.baskets = [[1, 0, 0], [0, 0, 0], [0, 0, 0]]
  expect forecast(Round(yard, :you, turns: 1)).moves == [:hang(:sheet, peg("c1"))]
  expect forecast(Round(yard, :you, turns: 2)).moves
    == [:hang(:sheet, peg("e2")), :throw(lane('d'))]
}

test "at the shake, prospects are the true scores" (yard: Yard, owner: Neighbor) {
  expect prospects(Round(yard, :you, turns: 0))[Int(owner)] == 4 * yard.dry_points(owner)
}
