import ./sketch { lane, peg, sketch }

test "a garment goes from the basket to a peg, to another peg, and back" {
  start = sketch('c', [])
  hung = after_move(start, :bea, :hang(:sheet, peg("a3")))
  expect hung.lanes == sketch('c', ["a3 bea sheet"]).lanes
  expect hung.baskets == [[1, 1, 0], [0, 1, 0], [1, 1, 0]]

  shifted = after_move(hung, :bea, :shift(peg("a3"), peg("e1")))
  expect shifted.lanes == sketch('c', ["e1 bea sheet"]).lanes
  expect after_move(shifted, :bea, :unpeg(peg("e1"))) == start
}

test "the dog runs after the ball" {
  expect after_move(sketch('c', []), :cal, :throw(lane('e'))) == sketch('e', [])
}

test "an illegal move is refused with its reason" {
  yard = sketch('c', ["a1 you sock", "b2 bea sheet"])
  expect refusal(yard, :you, :hang(:sock, peg("c1"))) == :not_in_basket(:sock)
  expect refusal(yard, :you, :hang(:sheet, peg("b2"))) == :peg_taken(peg("b2"))
  expect refusal(yard, :you, :shift(peg("b2"), peg("c1"))) == :not_yours(peg("b2"))
  expect refusal(yard, :you, :shift(peg("a1"), peg("a1"))) == :peg_taken(peg("a1"))
  expect refusal(yard, :you, :unpeg(peg("e3"))) == :not_yours(peg("e3"))
}

test "the list of moves has each legal move once, and no other" (
  yard: Yard,
  actor: Neighbor,
  move: Move,
) {
  listed = legal_moves(yard, actor).count(other => other == move)
  expect listed == if is_legal(yard, actor, move) { 1 } else { 0 }
}
