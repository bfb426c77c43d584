import ./sketch { lane, peg, sketch }
import ./threats { Condition, Penalty }

fn threat(target: Neighbor, condition: Condition, penalty: Penalty) -> Threat {
  Threat { target, condition, penalty }
}

// Bea and Cal each post a threat and pass, and then it's your turn.
fn facing(yard: Yard, from_bea: Threat, from_cal: Threat) -> Round {
  var round = Round(yard, :bea)
  for posted in [from_bea, from_cal] {
    round.post(posted) catch e { panic("{e}") }
    _ = round.play(:pass) catch _ { panic("a pass is legal") }
  }

  round
}

fn story(deeds: [Deed]) -> List<(Neighbor, Move)> { deeds.map(deed => (deed.actor, deed.move)) }

test "a threat fires even when it soaks its maker, and then never again" {
  yard = sketch('e', ["a1 you sock", "a2 bea sheet", "b1 you sheet"])
  var round = facing(yard, threat(:you, :uncovers, :throw), threat(:you, :hides, :throw))
  expect story(round.play(:shift(peg("a1"), peg("c1"))))
    == [(:you, :shift(peg("a1"), peg("c1"))), (:bea, :throw(lane('b')))]
  expect round.yard.is_soaked(peg("a2"))

  for move in [Move.pass, :pass, :shift(peg("c1"), peg("a1")), :pass, :pass] {
    expect round.play(move).size == 1
  }

  expect round.play(:unpeg(peg("a1"))).size == 1
}

test "three threats that point at each other in a ring fire once each" {
  yard = sketch('c', ["a1 you sheet", "c1 bea sheet", "e1 cal sheet"])
  var round = facing(yard, threat(:you, :throws, :throw), threat(:bea, :throws, :throw))
  round.post(threat(:cal, :throws, :throw))
  expect story(round.play(:throw(lane('d')))) == [
    (:you, :throw(lane('d'))),
    (:bea, :throw(lane('a'))),
    (:cal, :throw(lane('c'))),
    (:you, :throw(lane('e'))),
  ]
}

test "a threat that was set off still fires after another has undone the offense" {
  yard = sketch('a', ["a1 you sock", "a2 bea sock", "b1 cal sock", "b2 you sheet", "e1 cal sheet"])
  var round = facing(yard, threat(:you, :throws, :throw), threat(:you, :splashes, :unpeg))
  round.post(threat(:bea, :throws, :throw))
  expect story(round.play(:throw(lane('e')))) == [
    (:you, :throw(lane('e'))),
    (:bea, :throw(lane('a'))),
    (:cal, :unpeg(peg("b1"))),
    (:you, :pass),
  ]
}

test "threats fire in the order that they were set off, whoever starts the chain" {
  first = each(Neighbor.all)
  (second, third) = (first.next, first.next.next)
  var round = Round(sketch('a', ["e1 {first.name} sock"]), second)
  for _ in 0..2 {
    round.post(threat(first, :throws, :throw))
    _ = round.play(:pass)
  }

  // The throw sets off two threats, and the first forced throw sets off the one that fires last.
  round.post(threat(second, :throws, :throw))
  expect round.play(:throw(lane('b'))).map(deed => deed.actor) == [first, second, third, first]
}

test "a threat ignores the neighbor that it doesn't name" {
  var round = facing(sketch('a', []), threat(:cal, :throws, :throw), threat(:bea, :throws, :throw))
  expect round.play(:throw(lane('e'))).size == 1
}

test "a threat with nothing to act on is spent, and can't be posted again" {
  var round = facing(sketch('a', []), threat(:you, :throws, :unpeg), threat(:bea, :throws, :throw))
  expect story(round.play(:throw(lane('e')))) == [(:you, :throw(lane('e'))), (:bea, :pass)]
  expect round.pledge(:bea) is :fired(_)
  expect round.post(threat(:you, :throws, :throw)) fails Refusal.already_posted
}

test "nobody threatens themselves, and an illegal move doesn't use the turn" {
  var round = Round(sketch('a', []), :you)
  expect round.post(threat(:you, :throws, :throw)) fails Refusal.against_self
  expect round.play(:hang(:sock, peg("a1"))) fails :not_in_basket(:sock)
  expect round == Round(sketch('a', []), :you)
}

test "a threat needs its target to have a turn to come" {
  var round = Round(sketch('a', []), :you, turns: 2)
  expect round.post(threat(:cal, :throws, :throw)) fails Refusal.too_late(:cal)
  round.post(threat(:bea, :throws, :throw))
  _ = round.play(:pass)
  expect round.post(threat(:you, :throws, :throw)) fails Refusal.too_late(:you)
}
