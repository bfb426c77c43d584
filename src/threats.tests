import ./moves { after_move, legal_moves }
import ./sketch { lane, peg, sketch }

// The conditions of Bea's that you would meet by this move.
fn met_by(before: Yard, move: Move) -> List<Condition> {
  deed = Deed { actor: :you, move, before, after: after_move(before, :you, move) }
  Condition.all.filter(
    condition => Threat { target: :you, condition, penalty: :throw }.is_met(:bea, deed)
  )
}

test "uncovering takes away the last shelter, whether or not the dog is near" {
  washing: List<Str> = ["a1 you sock", "a3 bea sheet"]
  expect met_by(sketch('e', washing), :unpeg(peg("a1"))) == [:uncovers]
  expect met_by(sketch('b', washing), :shift(peg("a1"), peg("c1"))) == [:uncovers, :splashes]
  expect met_by(sketch('b', washing), :shift(peg("a1"), peg("a2"))) == []
  expect met_by(sketch('b', washing + ["a2 cal sock"]), :unpeg(peg("a1"))) == []
  expect met_by(sketch('b', ["a1 you sock", "a2 cal sheet"]), :unpeg(peg("a1"))) == []
}

test "a throw only splashes a garment that was dry" {
  yard = sketch('a', ["a1 bea sock", "e2 bea sheet"])
  expect met_by(yard, :throw(lane('d'))) == [:splashes, :throws]
  expect met_by(yard, :throw(lane('b'))) == [:throws]
  expect met_by(yard, :throw(lane('a'))) == [:throws]
  expect met_by(yard, :pass) == []
}

test "hiding is pegging anywhere behind the maker's garment" {
  yard = sketch('e', ["a1 bea sock", "b1 you sock", "b2 bea sheet", "c1 cal sock"])
  expect met_by(yard, :hang(:sheet, peg("a3"))) == [:hides]
  expect met_by(yard, :hang(:sheet, peg("c2"))) == []
  expect met_by(yard, :shift(peg("b1"), peg("b3"))) == [:uncovers, :hides]
  expect met_by(sketch('e', ["a2 bea sock"]), :hang(:sheet, peg("a1"))) == []
}

// What Bea's threat against you would make her do.
fn forced(penalty: Penalty, washing: [Str]) -> Move {
  Threat { target: :you, condition: :throws, penalty }.forced_move(:bea, sketch('a', washing))
}

test "a forced throw goes to the best garment with no shelter" {
  expect forced(:throw, ["b1 you sock", "b2 you sheet", "d2 you shirt"]) == :throw(lane('d'))
  expect forced(:throw, ["c3 you sheet", "e1 you sock"]) == :throw(lane('c'))
  expect forced(:throw, ["d1 bea sheet", "e3 you sock"]) == :throw(lane('e'))
  expect forced(:throw, ["b1 cal sock", "b2 you sheet"]) == :pass
  expect forced(:throw, []) == :pass
}

test "a forced unpegging uncovers the best garment that it can" {
  two: List<Str> = ["a1 bea sock", "a2 you sock", "d2 bea sheet", "d3 you sheet"]
  expect forced(:unpeg, two) == :unpeg(peg("d2"))
  expect forced(:unpeg, two + ["d1 cal sock"]) == :unpeg(peg("a1"))
  expect forced(:unpeg, ["a1 bea sock", "a2 bea sock", "a3 you sheet"]) == :pass
  expect forced(:unpeg, ["a1 cal sock", "a2 you sheet", "a3 bea sock"]) == :pass
}

// The model below follows the words of the help, and calls none of the rules that it checks.
data Hung { lane: Int, line: Int, owner: Neighbor, points: Int, covers: List<(Int, Neighbor)> }

fn survey(yard: Yard) -> List<Hung> {
  var found = List<Hung>()
  for lane, pegs in yard.lanes {
    var covers = List<(Int, Neighbor)>()
    for line, hung in pegs {
      garment = hung else continue
      points = (3 - Int(garment.kind)) * (3 - line)
      found.push(Hung { lane, line, owner: garment.owner, points, covers })
      covers.push((line, garment.owner))
    }
  }

  found
}

fn model_is_met(condition: Condition, maker: Neighbor, deed: Deed) -> Bool {
  before = survey(deed.before).filter(hung => hung.owner == maker)
  after = survey(deed.after).filter(hung => hung.owner == maker)
  pairs = List.filled_by(before.size, at => (before[at], after[at]))
  match condition {
    :uncovers => pairs.any(((was, now)) => was.covers != [] and now.covers == [])
    :splashes => pairs.any(((was, now)) => is_hit(now, deed.after) and not is_hit(was, deed.before))
    :hides => survey(deed.after).any(hung => {
      deed.before.lanes[hung.lane][hung.line] is none and hung.covers.any(cover => cover.1 == maker)
    })
    :throws => deed.move is :throw(_)
  }
}

fn is_hit(hung: Hung, yard: Yard) -> Bool { hung.covers == [] and -2 < hung.lane - yard.dog < 2 }

fn model_forced_move(threat: Threat, maker: Neighbor, yard: Yard) -> Move {
  for hung in survey(yard).sorted_by(one => (-one.points, one.lane)) {
    if hung.owner != threat.target { continue }
    if threat.penalty is :throw and hung.covers == [] { return :throw(hung.lane) }
    if threat.penalty is :unpeg and hung.covers is [(line, owner)] and owner == maker {
      return :unpeg(Peg { lane: hung.lane, line })
    }
  }

  :pass
}

test "conditions agree with the model, for every move in a yard" (drawn: Yard, target: Neighbor) {
  before = Yard { ..drawn, baskets: [[1; 3]; 3] }
  for move in legal_moves(before, target) {
    deed = Deed { actor: target, move, before, after: after_move(before, target, move) }
    for maker in [target.next, target.next.next] {
      for condition in Condition.all {
        expect Threat { target, condition, penalty: :throw }.is_met(maker, deed)
          == model_is_met(condition, maker, deed)
      }
    }
  }
}

test "penalties agree with the model" (yard: Yard, threat: Threat, maker: Neighbor) {
  expect threat.forced_move(maker, yard) == model_forced_move(threat, maker, yard)
}
