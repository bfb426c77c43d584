import ./sketch { peg, sketch }

test "spray hits the nearest garment, however far back it hangs, and stops there" {
  yard = sketch('b', ["b2 bea sock", "b3 you sheet", "c3 cal shirt"])
  expect yard.is_soaked(peg("b2")) and yard.is_soaked(peg("c3"))
  expect not yard.is_soaked(peg("b3")) and not yard.is_soaked(peg("b1"))
}

test "spray covers the dog's lane and its neighbors, and doesn't wrap around" {
  washing: List<Str> = ["a1 you sock", "b1 you sock", "c1 you sock", "d1 you sock", "e1 you sock"]
  (dog, expected) = each(('a', "a1 b1"), ('c', "b1 c1 d1"), ('e', "d1 e1"))
  yard = sketch(dog, washing)
  soaked = ["a1", "b1", "c1", "d1", "e1"].filter(name => yard.is_soaked(peg(name)))
  expect soaked.join(" ") == expected
}

test "dry laundry scores its worth times its line's sunshine" {
  yard =
    sketch('a', ["a1 bea sheet", "a2 you sheet", "a3 you shirt", "e1 you sock", "d1 cal sheet"])
  expect Neighbor.all.map(owner => yard.dry_points(owner)) == [6 + 2 + 3, 0, 9]
}

// Follows the spray up each lane, knocks out what it hits, and adds up what's left.
fn model_points(yard: Yard, owner: Neighbor) -> Int {
  var total = 0
  for lane, pegs in yard.lanes {
    var is_spraying = [yard.dog - 1, yard.dog, yard.dog + 1].has(lane)
    for line, hung in pegs {
      garment = hung else continue
      worth = match garment.kind {
        :sheet => [9, 6, 3]
        :shirt => [6, 4, 2]
        :sock => [3, 2, 1]
      }

      if not is_spraying and garment.owner == owner { total += worth[line] }
      is_spraying = false
    }
  }

  total
}

test "scores agree with following the spray" (yard: Yard, owner: Neighbor) {
  expect yard.dry_points(owner) == model_points(yard, owner)
}

test "scoring everyone at once gives each their own dry points" (yard: Yard, owner: Neighbor) {
  expect yard.all_dry_points()[Int(owner)] == yard.dry_points(owner)
}

test lead {
  [9, 6, 4], :you => 8
  [9, 6, 4], :bea => -1
  [9, 6, 4], :cal => -7
  [5, 5, 5], :bea => 0
}
