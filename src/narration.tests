import ./moves { after_move }
import ./sketch { lane, peg, sketch }
import ./yard { all_pegs }

fn deed(actor: Neighbor, move: Move) -> Deed {
  before = sketch('e', ["a1 you sock", "a2 bea sheet", "b1 bea shirt"])
  Deed { actor, move, before, after: after_move(before, actor, move) }
}

const tit_for_tat = Threat { target: :you, condition: :uncovers, penalty: :throw }

test "each deed is a sentence that agrees with who did it" {
  expect tell_deed(deed(:you, :hang(:sheet, peg("c3")))) == "You hang a sheet on c3."
  expect tell_deed(deed(:bea, :shift(peg("a2"), peg("d1")))) == "Bea moves a sheet from a2 to d1."
  expect tell_deed(deed(:you, :unpeg(peg("a1")))) == "You unpeg a sock from a1."
  expect tell_deed(deed(:cal, :throw(lane('e'))))
    == "Cal throws the ball to lane e, and the dog catches it."
  expect tell_deed(deed(:cal, :pass)) == "Cal passes."
}

test "a threat is announced with its target, its condition and its penalty" {
  expect tell_posting(:bea, tit_for_tat)
    == "Bea threatens you:\n  \"If you uncover my washing, I throw the ball at your washing.\""
  expect tell_motive(:bea, Posting {
    threat: tit_for_tat,
    motive: :sways(:unpeg(peg("a1")), :pass),
  }) == "  Bea reckons you would unpeg a1,\n  but will now pass."
}

// The proofs say that `tell_posting` is printed, so this is what ties its words to their meaning.
test "each condition and each penalty is announced in its own words" {
  (condition, offending) = each(
    (Condition.uncovers, "uncover my washing"),
    (Condition.splashes, "splash my washing"),
    (Condition.hides, "hide behind my washing"),
    (Condition.throws, "throw the ball"),
  )

  (penalty, avenging) =
    each((Penalty.throw, "throw the ball at your washing"), (Penalty.unpeg, "unpeg your shelter"))

  threat = Threat { target: :cal, condition, penalty }
  words = "\"If you {offending}, I {avenging}.\""
  expect tell_posting(:you, threat) == "You threaten Cal:\n  {words}"
  expect tell_threat(:bea, threat) == "Bea to Cal: {words}"
}

test "no two threats against one neighbor read alike" (one: Threat, other: Threat) {
  expect (tell_posting(:bea, one) == tell_posting(:bea, other)) == (one == other)
}

test "a firing says when it hurts its maker, or does nothing" {
  expect tell_firing(tit_for_tat, deed(:bea, :throw(lane('a')))) == """
    !! Bea's threat fires! Bea throws the ball to lane a, and the dog chases it.
       Ouch: that costs Bea 6 dry points.
    """
  expect tell_firing(tit_for_tat, deed(:bea, :pass))
    == "!! Bea's threat fires, but no garment of yours is in the open to aim at."
}

test "a firing that costs its maker nothing, or finds no shelter, says just that" {
  expect tell_firing(tit_for_tat, deed(:bea, :throw(lane('d'))))
    == "!! Bea's threat fires! Bea throws the ball to lane d, and the dog chases it."
  expect tell_firing(Threat { ..tit_for_tat, penalty: :unpeg }, deed(:cal, :pass))
    == "!! Cal's threat fires, but no garment of Cal's alone shelters one of yours."
}

// What's printed when this threat fires in this yard and has nothing to act on, if that's so.
fn fizzled(maker: Neighbor, threat: Threat, yard: Yard) -> Text? {
  if threat.forced_move(maker, yard) is not :pass { return none }
  tell_firing(threat, Deed { actor: maker, move: :pass, before: yard, after: yard })
}

test "a threat that does nothing doesn't deny the shelter or the washing that's in the picture" {
  yard = sketch('a', ["a1 bea sock", "a2 bea shirt", "a3 you sheet", "e1 cal sheet"])
  expect fizzled(:bea, Threat { ..tit_for_tat, penalty: :unpeg }, yard)
    == "!! Bea's threat fires, but no garment of Bea's alone shelters one of yours."
  expect fizzled(:bea, tit_for_tat, yard)
    == "!! Bea's threat fires, but no garment of yours is in the open to aim at."
}

fn named(whose: Str) -> Neighbor {
  Neighbor.all[["yours", "Bea's", "Cal's"].find(whose) else panic("{whose} is nobody's")]
}

fn washing(yard: Yard, whose: Str) -> List<Peg> {
  all_pegs.filter(peg => yard.is_owned_by(peg, named(whose)))
}

// The owners of what hangs in front of this peg.
fn shelterers(yard: Yard, peg: Peg) -> List<Neighbor> {
  yard.lanes[peg.lane][..peg.line].filter_map(hung => hung?.owner)
}

// Reads a reason as a player would, and looks at the yard to see whether it's so.
fn is_so(reason: Str, yard: Yard) -> Bool {
  match reason.words().list() {
    ["no", "garment", "of", whose, "is", "in", "the", "open", "to", "aim", "at."] =>
      washing(yard, whose).all(peg => shelterers(yard, peg) != [])
    ["no", "garment", "of", front, "alone", "shelters", "one", "of", back] =>
      washing(yard, back.trim_suffix(".")).all(peg => shelterers(yard, peg) != [named(front)])
    else => false
  }
}

test "the reason why a threat does nothing is true of the yard" (yard: Yard, threat: Threat) {
  maker = each(threat.target.next, threat.target.next.next)
  if fizzled(maker, threat, yard) is some(said) {
    expect said.cut_text(", but ") is (_, some(reason)) and is_so(reason, yard)
  }
}

test "a motive names the target, and the moves that it's between" {
  motive = Posting {
    threat: tit_for_tat,
    motive: :sways(:shift(peg("a1"), peg("c2")), :hang(:sock, peg("e3"))),
  }

  expect tell_motive(:cal, motive)
    == "  Cal reckons you would move a1 to c2,\n  but will now hang a sock on e3."
  expect tell_motive(:cal, Posting { threat: tit_for_tat, motive: :pays_off })
    == "  Cal reckons that won't stop you, but will pay off anyway."
}

test "each foreseen line is marked, even a blank one or the second of a pair" {
  expect tell_foreseen(["one\n  two", "", "three"])
    == ["If you did that:", "| one", "|   two", "|", "| three", "Nothing has really happened yet."]
}

test "what's said of any threat or deed still fits 80 columns once it's marked" (
  maker: Neighbor,
  threat: Threat,
  before: Yard,
  after: Yard,
) {
  forced = Deed { actor: maker, move: threat.forced_move(maker, before), before, after }
  said = [tell_posting(maker, threat), tell_threat(maker, threat), tell_firing(threat, forced)]
  expect tell_foreseen(said).all(line => line.size <= 80)
}

test tell_refusal {
  :already_posted => "You've already posted your threat for this round."
  :against_self   => "You can only threaten bea or cal."
  :too_late(:cal) => "It's too late: Cal has no turn left in this round."
}

test tell_verdict {
  [:you]             => "You win, with the driest washing in the yard!"
  [:bea]             => "Bea wins, with the driest washing in the yard!"
  [:cal]             => "Cal wins, with the driest washing in the yard!"
  [:you, :bea]       => "You and Bea share the win."
  [:you, :cal]       => "You and Cal share the win."
  [:bea, :cal]       => "Bea and Cal share the win."
  [:you, :bea, :cal] => "All three of you share the win. The dog is delighted."
}
