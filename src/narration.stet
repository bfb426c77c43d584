// Puts moves, threats and refusals into sentences.
import ./computer { Posting }
import ./moves { Move, Refusal }
import ./spelling { lane_name, peg_name }
import ./threats { Condition, Deed, Penalty, Threat }
import ./yard { Neighbor, Peg, Yard }

pub table subject(who: Neighbor) -> Str {
  :you => "You"
  :bea => "Bea"
  :cal => "Cal"
}

fn object(who: Neighbor) -> Str {
  if who is :you { "you" } else { subject(who) }
}

pub fn possessive(who: Neighbor) -> Text {
  if who is :you { "Your" } else { "{subject(who)}'s" }
}

fn belongings(who: Neighbor) -> Text {
  if who is :you { "yours" } else { possessive(who) }
}

// Such as "You hang" or "Bea hangs".
pub fn does(who: Neighbor, verb: Str) -> Text {
  ending = if who is :you { "" } else if verb.ends_with("s") { "es" } else { "s" }
  "{subject(who)} {verb}{ending}"
}

table offense(condition: Condition) -> Str {
  :uncovers => "uncover my washing"
  :splashes => "splash my washing"
  :hides    => "hide behind my washing"
  :throws   => "throw the ball"
}

table revenge(penalty: Penalty) -> Str {
  :throw => "throw the ball at your washing"
  :unpeg => "unpeg your shelter"
}

// Why a threat has nothing to act on.
fn fizzle(maker: Neighbor, threat: Threat) -> Text {
  theirs = belongings(threat.target)
  match threat.penalty {
    :throw => "no garment of {theirs} is in the open to aim at"
    :unpeg => "no garment of {belongings(maker)} alone shelters one of {theirs}"
  }
}

// The threat in its maker's own words.
fn wording(threat: Threat) -> Text {
  "\"If you {offense(threat.condition)}, I {revenge(threat.penalty)}.\""
}

pub fn tell_posting(maker: Neighbor, threat: Threat) -> Text {
  "{does(maker, "threaten")} {object(threat.target)}:\n  {wording(threat)}"
}

// A reminder of a threat that was posted earlier.
pub fn tell_threat(maker: Neighbor, threat: Threat) -> Text {
  "{subject(maker)} to {object(threat.target)}: {wording(threat)}"
}

// What a computer neighbor saw when it looked ahead.
pub fn tell_motive(maker: Neighbor, posting: Posting) -> Text {
  target = object(posting.threat.target)
  match posting.motive {
    :sways(from, to) => {
      "  {does(maker, "reckon")} {target} would {intention(from)},\n  but will now {intention(to)}."
    }
    :pays_off => "  {does(maker, "reckon")} that won't stop {target}, but will pay off anyway."
  }
}

fn intention(move: Move) -> Text {
  match move {
    :hang(kind, peg) => "hang a {kind.name} on {peg_name(peg)}"
    :shift(from, to) => "move {peg_name(from)} to {peg_name(to)}"
    :unpeg(peg) => "unpeg {peg_name(peg)}"
    :throw(lane) => "throw the ball to lane {lane_name(lane)}"
    :pass => "pass"
  }
}

pub fn tell_deed(deed: Deed) -> Text {
  who = deed.actor
  match deed.move {
    :hang(kind, peg) => "{does(who, "hang")} a {kind.name} on {peg_name(peg)}."
    :shift(from, to) => {
      "{does(who, "move")} a {kind_at(deed.before, from)} from {peg_name(from)} to {peg_name(to)}."
    }
    :unpeg(peg) => "{does(who, "unpeg")} a {kind_at(deed.before, peg)} from {peg_name(peg)}."
    :throw(lane) => {
      dog = if lane == deed.before.dog { "catches it" } else { "chases it" }
      "{does(who, "throw")} the ball to lane {lane_name(lane)}, and the dog {dog}."
    }
    :pass => "{does(who, "pass")}."
  }
}

fn kind_at(yard: Yard, peg: Peg) -> Str {
  garment = yard.at(peg) else panic("a deed only takes a garment from a peg that has one")
  garment.kind.name
}

// Tells of a threat that fired, and the deed that it forced.
pub fn tell_firing(threat: Threat, deed: Deed) -> Text {
  fires = "!! {possessive(deed.actor)} threat fires"
  if deed.move is :pass { return "{fires}, but {fizzle(deed.actor, threat)}." }
  cost = deed.before.dry_points(deed.actor) - deed.after.dry_points(deed.actor)
  ouch = if cost > 0 {
    "\n   Ouch: that costs {object(deed.actor)} {cost.with_noun("dry point", "dry points")}."
  } else {
    ""
  }

  "{fires}! {tell_deed(deed)}{ouch}"
}

// Marks each line that a turn would print, so that it can't be taken for the real thing.
pub fn tell_foreseen(printed: [Text]) -> List<Text> {
  var lines: List<Text> = ["If you did that:"]
  for text in printed {
    for line in text.split('\n') {
      lines.push(if line.is_empty() { "|" } else { "| {line}" })
    }
  }

  lines.push("Nothing has really happened yet.")
  lines
}

pub fn tell_refusal(refusal: Refusal) -> Text {
  match refusal {
    :not_in_basket(kind) => "There's no {kind.name} in your basket."
    :peg_taken(peg) => "Something already hangs on {peg_name(peg)}."
    :not_yours(peg) => "Nothing of yours hangs on {peg_name(peg)}."
    :already_posted => "You've already posted your threat for this round."
    :against_self => "You can only threaten bea or cal."
    :too_late(target) => "It's too late: {object(target)} has no turn left in this round."
    :nobody_left => "It's too late: nobody has a turn left in this round."
  }
}
