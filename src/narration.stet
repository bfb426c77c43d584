// Puts the game into sentences: its threats, moves, hints, refusals, prompts and results.
import ./computer { Motive, Plan, Posting }
import ./game { Game }
import ./moves { Move, Refusal }
import ./round { Round, turns_each }
import ./spelling { lane_name, peg_name, spell_turn }
import ./threats { Condition, Deed, Penalty, Threat }
import ./trials { Trial }
import ./yard { Neighbor, Peg, Yard, neighbor_count }

pub table subject(who: Neighbor) -> Str {
  :you => "You"
  :bea => "Bea"
  :cal => "Cal"
}

fn object(who: Neighbor) -> Str {
  if who is :you { "you" } else { subject(who) }
}

pub fn possessive(who: Neighbor) -> Text {
  if who is :you { "Your" } else { "{subject(who)}'s" }
}

fn belongings(who: Neighbor) -> Text {
  if who is :you { "yours" } else { possessive(who) }
}

// Such as "You hang" or "Bea hangs".
pub fn does(who: Neighbor, verb: Str) -> Text {
  ending = if who is :you { "" } else if verb.ends_with("s") { "es" } else { "s" }
  "{subject(who)} {verb}{ending}"
}

table offense(condition: Condition) -> Str {
  :uncovers => "uncover my washing"
  :splashes => "splash my washing"
  :hides    => "hide behind my washing"
  :throws   => "throw the ball"
}

table revenge(penalty: Penalty) -> Str {
  :throw => "throw the ball at your washing"
  :unpeg => "unpeg your shelter"
}

// Why a threat has nothing to act on.
fn fizzle(maker: Neighbor, threat: Threat) -> Text {
  theirs = belongings(threat.target)
  match threat.penalty {
    :throw => "no garment of {theirs} is in the open to aim at"
    :unpeg => "no garment of {belongings(maker)} alone shelters one of {theirs}"
  }
}

// The threat in its maker's own words.
fn wording(threat: Threat) -> Text {
  "\"If you {offense(threat.condition)}, I {revenge(threat.penalty)}.\""
}

pub fn tell_posting(maker: Neighbor, threat: Threat) -> Text {
  "{does(maker, "threaten")} {object(threat.target)}:\n  {wording(threat)}"
}

// A reminder of a threat that was posted earlier.
pub fn tell_threat(maker: Neighbor, threat: Threat) -> Text {
  "{subject(maker)} to {object(threat.target)}: {wording(threat)}"
}

// What a computer neighbor saw in its forecast.
pub fn tell_motive(maker: Neighbor, posting: Posting) -> Text {
  target = object(posting.threat.target)
  match posting.motive {
    :sways(from, to) => {
      "  {does(maker, "reckon")} {target} would {intention(from)},\n  but will now {intention(to)}."
    }
    :pays_off => "  {does(maker, "reckon")} that won't stop {target}, but will pay off anyway."
  }
}

fn intention(move: Move) -> Text {
  match move {
    :hang(kind, peg) => "hang a {kind.name} on {peg_name(peg)}"
    :shift(from, to) => "move {peg_name(from)} to {peg_name(to)}"
    :unpeg(peg) => "unpeg {peg_name(peg)}"
    :throw(lane) => "throw the ball to lane {lane_name(lane)}"
    :pass => "pass"
  }
}

pub fn tell_deed(deed: Deed) -> Text {
  who = deed.actor
  match deed.move {
    :hang(kind, peg) => "{does(who, "hang")} a {kind.name} on {peg_name(peg)}."
    :shift(from, to) => {
      "{does(who, "move")} a {kind_at(deed.before, from)} from {peg_name(from)} to {peg_name(to)}."
    }
    :unpeg(peg) => "{does(who, "unpeg")} a {kind_at(deed.before, peg)} from {peg_name(peg)}."
    :throw(lane) => {
      dog = if lane == deed.before.dog { "catches it" } else { "chases it" }
      "{does(who, "throw")} the ball to lane {lane_name(lane)}, and the dog {dog}."
    }
    :pass => "{does(who, "pass")}."
  }
}

fn kind_at(yard: Yard, peg: Peg) -> Str {
  garment = yard.at(peg) else panic("a deed only takes a garment from a peg that has one")
  garment.kind.name
}

// Tells of a threat that fired, and the deed that it forced.
pub fn tell_firing(threat: Threat, deed: Deed) -> Text {
  fires = "!! {possessive(deed.actor)} threat fires"
  if deed.move is :pass { return "{fires}, but {fizzle(deed.actor, threat)}." }
  cost = deed.before.dry_points(deed.actor) - deed.after.dry_points(deed.actor)
  ouch = if cost > 0 {
    "\n   Ouch: that costs {object(deed.actor)} {cost.with_noun("dry point", "dry points")}."
  } else {
    ""
  }

  "{fires}! {tell_deed(deed)}{ouch}"
}

// Tells of a turn's threat and any motive for it, then its move, and then each threat that fired.
pub fn tell_turn(trial: Trial, motive: Motive?) -> List<Text> {
  chosen = trial.deeds[0]
  var lines = List<Text>()
  if trial.threat is some(threat) {
    lines.push(tell_posting(chosen.actor, threat))
    if motive is some(reason) {
      lines.push(tell_motive(chosen.actor, Posting { threat, motive: reason }))
    }
  }

  lines.push(tell_deed(chosen))
  for forced in trial.deeds[1..] {
    :fired(threat) = trial.round.pledge(forced.actor) else panic("only a threat forces a deed")
    lines.push(tell_firing(threat, forced))
  }

  lines
}

// What `try` shows. It only uses what's public, so the player could work it out.
pub fn tell_preview(trial: Trial) -> List<Text> {
  var lines: List<Text> = ["If you did that:"]
  lines.append(tell_turn(trial, motive: none))
  dry = Neighbor.all.map(who => "{subject(who)} {trial.round.yard.dry_points(who)}")
  lines.push("Dry points would be: {dry.join(", ")}. Nothing has really happened yet.")
  lines
}

// A hint is what a computer neighbor would plan in the player's place.
pub fn tell_hint(plan: Plan) -> List<Text> {
  hint = "Hint: {spell_turn(plan.choice())}"
  posting = plan.posting else return [hint]
  [hint, tell_motive(:you, posting)]
}

// Marks each line that a turn would print, so that it can't be taken for the real thing.
pub fn tell_foreseen(printed: [Text]) -> List<Text> {
  var lines: List<Text> = ["If you did that:"]
  for text in printed {
    for line in text.split('\n') {
      lines.push(if line.is_empty() { "|" } else { "| {line}" })
    }
  }

  lines.push("Nothing has really happened yet.")
  lines
}

pub fn tell_refusal(refusal: Refusal) -> Text {
  match refusal {
    :not_in_basket(kind) => "There's no {kind.name} in your basket."
    :peg_taken(peg) => "Something already hangs on {peg_name(peg)}."
    :not_yours(peg) => "Nothing of yours hangs on {peg_name(peg)}."
    :already_posted => "You've already posted your threat for this round."
    :against_self => "You can only threaten bea or cal."
    :too_late(target) => "It's too late: {object(target)} has no turn left in this round."
    :nobody_left => "It's too late: nobody has a turn left in this round."
  }
}

pub fn tell_prompt(round: Round) -> Text {
  if round.is_over() { return "> Press Enter for the next round." }
  turn = turns_each - (round.turns_left - 1) / neighbor_count
  threat = if round.any_post_refusal() is none { "threat, " } else { "" }
  "> Your turn {turn} of {turns_each}: {threat}hang, move, unpeg, throw, pass, try, hint or help"
}

// The game's totals already include this round.
pub fn tell_scores(game: Game, finished: Round) -> List<Text> {
  Neighbor.all.map(who => {
    "{does(who, "score")} {finished.yard.dry_points(who)}, for a total of {game.score(who)}."
  })
}

pub fn tell_verdict(leaders: [Neighbor]) -> Text {
  match leaders {
    [winner] => "{does(winner, "win")}, with the driest washing in the yard!"
    [one, other] => "{subject(one)} and {subject(other)} share the win."
    else => "All three of you share the win. The dog is delighted."
  }
}
