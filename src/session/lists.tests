import random
import ../moves { after_move }
import ../sketch { sketch }
import ../spelling { spell_turn }
import ../yard { all_pegs }

const semicolon_advice: List<Text> = [
  "Only turns go between semicolons, as in: hang sheet a1; throw d",
]

const new_threat_reason: Str =
  "Your next turn would set off a new threat. Type it again if you still want it."

// After these, Cal threatens me: "If you throw the ball, I throw the ball at your washing."
const until_cals_threat: List<Str> = ["hang sheet c3", "hang shirt d1"]

// The lines of a reply that tell of a move that somebody chose.
fn move_sentences(reply: [Text]) -> List<Text> {
  reply.filter(line => line.words().get(1) is some(verb) and is_move(verb))
}

// Checks that a list plays just its first few turns, as they would be played on lines of their own,
// and that if it stops early it's for a new threat.
fn Session.expect_list_plays(self, turns: [Str], count: Size) {
  var listed = copy self, apart = copy self, expected = List<Text>()
  for turn in turns[..count] {
    reply = apart.respond(turn)
    expected.extend(reply[..reply.size - 1])
  }

  if count < turns.size {
    expected.append([new_threat_reason, "Turns not played: {turns.size - count}."])
  }

  expected.push(tell_prompt(apart.round))
  expect listed.respond(turns.join("; ")) == expected and listed == apart
}

test "a list prints each turn with its picture, and then one prompt" {
  var session = seven(), apart = seven()
  reply = session.respond(each("hang sheet a1; hang shirt c1", "HANG SHEET A1;hang shirt on c1"))
  expect move_sentences(reply) == [
    "You hang a sheet on a1.",
    "Bea hangs a sheet on a2.",
    "Cal hangs a sheet on b1.",
    "You hang a shirt on c1.",
    "Bea hangs a shirt on b2.",
    "Cal hangs a shirt on c2.",
  ]

  first = apart.respond("hang sheet a1")
  expect reply == first[..first.size - 1] + apart.respond("hang shirt c1") and session == apart
  expect reply[reply.size - 1].starts_with("> Your turn 3 of 4")
}

test "a turn in a list can post my threat" {
  var session = seven()
  reply = session.respond("threat bea hides unpeg, and then hang sheet a1; hang shirt c1")
  expect reply[0].starts_with("You threaten Bea:") and reply[3].starts_with("!! Your threat fires")
  expect move_sentences(reply) == [
    "You hang a sheet on a1.",
    "Bea hangs a sheet on a2.",
    "Cal hangs a sheet on a1.",
    "You hang a shirt on c1.",
    "Bea hangs a shirt on c2.",
    "Cal hangs a shirt on a3.",
  ]

  expect reply[reply.size - 1].starts_with("> Your turn 3 of 4")
  expect session.round.yard.all_dry_points() == [6, 10, 11]
}

test "a list stops at a refused turn, and those before it stand" {
  var session = seven()
  expect session.respond("hang sheet a1; hang shirt a2; pass").last_items(3) == [
    "Something already hangs on a2.",
    "Turns not played: 2.",
    "> Your turn 2 of 4: threat, hang, move, unpeg, throw, pass, try, hint or help",
  ]

  expect session == seven(["hang sheet a1"])
}

test "a refused turn in a list does nothing, and posts no threat" {
  var session = seven()
  expect session.look("move a1 b1; pass")
    == ["Nothing of yours hangs on a1.", "Turns not played: 2."]
  reply = session.respond("hang sheet a1; threat bea hides throw, and then unpeg e3")
  expect reply.last_items(3)[..2] == ["Nothing of yours hangs on e3.", "Turns not played: 1."]
  expect session == seven(["hang sheet a1"]) and session.round.pledge(:you) == :unposted
}

test "a second threat in a list is refused" {
  var session = seven()
  reply = session.respond("threat bea hides unpeg, pass; threat cal hides throw, pass; pass")
  expect reply.last_items(3)[..2]
    == ["You've already posted your threat for this round.", "Turns not played: 2."]
  expect session == seven(["threat bea hides unpeg, pass"])
}

test "a list with a mistyped part gets one line of advice, and changes nothing" {
  expect seven().look("hang sheet a1; throw z; hint") == ["Name a lane from a to e, as in: throw d"]
  line = each(
    "pass; hint",
    "pass; quit",
    "threat bea hides unpeg; pass",
    "foresee pass; pass",
    "pass;",
    "pass;; pass",
    ";",
  )
  expect seven().look(line) == semicolon_advice
}

test "a list stops at the shake and keeps nothing for later, even at the end of the game" {
  var session = seven(["pass", "pass", "pass", "pass"])
  expect session.look("pass; pass") == ["This round is over."]
  expect session.look("next; pass") == semicolon_advice
  _ = session.respond("next")
  expect session.respond("pass; pass; pass; pass; hang sheet e1").last_items(5) == [
    "You score 0, for a total of 0.",
    "Bea scores 13, for a total of 31.",
    "Cal scores 16, for a total of 30.",
    "Turns not played: 1.",
    "> Press Enter for the next round.",
  ]

  opening = session.respond("next")
  expect opening.has("=== Round 3 of 3 ===")
  expect opening[opening.size - 1].starts_with("> Your turn 1 of 4")
  expect not all_pegs.any(peg => session.round.yard.is_owned_by(peg, :you))

  for _ in 0..2 { _ = session.respond("pass") }
  expect session.respond("pass; pass; throw a").last_items(2)
    == ["Bea wins, with the driest washing in the yard!", "Turns not played: 1."]
  expect session.is_finished
}

test "a list stops before a move that would set off a threat posted since I typed it" {
  turn = each("throw b", "threat bea hides unpeg, and then throw b")
  seven().expect_list_plays(until_cals_threat + [turn, "pass"], 2)
}

test "a list that stops for a new threat says so, and I can then type the turn again" {
  (rest, count) = each(("throw b", 1), ("threat bea hides throw, and then throw b; pass", 2))
  var session = seven()
  expect session.respond("hang sheet c3; hang shirt d1; {rest}").last_items(4) == [
    "Cal to you: \"If you throw the ball, I throw the ball at your washing.\"",
    new_threat_reason,
    "Turns not played: {count}.",
    "> Your turn 3 of 4: threat, hang, move, unpeg, throw, pass, try, hint or help",
  ]

  expect session.round.pledge(:you) == :unposted
  reply = session.respond("throw b")
  expect reply[0].starts_with("You throw") and reply[1].starts_with("!! Cal's threat fires")
}

test "a list says why it stops even if the new threat would only be set off through a chain" {
  var session = started(256)
  _ = session.respond("hang shirt a1; hang sheet e1")
  expect session.respond("hang shirt c3; unpeg a1").last_items(4) == [
    "Cal to Bea: \"If you splash my washing, I throw the ball at your washing.\"",
    new_threat_reason,
    "Turns not played: 1.",
    "> Your turn 4 of 4: threat, hang, move, unpeg, throw, pass, try, hint or help",
  ]
}

test "a list that's played out, or stops at a refusal or the shake, doesn't blame a new threat" {
  (line, ending) = each(
    ("hang sheet c3; hang shirt d1; hang sock e3", "\n> Your turn 4 of 4"),
    (
      "hang sheet c3; hang shirt d1; threat you hides throw, and then throw b",
      "\nYou can only threaten bea or cal.\nTurns not played: 1.\n> Your turn 3 of 4",
    ),
    ("pass; pass; pass; pass; pass", "for a total of 14.\nTurns not played: 1.\n> Press Enter"),
  )

  var session = seven()
  reply = session.respond(line)
  expect reply.join("\n").contains(ending) and not reply.has(new_threat_reason)
}

test "once I've seen a threat, a list can set it off" {
  session = seven(until_cals_threat)
  session.expect_list_plays(["throw b", "pass"], 2)
  expect session.look("foresee throw b")[2].starts_with("| !! Cal's threat fires")
}

test "a list plays on past a new threat that its moves don't set off" {
  seven().expect_list_plays(until_cals_threat + ["hang sock e3", "pass"], 4)
}

test "a new threat is still unseen two turns later" {
  started(22).expect_list_plays(["hang sheet d2", "hang shirt e1", "hang sock c3", "throw c"], 3)
}

test "a refused turn gets its refusal, even if its move would set off a new threat" {
  var session = seven()
  expect session.respond("{until_cals_threat.join(";")}; threat you hides unpeg, throw b")
      .last_items(3)[..2]
    == ["You can only threaten bea or cal.", "Turns not played: 1."]
}

test "an unseen threat counts if it would only be set off through a chain, even by way of mine" {
  yard = sketch('e', ["a1 you sock", "b1 bea sock", "c1 cal sock", "d1 bea sock"])
  var round = Round(yard, :cal)
  round.post(Threat { target: :you, condition: :throws, penalty: :throw })
  for _ in 0..2 { _ = round.play(:pass) }
  seen = copy round
  target = each(Neighbor.cal, Neighbor.you)
  round.post(Threat { target, condition: :splashes, penalty: :throw })
  for _ in 0..2 { _ = round.play(:pass) }

  // My throw splashes nothing, but Cal's forced one soaks b1, and then my forced one soaks d1.
  threat = Threat { target: :cal, condition: :throws, penalty: :throw }
  expect sets_off_unseen(round, Choice { threat: none, move: :throw(4) }, seen) == (target is :cal)
  expect sets_off_unseen(round, Choice { threat, move: :throw(4) }, seen)
  expect not sets_off_unseen(round, Choice { threat, move: :throw(4) }, seen: round)
}

// The neighbors whose threats fire from my move, before anyone else has a turn.
fn set_off_by_me(reply: [Text]) -> List<Text> {
  moved = reply.find_where(line => not line.starts_with("You threaten")) else panic("no move")
  after = reply[moved + 1..]
  chain = after[..after.find_where(line => not line.starts_with("!!")) else after.size]
  chain.map(line => copy line.cut('\'').0.trim_prefix("!! "))
}

// What a list should print and do, worked out by typing each turn on a line of its own.
fn Session.model_list(edit self, turns: [Text]) -> List<Text> {
  var printed = List<Text>(), unseen = List<Text>(), left = turns.size
  for turn in turns {
    var next = copy self
    reply = next.respond(turn)
    if next == self {
      printed.push(reply[0])
      break
    }

    if set_off_by_me(reply).any(maker => unseen.has(maker)) {
      printed.push(new_threat_reason)
      break
    }

    unseen.append(
      ["Bea", "Cal"]
        .filter(who => reply.any(line => line.starts_with("{who} threatens")))
        .map(who => copy who)
    )
    printed.append(reply.filter(line => not line.starts_with("> ")))
    self = next
    left -= 1
    if reply.has("The dog plants his feet, and SHAKES!") { break }
  }

  if left > 0 { printed.push("Turns not played: {left}.") }
  printed + if @is_finished { [] } else { @respond("yard").last_items(1) }
}

// Up to five turns, which are mostly legal when their time comes.
fn random_list(edit rng: random.Rng, round: Round) -> List<Text> {
  var trial = copy round.yard, turns = List<Text>()
  for _ in 0..2 + rng.below(4) {
    move = random_move(edit rng, trial)
    threat = if rng.below(6) == 0 { rng.choice(possible_threats(round)) } else { none }
    turns.push(spell_turn(Choice { threat, move }))
    trial = after_move(trial, :you, move)
  }

  turns
}

test "in a game played by lists, each does what its turns would on their own lines" (seed: u64) {
  set_time_limit(120s)
  var rng = random.new(seed), session = started(seed)
  while not session.is_finished {
    if session.round.is_over() { _ = session.respond("") }
    turns = random_list(edit rng, session.round)
    var model = copy session
    expect session.respond(turns.join("; ")) == model.model_list(turns) and session == model
  }
}
