import random
import ./moves { legal_moves }
import ./round { turns_each }
import ./sketch { peg, sketch }
import ./spectator { announced_deed, follow }
import ./spelling { spell_move, spell_threat, spell_turn }
import ./threats { Condition, Penalty }
import ./yard { Yard }

fn started(seed: u64) -> Session {
  var ignored = List<Text>()
  Session.start(seed, edit ignored)
}

test "a mistyped or illegal command is explained, and costs nothing" {
  var session = started(3)
  _ = session.respond("hang sheet a2")
  _ = session.respond("threat cal throws throw")
  (line, reason) = each(
    ("bark", "That isn't a command. Type help to see them."),
    ("hang sheet c3", "There's no sheet in your basket."),
    ("hang sock a2", "Something already hangs on a2."),
    ("move a1 c3", "Nothing of yours hangs on a1."),
    ("threat bea hides unpeg", "You've already posted your threat for this round."),
  )

  before = copy session
  expect session.respond(line)
    == [reason, "> Your turn 2 of 4: hang, move, unpeg, throw, pass, try, hint or help"]
  expect session == before
}

test "looking at the yard or the help, or an empty line, costs no turn" {
  var session = started(3)
  shown = session.respond("hang sheet a2")
  before = copy session
  prompt = shown[shown.size - 1]
  view = session.respond("yard")
  expect view.has(draw_yard(session.round.yard, :dripping)[5]) and shown.ends_with(view)
  expect session.respond("help").join("\n") == help + prompt
  expect session.respond("") == [prompt]
  expect session == before
}

test "after the shake, the game waits for the player" {
  var session = started(3)
  for _ in 0..turns_each { _ = session.respond("pass") }
  line = each(
    "throw a",
    "threat bea throws throw",
    "try pass",
    "hint",
    "threat bea throws throw, and then pass",
    "try threat bea throws throw, and then pass",
    "foresee pass",
    "weigh pass",
    "pass; pass",
  )

  expect session.respond(line) == ["This round is over.", "> Press Enter for the next round."]
  expect session.respond("").has("=== Round 2 of 3 ===")
}

test "between rounds, the yard and the help can be seen again, and neither starts the next round" {
  var session = seven(until_fourth_turn)
  reply = session.respond("hang sock e2")
  shake = reply.find("The dog plants his feet, and SHAKES!") else panic("the round is over")
  before = copy session
  prompt = "> Press Enter for the next round."
  view = session.respond("yard")
  expect view == reply[shake + 1..]
  expect view
    == [""] + draw_yard(session.round.yard, :shaking) + [
      "",
      "You score 3, for a total of 3.",
      "Bea scores 13, for a total of 13.",
      "Cal scores 7, for a total of 7.",
      prompt,
    ]

  expect session.respond("help").join("\n") == help + prompt
  expect session == before
}

test "a chain that the round's last move sets off is told before the shake, and counts" {
  var session = seven(["hang sock c3", "threat bea throws throw, and then throw a", "pass"])
  reply = as_printed(session.respond("pass"))
  shake = reply.find("The dog plants his feet, and SHAKES!") else panic("the round is over")
  expect reply[..shake].last_items(5) == [
    "Cal throws the ball to lane c, and the dog chases it.",
    "!! Bea's threat fires! Bea throws the ball to lane a, and the dog chases it.",
    "!! Your threat fires! You throw the ball to lane d, and the dog chases it.",
    "   Ouch: that costs you 1 dry point.",
    "",
  ]

  expect session.totals() == [0, 7, 12]
}

test "the last shake gives each score and total, and the best total wins, not the best round" {
  var game = Game(0)
  game.shake(Round(sketch('a', ["d1 bea sheet", "e1 you sock"]), :you, turns: 0))
  game.shake(Round(sketch('a', ["a1 cal sheet", "a2 bea sock"]), :you, turns: 0))
  yard = sketch('a', ["a1 you sheet", "c2 you shirt", "d1 cal sheet", "e3 bea sock"])
  var session = Session { game, round: Round(yard, :you, turns: 1) }
  expect session.respond("pass").last_items(5) == [
    "You score 4, for a total of 7.",
    "Bea scores 1, for a total of 12.",
    "Cal scores 9, for a total of 9.",
    "",
    "Bea wins, with the driest washing in the yard!",
  ]

  expect session.is_finished
}

// A legal move of the player's. It's often a throw, since those set off the most threats.
fn random_move(edit rng: random.Rng, yard: Yard) -> Move {
  if rng.below(3) == 0 { return :throw(rng.below(5)) }
  rng.choice(legal_moves(yard, :you)) else panic("passing is always legal")
}

// All that's printed in a game whose player makes random moves and threats.
fn random_game(seed: u64) -> List<Text> {
  var rng = random.new(seed), out = List<Text>()
  var session = Session.start(seed, edit out)
  while not session.is_finished {
    if session.round.is_over() {
      out.append(session.respond(""))
      continue
    }

    threat = Threat {
      target: Neighbor.all[rng.below(3)],
      condition: Condition.all[rng.below(4)],
      penalty: Penalty.all[rng.below(2)],
    }

    if rng.below(2) == 0 { out.append(session.respond(spell_threat(threat))) }
    move = random_move(edit rng, session.round.yard)
    before = copy session.round
    reply = session.respond(spell_move(move))
    expect announced_deed(before, reply[0])?.move == move
    out.append(reply)
  }

  out
}

test "a spectator can follow a whole game from what's printed" {
  set_time_limit(120s)
  seed = u64(each(100..112))
  follow(seed, random_game(seed))
}

test "in whole games, a threat is printed once, before the move that fires it, and fires once" {
  set_time_limit(120s)
  var firings = 0
  for seed in 0..12 {
    // A threat is public once a chosen move has been printed after it.
    var posted = Set<Text>(), public = Set<Text>(), fired = Set<Text>(), moves = 0
    for line in random_game(u64(seed)).join("\n").lines() {
      expect line.size <= 80
      match line.words().list() {
        ["===", ..] => {
          posted.clear()
          public.clear()
          fired.clear()
        }
        [who, "threaten" | "threatens", _] => expect posted.add(who)
        [who, verb, ..] if ["You", "Bea", "Cal"].has(who) and is_move(verb) => {
          public = copy posted
          moves += 1
        }
        ["!!", whose, ..] => {
          who = if whose == "Your" { "You" } else { whose.trim_suffix("'s") }
          expect public.has(who) and fired.add(who)
          firings += 1
        }
        else => {}
      }
    }

    expect moves == 36
  }

  expect firings >= 12
}

fn is_move(verb: Str) -> Bool {
  ["hang", "move", "unpeg", "throw", "pass"].any(stem => verb.starts_with(stem))
}

// Asks for a hint, and does all that it says. Each part of it has to be accepted.
fn Session.follow_hint(edit self, edit out: List<Text>) {
  advice = @respond("hint")
  out.extend(advice)
  for line in advice[0].trim_prefix("Hint: ").split_text(", and then ") {
    reply = @respond(line)
    expect reply[0].starts_with("You ")
    out.append(reply)
  }
}

fn hinted_until_last_turn(seed: u64, edit out: List<Text>) -> Session {
  var session = Session.start(seed, edit out)
  for _ in 1..round_count * turns_each {
    if session.round.is_over() { out.append(session.respond("")) }
    session.follow_hint(edit out)
  }

  session
}

fn Session.totals(self) -> List<Int> { Neighbor.all.map(who => @game.score(who)) }

// The game with seed 7, once these lines have been typed.
fn seven(typed: [Str] = []) -> Session {
  var session = started(7)
  for line in typed { _ = session.respond(line) }
  session
}

const until_fourth_turn: List<Str> = ["hang sheet a1", "hang shirt c1", "hang sock a3"]

const until_second_round: List<Str> =
  until_fourth_turn + ["hang sock e2", "", "hang sheet b1", "hang shirt c2"]

// The reply as it's printed, without the prompt. The command has to change nothing.
fn Session.look(self, line: Str) -> List<Text> {
  var session = copy self
  reply = session.respond(line)
  expect session == self and reply.last() == tell_prompt(@round)
  as_printed(reply[..reply.size - 1])
}

fn as_printed(reply: [Text]) -> List<Text> { reply.join("\n").split('\n').map(line => copy line) }

// Any turn of the player's in a game of random moves and threats, with a move that's legal there.
fn random_turn(seed: u64) -> (Session, Move) {
  var rng = random.new(seed), session = started(seed)
  var turns_to_go = rng.below(round_count * turns_each)
  loop {
    if session.round.is_over() { _ = session.respond("") }
    threat = rng.choice(possible_threats(session.round))
    if rng.below(6) == 0 and threat is some(posted) { _ = session.respond(spell_threat(posted)) }
    move = rng.choice(legal_moves(session.round.yard, :you)) else panic("passing is always legal")
    if turns_to_go == 0 { return (session, move) }
    _ = session.respond(spell_move(move))
    turns_to_go -= 1
  }
}

test "a turn on one line does what its two commands would, or nothing" (
  seed: u64,
  threat: Threat,
  any_move: Move,
) {
  set_time_limit(120s)
  (start, legal_move) = random_turn(seed)
  for move in [legal_move, any_move] {
    var whole = copy start, halves = copy start
    reply = whole.respond(spell_turn(Choice { threat, move }))
    first = halves.respond(spell_threat(threat))
    threatened = copy halves
    second = halves.respond(spell_move(move))
    if threatened == start {
      expect reply == first and whole == start
    } else if halves == threatened {
      expect reply == [second[0]] + whole.respond("") and whole == start
    } else {
      expect reply == [first[0]] + second and whole == halves
    }
  }
}

test "a turn with a mistyped or refused half says why, and neither half is done" {
  (line, reason) = each(
    ("threat bea hides unpeg, and then move a1 b1", "Nothing of yours hangs on a1."),
    ("threat you hides unpeg, and then move a1 b1", "You can only threaten bea or cal."),
    ("threat bea hides unpeg, and then hang sheet z9", commands.Mistake.hang.advice),
  )

  expect seven().look("{each("", "try ", "foresee ")}{line}") == [reason]
}

test "once I've posted my threat, a turn with another is refused whole" {
  expect seven(["threat bea hides unpeg"]).look("threat cal hides throw, and then hang sheet a1")
    == ["You've already posted your threat for this round."]
}

const unfinished_advice: List<Text> = [
  "Name a move after the threat, as in: threat bea hides throw, and then pass",
]

test "a turn that stops short after an ignored word gets advice, and doesn't post its threat" {
  line = each(
    "threat bea hides throw then",
    "THREAT BEA HIDES THROW THEN  ",
    "threat if bea hides then throw then",
    "threat bea hides throw at",
    "threat you hides throw then",
    "pass; threat bea hides throw then",
  )

  expect seven().look(line) == unfinished_advice
  expect seven(["pass", "pass", "pass", "pass"]).look(line) == unfinished_advice
}

test "a word such as then is ignored inside a threat, before or after a move, and in try" {
  var session = seven()
  reply = session.respond("threat if bea hides then throw")
  expect reply[0].starts_with("You threaten Bea:") and reply[1].starts_with("> Your turn 1 of 4")
  expect seven(["threat bea hides throw then pass"]) == seven(["threat bea hides throw", "pass"])
  expect seven(["hang sheet a1 then"]).round.yard.is_owned_by(peg("a1"), :you)
  expect seven().look("try threat bea hides throw then")
    == ["Name a move to try, as in: try throw d"]
}

test "every line of a reply fits 80 columns, at any turn" (seed: u64, choice: Choice, junk: Text) {
  set_time_limit(120s)
  (start, move) = random_turn(seed)
  turn = spell_turn(Choice { ..choice, move })
  list = "{turn}; {spell_move(choice.move)}; throw a"
  for line in [turn, "try {turn}", "foresee {turn}", list, "hint", "help", "quit", junk] {
    var session = copy start
    expect as_printed(session.respond(line)).all(printed => printed.size <= 80)
  }
}
