// The helpers that the tests in session/ share, and then the tests of what any line gets.
import random
import ./moves { legal_moves }
import ./round { turns_each }
import ./spelling { spell_move, spell_threat, spell_turn }
import ./yard { Yard }

// The game with this seed, once these lines have been typed.
fn started(seed: u64, typed: [Str] = []) -> Session {
  var ignored = List<Text>()
  var session = Session.start(seed, edit ignored)
  for line in typed { _ = session.respond(line) }
  session
}

// Most examples come from the game with seed 7.
fn seven(typed: [Str] = []) -> Session { started(7, typed) }

// These lines lead to a later turn of the game with seed 7.
const until_fourth_turn: List<Str> = ["hang sheet a1", "hang shirt c1", "hang sock a3"]

const until_second_round: List<Str> =
  until_fourth_turn + ["hang sock e2", "", "hang sheet b1", "hang shirt c2"]

fn Session.totals(self) -> List<Int> { Neighbor.all.map(who => @game.score(who)) }

fn as_printed(reply: [Text]) -> List<Text> { reply.join("\n").split('\n').map(line => copy line) }

// The reply as it's printed, without the prompt. The command has to change nothing.
fn Session.look(self, line: Str) -> List<Text> {
  var session = copy self
  reply = session.respond(line)
  expect session == self and reply.last() == tell_prompt(@round)
  as_printed(reply[..reply.size - 1])
}

fn is_move(verb: Str) -> Bool {
  ["hang", "move", "unpeg", "throw", "pass"].any(stem => verb.starts_with(stem))
}

// Asks for a hint, and does all that it says. Each part of it has to be accepted.
fn Session.follow_hint(edit self, edit out: List<Text>) {
  advice = @respond("hint")
  out.extend(advice)
  for line in advice[0].trim_prefix("Hint: ").split_text(", and then ") {
    reply = @respond(line)
    expect reply[0].starts_with("You ")
    out.append(reply)
  }
}

fn hinted_until_last_turn(seed: u64, edit out: List<Text>) -> Session {
  var session = Session.start(seed, edit out)
  for _ in 1..round_count * turns_each {
    if session.round.is_over() { out.append(session.respond("")) }
    session.follow_hint(edit out)
  }

  session
}

// A legal move of the player's. It's often a throw, since those set off the most threats.
fn random_move(edit rng: random.Rng, yard: Yard) -> Move {
  if rng.below(3) == 0 { return :throw(rng.below(5)) }
  rng.choice(legal_moves(yard, :you)) else panic("passing is always legal")
}

// Any turn of the player's in a game of random moves and threats, with a move that's legal there.
fn random_turn(seed: u64) -> (Session, Move) {
  var rng = random.new(seed), session = started(seed)
  var turns_to_go = rng.below(round_count * turns_each)
  loop {
    if session.round.is_over() { _ = session.respond("") }
    threat = rng.choice(possible_threats(session.round))
    if rng.below(6) == 0 and threat is some(posted) { _ = session.respond(spell_threat(posted)) }
    move = rng.choice(legal_moves(session.round.yard, :you)) else panic("passing is always legal")
    if turns_to_go == 0 { return (session, move) }
    _ = session.respond(spell_move(move))
    turns_to_go -= 1
  }
}

test "a mistyped or illegal command is explained, and costs nothing" {
  var session = started(3)
  _ = session.respond("hang sheet a2")
  _ = session.respond("threat cal throws throw")
  (line, reason) = each(
    ("bark", "That isn't a command. Type help to see them."),
    ("hang sheet c3", "There's no sheet in your basket."),
    ("hang sock a2", "Something already hangs on a2."),
    ("move a1 c3", "Nothing of yours hangs on a1."),
    ("threat bea hides unpeg", "You've already posted your threat for this round."),
  )

  before = copy session
  expect session.respond(line)
    == [reason, "> Your turn 2 of 4: hang, move, unpeg, throw, pass, try, hint or help"]
  expect session == before
}

test "looking at the yard or the help, or an empty line, costs no turn" {
  var session = started(3)
  shown = session.respond("hang sheet a2")
  before = copy session
  prompt = shown[shown.size - 1]
  view = session.respond("yard")
  expect view.has(draw_yard(session.round.yard, :dripping)[5]) and shown.ends_with(view)
  expect session.respond("help").join("\n") == help + prompt
  expect session.respond("") == [prompt]
  expect session == before
}

test "every line of a reply fits 80 columns, at any turn" (seed: u64, choice: Choice, junk: Text) {
  set_time_limit(120s)
  (start, move) = random_turn(seed)
  turn = spell_turn(Choice { ..choice, move })
  list = "{turn}; {spell_move(choice.move)}; throw a"
  for line in [turn, "try {turn}", "foresee {turn}", list, "hint", "help", "quit", junk] {
    var session = copy start
    expect as_printed(session.respond(line)).all(printed => printed.size <= 80)
  }
}
