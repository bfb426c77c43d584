import random
import ./moves { legal_moves }
import ./referee { close_ending }
import ./round { turns_each }
import ./sketch { peg, sketch }
import ./spectator { announced_deed, follow }
import ./spelling { spell_move, spell_threat, spell_turn }
import ./threats { Condition, Penalty }
import ./yard { Yard }

fn started(seed: u64) -> Session {
  var ignored = List<Text>()
  Session.start(seed, edit ignored)
}

test "a mistyped or illegal command is explained, and costs nothing" {
  var session = started(3)
  _ = session.respond("hang sheet a2")
  _ = session.respond("threat cal throws throw")
  (line, reason) = each(
    ("bark", "That isn't a command. Type help to see them."),
    ("hang sheet c3", "There's no sheet in your basket."),
    ("hang sock a2", "Something already hangs on a2."),
    ("move a1 c3", "Nothing of yours hangs on a1."),
    ("threat bea hides unpeg", "You've already posted your threat for this round."),
  )

  before = copy session
  expect session.respond(line)
    == [reason, "> Your turn 2 of 4: hang, move, unpeg, throw, pass, try, hint or help"]
  expect session == before
}

test "looking at the yard or the help, or an empty line, costs no turn" {
  var session = started(3)
  shown = session.respond("hang sheet a2")
  before = copy session
  prompt = shown[shown.size - 1]
  view = session.respond("yard")
  expect view.has(draw_yard(session.round.yard, :dripping)[5]) and shown.ends_with(view)
  expect session.respond("help").join("\n") == help + prompt
  expect session.respond("") == [prompt]
  expect session == before
}

test "after the shake, the game waits for the player" {
  var session = started(3)
  for _ in 0..turns_each { _ = session.respond("pass") }
  line = each(
    "throw a",
    "threat bea throws throw",
    "try pass",
    "hint",
    "threat bea throws throw, and then pass",
    "try threat bea throws throw, and then pass",
    "foresee pass",
    "weigh pass",
    "pass; pass",
  )

  expect session.respond(line) == ["This round is over.", "> Press Enter for the next round."]
  expect session.respond("").has("=== Round 2 of 3 ===")
}

test "between rounds, the yard and the help can be seen again, and neither starts the next round" {
  var session = seven(until_fourth_turn)
  reply = session.respond("hang sock e2")
  shake = reply.find("The dog plants his feet, and SHAKES!") else panic("the round is over")
  before = copy session
  prompt = "> Press Enter for the next round."
  view = session.respond("yard")
  expect view == reply[shake + 1..]
  expect view
    == [""] + draw_yard(session.round.yard, :shaking) + [
      "",
      "You score 3, for a total of 3.",
      "Bea scores 13, for a total of 13.",
      "Cal scores 7, for a total of 7.",
      prompt,
    ]

  expect session.respond("help").join("\n") == help + prompt
  expect session == before
}

test "a chain that the round's last move sets off is told before the shake, and counts" {
  var session = seven(["hang sock c3", "threat bea throws throw, and then throw a", "pass"])
  reply = as_printed(session.respond("pass"))
  shake = reply.find("The dog plants his feet, and SHAKES!") else panic("the round is over")
  expect reply[..shake].last_items(5) == [
    "Cal throws the ball to lane c, and the dog chases it.",
    "!! Bea's threat fires! Bea throws the ball to lane a, and the dog chases it.",
    "!! Your threat fires! You throw the ball to lane d, and the dog chases it.",
    "   Ouch: that costs you 1 dry point.",
    "",
  ]

  expect session.totals() == [0, 7, 12]
}

test "trying a move shows the threats that it would fire, and changes nothing" {
  var round = Round(sketch('e', ["a1 you sock", "a2 bea sheet", "b1 you sheet"]), :bea)
  round.post(Threat { target: :you, condition: :uncovers, penalty: :throw })
  for _ in 0..2 { _ = round.play(:pass) }
  var session = Session { game: Game(0), round }
  expect session.respond("try unpeg a1")[..4] == [
    "If you did that:",
    "You unpeg a sock from a1.",
    "!! Bea's threat fires! Bea throws the ball to lane b, and the dog chases it.\n"
      + "   Ouch: that costs Bea 6 dry points.",
    "Dry points would be: You 0, Bea 0, Cal 0. Nothing has really happened yet.",
  ]

  expect session.respond("try unpeg a2")[0] == "Nothing of yours hangs on a2."
  expect session == Session { game: Game(0), round }
}

test "a preview gives each neighbor's own dry points" {
  yard = sketch('a', ["a1 you sock", "c1 bea shirt", "e3 cal sock"])
  var session = Session { game: Game(0), round: Round(yard, :you) }
  expect session.respond("try hang sheet d1")[2]
    == "Dry points would be: You 9, Bea 6, Cal 1. Nothing has really happened yet."
}

test "the last shake gives each score and total, and the best total wins, not the best round" {
  var game = Game(0)
  game.shake(Round(sketch('a', ["d1 bea sheet", "e1 you sock"]), :you, turns: 0))
  game.shake(Round(sketch('a', ["a1 cal sheet", "a2 bea sock"]), :you, turns: 0))
  yard = sketch('a', ["a1 you sheet", "c2 you shirt", "d1 cal sheet", "e3 bea sock"])
  var session = Session { game, round: Round(yard, :you, turns: 1) }
  expect session.respond("pass").last_items(5) == [
    "You score 4, for a total of 7.",
    "Bea scores 1, for a total of 12.",
    "Cal scores 9, for a total of 9.",
    "",
    "Bea wins, with the driest washing in the yard!",
  ]

  expect session.is_finished
}

// A legal move of the player's. It's often a throw, since those set off the most threats.
fn random_move(edit rng: random.Rng, yard: Yard) -> Move {
  if rng.below(3) == 0 { return :throw(rng.below(5)) }
  rng.choice(legal_moves(yard, :you)) else panic("passing is always legal")
}

// All that's printed in a game whose player makes random moves and threats.
fn random_game(seed: u64) -> List<Text> {
  var rng = random.new(seed), out = List<Text>()
  var session = Session.start(seed, edit out)
  while not session.is_finished {
    if session.round.is_over() {
      out.append(session.respond(""))
      continue
    }

    threat = Threat {
      target: Neighbor.all[rng.below(3)],
      condition: Condition.all[rng.below(4)],
      penalty: Penalty.all[rng.below(2)],
    }

    if rng.below(2) == 0 { out.append(session.respond(spell_threat(threat))) }
    move = random_move(edit rng, session.round.yard)
    before = copy session.round
    reply = session.respond(spell_move(move))
    expect announced_deed(before, reply[0])?.move == move
    out.append(reply)
  }

  out
}

test "a spectator can follow a whole game from what's printed" {
  set_time_limit(120s)
  seed = u64(each(100..112))
  follow(seed, random_game(seed))
}

test "in whole games, a threat is printed once, before the move that fires it, and fires once" {
  set_time_limit(120s)
  var firings = 0
  for seed in 0..12 {
    // A threat is public once a chosen move has been printed after it.
    var posted = Set<Text>(), public = Set<Text>(), fired = Set<Text>(), moves = 0
    for line in random_game(u64(seed)).join("\n").lines() {
      expect line.size <= 80
      match line.words().list() {
        ["===", ..] => {
          posted.clear()
          public.clear()
          fired.clear()
        }
        [who, "threaten" | "threatens", _] => expect posted.add(who)
        [who, verb, ..] if ["You", "Bea", "Cal"].has(who) and is_move(verb) => {
          public = copy posted
          moves += 1
        }
        ["!!", whose, ..] => {
          who = if whose == "Your" { "You" } else { whose.trim_suffix("'s") }
          expect public.has(who) and fired.add(who)
          firings += 1
        }
        else => {}
      }
    }

    expect moves == 36
  }

  expect firings >= 12
}

fn is_move(verb: Str) -> Bool {
  ["hang", "move", "unpeg", "throw", "pass"].any(stem => verb.starts_with(stem))
}

// Asks for a hint, and does all that it says. Each part of it has to be accepted.
fn Session.follow_hint(edit self, edit out: List<Text>) {
  advice = @respond("hint")
  out.extend(advice)
  for line in advice[0].trim_prefix("Hint: ").split_text(", and then ") {
    reply = @respond(line)
    expect reply[0].starts_with("You ")
    out.append(reply)
  }
}

fn hinted_until_last_turn(seed: u64, edit out: List<Text>) -> Session {
  var session = Session.start(seed, edit out)
  for _ in 1..round_count * turns_each {
    if session.round.is_over() { out.append(session.respond("")) }
    session.follow_hint(edit out)
  }

  session
}

fn Session.totals(self) -> List<Int> { Neighbor.all.map(who => @game.score(who)) }

// The game with seed 7, once these lines have been typed.
fn seven(typed: [Str] = []) -> Session {
  var session = started(7)
  for line in typed { _ = session.respond(line) }
  session
}

const until_fourth_turn: List<Str> = ["hang sheet a1", "hang shirt c1", "hang sock a3"]

const until_second_round: List<Str> =
  until_fourth_turn + ["hang sock e2", "", "hang sheet b1", "hang shirt c2"]

// The reply as it's printed, without the prompt. The command has to change nothing.
fn Session.look(self, line: Str) -> List<Text> {
  var session = copy self
  reply = session.respond(line)
  expect session == self and reply.last() == tell_prompt(@round)
  as_printed(reply[..reply.size - 1])
}

fn as_printed(reply: [Text]) -> List<Text> { reply.join("\n").split('\n').map(line => copy line) }

// Any turn of the player's in a game of random moves and threats, with a move that's legal there.
fn random_turn(seed: u64) -> (Session, Move) {
  var rng = random.new(seed), session = started(seed)
  var turns_to_go = rng.below(round_count * turns_each)
  loop {
    if session.round.is_over() { _ = session.respond("") }
    threat = rng.choice(possible_threats(session.round))
    if rng.below(6) == 0 and threat is some(posted) { _ = session.respond(spell_threat(posted)) }
    move = rng.choice(legal_moves(session.round.yard, :you)) else panic("passing is always legal")
    if turns_to_go == 0 { return (session, move) }
    _ = session.respond(spell_move(move))
    turns_to_go -= 1
  }
}

test "a turn on one line does what its two commands would, or nothing" (
  seed: u64,
  threat: Threat,
  any_move: Move,
) {
  set_time_limit(120s)
  (start, legal_move) = random_turn(seed)
  for move in [legal_move, any_move] {
    var whole = copy start, halves = copy start
    reply = whole.respond(spell_turn(Choice { threat, move }))
    first = halves.respond(spell_threat(threat))
    threatened = copy halves
    second = halves.respond(spell_move(move))
    if threatened == start {
      expect reply == first and whole == start
    } else if halves == threatened {
      expect reply == [second[0]] + whole.respond("") and whole == start
    } else {
      expect reply == [first[0]] + second and whole == halves
    }
  }
}

test "a turn with a mistyped or refused half says why, and neither half is done" {
  (line, reason) = each(
    ("threat bea hides unpeg, and then move a1 b1", "Nothing of yours hangs on a1."),
    ("threat you hides unpeg, and then move a1 b1", "You can only threaten bea or cal."),
    ("threat bea hides unpeg, and then hang sheet z9", commands.Mistake.hang.advice),
  )

  expect seven().look("{each("", "try ", "foresee ")}{line}") == [reason]
}

test "once I've posted my threat, a turn with another is refused whole" {
  expect seven(["threat bea hides unpeg"]).look("threat cal hides throw, and then hang sheet a1")
    == ["You've already posted your threat for this round."]
}

const unfinished_advice: List<Text> = [
  "Name a move after the threat, as in: threat bea hides throw, and then pass",
]

test "a turn that stops short after an ignored word gets advice, and doesn't post its threat" {
  line = each(
    "threat bea hides throw then",
    "THREAT BEA HIDES THROW THEN  ",
    "threat if bea hides then throw then",
    "threat bea hides throw at",
    "threat you hides throw then",
    "pass; threat bea hides throw then",
  )

  expect seven().look(line) == unfinished_advice
  expect seven(["pass", "pass", "pass", "pass"]).look(line) == unfinished_advice
}

test "a word such as then is ignored inside a threat, before or after a move, and in try" {
  var session = seven()
  reply = session.respond("threat if bea hides then throw")
  expect reply[0].starts_with("You threaten Bea:") and reply[1].starts_with("> Your turn 1 of 4")
  expect seven(["threat bea hides throw then pass"]) == seven(["threat bea hides throw", "pass"])
  expect seven(["hang sheet a1 then"]).round.yard.is_owned_by(peg("a1"), :you)
  expect seven().look("try threat bea hides throw then")
    == ["Name a move to try, as in: try throw d"]
}

test "trying a whole turn posts my threat first, and it can fire" {
  expect seven(until_second_round).look("try threat cal splashes throw, and then move b1 e1") == [
    "If you did that:",
    "You threaten Cal:",
    "  \"If you splash my washing, I throw the ball at your washing.\"",
    "You move a sheet from b1 to e1.",
    "!! Cal's threat fires! Cal throws the ball to lane e, and the dog chases it.",
    "!! Your threat fires! You throw the ball to lane b, and the dog chases it.",
    "Dry points would be: You 13, Bea 2, Cal 6. Nothing has really happened yet.",
  ]
}

// Checks that foreseeing a turn shows just what playing it prints, and returns what it shows.
fn Session.foresight(self, turn: Str) -> List<Text> {
  shown = @look("foresee {turn}")
  var real = copy self
  var printed = as_printed(real.respond(turn))
  if not real.is_finished { expect printed.remove(printed.size - 1).starts_with("> ") }
  marked = printed.map(line => copy "| {line}".trim_end())
  expect shown.join("\n")
    == "If you did that:\n{marked.join("\n")}\nNothing has really happened yet."
  expect shown.all(line => line.size <= 80)
  shown
}

test "any turn that I foresee is just what then happens" (seed: u64, pick: Size) {
  set_time_limit(120s)
  (session, move) = random_turn(seed)
  threat = possible_threats(session.round).get(pick % 20)
  _ = session.foresight(spell_turn(Choice { threat, move }))
}

test "foreseeing a turn shows my threat, the neighbors' real moves and the picture" {
  shown = seven().foresight("threat bea hides unpeg, and then hang sheet a1")
  expect shown[..9] == [
    "If you did that:",
    "| You threaten Bea:",
    "|   \"If you hide behind my washing, I unpeg your shelter.\"",
    "| You hang a sheet on a1.",
    "| Bea hangs a sheet on a2.",
    "| !! Your threat fires! You unpeg a sheet from a1.",
    "|    Ouch: that costs you 9 dry points.",
    "| Cal hangs a sheet on a1.",
    "|",
  ]

  expect seven(["threat bea hides unpeg"]).foresight("hang sheet a1") == shown[..1] + shown[3..]
}

test "foreseeing my last turn of a round shows the neighbors' threats, and stops at the shake" {
  shown = seven(until_fourth_turn).foresight("threat bea splashes unpeg, and then hang sock e2")
  events = [
    "| !! Cal's threat fires",
    "| Bea threatens Cal",
    "| !! Bea's threat fires",
    "| !! Your threat fires",
    "| The dog plants",
  ]

  places = events.filter_map(event => shown.find_where(line => line.starts_with(event)))
  expect places.size == events.size and places.is_sorted()
  expect shown[shown.size - 2] == "| Cal scores 7, for a total of 7."
}

test "I can foresee a move with nobody left to threaten" {
  expect seven(until_second_round + ["move b1 e1"])
    .foresight("pass")
    .has("| The dog plants his feet, and SHAKES!")
}

test "foreseeing the winner doesn't end the game" {
  set_time_limit(120s)
  var out = List<Text>()
  expect hinted_until_last_turn(401, edit out)
    .foresight("threat bea throws unpeg, and then throw a")
    .has("| You and Bea share the win.")
}

const weigh_heading: List<Text> = [
  "If you did that, with each threat:",
  "threat              Bea would      Cal would      fires  You  Bea  Cal",
]

test "weighing a move leaves out the threats that change nothing, and puts none first of equals" {
  expect seven().look("weigh hang sheet a1")
    == weigh_heading + [
      "none                hang sheet a2  hang sheet b1  no       9    6    9",
      "bea hides throw     hang sheet a2  hang sheet b1  yes      9    6    9",
      "bea hides unpeg     hang sheet a2  hang sheet a1  yes      0    6    9",
      "Threats that would give the same row as none: 14.",
    ]
}

test "weighing a move ranks none with the rest, by my lead at the shake" {
  expect seven(until_fourth_turn).look("weigh hang sock e2")
    == weigh_heading + [
      "bea splashes unpeg  hang sock d1   throw c        yes      3    7    7",
      "bea throws unpeg    hang sock d1   throw c        yes      3    7    7",
      "none                hang sock d1   throw b        no       3   13    7",
      "bea splashes throw  throw b        hang sock d1   yes      3   10   10",
      "bea throws throw    throw b        hang sock d1   yes      3   10   10",
      "cal hides throw     hang sock d1   hang sock c3   yes      3   13    8",
      "cal hides unpeg     hang sock d1   hang sock c3   yes      3   13    8",
      "cal splashes throw  hang sock d1   hang sock d2   yes      3   13    9",
      "cal throws throw    hang sock d1   hang sock d2   yes      3   13    9",
      "cal splashes unpeg  hang sock d1   hang sock c1   yes      3   13   10",
      "cal throws unpeg    hang sock d1   hang sock c1   yes      3   13   10",
      "Threats that would give the same row as none: 6.",
    ]
}

test "on my last turn of the game, a share of the win is ranked above a better lead" {
  set_time_limit(120s)
  var out = List<Text>()
  session = hinted_until_last_turn(401, edit out)
  expect session.totals() == [25, 20, 16]
  expect session.look("weigh throw a")
    == weigh_heading + [
      "bea throws unpeg    hang sock a1   -              yes     10   15   17",
      "bea throws throw    move d1 b1     -              yes      9   15    2",
      "none                hang sock d3   -              no      10   16   17",
      "bea hides throw     hang sock e3   -              no      10   16   17",
      "bea hides unpeg     hang sock e3   -              no      10   16   17",
      "Threats that would give the same row as none: 4.",
    ]
}

test "weighing is refused as a threat would be, and only then for its move" {
  line = each("weigh pass", "weigh move a1 b1")
  posted_already: List<Text> = ["You've already posted your threat for this round."]
  expect seven(["threat bea hides unpeg"]).look(line) == posted_already
  expect seven(until_second_round + ["threat cal hides throw, move b1 e1"]).look(line)
    == posted_already
  expect seven(until_second_round + ["move b1 e1"]).look(line)
    == ["It's too late: nobody has a turn left in this round."]
  expect seven().look("weigh move a1 b1") == ["Nothing of yours hangs on a1."]
}

test "a look ahead with no move, or weighing with a threat, gets one line of advice" {
  line = each(
    "foresee",
    "foresee threat bea hides unpeg",
    "weigh",
    "weigh threat bea hides unpeg, and then pass",
  )

  expect seven().look(line) is [advice] and advice.starts_with("Name a move to ")
}

// The move that these lines say that a neighbor chose, as it would be typed.
fn move_chosen_by(who: Str, printed: [Text]) -> Text {
  for line in printed {
    if not line.starts_with("{who} ") { continue }
    match line.trim_suffix(".").words().list()[1..] {
      ["hangs", "a", kind, "on", to] => return "hang {kind} {to}"
      ["moves", "a", _, "from", from, "to", to] => return "move {from} {to}"
      ["unpegs", "a", _, "from", from] => return "unpeg {from}"
      ["throws", "the", "ball", "to", "lane", to, ..] => return "throw {to.trim_suffix(",")}"
      ["passes"] => return "pass"
      else => {}
    }
  }

  "-"
}

type ModelRow { threat: Text, cells: Text, result: Int, lead: Int }

// Really types the threat and the move, and reads the row from what's printed.
fn Session.model_row(take self, threat: Str, move: Move) -> ModelRow? {
  if threat != "none" and not @respond("threat {threat}")[0].starts_with("You threaten") {
    return none
  }

  printed = as_printed(@respond(spell_move(move)))
  fires = if printed.any(line => line.starts_with("!! Your threat fires")) { "yes" } else { "no" }
  [you, bea, cal] = Neighbor.all.map(who => @round.yard.dry_points(who)) else panic("three play")
  last = printed[printed.size - 1]
  is_shared = last.starts_with("You and") or last.starts_with("All three")
  ModelRow {
    threat,
    cells: "{move_chosen_by("Bea", printed)} {move_chosen_by("Cal", printed)} {fires} {you} {bea} {cal}",
    result: if last.starts_with("You win") { 2 } else if is_shared { 1 } else { 0 },
    lead: 2 * you - bea - cal,
  }
}

// The table below its heading, with single spaces, worked out from README.md and NOTES.md.
fn Session.model_table(self, move: Move) -> List<Text> {
  quiet = @model_row("none", move) else panic("no threat is always allowed")
  var rows: List<ModelRow> = [quiet], same = 0
  for target in ["bea", "cal"] {
    for condition in ["uncovers", "splashes", "hides", "throws"] {
      for penalty in ["throw", "unpeg"] {
        row = @model_row("{target} {condition} {penalty}", move) else continue
        if row.cells == quiet.cells {
          same += 1
          continue
        }

        place = rows.count(other => (other.result, other.lead) >= (row.result, row.lead))
        rows.insert(place, row)
      }
    }
  }

  var lines = rows.map(row => "{row.threat} {row.cells}")
  if same > 0 {
    lines.push("Threats that would give the same row as none: {same}.")
  }

  lines
}

fn Session.expect_true_table(self, move: Move) {
  shown = @look("weigh {spell_move(move)}")
  expect shown.all(line => line.size <= 80)
  if @round.pledge(:you) is not :unposted or @round.turns_left == 1 {
    expect shown.size == 1
  } else {
    expect shown[2..].map(line => line.words().list().join(" ")) == @model_table(move)
  }
}

// Each case plays the neighbors' turns up to 34 times, so the seeds are few and fixed.
test "the table has just what happens if I really play each turn" {
  set_time_limit(120s)
  (session, move) = random_turn(u64(each(0..24)))
  session.expect_true_table(move)
}

test "in any close ending, the table has just what happens, and the best result first" (
  seed: u64,
  pick: Size,
) {
  (game, round) = close_ending(seed, 2)
  moves = legal_moves(round.yard, :you)
  Session { game, round }.expect_true_table(moves[pick % moves.size])
}

test "every line of a reply fits 80 columns, at any turn" (seed: u64, choice: Choice, junk: Text) {
  set_time_limit(120s)
  (start, move) = random_turn(seed)
  turn = spell_turn(Choice { ..choice, move })
  list = "{turn}; {spell_move(choice.move)}; throw a"
  for line in [turn, "try {turn}", "foresee {turn}", list, "hint", "help", "quit", junk] {
    var session = copy start
    expect as_printed(session.respond(line)).all(printed => printed.size <= 80)
  }
}
