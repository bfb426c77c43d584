import ../moves { legal_moves }
import ../referee { close_ending }
import ../sketch { sketch }
import ../spelling { spell_move, spell_turn }

test "trying a move shows the threats that it would fire, and changes nothing" {
  var round = Round(sketch('e', ["a1 you sock", "a2 bea sheet", "b1 you sheet"]), :bea)
  round.post(Threat { target: :you, condition: :uncovers, penalty: :throw })
  for _ in 0..2 { _ = round.play(:pass) }
  var session = Session { game: Game(0), round }
  expect session.respond("try unpeg a1")[..4] == [
    "If you did that:",
    "You unpeg a sock from a1.",
    "!! Bea's threat fires! Bea throws the ball to lane b, and the dog chases it.\n"
      + "   Ouch: that costs Bea 6 dry points.",
    "Dry points would be: You 0, Bea 0, Cal 0. Nothing has really happened yet.",
  ]

  expect session.respond("try unpeg a2")[0] == "Nothing of yours hangs on a2."
  expect session == Session { game: Game(0), round }
}

test "a preview gives each neighbor's own dry points" {
  yard = sketch('a', ["a1 you sock", "c1 bea shirt", "e3 cal sock"])
  var session = Session { game: Game(0), round: Round(yard, :you) }
  expect session.respond("try hang sheet d1")[2]
    == "Dry points would be: You 9, Bea 6, Cal 1. Nothing has really happened yet."
}

test "trying a whole turn posts my threat first, and it can fire" {
  expect seven(until_second_round).look("try threat cal splashes throw, and then move b1 e1") == [
    "If you did that:",
    "You threaten Cal:",
    "  \"If you splash my washing, I throw the ball at your washing.\"",
    "You move a sheet from b1 to e1.",
    "!! Cal's threat fires! Cal throws the ball to lane e, and the dog chases it.",
    "!! Your threat fires! You throw the ball to lane b, and the dog chases it.",
    "Dry points would be: You 13, Bea 2, Cal 6. Nothing has really happened yet.",
  ]
}

// Checks that foreseeing a turn shows just what playing it prints, and returns what it shows.
fn Session.foresight(self, turn: Str) -> List<Text> {
  shown = @look("foresee {turn}")
  var real = copy self
  var printed = as_printed(real.respond(turn))
  if not real.is_finished { expect printed.remove(printed.size - 1).starts_with("> ") }
  marked = printed.map(line => copy "| {line}".trim_end())
  expect shown.join("\n")
    == "If you did that:\n{marked.join("\n")}\nNothing has really happened yet."
  expect shown.all(line => line.size <= 80)
  shown
}

test "any turn that I foresee is just what then happens" (seed: u64, pick: Size) {
  set_time_limit(120s)
  (session, move) = random_turn(seed)
  threat = possible_threats(session.round).get(pick % 20)
  _ = session.foresight(spell_turn(Choice { threat, move }))
}

test "foreseeing a turn shows my threat, the neighbors' real moves and the picture" {
  shown = seven().foresight("threat bea hides unpeg, and then hang sheet a1")
  expect shown[..9] == [
    "If you did that:",
    "| You threaten Bea:",
    "|   \"If you hide behind my washing, I unpeg your shelter.\"",
    "| You hang a sheet on a1.",
    "| Bea hangs a sheet on a2.",
    "| !! Your threat fires! You unpeg a sheet from a1.",
    "|    Ouch: that costs you 9 dry points.",
    "| Cal hangs a sheet on a1.",
    "|",
  ]

  expect seven(["threat bea hides unpeg"]).foresight("hang sheet a1") == shown[..1] + shown[3..]
}

test "foreseeing my last turn of a round shows the neighbors' threats, and stops at the shake" {
  shown = seven(until_fourth_turn).foresight("threat bea splashes unpeg, and then hang sock e2")
  events = [
    "| !! Cal's threat fires",
    "| Bea threatens Cal",
    "| !! Bea's threat fires",
    "| !! Your threat fires",
    "| The dog plants",
  ]

  places = events.filter_map(event => shown.find_where(line => line.starts_with(event)))
  expect places.size == events.size and places.is_sorted()
  expect shown[shown.size - 2] == "| Cal scores 7, for a total of 7."
}

test "I can foresee a move with nobody left to threaten" {
  expect seven(until_second_round + ["move b1 e1"])
    .foresight("pass")
    .has("| The dog plants his feet, and SHAKES!")
}

test "foreseeing the winner doesn't end the game" {
  set_time_limit(120s)
  var out = List<Text>()
  expect hinted_until_last_turn(401, edit out)
    .foresight("threat bea throws unpeg, and then throw a")
    .has("| You and Bea share the win.")
}

const weigh_heading: List<Text> = [
  "If you did that, with each threat:",
  "threat              Bea would      Cal would      fires  You  Bea  Cal",
]

test "weighing a move leaves out the threats that change nothing, and puts none first of equals" {
  expect seven().look("weigh hang sheet a1")
    == weigh_heading + [
      "none                hang sheet a2  hang sheet b1  no       9    6    9",
      "bea hides throw     hang sheet a2  hang sheet b1  yes      9    6    9",
      "bea hides unpeg     hang sheet a2  hang sheet a1  yes      0    6    9",
      "Threats that would give the same row as none: 14.",
    ]
}

test "weighing a move ranks none with the rest, by my lead at the shake" {
  expect seven(until_fourth_turn).look("weigh hang sock e2")
    == weigh_heading + [
      "bea splashes unpeg  hang sock d1   throw c        yes      3    7    7",
      "bea throws unpeg    hang sock d1   throw c        yes      3    7    7",
      "none                hang sock d1   throw b        no       3   13    7",
      "bea splashes throw  throw b        hang sock d1   yes      3   10   10",
      "bea throws throw    throw b        hang sock d1   yes      3   10   10",
      "cal hides throw     hang sock d1   hang sock c3   yes      3   13    8",
      "cal hides unpeg     hang sock d1   hang sock c3   yes      3   13    8",
      "cal splashes throw  hang sock d1   hang sock d2   yes      3   13    9",
      "cal throws throw    hang sock d1   hang sock d2   yes      3   13    9",
      "cal splashes unpeg  hang sock d1   hang sock c1   yes      3   13   10",
      "cal throws unpeg    hang sock d1   hang sock c1   yes      3   13   10",
      "Threats that would give the same row as none: 6.",
    ]
}

test "on my last turn of the game, a share of the win is ranked above a better lead" {
  set_time_limit(120s)
  var out = List<Text>()
  session = hinted_until_last_turn(401, edit out)
  expect session.totals() == [25, 20, 16]
  expect session.look("weigh throw a")
    == weigh_heading + [
      "bea throws unpeg    hang sock a1   -              yes     10   15   17",
      "bea throws throw    move d1 b1     -              yes      9   15    2",
      "none                hang sock d3   -              no      10   16   17",
      "bea hides throw     hang sock e3   -              no      10   16   17",
      "bea hides unpeg     hang sock e3   -              no      10   16   17",
      "Threats that would give the same row as none: 4.",
    ]
}

test "weighing is refused as a threat would be, and only then for its move" {
  line = each("weigh pass", "weigh move a1 b1")
  posted_already: List<Text> = ["You've already posted your threat for this round."]
  expect seven(["threat bea hides unpeg"]).look(line) == posted_already
  expect seven(until_second_round + ["threat cal hides throw, move b1 e1"]).look(line)
    == posted_already
  expect seven(until_second_round + ["move b1 e1"]).look(line)
    == ["It's too late: nobody has a turn left in this round."]
  expect seven().look("weigh move a1 b1") == ["Nothing of yours hangs on a1."]
}

test "a look ahead with no move, or weighing with a threat, gets one line of advice" {
  line = each(
    "foresee",
    "foresee threat bea hides unpeg",
    "weigh",
    "weigh threat bea hides unpeg, and then pass",
  )

  expect seven().look(line) is [advice] and advice.starts_with("Name a move to ")
}

// The move that these lines say that a neighbor chose, as it would be typed.
fn move_chosen_by(who: Str, printed: [Text]) -> Text {
  for line in printed {
    if not line.starts_with("{who} ") { continue }
    match line.trim_suffix(".").words().list()[1..] {
      ["hangs", "a", kind, "on", to] => return "hang {kind} {to}"
      ["moves", "a", _, "from", from, "to", to] => return "move {from} {to}"
      ["unpegs", "a", _, "from", from] => return "unpeg {from}"
      ["throws", "the", "ball", "to", "lane", to, ..] => return "throw {to.trim_suffix(",")}"
      ["passes"] => return "pass"
      else => {}
    }
  }

  "-"
}

type ModelRow { threat: Text, cells: Text, result: Int, lead: Int }

// Really types the threat and the move, and reads the row from what's printed.
fn Session.model_row(take self, threat: Str, move: Move) -> ModelRow? {
  if threat != "none" and not @respond("threat {threat}")[0].starts_with("You threaten") {
    return none
  }

  printed = as_printed(@respond(spell_move(move)))
  fires = if printed.any(line => line.starts_with("!! Your threat fires")) { "yes" } else { "no" }
  [you, bea, cal] = Neighbor.all.map(who => @round.yard.dry_points(who)) else panic("three play")
  last = printed[printed.size - 1]
  is_shared = last.starts_with("You and") or last.starts_with("All three")
  ModelRow {
    threat,
    cells: "{move_chosen_by("Bea", printed)} {move_chosen_by("Cal", printed)} {fires} {you} {bea} {cal}",
    result: if last.starts_with("You win") { 2 } else if is_shared { 1 } else { 0 },
    lead: 2 * you - bea - cal,
  }
}

// The table below its heading, with single spaces, worked out from README.md and NOTES.md.
fn Session.model_table(self, move: Move) -> List<Text> {
  quiet = @model_row("none", move) else panic("no threat is always allowed")
  var rows: List<ModelRow> = [quiet], same = 0
  for target in ["bea", "cal"] {
    for condition in ["uncovers", "splashes", "hides", "throws"] {
      for penalty in ["throw", "unpeg"] {
        row = @model_row("{target} {condition} {penalty}", move) else continue
        if row.cells == quiet.cells {
          same += 1
          continue
        }

        place = rows.count(other => (other.result, other.lead) >= (row.result, row.lead))
        rows.insert(place, row)
      }
    }
  }

  var lines = rows.map(row => "{row.threat} {row.cells}")
  if same > 0 {
    lines.push("Threats that would give the same row as none: {same}.")
  }

  lines
}

fn Session.expect_true_table(self, move: Move) {
  shown = @look("weigh {spell_move(move)}")
  expect shown.all(line => line.size <= 80)
  if @round.pledge(:you) is not :unposted or @round.turns_left == 1 {
    expect shown.size == 1
  } else {
    expect shown[2..].map(line => line.words().list().join(" ")) == @model_table(move)
  }
}

// Each case plays the neighbors' turns up to 34 times, so the seeds are few and fixed.
test "the table has just what happens if I really play each turn" {
  set_time_limit(120s)
  (session, move) = random_turn(u64(each(0..24)))
  session.expect_true_table(move)
}

test "in any close ending, the table has just what happens, and the best result first" (
  seed: u64,
  pick: Size,
) {
  (game, round) = close_ending(seed, 2)
  moves = legal_moves(round.yard, :you)
  Session { game, round }.expect_true_table(moves[pick % moves.size])
}
