import ../sketch { peg }
import ../spelling { spell_move, spell_threat, spell_turn }

test "a turn on one line does what its two commands would, or nothing" (
  seed: u64,
  threat: Threat,
  any_move: Move,
) {
  set_time_limit(120s)
  (start, legal_move) = random_turn(seed)
  for move in [legal_move, any_move] {
    var whole = copy start, halves = copy start
    reply = whole.respond(spell_turn(Choice { threat, move }))
    first = halves.respond(spell_threat(threat))
    threatened = copy halves
    second = halves.respond(spell_move(move))
    if threatened == start {
      expect reply == first and whole == start
    } else if halves == threatened {
      expect reply == [second[0]] + whole.respond("") and whole == start
    } else {
      expect reply == [first[0]] + second and whole == halves
    }
  }
}

test "a turn with a mistyped or refused half says why, and neither half is done" {
  (line, reason) = each(
    ("threat bea hides unpeg, and then move a1 b1", "Nothing of yours hangs on a1."),
    ("threat you hides unpeg, and then move a1 b1", "You can only threaten bea or cal."),
    ("threat bea hides unpeg, and then hang sheet z9", commands.Mistake.hang.advice),
  )

  expect seven().look("{each("", "try ", "foresee ")}{line}") == [reason]
}

test "once I've posted my threat, a turn with another is refused whole" {
  expect seven(["threat bea hides unpeg"]).look("threat cal hides throw, and then hang sheet a1")
    == ["You've already posted your threat for this round."]
}

const unfinished_advice: List<Text> = [
  "Name a move after the threat, as in: threat bea hides throw, and then pass",
]

test "a turn that stops short after an ignored word gets advice, and doesn't post its threat" {
  line = each(
    "threat bea hides throw then",
    "THREAT BEA HIDES THROW THEN  ",
    "threat if bea hides then throw then",
    "threat bea hides throw at",
    "threat you hides throw then",
    "pass; threat bea hides throw then",
  )

  expect seven().look(line) == unfinished_advice
  expect seven(["pass", "pass", "pass", "pass"]).look(line) == unfinished_advice
}

test "a word such as then is ignored inside a threat, before or after a move, and in try" {
  var session = seven()
  reply = session.respond("threat if bea hides then throw")
  expect reply[0].starts_with("You threaten Bea:") and reply[1].starts_with("> Your turn 1 of 4")
  expect seven(["threat bea hides throw then pass"]) == seven(["threat bea hides throw", "pass"])
  expect seven(["hang sheet a1 then"]).round.yard.is_owned_by(peg("a1"), :you)
  expect seven().look("try threat bea hides throw then")
    == ["Name a move to try, as in: try throw d"]
}
