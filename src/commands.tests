import ./spelling { spell_move, spell_threat, spell_turn }

fn alone(move: Move) -> Choice { Choice { threat: none, move } }

test "every move and threat can be typed" (move: Move, threat: Threat) {
  expect parse(spell_move(move)) == :play(alone(move))
  expect parse("try {spell_move(move)}") == :preview(alone(move))
  expect parse("weigh {spell_move(move)}") == :weigh(move)
  expect parse(spell_threat(threat)) == :post(threat)
}

test "every turn can be typed as the hint writes it" (choice: Choice) {
  expect parse(spell_turn(choice)) == :play(choice)
  expect parse("try {spell_turn(choice)}") == :preview(choice)
  expect parse("foresee {spell_turn(choice)}") == :foresee(choice)
}

test "in a turn, the comma and the words after it are each optional" {
  joiner = each(", and then ", " and then ", ", ", " ", ", then ", " AND ", ",", " , ", ",then ")
  threat = Threat { target: :bea, condition: :throws, penalty: :throw }
  expect parse("threat bea throws throw{joiner}throw c")
    == :play(Choice { threat, move: :throw(2) })
}

test "a mistake in either half of a turn is explained" {
  expect parse(
    each("threat bea hides, and then pass", "threat bea, hides unpeg pass", "try threat bea pass")
  ) fails Mistake.threat
  expect parse("threat bea hides unpeg, and then hang sheet z9") fails Mistake.hang
  ending = each(",", ", and then", " and", " bark", ",, pass", ", threat cal hides throw")
  expect parse("threat bea hides unpeg{ending}") fails Mistake.turn
  expect parse(each("and pass", "pass,", "pass, and then pass")) fails Mistake.unknown
}

test "a comma only parts two words in a turn that has a threat" {
  expect parse("threat bea hides unpeg then,at pass") == parse("threat bea hides unpeg pass")
  expect parse("threat bea hides unpeg hang,sheet a1") fails Mistake.hang
  expect parse(each("hang,sheet a1", "threat,bea hides unpeg", "try,pass")) fails Mistake.unknown
}

// The words that NOTES.md says are ignored.
const small_words: List<Text> = ["at", "if", "on", "then", "to"]

type SmallWord = Int where 0 <= it < 5

// Something that might be typed after a threat.
type Addition = small(SmallWord) | comma | joiner | junk | move(Move)

fn spell_addition(addition: Addition) -> Text {
  match addition {
    :small(at) => " {small_words[at]}"
    :comma => ","
    :joiner => " and"
    :junk => " bark"
    :move(move) => " {spell_move(move)}"
  }
}

test "a line that goes on past its threat is a whole turn, or else is mistyped" (
  threat: Threat,
  first: Addition,
  rest: List<Addition>,
) {
  // Enter may be pressed too soon after any word.
  var line = spell_threat(threat), moves = List<Move>()
  for addition in [first] + rest {
    line.add(spell_addition(addition))
    if addition is :move(move) { moves.push(move) }
    for typed in [line, "{line} \t", line.upper_ascii(), "pass; {line}", "{line}; pass"] {
      if moves.is_empty() { expect parse(typed) fails Mistake.turn }
      command = parse(typed) catch _ { continue }
      turn = Choice { threat, move: moves[0] }
      expect command == :play(turn) or command is :play_list(turns) and turns.has(turn)
    }
  }
}

test "a small word is ignored anywhere but at the end of a threat with no move" (choice: Choice) {
  small = each(small_words)
  turn = spell_turn(choice).replace(" ", " {small} ")
  expect parse("{small} {turn} {small}") == :play(choice)
  threat = choice.threat else return
  expect parse("{small} {spell_threat(threat).replace(" ", " {small} ")} ") == :post(threat)
}

test "each word that isn't a move stands for its own command" {
  (line, command) = each(
    ("hint", Command.hint),
    ("yard", Command.show_yard),
    ("help", Command.help),
    ("?", Command.help),
    ("next", Command.proceed),
    ("", Command.proceed),
    ("quit", Command.quit),
  )

  expect parse(line) == command
}

test "case, spacing and small words don't matter" {
  expect parse("  Hang SHEET\ton e3 ") == :play(alone(:hang(:sheet, Peg { lane: 4, line: 2 })))
  expect parse(each("throw to a", "throw at a")) == :play(alone(:throw(0)))
  expect parse("threat if Bea uncovers then throw")
    == :post(Threat { target: :bea, condition: :uncovers, penalty: :throw })
  expect parse(" ") == :proceed
}

test "a mistake is explained for the command that was meant" {
  expect parse(
    each("hang sheet f1", "hang sheet a4", "hang sheet a0", "hang hat a1", "hang")
  ) fails Mistake.hang
  expect parse(each("move a1", "move a1 a11", "move é a1")) fails Mistake.move
  expect parse(each("unpeg", "unpeg 1a")) fails Mistake.unpeg
  expect parse(each("throw f", "throw a1", "throw `")) fails Mistake.throw
  expect parse(each("threat", "threat dog throws throw", "threat bea throws")) fails Mistake.threat
  expect parse(each("try", "try threat bea throws throw")) fails Mistake.preview
  expect parse(each("foresee", "foresee threat bea hides unpeg")) fails Mistake.foresee
  expect parse(each("weigh", "weigh threat bea hides unpeg, and then pass")) fails Mistake.weigh
  expect parse(each("bark", "pass a1", "to")) fails Mistake.unknown
}

test "any turns can be typed as a list" (first: Choice, rest: List<Choice>, last: Choice) {
  turns = [first] + rest + [last]
  expect parse(turns.map(spell_turn).join(each(";", "; ", " \t;  "))) == :play_list(turns)
}

test "a list gets the advice for its first mistyped part" {
  expect parse("hang sheet a1; throw z; hint") fails Mistake.throw
  expect parse("hang sheet a1; hint; throw z") fails Mistake.list
  expect parse("pass; bark;") fails Mistake.unknown
  expect parse("pass; threat bea hides unpeg, and then") fails Mistake.turn
  expect parse("try throw z; pass") fails Mistake.throw
}

test "only turns go in a list" {
  other = each(
    "",
    " ",
    "next",
    "hint",
    "yard",
    "help",
    "?",
    "quit",
    "threat bea hides unpeg",
    "try pass",
    "foresee pass",
    "weigh pass",
  )
  expect parse(each("{other};pass", "pass;{other};pass", "pass;{other}")) fails Mistake.list
}

test "no line crashes the parser" (line: Text) {
  _ = parse(line) catch _ {}
}

test "all advice is one line of 80 columns at the most" {
  expect Mistake.all.all(mistake => mistake.advice.size <= 80 and not mistake.advice.has('\n'))
}
