test "every move and threat can be typed" (move: Move, threat: Threat) {
  expect parse(spell_move(move)) == :play(move)
  expect parse("try {spell_move(move)}") == :preview(move)
  expect parse(spell_threat(threat)) == :post(threat)
}

test "each word that isn't a move stands for its own command" {
  (line, command) = each(
    ("hint", Command.hint),
    ("yard", Command.show_yard),
    ("help", Command.help),
    ("?", Command.help),
    ("next", Command.proceed),
    ("", Command.proceed),
    ("quit", Command.quit),
  )

  expect parse(line) == command
}

test "case, spacing and small words don't matter" {
  expect parse("  Hang SHEET\ton e3 ") == :play(:hang(:sheet, Peg { lane: 4, line: 2 }))
  expect parse(each("throw to a", "throw at a")) == :play(:throw(0))
  expect parse("threat if Bea uncovers then throw")
    == :post(Threat { target: :bea, condition: :uncovers, penalty: :throw })
  expect parse(" ") == :proceed
}

test "a mistake is explained for the command that was meant" {
  expect parse(
    each("hang sheet f1", "hang sheet a4", "hang sheet a0", "hang hat a1", "hang")
  ) fails Mistake.hang
  expect parse(each("move a1", "move a1 a11", "move é a1")) fails Mistake.move
  expect parse(each("unpeg", "unpeg 1a")) fails Mistake.unpeg
  expect parse(each("throw f", "throw a1", "throw `")) fails Mistake.throw
  expect parse(each("threat", "threat dog throws throw", "threat bea throws")) fails Mistake.threat
  expect parse(each("try", "try threat bea throws throw")) fails Mistake.preview
  expect parse(each("bark", "pass a1", "to")) fails Mistake.unknown
}

test "no line crashes the parser" (line: Text) {
  _ = parse(line) catch _ {}
}
