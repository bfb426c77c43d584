// These tests run the real main on a simulated machine.
import shlex
import unicode
import server/scenarios { CommandResult, becomes_true, run_command, start_command }

fn with_game(scene: fn()) { scenarios.run(main, autostart: false, scene) }

test "each prompt is printed before the next line is read" with scenarios {
  with_game(() => {
    game = start_command("--seed 1", has_terminal: true)
    expect becomes_true(1s, () => game.terminal_output().contains("> Your turn 1 of 4"))
    game.type_text("hang sheet a3\n")
    expect becomes_true(1s, () => game.terminal_output().contains("> Your turn 2 of 4"))
    game.type_text("quit\n")
    expect game.wait_for_exit(1s) == 0
  })
}

// The proofs about what's announced stop at the session, so this covers the rest of the way.
test "every line of a whole game is printed, in order, and then it exits" with scenarios {
  var typed = "", lines = List<Text>()
  var session = Session.start(7, edit lines)
  for _ in 0..3 {
    for line in "threat bea throws throw,hang sheet e3,throw e,pass,pass,pass,next".split(',') {
      typed.add("{line}\n")
      if not session.is_finished { lines.append(session.respond(line)) }
    }
  }

  expect session.is_finished and lines.any(line => line.contains("threatens"))
  with_game(() => {
    result = run_command("--seed 7", input: typed)
    expect result.exit_code == 0 and result.stdout == lines.join("\n") + "\n"
  })
}

test "a list that outlasts the game is counted last of all, and it exits with 0" with scenarios {
  round = "pass; pass; pass; pass\nnext\n"
  with_game(() => {
    result = run_command("--seed 7", input: "{round}{round}pass\npass\npass; pass; throw a\n")
    expect result.exit_code == 0
    expect result.stdout.ends_with(
      "Bea wins, with the driest washing in the yard!\nTurns not played: 1.\n"
    )
  })
}

test "quitting between rounds says goodbye with no prompt, and reads no further" with scenarios {
  round = "hang sheet a1\nhang shirt c1\nhang sock a3\nhang sock e2\nyard\nhelp\n"
  with_game(() => {
    result = run_command("--seed 7", input: "{round}quit\n{each("", "next\n")}")
    expect result.exit_code == 0 and not result.stdout.contains("Round 2")
    expect result.stdout.ends_with(
      "> Press Enter for the next round.\nYou go indoors and leave the washing to the dog.\n"
    )
  })
}

test "a line may end in CR LF, and the last needs no ending" with scenarios {
  with_game(() => {
    result = run_command("--seed 7", input: "hang sheet a1\r\n\r\nhang shirt c1")
    expect result == run_command("--seed 7", input: "hang sheet a1\n\nhang shirt c1\n")
    expect result.stdout.lines().last_items(2) == [
      "> Your turn 3 of 4: threat, hang, move, unpeg, throw, pass, try, hint or help",
      "The input ended, so the game is left unfinished.",
    ]
  })
}

test "bytes that aren't text are refused, and the end of input ends the game" with scenarios {
  with_game(() => {
    result = run_command("", input: [0xff, 0x1b, '\n'])
    expect result.exit_code == 0 and result.stdout.contains("That isn't a command.")
    expect result.stdout.ends_with("The input ended, so the game is left unfinished.\n")
  })
}

test "a game with no seed gets a fresh one, which replays it" with scenarios {
  with_game(() => {
    first = run_command("", input: "pass\n").stdout
    expect run_command("", input: "pass\n").stdout != first
    seed = first.lines()[0].trim_prefix("THREATS AND A WET DOG (seed ").trim_suffix(")")
    expect run_command("--seed {seed}", input: "pass\n").stdout == first
  })
}

test "a seed can be any number that fits in 64 bits" with scenarios {
  with_game(() => {
    expect run_command("--seed 18446744073709551615").stdout
      .starts_with("THREATS AND A WET DOG (seed 18446744073709551615)\n")
    expect run_command("--seed 18446744073709551616")
      == CommandResult { exit_code: 2, stderr: "wetdog: --seed is out of range (see --help)\n" }
  })
}

test "a bad option is reported before the game starts" with scenarios {
  with_game(() => {
    result = run_command(each("--seed -1", "--seed dog", "--dogs 2"))
    expect result.exit_code == 2 and result.stdout == ""
  })
}

fn expect_fits(printed: Str) {
  for line in printed.lines() { expect unicode.display_width(line) <= 80 }
}

test "the usage fits 80 columns, and says what the game is and where the rules are" with scenarios {
  with_game(() => {
    result = run_command(each("--help", "-h"))
    expect result.exit_code == 0 and result.stdout.contains("--seed")
    expect result.stdout.contains("binding threats") and result.stdout.contains("Type help")
    expect_fits(result.stdout)
  })
}

test "a complaint about an option stays on one line if it fits" with scenarios {
  name = "--{"x".repeat(42)}"
  with_game(() => {
    expect run_command(name).stderr == "wetdog: unknown option {name} (see --help)\n"
  })
}

test "a long complaint about an option fits 80 columns, and loses nothing" with scenarios {
  name = "--{"x".repeat(100)}"
  (arguments, complaint) = each(
    ("-seed", "--seed needs two dashes (or write each letter as a separate option)"),
    (
      "--seed -x",
      "--seed needs a value after it, and a value that starts with a dash has to be joined to it",
    ),
    (name[..], "unknown option \"{name}\""),
  )

  with_game(() => {
    result = run_command(arguments)
    expect result.exit_code == 2 and result.stdout == ""
    expect_fits(result.stderr)
    expect without_spaces(result.stderr) == without_spaces("wetdog: {complaint} (see --help)")
  })
}

fn without_spaces(text: Str) -> Text { text.words().list().join("") }

// An argument is a start and then a text repeated, so that some are many lines long.
table Start | text: Str {
  bare      | ""
  dash      | "-"
  dashes    | "--"
  help      | "--help"
  h         | "-h"
  seed      | "--seed"
  joined    | "--seed="
  one_dash  | "-seed"
  link      | "--https://example.com/"
}

// No system can pass a NUL in an argument.
data Argument { start: Start, rest: Text, repeats: u8 } where not rest.has('\0')

test "every line fits 80 columns, whatever the arguments" (arguments: List<Argument>)
    with scenarios {
  words = arguments.map(word => "{word.start.text}{word.rest.repeat(word.repeats)}")
  with_game(() => {
    result = run_command(shlex.join(words.map(word => word[..])), input: "help\n")
    expect_fits(result.stdout)
    expect_fits(result.stderr)
  })
}
