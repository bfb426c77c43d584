// Threats and a Wet Dog: reads the player's commands a line at a time, and prints what happens.
import cli
import io
import unicode
import ./session { Session }

// A game of binding threats among neighbors hanging laundry.
// Type help in the game for the rules.
data Options {
  seed: u64?,  // replay the game that has this seed
}

Options is cli.Cli

// A seed that the program picks is short, so that it's easy to type again.
const fresh_seeds = 1_000_000

const screen_width = 80

type LostOutput { cause: io.Error }

// Fails as soon as a write does, so that the player never moves without seeing the threats.
fn print(lines: [Text]) {
  claim if succeeds { io.printed() == lines.flat_map(line => "{line}\n".bytes) }

  for line in lines {
    io.write_stdout("{line}\n") catch cause { fail LostOutput { cause } }
  }
}

fn play(seed: u64) {
  // Every reply is printed, and the next line is only read once that has succeeded.
  claim after Session.respond returned reply { print(reply) called }
  claim before io.Reader.read_line(_, _) {
    print.calls.size == Session.respond.calls.size + 1
      and print never failed
      and if Session.respond called {
        last Session.respond returned reply and last print(reply) returned _
      }
  }

  var opening = List<Text>(), input = io.stdin()
  var session = Session.start(seed, edit opening)
  print(opening)
  while not session.is_finished {
    line = input.read_line() else {
      print(["The input ended, so the game is left unfinished."])
      return
    }

    print(session.respond(line.utf8_lossy()))
  }
}

// Prints a message on standard error, and returns the exit code. The libraries word these, and one
// can quote an argument of any length, so it's wrapped: at a space, or else within a word.
fn complain(code: u8, message: Str) -> u8 {
  text = "wetdog: {message}"
  var rest = text[..]
  while unicode.display_width(rest) > screen_width {
    // No character takes more columns than it has bytes.
    (row, _) = rest.first_bytes(screen_width).cut_last(' ')
    io.print_error(row)
    rest = rest[row.size..].trim_start()
  }

  io.print_error(rest)
  code
}

fn main() -> u8 {
  options = cli.read<Options>("wetdog") catch e { return complain(2, "{e} (see --help)") }
  play(options.seed else u64(Random.below(fresh_seeds))) catch e {
    return match e {
      io.Error(unread) => complain(2, "{unread}")

      // These are the codes that any Stet program has for a closed pipe and for lost output.
      LostOutput(lost) if lost.cause.reason is :closed => 141
      LostOutput(lost) => complain(101, "{lost.cause}")
    }
  }

  0
}
