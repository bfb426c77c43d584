// Threats and a Wet Dog: reads the player's commands a line at a time, and prints what happens.
import cli
import io
import ./session { Session }

// A game of binding threats among neighbors hanging laundry. Type help in the game for the rules.
data Options {
  seed: u64?,  // replay the game that has this seed
}

Options is cli.Cli

// A seed that the program picks is short, so that it's easy to type again.
const fresh_seeds = 1_000_000

type LostOutput { cause: io.Error }

// Fails as soon as a write does, so that the player never moves without seeing the threats.
fn print(lines: [Text]) {
  claim if succeeds { io.printed() == lines.flat_map(line => "{line}\n".bytes) }

  for line in lines {
    io.write_stdout("{line}\n") catch cause { fail LostOutput { cause } }
  }
}

fn play(seed: u64) {
  // Every reply is printed, and the next line is only read once that has succeeded.
  claim after Session.respond returned reply { print(reply) called }
  claim before io.Reader.read_line(_, _) {
    print.calls.size == Session.respond.calls.size + 1
      and print never failed
      and if Session.respond called {
        last Session.respond returned reply and last print(reply) returned _
      }
  }

  var opening = List<Text>(), input = io.stdin()
  var session = Session.start(seed, edit opening)
  print(opening)
  while not session.is_finished {
    line = input.read_line() else {
      print(["The input ended, so the game is left unfinished."])
      return
    }

    print(session.respond(line.utf8_lossy()))
  }
}

fn main() -> u8 {
  options = cli.read<Options>("wetdog") catch e { return cli.report(e) }
  play(options.seed else u64(Random.below(fresh_seeds))) catch e {
    return match e {
      io.Error(unread) => io.report(2, "wetdog: {unread}")

      // These are the codes that any Stet program has for a closed pipe and for lost output.
      LostOutput(lost) if lost.cause.reason is :closed => 141
      LostOutput(lost) => io.report(101, "wetdog: {lost.cause}")
    }
  }

  0
}
