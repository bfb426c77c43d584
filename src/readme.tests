// Checks that the examples in README.md run as they're shown.
import ./session { Session }

const readme: Str = embed "../README.md"

fn opening() -> Session {
  var ignored = List<Text>()
  Session.start(7, edit ignored)
}

// The page gives this line to type, and has a block with just these lines.
fn is_shown(typed: Str, printed: [Text]) -> Bool {
  readme.contains("`{typed}`") and readme.contains("```\n{printed.join("\n")}\n```")
}

test "the example game prints what's shown" {
  var session = opening()
  first = "threat bea hides unpeg, and then hang sheet a1"
  reply = session.respond(first)
  expect is_shown(first, reply[..reply.find("") else panic("the picture follows an empty line")])
  expect is_shown("hang sock d1", session.respond("hang sock d1"))
}

test "the example of weigh prints what's shown" {
  var session = opening()
  reply = session.respond("weigh hang sheet a1")
  expect is_shown("weigh hang sheet a1", reply[..reply.size - 1])
}
