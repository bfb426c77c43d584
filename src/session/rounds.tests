import ../round { turns_each }
import ../sketch { sketch }

test "after the shake, the game waits for the player" {
  var session = started(3)
  for _ in 0..turns_each { _ = session.respond("pass") }
  line = each(
    "throw a",
    "threat bea throws throw",
    "try pass",
    "hint",
    "threat bea throws throw, and then pass",
    "try threat bea throws throw, and then pass",
    "foresee pass",
    "weigh pass",
    "pass; pass",
  )

  expect session.respond(line) == ["This round is over.", "> Press Enter for the next round."]
  expect session.respond("").has("=== Round 2 of 3 ===")
}

test "between rounds, the yard and the help can be seen again, and neither starts the next round" {
  var session = seven(until_fourth_turn)
  reply = session.respond("hang sock e2")
  shake = reply.find("The dog plants his feet, and SHAKES!") else panic("the round is over")
  before = copy session
  prompt = "> Press Enter for the next round."
  view = session.respond("yard")
  expect view == reply[shake + 1..]
  expect view
    == [""] + draw_yard(session.round.yard, :shaking) + [
      "",
      "You score 3, for a total of 3.",
      "Bea scores 13, for a total of 13.",
      "Cal scores 7, for a total of 7.",
      prompt,
    ]

  expect session.respond("help").join("\n") == help + prompt
  expect session == before
}

test "a chain that the round's last move sets off is told before the shake, and counts" {
  var session = seven(["hang sock c3", "threat bea throws throw, and then throw a", "pass"])
  reply = as_printed(session.respond("pass"))
  shake = reply.find("The dog plants his feet, and SHAKES!") else panic("the round is over")
  expect reply[..shake].last_items(5) == [
    "Cal throws the ball to lane c, and the dog chases it.",
    "!! Bea's threat fires! Bea throws the ball to lane a, and the dog chases it.",
    "!! Your threat fires! You throw the ball to lane d, and the dog chases it.",
    "   Ouch: that costs you 1 dry point.",
    "",
  ]

  expect session.totals() == [0, 7, 12]
}

test "the last shake gives each score and total, and the best total wins, not the best round" {
  var game = Game(0)
  game.shake(Round(sketch('a', ["d1 bea sheet", "e1 you sock"]), :you, turns: 0))
  game.shake(Round(sketch('a', ["a1 cal sheet", "a2 bea sock"]), :you, turns: 0))
  yard = sketch('a', ["a1 you sheet", "c2 you shirt", "d1 cal sheet", "e3 bea sock"])
  var session = Session { game, round: Round(yard, :you, turns: 1) }
  expect session.respond("pass").last_items(5) == [
    "You score 4, for a total of 7.",
    "Bea scores 1, for a total of 12.",
    "Cal scores 9, for a total of 9.",
    "",
    "Bea wins, with the driest washing in the yard!",
  ]

  expect session.is_finished
}
