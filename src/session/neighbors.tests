import codec
import sha256
import ../computer { Posting }
import ../game { in_last_round }
import ../narration { tell_motive }
import ../referee { close_ending, next_rounds, played, result_rank, standing, sure_result }
import ../sketch { all_hung, lane, peg, sketch }
import ../spectator { announced_deed }
import ../spelling { spell_move, spell_threat }
import ../yard { Yard }

// The last round with this many turns left. Everyone has passed so far, and posted these threats.
fn ending(totals: [Int; 3], yard: Yard, turns: Size, posted: [(Neighbor, Threat)] = []) -> Session {
  var round = Round(yard, :cal)
  while round.turns_left > turns {
    for (maker, threat) in posted {
      if maker == round.mover and round.pledge(maker) is :unposted { round.post(threat) }
    }

    _ = round.play(:pass)
  }

  Session { game: in_last_round(totals), round }
}

fn Session.after_neighbors(take self) -> Session {
  var ignored = List<Text>()
  _ = @let_neighbors_play(edit ignored)
  self
}

fn beas_reply(game: Game, round: Round) -> Move { plan_turn(game, round).move }

test "a hint gives the threat that a neighbor would post, and the reason" {
  yard = all_hung('a', ["a1 cal sheet", "d1 you sheet", "e1 you sheet"])
  var session = Session { game: Game(0), round: Round(yard, :you, turns: 3) }
  plan = plan_turn(session.game, session.round)
  posting = plan.posting else panic("Cal would soak the sheets unless he's threatened")
  reply = session.respond("hint")
  expect reply[0] == "Hint: {spell_threat(posting.threat)}, and then {spell_move(plan.move)}"
  expect reply[1].starts_with("  You reckon Cal would throw the ball")
}

test "a hint says if its threat would pay off without stopping anyone" {
  session = started(67, ["hang sheet d1", "hang sheet e1", "hang shirt a1"])
  expect session.look("hint") == [
    "Hint: threat cal splashes unpeg, and then move d1 a3",
    "  You reckon that won't stop Cal, but will pay off anyway.",
  ]
}

test "typing what the hints say plays a whole game" {
  var session = started(5), out = List<Text>(), turns = 0
  while not session.is_finished {
    if session.round.is_over() { _ = session.respond("") }
    session.follow_hint(edit out)
    turns += 1
  }

  expect turns == 12
}

// The digests pin down how everyone plays for the lead in a round, and all that's printed
// meanwhile. Only a change that's meant to alter one of those should need new ones.
test "a game of hinted turns prints just what was recorded, up to Cal's last turn" {
  set_time_limit(120s)
  (seed, digest) = each(
    (225, "dac6249373ec907dfbb1b88e443b32ad58d3f309289743ea6552146e76fad568"),
    (401, "a2c56fdf90e1ecff8333e22bd4db440bd35bba9cbf9847d5c16f61e2ce08fc9e"),
  )

  var out = List<Text>()
  _ = hinted_until_last_turn(u64(seed), edit out)
  prompt = out.find_last_where(line => line.starts_with("> Your turn 3")) else panic("no prompt")
  until_cal = out[prompt..].find_where(line => line.starts_with("Cal ")) else panic("Cal is next")
  expect codec.hex(sha256.sha256(out[..prompt + until_cal].join("\n"))) == digest
}

test "with seed 101, Cal wins outright whatever Bea and I post and play" {
  set_time_limit(120s)
  var out = List<Text>()
  session = hinted_until_last_turn(101, edit out)
  expect session.round.turns_left == 2
  for end in next_rounds(session.round).flat_map(next_rounds) {
    expect result_rank(session.game, end, :cal) == 2
  }
}

fn expect_cal_makes_sure(seed: u64) {
  (game, round) = close_ending(seed, 3)
  sure = sure_result(game, Session { game, round }.after_neighbors().round, :cal)
  expect sure == 2 or next_rounds(round).all(other => sure_result(game, other, :cal) <= sure)
}

test "no choice would make Cal sure of a better result than his last one does" (seed: u64) {
  set_time_limit(120s)
  expect_cal_makes_sure(seed)
}

// Generated endings seldom have either of these.
test "Cal allows for my unposted threat, and doesn't gamble a sure share of the win" {
  set_time_limit(120s)
  expect_cal_makes_sure(u64(each(91, 103)))
}

test "the last hint finds the only choice that wins outright" {
  yard = all_hung('d', ["b1 you shirt", "b2 bea shirt", "c3 you sheet", "d3 cal sheet"])
  var session = ending([24, 24, 18], yard, 2), out = List<Text>()
  session.follow_hint(edit out)
  expect out[0] == "Hint: threat bea splashes unpeg, and then move c3 b3"
  expect out.last() == "You win, with the driest washing in the yard!"
}

test "the last hint finds at least a share of the win in a crowded yard, under two threats" {
  var yard = sketch('a', [
    "a1 you sock", "a2 bea sock", "a3 cal sock", "c1 cal sheet", "c2 you sheet",
    "c3 cal sock", "d1 bea sheet", "d2 you shirt", "e1 cal shirt", "e2 bea shirt",
  ])

  yard.baskets = [[0, 0, 1], [0, 0, 1], [0, 0, 0]]
  var out = List<Text>()
  var session = ending([25, 20, 16], yard, 2, [
    (:bea, Threat { target: :you, condition: :throws, penalty: :throw }),
    (:cal, Threat { target: :bea, condition: :splashes, penalty: :throw }),
  ])

  session.follow_hint(edit out)
  expect session.is_finished and session.game.leaders().has(:you)
}

test "no choice would do better against Bea's reply than my last hint" (seed: u64) {
  set_time_limit(120s)
  (game, round) = close_ending(seed, 2)
  var session = Session { game, round }, out = List<Text>()
  session.follow_hint(edit out)
  others = next_rounds(round).map(next => played(next, beas_reply(game, next)))
  expect standing(game, session.round, :you) == others.map(end => standing(game, end, :you)).max()
}

test "my last hint says just what Bea would do without its threat, and will do now" (seed: u64) {
  set_time_limit(120s)
  (game, round) = close_ending(seed, 2)
  var session = Session { game, round }
  advice = session.respond("hint")
  (first, some(second)) = advice[0].trim_prefix("Hint: ").cut_text(", and then ") else return
  (:post(threat), :play(Choice { threat: none, move })) =
    (commands.parse(first), commands.parse(second)) else panic("a hint is a threat and then a move")

  // Asking again once the threat is posted gives the same move.
  _ = session.respond(first)
  expect session.respond("hint")[0] == "Hint: {second}"

  beas_turn = played(session.round, move)
  told = session.respond(second).first_where(line => line.starts_with("Bea ")) else panic("no move")
  did = announced_deed(beas_turn, told)?.move else panic("Bea's line tells of a move")
  would = beas_reply(game, played(round, move))
  motive = if would == did { computer.Motive.pays_off } else { :sways(would, did) }
  expect advice[1] == tell_motive(:you, Posting { threat, motive })
}

test "Bea's last move takes a win or a share of one, though another would lead the round by more" {
  bea = each(23, 20)
  end = ending([20, bea, 10], all_hung('c', ["a1 you shirt", "e1 cal sheet"]), 1).after_neighbors()
  expect end.round.yard.dog <= lane('b') and end.totals() == [20, bea, 19]
}

test "Bea plays for the round if she can't win, or can't lose" {
  bea = each(19, 40)
  end = ending([20, bea, 10], all_hung('c', ["a1 you shirt", "e1 cal sheet"]), 1).after_neighbors()
  expect end.round.yard.dog >= lane('d') and end.totals() == [26, bea, 10]
}

test "Bea judges her last move once the threats that it sets off have fired" {
  yard = all_hung('c', ["a1 you shirt", "d2 bea sock", "e1 cal sheet"])
  threat = Threat { target: :bea, condition: :throws, penalty: :throw }
  end = ending([20, 25, 10], yard, 1, [(:cal, threat)]).after_neighbors()
  expect ["a2", "e2"].any(name => end.round.yard.is_owned_by(peg(name), :bea))
  expect end.totals() == [26, 27, 19]
}

test "Bea finds a winning last move in a crowded yard, under a threat of mine" {
  var yard = sketch('b', [
    "a2 cal shirt", "a3 bea sock", "b1 bea shirt", "b2 you sock", "b3 cal sheet",
    "d1 you shirt", "d2 you sheet", "e1 bea sheet", "e2 cal sock",
  ])

  yard.baskets = [[0, 0, 1]; 3]
  threat = Threat { target: :bea, condition: :uncovers, penalty: :throw }
  expect ending([19, 20, 19], yard, 1, [(:you, threat)]).after_neighbors().totals() == [27, 30, 28]
}

test "no last move would give Bea a better result, or the same with a bigger lead" (seed: u64) {
  (game, round) = close_ending(seed, 1)
  end = Session { game, round }.after_neighbors()
  expect standing(game, end.round, :bea)
    == next_rounds(round).map(other => standing(game, other, :bea)).max()
}
