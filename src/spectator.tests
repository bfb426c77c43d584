// Follows a game from what's printed. It takes each threat and move from its sentence, plays it on
// a round of its own, and works out all that has to be printed next. So the story can't differ from
// the game. It relies on the proved rules and on the tested sentences, but not on the session.
import ./game { Game }
import ./moves { after_move, legal_moves }
import ./narration { does, subject, tell_deed, tell_firing, tell_posting }
import ./picture { basket, draw_stakes, draw_yard }
import ./round { Round }
import ./threats { Condition, Deed, Penalty, Threat }
import ./yard { Neighbor }

type Spectator {
  game: Game,
  round: Round,
  turns_taken: Int = 0,
  due: List<Text> = [],
  is_owed_reason: Bool = false,  // a computer neighbor has just posted a threat
}

// Checks all that a whole game printed. A threat of the player's may have been refused.
pub fn follow(seed: u64, printed: [Text]) {
  game = Game(seed)
  var spectator = Spectator { game, round: game.next_round() else panic("a game has a round") }
  spectator.open_round()
  expect printed[0] == "THREATS AND A WET DOG (seed {seed})"
  for line in printed[3..] {
    if spectator.due.is_empty() {
      spectator.hear(line)
    } else {
      expect line == spectator.due.remove(0)
    }
  }

  expect spectator.due == [] and spectator.game.rounds_played == 3
}

// Takes a line that depends on somebody's choice.
fn Spectator.hear(edit self, line: Str) {
  mover = @round.mover
  if replace(edit @is_owed_reason, false) {
    expect line.starts_with("  {subject(mover)} reckons")
  } else if announced_threat(mover, line) is some(threat) {
    @round.post(threat)
    if mover is :you { @prompt() } else { @is_owed_reason = true }
  } else if announced_deed(@round, line) is some(deed) {
    @play(deed)
  } else {
    expect mover is :you
    expect ["You've already", "You can only", "It's too late"].any(start => line.starts_with(start))
    @prompt()
  }
}

fn announced_threat(maker: Neighbor, line: Str) -> Threat? {
  for target in Neighbor.all {
    for condition in Condition.all {
      for penalty in Penalty.all {
        threat = Threat { target, condition, penalty }
        if tell_posting(maker, threat) == line { return threat }
      }
    }
  }

  none
}

pub fn announced_deed(round: Round, line: Str) -> Deed? {
  (actor, before) = (round.mover, round.yard)
  for move in legal_moves(before, actor) {
    deed = Deed { actor, move, before, after: after_move(before, actor, move) }
    if tell_deed(deed) == line { return deed }
  }

  none
}

fn Spectator.play(edit self, chosen: Deed) {
  start = copy @round
  deeds = @round.play(chosen.move)
  for forced in deeds[1..] {
    :armed(threat) = start.pledge(forced.actor) else panic("only an armed threat fires")
    @due.push(tell_firing(threat, forced))
  }

  if chosen.actor is :you { @turns_taken += 1 }
  if @round.is_over() { @shake() } else if @round.mover is :you { @show_turn() }
}

fn Spectator.open_round(edit self) {
  number = @game.rounds_played + 1
  starter = ["You start", "Bea starts", "Cal starts"][number - 1]
  @turns_taken = 0
  @due.append(["", "=== Round {number} of 3 ==="])
  @due.push("Everyone's wash: {basket(@round.yard, :cal)}. {starter}.")
  if number == 1 { @show_turn() }
}

fn Spectator.show_turn(edit self) {
  @due.push("")
  @due.append(draw_yard(@round.yard, :dripping))
  @due.push("")
  @due.append(draw_stakes(@game, @round))
  @prompt()
}

// The round's last turn leaves nobody to threaten.
fn Spectator.prompt(edit self) {
  threat = if @round.pledge(:you) is :unposted and @round.turns_left > 1 { "threat, " } else { "" }
  choices = "{threat}hang, move, unpeg, throw, pass, try, hint or help"
  @due.push("> Your turn {@turns_taken + 1} of 4: {choices}")
}

fn Spectator.shake(edit self) {
  expect @turns_taken == 4
  @game.shake(@round)
  @due.append(["", "The dog plants his feet, and SHAKES!", ""])
  @due.append(draw_yard(@round.yard, :shaking))
  @due.push("")
  for who in Neighbor.all {
    earned = @round.yard.dry_points(who)
    @due.push("{does(who, "score")} {earned}, for a total of {@game.score(who)}.")
  }

  if @game.next_round() is some(next) {
    @due.push("> Press Enter for the next round.")
    @round = next
    @open_round()
  } else {
    @due.append(["", expected_verdict(@game)])
  }
}

fn expected_verdict(game: Game) -> Text {
  [first, second, third] = Neighbor.all.sorted_by(who => -game.score(who)) else panic("three play")
  if game.score(first) > game.score(second) {
    "{does(first, "win")}, with the driest washing in the yard!"
  } else if game.score(second) > game.score(third) {
    "{subject(first)} and {subject(second)} share the win."
  } else {
    "All three of you share the win. The dog is delighted."
  }
}
