// A game in progress. It takes the player's lines and returns lines to print, using no ports.
import ./commands
import ./computer { Motive, plan_turn }
import ./game { Game, round_count }
import ./moves { Move, Refusal, is_legal }
import ./narration {
  does, tell_foreseen, tell_hint, tell_posting, tell_preview, tell_prompt, tell_refusal,
  tell_scores, tell_turn, tell_verdict,
}
import ./picture { basket, draw_stakes, draw_yard }
import ./round { Choice, Round, keeps_threats }
import ./threats { Threat }
import ./trials { after_playing, after_posting, possible_threats, try_turn }
import ./weighing { Comparison, Effect, Replies, Row, compare, effect_of, is_best_first }
import ./yard { Neighbor, neighbor_count }

part session/lists, session/looking_ahead

const help: Str = embed "help.txt"

const shake_notice: Str = "The dog plants his feet, and SHAKES!"

pub type Session { game: Game, round: Round, pub readonly is_finished: Bool = false }
  // A round is only replaced once it's over, so starting again can't take a threat back.
  claim every method { (old @round).is_over() or keeps_threats(old @round, @round) }

// All that follows from a turn of the player's, up to the next prompt or the end of the game.
type Sequel { session: Session, lines: List<Text>, replies: Replies }

pub fn Session.start(seed: u64, edit out: List<Text>) -> Session {
  claim every maker: Neighbor { is_told(result.round, maker, out) }
  claim before Session.play(session, _, _, lines) {
    every maker: Neighbor { is_told(session.round, maker, lines) }
  }

  claim result.awaits_player()
  claim result.game == Game(seed) and not result.round.is_over() and not result.is_finished

  out.push("THREATS AND A WET DOG (seed {seed})")
  out.push("Hang your washing to dry, and scare Bea and Cal out of getting it soaked.")
  out.push("The dog shakes when the round ends. Type help for the rules.")
  game = Game(seed)
  var session = Session { game, round: game.next_round() else panic("a new game has a round") }
  session.open_round(edit out)
  out.push(tell_prompt(session.round))
  session
}

pub fn Session.respond(edit self, line: Str) -> List<Text> {
  require not @is_finished

  // Each threat is announced, just as it was posted, before the player is asked for another line.
  claim every maker: Neighbor {
    is_told(@round, maker, result) or is_old_news(old @round, @round, maker)
  }

  // That comes before anyone makes another move, even a computer neighbor.
  claim before Session.play(session, _, _, lines) {
    every maker: Neighbor {
      is_told(session.round, maker, lines)
        or is_told_in_earlier_turn(session.round, maker)
        or is_old_news(old @round, session.round, maker)
    }
  }

  // No move of the player's sets off a neighbor's threat that came after the line was typed.
  claim before Session.play(session, choice, _, _) {
    not is_ambushed(session.round, choice, old @round)
  }

  // Each round is counted once, as it ends. Only the third round or quitting ends the game.
  claim is_tallied(old self, self)
  claim if not commands.parse returned :quit { @is_finished == ends_game(old self, self) }

  // The player is never asked to move for a neighbor.
  claim if (old self).awaits_player() { @awaits_player() }

  // A command that's understood is obeyed, once, and there's no other way to make a real move.
  claim commands.parse failed or Session.obey.calls.size == 1
  claim before Session.obey(_, command, _) {
    any commands.parse(typed) returned parsed { typed == line and parsed == command }
  }

  claim never uses Session.play except [Session.obey]
  claim never uses Round.play except [Session.play, Session.preview, sets_off_unseen, plan_turn]

  // All that the command has to say is in the reply.
  claim every Session.obey(_, _, lines) returned _ { result.starts_with(lines) }

  // A line that's mistyped or refused costs nothing.
  claim if commands.parse failed or Session.obey failed { self == old self }

  var out = List<Text>()
  @obey(commands.parse(line), edit out) catch problem {
    out.push(match problem {
      commands.Mistake(mistake) => mistake.advice
      Refusal(refusal) => tell_refusal(refusal)
    })
  }

  if not @is_finished { out.push(tell_prompt(@round)) }
  out
}

fn Session.obey(edit self, command: commands.Command, edit out: List<Text>) {
  claim every maker: Neighbor {
    is_told(@round, maker, out) or is_old_news(old @round, @round, maker)
  }

  claim before Session.play(session, _, _, lines) {
    every maker: Neighbor {
      is_told(session.round, maker, lines)
        or is_told_in_earlier_turn(session.round, maker)
        or is_old_news(old @round, session.round, maker)
    }
  }

  claim before Session.play(session, choice, _, _) {
    not is_ambushed(session.round, choice, old @round)
  }

  claim if (old self).awaits_player() { @awaits_player() }
  claim is_tallied(old self, self)
  claim @is_finished == (old @is_finished or command is :quit or ends_game(old self, self))

  // A move or a threat is refused just when the rules refuse it, and then nothing changes.
  claim fails
    == (not (old @round).is_over() and match command {
      :play(choice) | :preview(choice) | :foresee(choice) => is_refused(old @round, choice)
      :weigh(move) => (old @round).any_post_refusal() is not none
        or not is_legal(old @round.yard, old @round.mover, move)
      :post(threat) => (old @round).post_refusal(threat.target) is not none
      else => false
    })

  claim if fails { self == old self }

  // Looking is free.
  claim if command is :preview(_) | :foresee(_) | :weigh(_) | :hint | :show_yard | :help {
    self == old self
  }

  // The only move that's made or foreseen for the player is the one that was typed, under any
  // threat that was typed with it. Making it takes one turn.
  claim before Session.play(session, choice, _, _) {
    session.round.mover != :you
      or command is :play(typed) | :foresee(typed) and choice == typed and session == old self
      or command == :weigh(choice.move)
      or command is :play_list(turns) and turns.has(choice)
  }

  claim if succeeds
      and (old self).awaits_player()
      and not (old @round).is_over()
      and command is :play(choice) {
    Session.play(choice: choice) returned _
      and @round.turns_left == max(old @round.turns_left - 3, 0)
  }

  // The threat that's armed is the one that was typed, and posting it costs no turn.
  claim if succeeds and not (old @round).is_over() and command is :post(threat) {
    @round.pledge(@round.mover) == :armed(threat)
      and @round.mover == old @round.mover
      and @round.turns_left == old @round.turns_left
  }

  // So is one that was typed with a move, which leaves no half of a turn undone.
  claim if succeeds
      and (old self).awaits_player()
      and not (old @round).is_over()
      and command is :play(choice)
      and choice.threat is some(threat) {
    posted(@round, :you) == threat
  }

  // What's foreseen or weighed for a turn is what playing it prints and does.
  claim if succeeds and not (old @round).is_over() {
    match command {
      :play(choice) => self == (old self).after_turn(choice).session
        and out == old out + (old self).after_turn(choice).lines
      :foresee(choice) => out == old out + tell_foreseen((old self).after_turn(choice).lines)
      :weigh(move) => out == old out + (old self).weigh(move).draw()
      else => true
    }
  }

  // The list that's played is the one that was typed, and nothing else is done for it.
  claim if not (old @round).is_over() and command is :play_list(turns) {
    any Session.play_list(_, given, _) returned played {
      given == turns
        and self == (old self).after_each(turns[..played])
        and out.starts_with(
          old out + (old self).lines_of_each(turns[..played]) + why_stopped(@round, turns[played..])
        )
    }
  }

  claim if command is :play_list(_) and ends_round(old self, self) { out.has(shake_notice) }

  // Nothing else posts a threat in the player's name.
  claim if command is not :post(_) and posted(@round, :you) is not none {
    posted(@round, :you) == posted(old @round, :you)
      or command is :play(choice) and posted(@round, :you) == choice.threat
      or command is :play_list(turns) and turns.any(choice => posted(@round, :you) == choice.threat)
  }

  match command {
    :play(_) | :play_list(_) | :post(_) | :preview(_) | :foresee(_) | :weigh(_) | :hint
      if @round.is_over() => out.push("This round is over.")
    :play(choice) => @take_turn(choice, edit out)
    :play_list(turns) => {
      played = @play_list(turns, edit out)
      if played < turns.size { out.push("Turns not played: {turns.size - played}.") }
    }
    :post(threat) => @post(threat, edit out)
    :preview(choice) => out.append(@preview(choice))
    :foresee(choice) => out.append(@foresee(choice))
    :weigh(move) => out.append(@weigh(move).draw())
    :hint => out.append(tell_hint(plan_turn(@game, @round)))
    :proceed => if @round.is_over() {
      @round = @game.next_round() else panic("the last shake finishes the session")
      @open_round(edit out)
    }
    :show_yard => @show_yard(edit out)
    :help => for line in help.lines() { out.push(line) }
    :quit => {
      out.push("You go indoors and leave the washing to the dog.")
      @is_finished = true
    }
  }
}

fn Session.take_turn(edit self, choice: Choice, edit out: List<Text>) {
  claim posted(@round, :you) == posted(old @round, :you) or posted(@round, :you) == choice.threat
  claim tells_news(old @round, @round, old out, out)

  sequel = @after_turn(choice)
  self = sequel.session
  out.extend(sequel.lines)
}

// Plays the player's turn and the neighbors' replies on a copy. A real turn and a look ahead both
// come from here, so they can't differ.
fn Session.after_turn(self, choice: Choice) -> Sequel {
  claim fails == is_refused(@round, choice)
  claim if succeeds {
    any Session.let_neighbors_play returned made { result.replies == made }
  }

  claim if succeeds {
    every maker: Neighbor {
      is_told(result.session.round, maker, result.lines)
        or is_old_news(@round, result.session.round, maker)
    }
  }

  claim before Session.play(trial, played, _, _) {
    trial.round.mover != :you or played == choice and trial == self
  }

  claim before Session.play(trial, _, _, told) {
    every maker: Neighbor {
      is_told(trial.round, maker, told) or is_old_news(@round, trial.round, maker)
    }
  }

  var session = copy self, lines = List<Text>()
  session.play(choice, none, edit lines)
  replies = session.let_neighbors_play(edit lines)
  Sequel { session, lines, replies }
}

fn Session.open_round(edit self, edit out: List<Text>) {
  claim tells_news(old @round, @round, old out, out)
  claim @awaits_player()
  claim if old @round.turns_left > 2 {
    not @round.is_over() and @game == old @game and @is_finished == old @is_finished
  }

  out.push("")
  out.push("=== Round {@game.rounds_played + 1} of {round_count} ===")
  out.push("Everyone's wash: {basket(@round.yard, :you)}. {does(@round.mover, "start")}.")
  _ = @let_neighbors_play(edit out)
}

// Posts a threat that the player typed on a line of its own.
fn Session.post(edit self, threat: Threat, edit out: List<Text>) {
  claim if succeeds {
    @round.pledge(@round.mover) == :armed(threat)
      and out == old out + [tell_posting(@round.mover, threat)]
  }

  @round.post(threat)
  out.push(tell_posting(@round.mover, threat))
}

// Plays one neighbor's turn. Every real move goes through here.
fn Session.play(edit self, choice: Choice, motive: Motive?, edit out: List<Text>) {
  claim Round.play.calls.size <= 1 and if succeeds { Round.play.calls.size == 1 }
  claim before Round.play(round, move) {
    (if choice.threat is some(threat) { (old @round).post_refusal(threat.target) is none })
      and round == armed(old @round, choice)
      and move == choice.move
  }

  // A real move does just what the computer's trial of it did.
  claim if succeeds {
    @round == after_playing(armed(old @round, choice), choice.move)
  }

  // The turn's own threat is announced first, ahead of its move.
  claim if succeeds and choice.threat is some(threat) {
    out.starts_with(old out + [tell_posting(old @round.mover, threat)])
  }

  trial = try_turn(@round, choice)
  out.append(tell_turn(trial, motive))
  @round = trial.round
}

// Goes on until the player's turn, or the end of the round.
fn Session.let_neighbors_play(edit self, edit out: List<Text>) -> Replies {
  claim tells_news(old @round, @round, old out, out)
  claim before Session.play(session, _, _, lines) {
    tells_news(old @round, session.round, old out, lines)
  }

  claim keeps_threats(old @round, @round)
  claim @awaits_player()
  claim if @round.is_over() { is_counted(@round, old @game, @game) } else { @game == old @game }
  claim @is_finished == (old @is_finished or @round.is_over() and @game.rounds_played >= 3)
  claim if @round.is_over() { out.has(shake_notice) }

  // It never moves or threatens for the player.
  claim posted(@round, :you) == posted(old @round, :you)
  claim before Session.play(session, _, _, _) { session.round.mover != :you }
  claim @round.turns_left == max(old @round.turns_left - (old @round).turns_until(:you), 0)

  // A neighbor posts and plays just what it planned from the real totals and the real round.
  claim before Session.play(session, choice, _, _) {
    any plan_turn(game, round) returned plan {
      game == session.game
        and round == session.round
        and choice.threat == plan.posting?.threat
        and choice.move == plan.move
    }
  }

  // It returns each move that was made, and none for a neighbor who had no turn.
  claim every Session.play(played, choice, _, _) returned _ {
    result[Int(played.round.mover.next.next)] == choice.move
  }

  claim every who: Neighbor {
    (result[Int(who)] is not none) == has_moved(old @round, @round, who)
  }

  var replies: Replies = [none; neighbor_count]
  while not @round.is_over() and @round.mover != :you {
    invariant tells_news(old @round, @round, old out, out)
    invariant keeps_threats(old @round, @round)
    invariant posted(@round, :you) == posted(old @round, :you)
    invariant @round.turns_left - @round.turns_until(:you)
      == old @round.turns_left - (old @round).turns_until(:you)
    invariant every who: Neighbor {
      (replies[Int(who)] is not none) == has_moved(old @round, @round, who)
    }

    plan = plan_turn(@game, @round)
    replies[Int(@round.mover)] = plan.move
    @play(plan.choice(), plan.posting?.motive, edit out) catch _ {
      panic("a neighbor only plans a legal turn")
    }
  }

  if @round.is_over() { @shake(edit out) } else { @show_yard(edit out) }
  replies
}

fn Session.show_yard(self, edit out: List<Text>) {
  out.push("")
  out.append(draw_yard(@round.yard, if @round.is_over() { :shaking } else { :dripping }))
  out.push("")
  out.append(if @round.is_over() { tell_scores(@game, @round) } else { draw_stakes(@game, @round) })
}

fn Session.shake(edit self, edit out: List<Text>) {
  // The winner is named from the totals, once this round has been added to them.
  claim is_counted(@round, old @game, @game)
  claim if @game.next_round() is none {
    @is_finished and out.last() == tell_verdict(@game.leaders())
  } else {
    @is_finished == old @is_finished
  }

  @game.shake(@round)
  out.push("")
  out.push(shake_notice)
  @show_yard(edit out)
  if @game.next_round() is none {
    out.push("")
    out.push(tell_verdict(@game.leaders()))
    @is_finished = true
  }
}

spec fn Session.awaits_player(self) -> Bool { @round.is_over() or @round.mover == :you }

// The round as it is when this choice's move is made.
spec fn armed(round: Round, choice: Choice) -> Round {
  if choice.threat is some(threat) { after_posting(round, threat) } else { round }
}

spec fn is_refused(round: Round, choice: Choice) -> Bool {
  choice.threat is some(threat) and round.post_refusal(threat.target) is not none
    or not is_legal(round.yard, round.mover, choice.move)
}

spec fn has_moved(before: Round, after: Round, who: Neighbor) -> Bool {
  before.turns_until(who) < before.turns_left - after.turns_left
}

spec fn ends_round(before: Session, after: Session) -> Bool {
  not before.round.is_over() and after.round.is_over()
}

spec fn ends_game(before: Session, after: Session) -> Bool {
  ends_round(before, after) and after.game.rounds_played >= 3
}

// The totals only change when a round ends.
spec fn is_tallied(before: Session, after: Session) -> Bool {
  if ends_round(before, after) {
    is_counted(after.round, before.game, after.game)
  } else {
    after.game == before.game
  }
}

spec fn is_counted(round: Round, before: Game, after: Game) -> Bool {
  after.rounds_played == before.rounds_played + 1 and every owner: Neighbor {
    after.score(owner) == before.score(owner) + round.yard.dry_points(owner)
  }
}

spec fn posted(round: Round, maker: Neighbor) -> Threat? {
  if round.pledge(maker) is :armed(threat) | :fired(threat) { threat } else { none }
}

// Any threat that this neighbor has posted in the round is announced in these lines.
spec fn is_told(round: Round, maker: Neighbor, lines: [Text]) -> Bool {
  if posted(round, maker) is some(threat) { lines.has(tell_posting(maker, threat)) }
}

// An earlier turn of the same list has already put the announcement in the reply.
spec fn is_told_in_earlier_turn(round: Round, maker: Neighbor) -> Bool {
  any Session.take_turn(_, _, reply) returned _ { is_told(round, maker, reply) }
}

// The threat was there already. One that's posted again in a new round is news again.
spec fn is_old_news(before: Round, after: Round, maker: Neighbor) -> Bool {
  posted(after, maker) == posted(before, maker) and after.turns_left <= before.turns_left
}

// Play went on within one round, no line was dropped, and each new threat was announced.
spec fn tells_news(before: Round, after: Round, earlier: [Text], lines: [Text]) -> Bool {
  after.turns_left <= before.turns_left
    and (every line in earlier { lines.has(line) })
    and every maker: Neighbor {
      is_told(after, maker, lines) or is_old_news(before, after, maker)
    }
}
