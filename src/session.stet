// A game in progress. It takes the player's lines and returns lines to print, using no ports.
import ./commands { Command }
import ./computer { Motive, plan_turn }
import ./game { Game, round_count }
import ./moves { Move, Refusal, is_legal }
import ./narration {
  does, tell_foreseen, tell_hint, tell_posting, tell_preview, tell_prompt, tell_refusal,
  tell_scores, tell_turn, tell_verdict,
}
import ./picture { basket, draw_stakes, draw_yard }
import ./round { Choice, Round, keeps_threats }
import ./threats { Threat }
import ./trials { after_playing, after_posting, possible_threats, try_turn }
import ./weighing { Comparison, Effect, Replies, Row, compare, effect_of, is_best_first }
import ./yard { Neighbor, neighbor_count }

// This file only hands each command on. The first line's parts carry it out, and the second's
// define the terms that the claims use.
part session/turns, session/neighbors, session/rounds, session/lists, session/looking_ahead
part session/announcements, session/obedience

const help: Str = embed "help.txt"

pub type Session { game: Game, round: Round, pub readonly is_finished: Bool = false }
  // A round is only replaced once it's over, so starting again can't take a threat back.
  claim every method { (old @round).is_over() or keeps_threats(old @round, @round) }

pub fn Session.start(seed: u64, edit out: List<Text>) -> Session {
  claim every maker: Neighbor { is_told(result.round, maker, out) }
  claim before Session.play(session, _, _, lines) {
    every maker: Neighbor { is_told(session.round, maker, lines) }
  }

  claim result.awaits_player()
  claim result.game == Game(seed) and not result.round.is_over() and not result.is_finished

  out.push("THREATS AND A WET DOG (seed {seed})")
  out.push("Hang your washing to dry, and scare Bea and Cal out of getting it soaked.")
  out.push("The dog shakes when the round ends. Type help for the rules.")
  game = Game(seed)
  var session = Session { game, round: game.next_round() else panic("a new game has a round") }
  session.open_round(edit out)
  out.push(tell_prompt(session.round))
  session
}

pub fn Session.respond(edit self, line: Str) -> List<Text> {
  require not @is_finished

  // Each threat is announced, just as it was posted, before the player is asked for another line.
  claim is_all_told(old @round, @round, result)

  // That comes before anyone makes another move, even a computer neighbor.
  claim before Session.play(session, _, _, lines) {
    every maker: Neighbor {
      is_told(session.round, maker, lines)
        or is_told_in_earlier_turn(session.round, maker)
        or is_old_news(old @round, session.round, maker)
    }
  }

  // No move of the player's sets off a neighbor's threat that came after the line was typed.
  claim before Session.play(session, choice, _, _) {
    not is_ambushed(session.round, choice, old @round)
  }

  // Each round is counted once, as it ends. Only the third round or quitting ends the game.
  claim is_tallied(old self, self)
  claim if not commands.parse returned :quit { @is_finished == ends_game(old self, self) }

  // The player is never asked to move for a neighbor.
  claim if (old self).awaits_player() { @awaits_player() }

  // A command that's understood is obeyed, once, and there's no other way to make a real move.
  claim commands.parse failed or Session.obey.calls.size == 1
  claim before Session.obey(_, command, _) {
    any commands.parse(typed) returned parsed { typed == line and parsed == command }
  }

  claim never uses Session.play except [Session.obey]
  claim never uses Round.play except [Session.play, Session.preview, sets_off_unseen, plan_turn]

  // All that the command has to say is in the reply.
  claim every Session.obey(_, _, lines) returned _ { result.starts_with(lines) }

  // A line that's mistyped or refused costs nothing.
  claim if commands.parse failed or Session.obey failed { self == old self }

  var out = List<Text>()
  @obey(commands.parse(line), edit out) catch problem {
    out.push(match problem {
      commands.Mistake(mistake) => mistake.advice
      Refusal(refusal) => tell_refusal(refusal)
    })
  }

  if not @is_finished { out.push(tell_prompt(@round)) }
  out
}

fn Session.obey(edit self, command: Command, edit out: List<Text>) {
  // These are what `respond` needs to know.
  claim is_all_told(old @round, @round, out) and is_tallied(old self, self)
  claim if (old self).awaits_player() { @awaits_player() }
  claim @is_finished == (old @is_finished or command is :quit or ends_game(old self, self))

  // A command is refused just when the rules refuse it. That changes nothing, and nor does looking.
  claim fails == is_command_refused(old @round, command)
  claim if fails or is_only_a_look(command) { self == old self }

  // Any other does what it says, and nothing else moves or threatens in the player's name.
  claim if succeeds and not (old @round).is_over() {
    is_obeyed(command, old self, self, old out, out)
  }

  claim before Session.play(session, choice, _, _) {
    session.round.mover != :you or asks_for(command, choice, old self, session)
  }

  claim posts_only_what_was_typed(command, old @round, @round)

  match command {
    :play(_) | :play_list(_) | :post(_) | :preview(_) | :foresee(_) | :weigh(_) | :hint
      if @round.is_over() => out.push("This round is over.")
    :play(choice) => @take_turn(choice, edit out)
    :play_list(turns) => {
      played = @play_list(turns, edit out)
      if played < turns.size { out.push("Turns not played: {turns.size - played}.") }
    }
    :post(threat) => @post(threat, edit out)
    :preview(choice) => out.append(@preview(choice))
    :foresee(choice) => out.append(@foresee(choice))
    :weigh(move) => out.append(@weigh(move).draw())
    :hint => out.append(@hint())
    :proceed => if @round.is_over() {
      @round = @game.next_round() else panic("the last shake finishes the session")
      @open_round(edit out)
    }
    :show_yard => @show_yard(edit out)
    :help => for line in help.lines() { out.push(line) }
    :quit => {
      out.push("You go indoors and leave the washing to the dog.")
      @is_finished = true
    }
  }
}
