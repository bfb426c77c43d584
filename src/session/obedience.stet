// The terms in which `Session.obey` claims that each command does what it says, and no more.
part of session

spec fn is_command_refused(round: Round, command: Command) -> Bool {
  not round.is_over() and match command {
    :play(choice) | :preview(choice) | :foresee(choice) => is_refused(round, choice)
    :weigh(move) =>
      round.any_post_refusal() is not none or not is_legal(round.yard, round.mover, move)
    :post(threat) => round.post_refusal(threat.target) is not none
    else => false
  }
}

spec fn is_only_a_look(command: Command) -> Bool {
  command is :preview(_) | :foresee(_) | :weigh(_) | :hint | :show_yard | :help
}

// What an accepted command does in a round, and what it adds to the earlier lines. What's foreseen
// or weighed for a turn is what playing it prints and does.
spec fn is_obeyed(
  command: Command,
  before: Session,
  after: Session,
  earlier: [Text],
  lines: [Text],
) -> Bool {
  match command {
    :play(choice) => before.after_turn(choice) returns sequel
      and after == sequel.session
      and lines == earlier + sequel.lines
      and if before.awaits_player() { is_one_whole_turn(choice, before.round, after.round) }
    :play_list(turns) => is_list_played(turns, before, after, earlier, lines)
    :post(threat) => is_only_posted(threat, before.round, after.round)
    :foresee(choice) =>
      before.after_turn(choice) returns sequel and lines == earlier + tell_foreseen(sequel.lines)
    :weigh(move) => before.weigh(move) returns comparison and lines == earlier + comparison.draw()
    else => true
  }
}

// Neither half of the turn is left undone, and it takes one turn of the player's.
spec fn is_one_whole_turn(choice: Choice, before: Round, after: Round) -> Bool {
  Session.play(choice: choice) returned _
    and after.turns_left == max(before.turns_left - 3, 0)
    and if choice.threat is some(threat) { posted(after, :you) == threat }
}

// The list that's played is the one that was typed, and nothing else is done for it.
spec fn is_list_played(
  turns: [Choice],
  before: Session,
  after: Session,
  earlier: [Text],
  lines: [Text],
) -> Bool {
  (if ends_round(before, after) { lines.has(shake_notice) })
    and any Session.play_list(_, given, _) returned played {
      given == turns
        and after == before.after_each(turns[..played])
        and lines.starts_with(
          earlier
            + before.lines_of_each(turns[..played])
            + why_stopped(after.round, turns[played..])
        )
    }
}

// The threat that's armed is the one that was typed, and posting it costs no turn.
spec fn is_only_posted(threat: Threat, before: Round, after: Round) -> Bool {
  after.pledge(after.mover) == :armed(threat)
    and after.mover == before.mover
    and after.turns_left == before.turns_left
}

// The command, typed at the start, calls for this turn of the player's to be played or foreseen
// now.
spec fn asks_for(command: Command, choice: Choice, start: Session, now: Session) -> Bool {
  match command {
    :play(typed) | :foresee(typed) => choice == typed and now == start
    :weigh(move) => choice.move == move
    :play_list(turns) => turns.has(choice)
    else => false
  }
}

// A new threat of the player's comes from the command. `is_only_posted` covers a threat by itself.
spec fn posts_only_what_was_typed(command: Command, before: Round, after: Round) -> Bool {
  threat = posted(after, :you)
  threat is none or threat == posted(before, :you) or match command {
    :post(_) => true
    :play(choice) => threat == choice.threat
    :play_list(turns) => turns.any(choice => threat == choice.threat)
    else => false
  }
}
