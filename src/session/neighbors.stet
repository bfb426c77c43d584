// What the computer does in a session: it takes Bea's and Cal's turns, and gives the player hints.
part of session

// Goes on until the player's turn, or the end of the round.
fn Session.let_neighbors_play(edit self, edit out: List<Text>) -> Replies {
  claim tells_news(old @round, @round, old out, out)
  claim before Session.play(session, _, _, lines) {
    tells_news(old @round, session.round, old out, lines)
  }

  claim keeps_threats(old @round, @round)
  claim @awaits_player()
  claim if @round.is_over() { is_counted(@round, old @game, @game) } else { @game == old @game }
  claim @is_finished == (old @is_finished or @round.is_over() and @game.rounds_played >= 3)
  claim if @round.is_over() { out.has(shake_notice) }

  // It never moves or threatens for the player.
  claim posted(@round, :you) == posted(old @round, :you)
  claim before Session.play(session, _, _, _) { session.round.mover != :you }
  claim @round.turns_left == max(old @round.turns_left - (old @round).turns_until(:you), 0)

  // A neighbor posts and plays just what it planned from the real totals and the real round.
  claim before Session.play(session, choice, _, _) {
    any plan_turn(game, round) returned plan {
      game == session.game
        and round == session.round
        and choice.threat == plan.posting?.threat
        and choice.move == plan.move
    }
  }

  // It returns each move that was made, and none for a neighbor who had no turn.
  claim every Session.play(played, choice, _, _) returned _ {
    result[Int(played.round.mover.next.next)] == choice.move
  }

  claim every who: Neighbor {
    (result[Int(who)] is not none) == has_moved(old @round, @round, who)
  }

  var replies: Replies = [none; neighbor_count]
  while not @round.is_over() and @round.mover != :you {
    invariant tells_news(old @round, @round, old out, out)
    invariant keeps_threats(old @round, @round)
    invariant posted(@round, :you) == posted(old @round, :you)
    invariant @round.turns_left - @round.turns_until(:you)
      == old @round.turns_left - (old @round).turns_until(:you)
    invariant every who: Neighbor {
      (replies[Int(who)] is not none) == has_moved(old @round, @round, who)
    }

    plan = plan_turn(@game, @round)
    replies[Int(@round.mover)] = plan.move
    @play(plan.choice(), plan.posting?.motive, edit out) catch _ {
      panic("a neighbor only plans a legal turn")
    }
  }

  if @round.is_over() { @shake(edit out) } else { @show_yard(edit out) }
  replies
}

fn Session.hint(self) -> List<Text> { tell_hint(plan_turn(@game, @round)) }

spec fn has_moved(before: Round, after: Round, who: Neighbor) -> Bool {
  before.turns_until(who) < before.turns_left - after.turns_left
}
