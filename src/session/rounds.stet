// Opens a round, shows the yard, and ends the round with the shake.
part of session

const shake_notice: Str = "The dog plants his feet, and SHAKES!"

fn Session.open_round(edit self, edit out: List<Text>) {
  claim tells_news(old @round, @round, old out, out)
  claim @awaits_player()
  claim if old @round.turns_left > 2 {
    not @round.is_over() and @game == old @game and @is_finished == old @is_finished
  }

  out.push("")
  out.push("=== Round {@game.rounds_played + 1} of {round_count} ===")
  out.push("Everyone's wash: {basket(@round.yard, :you)}. {does(@round.mover, "start")}.")
  _ = @let_neighbors_play(edit out)
}

fn Session.show_yard(self, edit out: List<Text>) {
  out.push("")
  out.append(draw_yard(@round.yard, if @round.is_over() { :shaking } else { :dripping }))
  out.push("")
  out.append(if @round.is_over() { tell_scores(@game, @round) } else { draw_stakes(@game, @round) })
}

fn Session.shake(edit self, edit out: List<Text>) {
  // The winner is named from the totals, once this round has been added to them.
  claim is_counted(@round, old @game, @game)
  claim if @game.next_round() is none {
    @is_finished and out.last() == tell_verdict(@game.leaders())
  } else {
    @is_finished == old @is_finished
  }

  @game.shake(@round)
  out.push("")
  out.push(shake_notice)
  @show_yard(edit out)
  if @game.next_round() is none {
    out.push("")
    out.push(tell_verdict(@game.leaders()))
    @is_finished = true
  }
}

spec fn ends_round(before: Session, after: Session) -> Bool {
  not before.round.is_over() and after.round.is_over()
}

spec fn ends_game(before: Session, after: Session) -> Bool {
  ends_round(before, after) and after.game.rounds_played >= 3
}

// The totals only change when a round ends.
spec fn is_tallied(before: Session, after: Session) -> Bool {
  if ends_round(before, after) {
    is_counted(after.round, before.game, after.game)
  } else {
    after.game == before.game
  }
}

spec fn is_counted(round: Round, before: Game, after: Game) -> Bool {
  after.rounds_played == before.rounds_played + 1 and every owner: Neighbor {
    after.score(owner) == before.score(owner) + round.yard.dry_points(owner)
  }
}
