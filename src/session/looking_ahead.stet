// The player's three ways to look ahead: `try` (a preview), `foresee` and `weigh`.
part of session

fn Session.preview(self, choice: Choice) -> List<Text> { tell_preview(try_turn(@round, choice)) }

fn Session.foresee(self, choice: Choice) -> List<Text> { tell_foreseen(@after_turn(choice).lines) }

fn Session.weigh(self, move: Move) -> Comparison {
  claim fails
    == (@round.any_post_refusal() is not none or not is_legal(@round.yard, @round.mover, move))

  // Each row is a turn that the player may take, and has what would follow from it.
  claim if succeeds {
    every row in result.rows {
      choice = Choice { threat: row.threat, move }
      not is_refused(@round, choice) and row.effect == @effect(choice)
    }
  }

  // There's a row for no threat, and for each threat that would make a difference.
  claim if succeeds { result.rows.any(row => row.threat is none) }
  claim if succeeds {
    every threat: Threat {
      if @round.post_refusal(threat.target) is none {
        result.rows.any(row => row.threat == threat)
          or @effect(Choice { threat, move }) == @effect(Choice { threat: none, move })
      }
    }
  }

  // No other threat has one.
  claim if succeeds {
    every row in result.rows {
      row.threat is none or row.effect != @effect(Choice { threat: none, move })
    }
  }

  claim if succeeds { is_best_first(result.rows) }

  if @round.any_post_refusal() is some(reason) { fail reason }
  quiet = @effect(Choice { threat: none, move })
  threats = possible_threats(@round)
  threatened = threats.map(threat => Row { threat, effect: @effect(Choice { threat, move }) })
  prove every at in 0..threats.size {
    threatened[at].threat == threats[at] and threatened.has(threatened[at])
  }

  prove every row in threatened { not is_refused(@round, Choice { threat: row.threat, move }) }
  comparison = compare(quiet, threatened)
  prove every at in 0..threats.size {
    comparison.rows.any(row => row.threat == threats[at]) or threatened[at].effect == quiet
  }

  comparison
}

fn Session.effect(self, choice: Choice) -> Effect {
  claim if succeeds {
    real = @after_turn(choice)
    result.replies == real.replies
      and result.fires == (real.session.round.pledge(:you) is :fired(_))
      and every who: Neighbor {
        result.dry_points[Int(who)] == real.session.round.yard.dry_points(who)
      }
  }

  // The result is given just when the game would end, and goes by the totals that it would end
  // with.
  claim if succeeds and not @is_finished and @game.rounds_played < 3 {
    end = @after_turn(choice).session
    rival = max(end.game.score(:bea), end.game.score(:cal))
    if end.is_finished {
      result.outcome?.rank == 1 + (end.game.score(:you) - rival).sign()
    } else {
      result.outcome is none
    }
  }

  sequel = @after_turn(choice)
  effect_of(@game, sequel.session.round, sequel.replies)
}
