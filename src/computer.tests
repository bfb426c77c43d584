import ./referee { close_ending }
import ./sketch { all_hung }
import ./threats { Condition, Penalty }

test "a neighbor posts a threat that stops you soaking their sheets" {
  round = Round(all_hung('a', ["a1 you sheet", "d1 bea sheet", "e1 bea sheet"]), :bea, turns: 3)
  plan = plan_turn(Game(0), round)
  posting = plan.posting else panic("no threat was posted")
  expect posting.threat.target == :you
  expect posting.motive is :sways(:throw(_), reply) and reply is not :throw(_)
}

test "a neighbor with nothing at stake posts no threat" {
  round = Round(all_hung('a', []), :bea, turns: 3)
  expect plan_turn(Game(0), round) == Plan { posting: none, move: :pass }
}

test "at its last chance, a neighbor posts a threat just if one would gain, and picks the best" {
  set_time_limit(120s)
  var round = Game(u64(each(0..6))).next_round() else panic("a game has a round")
  while round.turns_left >= 2 {
    if round.turns_left <= 4 {
      var leads: List<Int> = [forecast(round).lead(round.mover)]
      for target in Neighbor.all {
        for condition in Condition.all {
          for penalty in Penalty.all {
            var trial = copy round
            trial.post(Threat { target, condition, penalty }) catch _ { continue }
            leads.push(forecast(trial).lead(round.mover))
          }
        }
      }

      plan = plan_turn(Game(0), round)
      var planned = copy round
      if plan.posting is some(posting) { planned.post(posting.threat) }
      expect (plan.posting is not none) == (leads.max() != leads[0])
      expect forecast_after(planned, plan.move).lead(round.mover) == leads.max()
    }

    // Nobody really posts, so everyone still has a threat at their last chance.
    _ = round.play(forecast(round).moves[0])
  }
}

test "computer neighbors play legally, and a target that they expect to sway would be" {
  set_time_limit(120s)
  var round = Game(u64(each(0..8))).next_round() else panic("a game has a round")
  var postings = 0
  while not round.is_over() {
    plan = plan_turn(Game(0), round)
    unthreatened = forecast_after(round, plan.move)
    if plan.posting is some(posting) {
      round.post(posting.threat)
      postings += 1
      reply = round.turns_until(posting.threat.target)
      if posting.motive is :sways(from, to) {
        expect from != to and from == unthreatened.moves[reply]
        expect to == forecast_after(round, plan.move).moves[reply]
      }

      expect forecast_after(round, plan.move).lead(round.mover) > unthreatened.lead(round.mover)
    }

    _ = round.play(plan.move)
  }

  expect postings >= 1
}

test "the totals only count on the last three turns of the last round" (seed: u64) {
  set_time_limit(120s)
  (game, early) = close_ending(seed, 4 + Int(seed % 3))
  expect plan_turn(game, early) == plan_for_lead(early)

  (_, late) = close_ending(seed, 1 + Int(seed % 3))
  var second_round = Game(seed)
  second_round.shake(Round(late.yard, :you, turns: 0))
  expect plan_turn(second_round, late) == plan_for_lead(late)
}
