import random
import ../spectator { announced_deed, follow }
import ../spelling { spell_move, spell_threat }
import ../threats { Condition, Penalty }

// All that's printed in a game whose player makes random moves and threats.
fn random_game(seed: u64) -> List<Text> {
  var rng = random.new(seed), out = List<Text>()
  var session = Session.start(seed, edit out)
  while not session.is_finished {
    if session.round.is_over() {
      out.append(session.respond(""))
      continue
    }

    threat = Threat {
      target: Neighbor.all[rng.below(3)],
      condition: Condition.all[rng.below(4)],
      penalty: Penalty.all[rng.below(2)],
    }

    if rng.below(2) == 0 { out.append(session.respond(spell_threat(threat))) }
    move = random_move(edit rng, session.round.yard)
    before = copy session.round
    reply = session.respond(spell_move(move))
    expect announced_deed(before, reply[0])?.move == move
    out.append(reply)
  }

  out
}

test "a spectator can follow a whole game from what's printed" {
  set_time_limit(120s)
  seed = u64(each(100..112))
  follow(seed, random_game(seed))
}

test "in whole games, a threat is printed once, before the move that fires it, and fires once" {
  set_time_limit(120s)
  var firings = 0
  for seed in 0..12 {
    // A threat is public once a chosen move has been printed after it.
    var posted = Set<Text>(), public = Set<Text>(), fired = Set<Text>(), moves = 0
    for line in random_game(u64(seed)).join("\n").lines() {
      expect line.size <= 80
      match line.words().list() {
        ["===", ..] => {
          posted.clear()
          public.clear()
          fired.clear()
        }
        [who, "threaten" | "threatens", _] => expect posted.add(who)
        [who, verb, ..] if ["You", "Bea", "Cal"].has(who) and is_move(verb) => {
          public = copy posted
          moves += 1
        }
        ["!!", whose, ..] => {
          who = if whose == "Your" { "You" } else { whose.trim_suffix("'s") }
          expect public.has(who) and fired.add(who)
          firings += 1
        }
        else => {}
      }
    }

    expect moves == 36
  }

  expect firings >= 12
}
