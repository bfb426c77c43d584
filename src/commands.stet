// Reads a line that the player typed.
import ./moves { Move }
import ./round { Choice }
import ./threats { Condition, Penalty, Threat }
import ./yard { Kind, Lane, Line, Neighbor, Peg }

pub type Command =
  | play(Choice)
  | play_list(List<Choice>)
  | post(Threat)
  | preview(Choice)
  | foresee(Choice)
  | weigh(Move)
  | hint
  | show_yard
  | help
  | proceed
  | quit

pub table Mistake | advice: Str {
  unknown         | "That isn't a command. Type help to see them."
  hang            | "Name a sheet, shirt or sock, and a peg from a1 to e3, as in: hang sheet b2"
  move            | "Name two pegs from a1 to e3, as in: move b2 d1"
  unpeg           | "Name a peg from a1 to e3, as in: unpeg b2"
  throw           | "Name a lane from a to e, as in: throw d"
  preview         | "Name a move to try, as in: try throw d"
  foresee         | "Name a move to foresee, as in: foresee threat bea hides throw, and then pass"
  weigh           | "Name a move to weigh, with no threat, as in: weigh hang sheet b2"
  threat          | "Write: threat bea|cal uncovers|splashes|hides|throws throw|unpeg"
  turn            | "Name a move after the threat, as in: threat bea hides throw, and then pass"
  list            | "Only turns go between semicolons, as in: hang sheet a1; throw d"
}

// These only make a command read better, as in "threat if bea throws then throw".
const filler: List<Text> = ["at", "if", "on", "then", "to"]

pub fn parse(line: Str) -> Command {
  // A line with a semicolon is taken as a list of all its parts, or not at all.
  claim if line.has(';') and succeeds { result is :play_list(turns) and turns == parse_list(line) }

  if line.has(';') { :play_list(parse_list(line)) } else { parse_command(line) }
}

// Each part is read as if it were on a line of its own, and has to be a turn.
fn parse_list(line: Str) -> List<Choice> {
  claim if succeeds {
    parts = line.split(';').list()
    result.size == parts.size
      and every at, part in parts { parse_command(part) == :play(result[at]) }
  }

  claim if succeeds { parse_command never failed }

  var turns = List<Choice>()
  for part in line.split(';') {
    :play(choice) = parse_command(part) else fail Mistake.list
    turns.push(choice)
  }

  turns
}

fn parse_command(line: Str) -> Command {
  // A threat is only posted without a move if nothing at all was typed after its penalty.
  claim if succeeds and result is :post(threat) {
    text = line.lower_ascii()
    typed = text.words().list()
    typed.find(threat.penalty.name) == typed.size - 1
  }

  lowered = line.lower_ascii()
  words = words_of(lowered)
  match words {
    [] if line.is_blank() => :proceed
    ["next"] => :proceed
    ["try", ..] => :preview(parse_turn(words[1..], if_no_move: :preview))
    ["foresee", ..] => :foresee(parse_turn(words[1..], if_no_move: :foresee))
    ["weigh", ..] => :weigh(parse_move(words[1..], if_no_move: :weigh))
    ["hint"] => :hint
    ["yard"] => :show_yard
    ["help"] | ["?"] => :help
    ["quit"] => :quit
    ["threat", ..] => {
      (threat, rest) = parse_threat(words[1..])

      // Even filler after the penalty shows that a move was meant to follow.
      if rest.is_empty() and last_word(lowered) == threat.penalty.name { return :post(threat) }

      :play(Choice { threat, move: parse_joined_move(rest, if_no_move: :turn) })
    }
    else => :play(parse_turn(words, if_no_move: :unknown))
  }
}

fn words_of(text: Str) -> List<Str> {
  claim result == text.words().list().filter(word => not filler.has(word))

  text.words().filter(word => not filler.has(word))
}

fn last_word(text: Str) -> Str? {
  claim result == text.words().list().last()

  text.words().last()
}

// A move, or a threat and a move.
fn parse_turn(words: [Str], if_no_move: Mistake) -> Choice {
  if words is not ["threat", ..] {
    return Choice { threat: none, move: parse_move(words, if_no_move) }
  }

  (threat, rest) = parse_threat(words[1..])
  Choice { threat, move: parse_joined_move(rest, if_no_move) }
}

// Reads what follows the word "threat". Returns the threat, and the words after its penalty.
fn parse_threat(words: [Str]) -> (Threat, List<Str>) {
  claim if succeeds and result is (threat, []) {
    words == [threat.target.name, threat.condition.name, threat.penalty.name]
  }

  var rest = detach_comma(words)
  [target, condition, penalty, ..] = rest else fail Mistake.threat
  threat = Threat {
    target: Neighbor.from_name(target) else fail Mistake.threat,
    condition: Condition.from_name(condition) else fail Mistake.threat,
    penalty: Penalty.from_name(penalty) else fail Mistake.threat,
  }

  rest.remove_range(0, 3)  // the target, the condition and the penalty
  (threat, rest)
}

// Makes the first comma a word of its own, since it may touch the word on either side of it.
fn detach_comma(words: [Str]) -> List<Str> {
  claim result == words or result.has(",")

  at = words.find_where(word => word.has(',')) else return copy words
  (left, right) = words[at].cut(',')
  var detached = copy words[..at]
  for piece in [left, ",", right else ""] {
    if not piece.is_empty() and not filler.has(piece) { detached.push(piece) }
  }

  detached.extend(words[at + 1..])
  detached
}

// The move after a threat. Between those there may be a comma, and then the word "and".
fn parse_joined_move(words: [Str], if_no_move: Mistake) -> Move {
  match words {
    [",", "and", ..] => parse_move(words[2..], if_no_move)
    ["," | "and", ..] => parse_move(words[1..], if_no_move)
    else => parse_move(words, if_no_move)
  }
}

// A move that's begun but mistyped gets that move's own advice. If the words begin no move at all,
// the best advice depends on the command that they're part of, so the caller chooses it.
fn parse_move(words: [Str], if_no_move: Mistake) -> Move {
  match words {
    ["hang", kind, peg] =>
      :hang(Kind.from_name(kind) else fail Mistake.hang, parse_peg(peg) else fail Mistake.hang)
    ["move", from, to] =>
      :shift(parse_peg(from) else fail Mistake.move, parse_peg(to) else fail Mistake.move)
    ["unpeg", peg] => :unpeg(parse_peg(peg) else fail Mistake.unpeg)
    ["throw", lane] if lane.size == 1 => :throw(parse_lane(lane[0]) else fail Mistake.throw)
    ["pass"] => :pass
    ["hang", ..] => fail Mistake.hang
    ["move", ..] => fail Mistake.move
    ["unpeg", ..] => fail Mistake.unpeg
    ["throw", ..] => fail Mistake.throw
    else => fail if_no_move
  }
}

fn parse_peg(word: Str) -> Peg? {
  [letter, digit] = word.bytes else return none
  Peg { lane: try parse_lane(letter), line: try Line.of(Int(digit) - Int('1')) }
}

fn parse_lane(letter: u8) -> Lane? { Lane.of(Int(letter) - Int('a')) }
