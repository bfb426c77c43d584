// Draws the yard and what everyone has at stake, in plain ASCII that fits 80 columns.
import ./game { Game }
import ./narration { possessive, subject, tell_threat }
import ./round { Round }
import ./spelling { lane_name }
import ./yard { Garment, Kind, Lane, Neighbor, Peg, Yard, lane_count, line_count, sunshine }

const cell_width = 14
const margin_width = 6

// Until he shakes, the spray is only a dotted outline of where it would go.
pub table Dog | face: Str      | drops: Str {
  dripping    | "U(o.o)U"      | ".   ."
  shaking     | "~~\\(>.<)/~~" | ":':':':"
}

pub fn draw_yard(yard: Yard, dog: Dog) -> List<Text> {
  var rows: List<Text> = [
    row("", ' ', lane => "{lane_name(lane)}"),
    row("", ' ', lane => if lane == yard.dog { dog.face } else { "" }),
  ]

  for line in 0..line_count {
    rows.push(row("", ' ', lane => if reaches(yard, Peg { lane, line }) { dog.drops } else { "" }))
    rows.push(row("{line + 1} x{sunshine(line)}", '-', lane => label(yard, Peg { lane, line })))
  }

  rows
}

fn reaches(yard: Yard, peg: Peg) -> Bool {
  yard.is_sprayed(peg.lane) and not yard.is_sheltered(peg)
}

fn label(yard: Yard, peg: Peg) -> Text {
  garment = yard.at(peg) else return "+"
  name = "{possessive(garment.owner)} {garment.kind.name}"
  if yard.is_soaked(peg) { "*{name}*" } else { "[{name}]" }
}

fn row(margin: Str, fill: u8, cell: fn(Lane) -> Text) -> Text {
  var text = margin.pad_end(margin_width)
  for lane in 0..lane_count {
    content = cell(lane)
    text.add(content.pad_start((cell_width + content.size) / 2, fill).pad_end(cell_width, fill))
  }

  text.trim_end()
}

// Each neighbor's score and basket, and every threat that can still fire.
pub fn draw_stakes(game: Game, round: Round) -> List<Text> {
  var rows: List<Text> = ["      score  dry now  threat   basket"]
  for who in Neighbor.all {
    score = "{game.score(who)}".pad_start(8)
    dry = "{round.yard.dry_points(who)}".pad_start(9)
    threat = match round.pledge(who) {
      :unposted => "unused"
      :armed(_) => "ARMED"
      :fired(_) => "fired"
    }

    rows.push("{subject(who)}{score}{dry}  {threat.pad_end(9)}{basket(round.yard, who)}")
  }

  for who in Neighbor.all {
    if round.pledge(who) is :armed(threat) { rows.push(tell_threat(who, threat)) }
  }

  rows
}

pub fn basket(yard: Yard, owner: Neighbor) -> Text {
  var names = List<Text>()
  for kind in Kind.all {
    names.grow_by(yard.in_basket(Garment { owner, kind }), kind.name)
  }

  if names.is_empty() { "empty" } else { names.join(", ") }
}
