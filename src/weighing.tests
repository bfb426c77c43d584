import ./threats { Penalty }

const quiet = Effect { replies: [none; 3], fires: false, dry_points: [0; 3], outcome: none }

fn row_against_bea(penalty: Penalty, effect: Effect) -> Row {
  Row { threat: Threat { target: :bea, condition: :throws, penalty }, effect }
}

const two_rows: List<Text> = [
  "If you did that, with each threat:",
  "threat              Bea would      Cal would      fires  You  Bea  Cal",
  "none                -              -              no       0    0    0",
  "bea throws throw    -              -              yes      0    0    0",
]

test "there's no count of threats that were left out if there are none" {
  expect compare(quiet, [row_against_bea(:throw, Effect { ..quiet, fires: true })]).draw()
    == two_rows
}

test "even one threat that's left out is counted" {
  rows = [row_against_bea(:throw, Effect { ..quiet, fires: true }), row_against_bea(:unpeg, quiet)]
  expect compare(quiet, rows).draw()
    == two_rows + ["Threats that would give the same row as none: 1."]
}
