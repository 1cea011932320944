const rows: Table = [
  start,
  Row { minutes: 10, celsius_lost: 8 },
  Row { minutes: 60, celsius_lost: 33 },
]

test "the loss follows a straight line from each row to the next" {
  expect loss(rows, 0s) == 0
  expect loss(rows, 5m) == 4
  expect loss(rows, 10m) == 8
  expect loss(rows, 35m) == 20.5
  expect loss(rows, 60m) == 33
}

test "the loss is rounded up" { expect loss(rows, 10m + 1us) == 8.1 }

test "the table says nothing past its last row" { expect loss(rows, 60m + 1us) is none }

fn lost_in(accepted: Table, seconds: Int) -> load.Degrees {
  loss(accepted, 1s * seconds) else panic("the table goes this far")
}

// The claim is about whole minutes, and a truck can report at any time.
test "with any table that's accepted, a report on the way hides no more than a degree" (
  stretches: [(u8, u8)],
) {
  var drawn: List<Row> = [start]
  for (minutes, tenths) in stretches.first_items(4) {
    last = drawn[drawn.size - 1]
    drawn.push(Row {
      minutes: last.minutes + 1 + Int(minutes % 4),
      celsius_lost: last.celsius_lost + load.Degrees.units(Int(tenths % 40)),
    })
  }

  accepted = Table.of(drawn) else return
  end_s = 60 * accepted[accepted.size - 1].minutes
  for trip_s in 0..=end_s by 15 {
    for gone_s in 0..=trip_s by 7 {
      foreseen = lost_in(accepted, gone_s) + lost_in(accepted, trip_s - gone_s)
      expect lost_in(accepted, trip_s) <= foreseen + 1
    }
  }
}
