const rows: Table = [
  start,
  Row { minutes: 10, celsius_lost: 8 },
  Row { minutes: 60, celsius_lost: 33 },
]

test "the loss follows a straight line from each row to the next" {
  expect loss(rows, 0s) == 0
  expect loss(rows, 5m) == 4
  expect loss(rows, 10m) == 8
  expect loss(rows, 35m) == 20.5
  expect loss(rows, 60m) == 33
}

test "the loss is rounded up" { expect loss(rows, 10m + 1us) == 8.1 }

test "the table says nothing past its last row" { expect loss(rows, 60m + 1us) is none }
