import ./load { Report }
import ./samples { due, job, noon, waiting }

// The hopper has room at 4 tonnes, and 40 kg are laid each second.
fn turns_of(loads: [Report], hopper_kg: HopperKg = 10_000) -> List<(Text, Int)> {
  line = Line.of(job(), loads, noon)
  plan(line, Paver { hopper_kg, tip_at_kg: 4000, rate: 40 * parts_per_kg })
    .map(turn => (line.by_urgency[turn.rank].report.load, turn.second))
}

test "a turn comes at the first second when the hopper has room" {
  expect turns_of([]).is_empty()
  expect turns_of([waiting("A", 150)], 4000) == [("A", 0)]
  expect turns_of([waiting("A", 150)], each(4001, 4040)) == [("A", 1)]
}

test "the coolest truck that's there goes first, and none waits for one on the road" {
  expect turns_of([waiting("A", 150), waiting("B", 140)]) == [("B", 150), ("A", 650)]
  expect turns_of([waiting("A", 150), due("B", 140, 150s)]) == [("B", 150), ("A", 650)]
  expect turns_of([waiting("A", 150), due("B", 140, 151s)]) == [("A", 150), ("B", 650)]
}

test "turns share a second while there's room" {
  small = Report { ..waiting("B", 150), kg: 3000 }
  expect turns_of([waiting("a", 150), small], 1000) == [("B", 0), ("a", 0)]
}

test "a load that's cold by its turn gets none, and adds no mix" {
  expect turns_of([waiting("A", 132), waiting("B", 150)]) == [("A", 150), ("B", 650)]
  expect turns_of([waiting("A", 131.9), waiting("B", 150)]) == [("B", 150)]
}

test "a load gets no turn if it cools while its arrival is rounded up" {
  expect turns_of([Report { ..due("A", 138, 600s - 1ms), at: noon - 1ms }]).is_empty()
}

test "the hopper doesn't go below empty while it waits" {
  expect turns_of([due("A", 150, 600s), due("B", 160, 660s)], 0) == [("A", 600), ("B", 1000)]
}
