import ./config { Config }
import ./cooling { Row }
import ./load { Degrees, LoadId, Report }
import ./samples { due, job, noon, waiting }
import ./screening

// The hopper has room at 4 tonnes, and 40 kg are laid each second.
fn turns_of(loads: [Report], hopper_kg: HopperKg = 10_000) -> List<(Text, Int)> {
  line = Line.of(job(), loads, noon)
  plan(line, Paver { hopper_kg, tip_at_kg: 4000, rate: 40 * parts_per_kg })
    .map(turn => (line.by_urgency[turn.rank].report.load, turn.second))
}

test "a turn comes at the first second when the hopper has room" {
  expect turns_of([]).is_empty()
  expect turns_of([waiting("A", 150)], 4000) == [("A", 0)]
  expect turns_of([waiting("A", 150)], each(4001, 4040)) == [("A", 1)]
}

test "the coolest truck that's there goes first, and none waits for one on the road" {
  expect turns_of([waiting("A", 150), waiting("B", 140)]) == [("B", 150), ("A", 650)]
  expect turns_of([waiting("A", 150), due("B", 140, 150s)]) == [("B", 150), ("A", 650)]
  expect turns_of([waiting("A", 150), due("B", 140, 151s)]) == [("A", 150), ("B", 650)]
}

test "turns share a second while there's room" {
  small = Report { ..waiting("B", 150), kg: 3000 }
  expect turns_of([waiting("a", 150), small], 1000) == [("B", 0), ("a", 0)]
}

test "a load that's cold by its turn gets none, and adds no mix" {
  expect turns_of([waiting("A", 132), waiting("B", 150)]) == [("A", 150), ("B", 650)]
  expect turns_of([waiting("A", 131.9), waiting("B", 150)]) == [("B", 150)]
}

test "a load gets no turn if it cools while its arrival is rounded up" {
  expect turns_of([Report { ..due("A", 138, 600s - 1ms), at: noon - 1ms }]).is_empty()
}

test "the hopper doesn't go below empty while it waits" {
  expect turns_of([due("A", 150, 600s), due("B", 160, 660s)], 0) == [("A", 600), ("B", 1000)]
}

// Paves one second at a time, by a table that loses a degree a second and ends after a minute.
fn pave(
  loads: [Report],
  hopper_kg: Int,
  tip_at_kg: Int,
  kg_per_second: Int,
) -> List<(LoadId, Int)> {
  var left = copy loads, kg = hopper_kg, tipped = List<(LoadId, Int)>()
  for second in 0..=60 {
    while kg <= tip_at_kg {
      next = left
          .filter(load => load.waiting or load.arrival <= noon + 1s * second)
          .filter(load => load.celsius.units - 10 * second >= 1300)
          .min_by(load => (min((load.celsius.units - 1300) / 10, 60), load.load[..]))
        else break
      tipped.push((next.load, second))
      kg += next.kg
      left.retain(load => load.load != next.load)
    }

    kg = max(kg - kg_per_second, 0)
  }

  tipped
}

test "the plan agrees with paving second by second" (
  trucks: [(u8, u8, u8)],
  hopper_kg: u8,
  tip_at: u8,
  rate: u8,
) {
  config = Config {
    ..job(),
    cooling: [Row { minutes: 0, celsius_lost: 0 }, Row { minutes: 1, celsius_lost: 60 }],
  }

  var loads = List<Report>()
  for n, (due_s, spare, kg) in trucks.first_items(40) {
    load = due("L{n}", Degrees.units(1300 + 3 * Int(spare)), 500ms * (due_s % 100))
    loads.push(Report { ..load, kg: 1 + Int(kg), waiting: load.arrival == noon })
  }

  loads.retain(load => screening.exclusion(config, load, noon) is none)
  (tip_at_kg, kg_per_second) = (1 + Int(tip_at), 1 + Int(rate))
  line = Line.of(config, loads, noon)
  planned = plan(line, Paver { hopper_kg, tip_at_kg, rate: kg_per_second * parts_per_kg })
  expect planned.map(turn => (line.by_urgency[turn.rank].report.load, Int(turn.second)))
    == pave(loads, hopper_kg, tip_at_kg, kg_per_second)
}
