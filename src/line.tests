import ./samples { job, noon, waiting }

fn truck_of(report: Report) -> Truck { Line.of(job(), [report], noon).by_urgency[0] }

test "a waiting truck is there at once, and any other from its arrival, rounded up" {
  expect truck_of(waiting("A", 150)).ready_s == 0
  expect truck_of(samples.report("A")).ready_s == 600
  expect truck_of(Report { ..samples.report("A"), arrival: noon + 1us }).ready_s == 1
}

test "a load is hot enough until it's below the minimum, counting from its report" {
  expect truck_of(waiting("A", 130)).last_hot_s == 0
  expect truck_of(waiting("A", 138)).last_hot_s == 600
  expect truck_of(Report { ..waiting("A", 138), at: noon - 1us }).last_hot_s == 599
  expect truck_of(Report { ..waiting("A", 138), at: noon + 5s }).last_hot_s == 605
  expect celsius_at(job(), waiting("A", 138), noon, 600) == 130
  expect celsius_at(job(), waiting("A", 138), noon, 601) is none
}

test "no load is hot enough past the table's end" {
  expect truck_of(waiting("A", 400)).last_hot_s == 3600
}

test "a load loses no heat before its report's time" {
  expect celsius_at(job(), Report { ..waiting("A", 138), at: noon + 5s }, noon, each(0, 5)) == 138
}

test "the load that turns cold first is the most urgent, and ties go in ASCII order" {
  // All but z last to the table's end, however their temperatures differ.
  loads = [waiting("a", 170), waiting("B9", 180), waiting("B10", 190), waiting("z", 140)]
  expect Line.of(job(), loads, noon).by_urgency.map(truck => truck.report.load)
    == ["z", "B10", "B9", "a"]
}
