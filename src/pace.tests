import ./samples { job }

fn truck(due_s: DueSeconds) -> Arrival { Arrival { due_s, kg: 20_000 } }

fn chosen(on_site_kg: OnSiteKg, arrivals: [Arrival]) -> (Outlook, Speed) {
  pace = choose(job(), Supply { on_site_kg, arrivals })
  (pace.outlook, pace.speed)
}

test "the speed uses up just what's above the reserve" {
  expect chosen(10_000, [truck(600)]) == (:keeps_reserve, 2)
  expect chosen(9_999, [truck(600)]) == (:keeps_reserve, 1.99)
}

test "plenty of mix gives the top speed" {
  expect chosen(10_000, [truck(1)]) == (:keeps_reserve, 10)
}

test "a later gap can set the speed, whatever order the loads are in" {
  expect chosen(10_000, [truck(300), truck(2400)]) == (:keeps_reserve, 1.75)
  expect chosen(10_000, [truck(2400), truck(300)]) == (:keeps_reserve, 1.75)
}

test "loads that arrive together don't cover for each other" {
  expect chosen(10_000, [truck(600), truck(600)]) == (:keeps_reserve, 2)
}

// The slowest speed lays 4 tonnes in ten minutes.
test "the warnings begin exactly at the reserve and at empty" {
  expect chosen(6_000, [truck(600)]) == (:keeps_reserve, 1)
  expect chosen(5_999, [truck(600)]) == (:below_reserve, 1)
  expect chosen(4_001, [truck(600)]) == (:below_reserve, 1)
  expect chosen(4_000, [truck(600)]) == (:runs_dry, 1)
  expect chosen(0, [truck(1)]) == (:runs_dry, 1)
}

test "with nothing on its way, the advice is the slowest speed" {
  expect chosen(50_000, []) == (:no_load_coming, 1)
}
