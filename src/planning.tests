import ./load { Report }
import ./samples { due, job, noon, waiting }

fn chosen(
  loads: [Report],
  hopper_kg: HopperKg = 10_000,
  allowance_kg: Size = 0,
) -> (pace.Outlook, Speed) {
  site = Site { line: Line.of(job(), loads, noon), hopper_kg, tip_at_kg: 4000, allowance_kg }
  pace = choose(job(), site, job().max_m_per_min).pace
  (pace.outlook, pace.speed)
}

// A gets no turn below 1.50 m/min.
test "a speed can work where a slower one fails" {
  expect chosen([waiting("A", 138), due("B", 160, 2400s)]) == (:keeps_reserve, 1.75)
  expect chosen([waiting("A", 138), due("B", 160, 2880s)]) == (:below_reserve, 1.5)
  expect chosen([waiting("A", 138), due("B", 160, 3000s)]) == (:runs_dry, 1.5)
}

// The slowest speed lays 4 tonnes in ten minutes.
test "the warnings begin exactly at the reserve and at empty" {
  loads = [due("A", 150, 10m)]
  expect chosen(loads, 6000) == (:keeps_reserve, 1)
  expect chosen(loads, 5999) == (:below_reserve, 1)
  expect chosen(loads, 4001) == (:below_reserve, 1)
  expect chosen(loads, 4000) == (:runs_dry, 1)
}

test "loads that arrive together don't cover for each other" {
  expect chosen([due("A", 170, 10m), due("B", 170, 10m)]) == (:keeps_reserve, 2)
}

test "the mix has to last until a load arrives, even if that load gets no turn" {
  // It's at the minimum on arrival, and below it by the next whole second.
  just_hot = Report { ..due("A", 138, 600s - 1ms), at: noon - 1ms }
  expect chosen([just_hot]) == (:keeps_reserve, 2)
  expect chosen([just_hot], 4000) == (:runs_dry, 1)
}

test "the allowance comes off the mix on site, and doesn't bring a turn forward" {
  expect chosen([due("A", 150, 10m)], allowance_kg: 2000) == (:keeps_reserve, 1.5)
  expect chosen([waiting("A", 138)], allowance_kg: 2000) == (:no_load_coming, 1.5)
}

test "with nothing on its way, the most kilograms win, and not the most loads" {
  expect chosen([]) == (:no_load_coming, 1)

  // Just below 1.50 m/min, A is cold before its turn, and B and C tip. From there on, A tips, and
  // the others are cold before the hopper has room again.
  large = Report { ..waiting("A", 138), kg: 100_000 }
  small = Report { ..waiting("B", 139), kg: 100 }
  expect chosen([large, small, Report { ..small, load: "C" }]) == (:no_load_coming, 1.5)
}
