import ./samples { job }

fn truck(due_s: DueSeconds) -> Arrival { Arrival { due_s, kg: 20_000 } }

fn chosen(on_site_kg: OnSiteKg, arrivals: [Arrival]) -> (Outlook, Speed) {
  pace = unlimited_pace(job(), Supply { on_site_kg, arrivals })
  (pace.outlook, pace.speed)
}

test "the speed uses up just what's above the reserve" {
  expect chosen(10_000, [truck(600)]) == (:keeps_reserve, 2)
  expect chosen(9_999, [truck(600)]) == (:keeps_reserve, 1.99)
}

test "plenty of mix gives the top speed" {
  expect chosen(10_000, [truck(1)]) == (:keeps_reserve, 10)
}

test "a later gap can set the speed, whatever order the loads are in" {
  expect chosen(10_000, [truck(300), truck(2400)]) == (:keeps_reserve, 1.75)
  expect chosen(10_000, [truck(2400), truck(300)]) == (:keeps_reserve, 1.75)
}

test "loads that arrive together don't cover for each other" {
  expect chosen(10_000, [truck(600), truck(600)]) == (:keeps_reserve, 2)
}

// The slowest speed lays 4 tonnes in ten minutes.
test "the warnings begin exactly at the reserve and at empty" {
  expect chosen(6_000, [truck(600)]) == (:keeps_reserve, 1)
  expect chosen(5_999, [truck(600)]) == (:below_reserve, 1)
  expect chosen(4_001, [truck(600)]) == (:below_reserve, 1)
  expect chosen(4_000, [truck(600)]) == (:runs_dry, 1)
  expect chosen(0, [truck(1)]) == (:runs_dry, 1)
}

test "with nothing on its way, the advice is the slowest speed" {
  expect chosen(50_000, []) == (:no_load_coming, 1)
}

test "the mix lasts until the first gap that it can't bridge" {
  supply = Supply { on_site_kg: 4_000, arrivals: [truck(7200), truck(300)] }
  expect seconds_until_empty(job(), supply, 1) == 3600
  expect seconds_until_empty(job(), supply, 2) == 300
  expect seconds_until_empty(job(), supply, 0.25) == 26_400
}

data Run { lowest_kg: Int, seconds_until_empty: Int }

// Paves one second at a time. The lowest level is for the time until the last load is due.
fn pave(supply: Supply, kg_per_second: Int) -> Run {
  var kg = Int(supply.on_site_kg), lowest_kg = kg, second = 0
  var emptied_at: Int? = none
  loop {
    second += 1
    kg -= kg_per_second
    if emptied_at is none and kg <= 0 {
      emptied_at = if kg == 0 { second } else { second - 1 }
    }

    if supply.arrivals.any(arrival => arrival.due_s >= second) {
      lowest_kg = min(lowest_kg, kg)
    } else if emptied_at is some(seconds) {
      return Run { lowest_kg, seconds_until_empty: seconds }
    }

    for arrival in supply.arrivals {
      if arrival.due_s == second { kg += arrival.kg }
    }
  }
}

test "the pace agrees with paving second by second" (on_site_kg: u8, loads: [(u8, u8)]) {
  // At 6 tonnes a metre, each 0.01 metres a minute lays 1 kg a second.
  config = Config {
    ..job(),
    kg_per_m: 6000,
    min_m_per_min: 0.02,
    max_m_per_min: 0.2,
    reserve_kg: 20,
  }

  arrivals = loads.first_items(max_loads)
    .map(((due, kg)) => Arrival { due_s: 1 + due % 32, kg: 1 + Int(kg) })
  supply = Supply { on_site_kg, arrivals }
  pace = unlimited_pace(config, supply)
  run = pave(supply, pace.speed.units)
  expect seconds_until_empty(config, supply, pace.speed) == run.seconds_until_empty
  match pace.outlook {
    :keeps_reserve => {
      expect run.lowest_kg >= 20
      expect pace.speed == 0.2 or pave(supply, pace.speed.units + 1).lowest_kg < 20
    }
    :below_reserve => expect pace.speed == 0.02 and 0 < run.lowest_kg < 20
    :runs_dry => expect pace.speed == 0.02 and run.lowest_kg <= 0
    :no_load_coming => expect pace.speed == 0.02 and loads.is_empty()
  }
}
