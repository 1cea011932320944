import ./samples { job, noon }

test "only a newer report replaces a load's report" {
  var convoy = Convoy()
  first = samples.report("A", noon - 20s)
  second = samples.report("A", noon - 10s)
  expect convoy.record_load(first, noon) == :recorded
  expect convoy.record_load(first, noon) == :duplicate
  expect convoy.record_load(second, noon) == :recorded
  expect convoy.record_load(first, noon) == :superseded
  expect convoy.record_load(Report { ..second, kg: 1 }, noon) fails :conflict
  expect convoy.reports.values() == [second]
}

test "a report from the future can't shut out later ones" {
  var convoy = Convoy()
  expect convoy.record_load(samples.report("A", noon + 5001ms), noon) fails :future_dated
  expect convoy.record_load(samples.report("A", noon + 5s), noon) == :recorded
}

test "a full convoy refuses new loads, and still updates the ones it has" {
  var convoy = Convoy()
  for n in 0..max_loads {
    expect convoy.record_load(samples.report("L{n}"), noon) == :recorded
  }

  expect convoy.record_load(samples.report("extra"), noon) fails :full
  expect convoy.record_load(samples.report("L0", noon + 1s), noon + 1s) == :recorded
}

test "only a newer reading replaces the hopper's" {
  var convoy = Convoy()
  newest = Reading { at: noon, kg: 5000 }
  convoy.record_hopper(Reading { at: noon - 20s, kg: 7000 }, [], noon)
  convoy.record_hopper(newest, [], noon)
  convoy.record_hopper(newest, [], noon)
  convoy.record_hopper(Reading { at: noon - 10s, kg: 6000 }, [], noon)
  expect convoy.record_hopper(Reading { at: noon, kg: 9000 }, [], noon) fails :conflict
  expect convoy.record_hopper(Reading { at: noon + 1h, kg: 9000 }, [], noon) fails :future_dated
  expect convoy.fresh_reading(job(), noon) == newest
}

test "there's no advice without a fresh reading" {
  var convoy = Convoy()
  convoy.record_hopper(Reading { at: noon, kg: 5000 }, [], noon)
  expect convoy.fresh_reading(job(), noon + 121s) fails :stale_reading
  expect convoy.fresh_reading(job(), noon - 1h) fails :future_dated
}

test "a tipped load isn't brought back by its truck, even if the paver's word came first" {
  var convoy = Convoy()
  if each(true, false) { _ = convoy.record_load(samples.report("A"), noon) }
  convoy.record_hopper(Reading { at: noon, kg: 21_000 }, ["A"], noon)
  expect convoy.record_load(samples.report("A", noon + 1m), noon + 1m) == :tipped
  expect convoy.reports.is_empty()
}

test "there's a limit on tipped loads, and naming one again takes no room" {
  var convoy = Convoy()
  reading = Reading { at: noon, kg: 5000 }
  for n in 0..max_tipped { convoy.record_hopper(reading, ["L{n}"], noon) }
  convoy.record_hopper(reading, ["L0"], noon)
  expect convoy.record_hopper(reading, ["extra"], noon) fails :full
}

test "a report is forgotten after two hours, and a late copy doesn't restore it" {
  var convoy = Convoy()
  _ = convoy.record_load(samples.report("A"), noon)
  convoy.forget_old(noon + 2h)
  expect convoy.reports.has("A")
  convoy.forget_old(noon + 2h + 1s)
  expect convoy.record_load(samples.report("A"), noon + 2h + 1s) fails :too_old
  expect convoy.reports.is_empty()
}

test "a load that's named twice in one report takes the room of one" {
  var convoy = Convoy()
  reading = Reading { at: noon, kg: 5000 }
  for n in 1..max_tipped { convoy.record_hopper(reading, ["L{n}"], noon) }
  expect convoy.record_hopper(reading, ["last", "extra"], noon) fails :full
  expect convoy.record_hopper(reading, ["last", "L1", "last"], noon) succeeds
  expect convoy.tipped.size == max_tipped
}

test "a tipped load is remembered for 14 hours after the paver last named it" {
  var convoy = Convoy()
  convoy.record_hopper(Reading { at: noon, kg: 5000 }, ["A", "B"], noon)
  convoy.record_hopper(Reading { at: noon + 6h, kg: 5000 }, ["A"], noon + 6h)
  convoy.forget_old(noon + 20h)
  expect convoy.tipped.keys() == ["A"]
  convoy.forget_old(noon + 20h + 1us)
  expect convoy.tipped.is_empty()
}

test "an id is free for reports made over 12 hours after it was tipped, whichever comes first" {
  (age, is_free) = each((12h, false), (12h + 1us, true))
  var convoy = Convoy()
  now = noon + 13h
  report = samples.report("A", noon + age)
  is_truck_first = each(true, false)
  if is_truck_first { _ = convoy.record_load(report, now) }
  convoy.record_hopper(Reading { at: noon, kg: 5000 }, ["A"], now)
  if not is_truck_first { _ = convoy.record_load(report, now) }
  expect convoy.reports.has("A") == is_free
}
