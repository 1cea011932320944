import ./samples { job, noon }

fn verdict(report: Report, now: Moment = noon) -> Exclusion? { exclusion(job(), report, now) }

test "a report counts until it's older than the limit" {
  expect verdict(samples.report("A"), noon + 2m) is none
  expect verdict(samples.report("A"), noon + 2m + 1us) == :stale
}

test "mix is judged by its temperature on arrival" {
  expect verdict(Report { ..samples.report("A"), celsius: 138 }) is none
  expect verdict(Report { ..samples.report("A"), celsius: 137.9 }) == :too_cold
}

test "cooling is counted from the report, and not from the question" {
  expect verdict(Report { ..samples.report("A"), celsius: 137.9 }, noon + 2m) == :too_cold
}

test "a waiting load counts until it has cooled too far" {
  arrival = noon + each(0s, -20m, 5m, 3h)
  waiting = Report { ..samples.report("A"), celsius: 130.8, arrival, waiting: true }
  expect verdict(waiting, noon - 5s) is none
  expect verdict(waiting, noon + 60s) is none
  expect verdict(waiting, noon + 61s) == :too_cold
}

test "a truck isn't assumed to have arrived just because it's due" {
  report = Report { ..samples.report("A"), arrival: noon + 30s }
  expect verdict(report, noon + 29s) is none
  expect verdict(report, noon + 30s) == :overdue
}

test "a load that's due after the cooling table ends doesn't count, however hot it is" {
  arrival = noon + each(61m, 24h * 365_000)
  expect verdict(Report { ..samples.report("A"), celsius: 400, arrival }) == :past_cooling_table
}

test "setting the server's clock back doesn't keep a report fresh" {
  expect verdict(samples.report("A"), noon - 1h) == :future_dated
}

test "a load with several faults gets the first reason" {
  cold = Report { ..samples.report("A"), celsius: 100 }
  expect verdict(cold) == :too_cold

  far = Report { ..cold, arrival: noon + 61m }
  expect verdict(far) == :past_cooling_table
  expect verdict(far, noon - 6s) == :future_dated
  expect verdict(far, noon + 61m) == :stale

  late = Report { ..cold, arrival: noon + 30s }
  expect verdict(late, noon + 2m) == :overdue
  expect verdict(late, noon + 2m + 1us) == :stale

  short_table = Config { ..job(), cooling: job().cooling.first_items(2), stale_after_s: 3600 }
  expect exclusion(short_table, late, noon + 11m) == :overdue
}
