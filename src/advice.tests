import ./config { MetresPerMinute }
import ./load { Degrees }
import ./roster { Excluded }
import ./samples { job, noon }

fn advice_for(reports: [Report], reading: Reading = Reading { at: noon, kg: 10_000 }) -> Advice {
  var convoy = Convoy()
  for report in reports { _ = convoy.record_load(report, noon) }
  advise(job(), convoy, reading, noon)
}

test "stale and cold loads are named, and don't raise the speed" {
  early = Report { ..samples.report("early"), arrival: noon + 5m }
  good = samples.report("good")
  expect advice_for([early, good]).choice.pace.speed == 4

  advice = advice_for([
    Report { ..early, load: "old", at: noon - 3m },
    Report { ..early, load: "cold", celsius: 133 },
    good,
  ])
  expect advice.choice.pace.speed == 2
  expect advice.loads.counted == [good]
  expect advice.loads.excluded
    == [Excluded { load: "old", reason: :stale }, Excluded { load: "cold", reason: :too_cold }]
}

test "a waiting truck is as good as mix in the hopper" {
  waiting = Report { ..samples.report("here"), arrival: noon, waiting: true }
  advice = advice_for([waiting, samples.report("next")], Reading { at: noon, kg: 1000 })
  expect advice.choice.pace == Pace { outlook: :keeps_reserve, speed: 4.75 }

  alone = advice_for([waiting])
  expect alone.choice.pace.outlook == :no_load_coming and alone.empty_in_s == 4500
}

test "an arrival is rounded up to a whole second" {
  expect advice_for([Report { ..samples.report("A"), arrival: noon + 10m + 1us }]).choice.pace.speed
    == 1.99
}

test "a delayed reading is reduced by what the paver may have laid since" {
  expect advice_for([], Reading { at: noon - 30s, kg: 10_000 }).on_site_kg == 8000
  expect advice_for([], Reading { at: noon - 30s, kg: 1000 }).on_site_kg == 0
  expect advice_for([], Reading { at: noon - 1us, kg: 1000 }).on_site_kg == 999
  expect advice_for([], Reading { at: noon + 5s, kg: 1000 }).on_site_kg == 1000
}

test "what the hopper couldn't have supplied since its reading comes off the waiting trucks" {
  waiting = Report { ..samples.report("here"), arrival: noon - 1m, waiting: true }
  expect advice_for([waiting], Reading { at: noon - 30s, kg: 1000 }).on_site_kg == 19_000
}

test "loads of the same weight each keep their own arrival time" {
  early = Report { ..samples.report("early"), arrival: noon + 5m }
  late = Report { ..samples.report("late"), celsius: 160, arrival: noon + 40m }
  expect advice_for(each([early, late], [late, early])).choice.pace.speed == 1.75
}

// Up to 12 loads, of which a third or so are waiting, and many are close to the minimum.
fn drawn_convoy(trucks: [(u8, u8, u8)]) -> Convoy {
  var convoy = Convoy()
  for n, (due, spare, weight) in trucks.first_items(12) {
    due_in = if due % 3 == 0 { 0s } else { 10s * due }
    report = samples.due("L{n}", Degrees.units(1300 + 2 * Int(spare)), due_in)
    _ = convoy.record_load(
      Report { ..report, kg: 20_000 - 75 * Int(weight), waiting: due_in == 0s },
      noon,
    )
  }

  convoy
}

// The claims are about the mix on site. This follows the queue, and watches the hopper itself.
test "a crew that tips by the queue doesn't run dry unwarned" (
  trucks: [(u8, u8, u8)],
  hopper_tonnes: u8,
  tip_at_tonnes: u8,
  limit_cm: u8?,
) {
  tip_at_kg = 2000 + 1000 * Int(tip_at_tonnes % 8)
  limit = limit_cm.map(cm => Speed(MetresPerMinute.units(50 + 2 * Int(cm))))
  reading = Reading { at: noon, kg: 1000 * Int(hopper_tonnes % 32), limit }
  convoy = drawn_convoy(trucks)
  advice = advise(Config { ..job(), tip_at_kg }, convoy, reading, noon)
  queue = advice.queue else panic("the queue is planned")
  if advice.choice.pace.outlook is :runs_dry | :no_load_coming { return }

  // A fifteenth of a kilogram is laid each second at 1 cm a minute. A turn waits for a whole
  // second, so the hopper may be under the reserve by what's laid in one.
  rate = advice.choice.pace.speed.units
  floor = if advice.choice.pace.outlook is :keeps_reserve { 2000 * 15 - rate } else { 0 }
  var level = reading.kg * 15, second = 0
  while advice.loads.counted.any(
    report => not report.waiting and report.arrival > noon + 1s * second
  ) {
    for tip in queue.filter(tip => tip.tip_in_s == second) {
      expect level <= tip_at_kg * 15
      report = convoy.reports.get(tip.load) else panic("the load was reported")
      level += report.kg * 15
    }

    level -= rate
    second += 1
    expect level > floor
  }
}

test "a limit gives the advice of a job whose range ends there" (
  trucks: [(u8, u8, u8)],
  hopper_tonnes: u8,
  limit_cm: u8,
) {
  config = Config { ..job(), tip_at_kg: each(none, 4000) }
  limit = Speed(MetresPerMinute.units(100 + 3 * Int(limit_cm)))
  reading = Reading { at: noon, kg: 1000 * Int(hopper_tonnes % 32) }
  convoy = drawn_convoy(trucks)
  limited = advise(config, convoy, Reading { ..reading, limit }, noon)
  narrowed = advise(Config { ..config, max_m_per_min: limit }, convoy, reading, noon)
  unlimited = advise(config, convoy, reading, noon).choice.pace
  expect limited == Advice { ..narrowed, choice: Choice { ..narrowed.choice, unlimited } }
}

test "with runs_dry, no allowed speed makes the mix last longer, and no slower one as long" (
  trucks: [(u8, u8, u8)],
  hopper_tonnes: u8,
  limit_cm: u8,
) {
  // A load that's an hour away makes most of these run dry.
  var convoy = drawn_convoy(trucks.first_items(3))
  _ = convoy.record_load(samples.due("far", 170, 60m), noon)

  config = Config { ..job(), min_m_per_min: 3, tip_at_kg: each(none, 4000) }
  top_cm = 300 + 2 * Int(limit_cm)
  reading = Reading { at: noon, kg: 1000 * Int(hopper_tonnes % 32) }
  given = advise(config, convoy, Reading { ..reading, limit: MetresPerMinute.units(top_cm) }, noon)
  if given.choice.pace.outlook is not :runs_dry { return }

  for cm in 300..=top_cm {
    speed = MetresPerMinute.units(cm)
    only = Config { ..config, min_m_per_min: speed, max_m_per_min: speed }
    seconds = advise(only, convoy, reading, noon).empty_in_s
    expect seconds < given.empty_in_s
      or (seconds == given.empty_in_s and speed >= given.choice.pace.speed)
  }
}
