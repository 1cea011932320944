// Turns a hopper reading and the trucks' reports into advice.
part proofs/advice

import ./config { Config, Speed }
import ./convoy { Convoy }
import ./hopper { Reading }
import ./line { Line, is_celsius_at }
import ./load { LoadId, Report, max_loads }
import ./pace { Arrival, Choice, Pace, Supply }
import ./planning { Site, Tip }
import ./roster { Roster, accounts_for_loads, is_queued, usable_loads }
import ./screening { is_usable }
import ./soonest_tip { is_truck_there }
import ./turns { Turn, has_turn }
import ./units { OnSiteKg, Second, is_ready_second, parts_per_kg, ready_second }

pub data Advice {
  choice: Choice,
  empty_in_s: Int,
  on_site_kg: OnSiteKg,
  loads: Roster,
  queue: List<Tip>?,      // none unless the config has `tip_at_kg`
  soonest_tip_s: Int?,    // none unless a delayed reading puts it before the first turn
  last_overdue: LoadId?,  // the load that's asked to report again
}

pub fn advise(config: Config, convoy: Convoy, reading: Reading, now: Moment) -> Advice {
  require not screening.is_stale(config, reading.at, now)
  claim is_right(result, config, convoy, reading, now)
  claim tells_soonest_tip(result, config, reading, now)
  claim roster.is_last_overdue(result.last_overdue, result.loads, convoy)

  // The crew is never told to go faster than they've said they can, unless nothing slower is in
  // range.
  claim if reading.limit is some(limit) {
    result.choice.pace.speed <= limit or result.choice.pace.speed == config.min_m_per_min
  }

  // Whatever times a truck gives, its load is on site only if its newest report says so.
  claim result.on_site_kg <= reading.kg + waiting_kg(result.loads.counted)

  var loads = roster.screen(config, convoy, now)
  spec screened = loads
  plan = plan_queue(config, reading, loads.counted, now)
  if plan is some(made) {
    loads.exclude_unqueued(made.queue)
    proof roster.cooled_loads_are_named(loads, screened, made.queue, config, convoy, now)
  }

  supply = supply_from(config, reading, loads.counted, now)
  choice = plan?.choice else pace.choose(config, supply, reading.fastest_allowed(config))

  speed = choice.pace.speed
  empty_in_s = pace.seconds_until_empty(config, supply, speed)
  first_turn_s = plan?.queue.first()?.tip_in_s
  soonest_tip_s = soonest_tip.find(config, reading, loads.counted, speed, first_turn_s, now)
  last_overdue = loads.last_overdue(convoy)
  if plan is some(made) {
    proof counted_loads_follow_plan(
      made, empty_in_s, supply, config, screened.counted, reading, now,
    )
  }

  Advice {
    choice,
    empty_in_s,
    on_site_kg: supply.on_site_kg,
    loads,
    queue: plan?.queue,
    soonest_tip_s,
    last_overdue,
  }
}

// The speed that planning chose, and the turns at that speed.
data Plan { choice: Choice, queue: List<Tip> }

// Returns none for a job without `tip_at_kg`.
fn plan_queue(config: Config, reading: Reading, usable: [Report], now: Moment) -> Plan? {
  proved require usable.size <= max_loads
  proved require every report in usable { is_usable(config, report, now) }
  proved require not screening.is_stale(config, reading.at, now)
  claim (result is none) == (config.tip_at_kg is none)
  claim if result is some(plan) {
    heeds_limit(plan.choice, config, reading) and any site: Site {
      is_site_of(site, config, usable, reading, now)
        and is_best_plan(plan.choice, plan.queue, config, site, reading, now)
    }
  }

  tip_at_kg = try config.tip_at_kg
  site = Site {
    line: Line.of(config, usable, now),
    hopper_kg: reading.kg,
    tip_at_kg,
    allowance_kg: reading.kg_laid_since(config, now),
  }

  choice = planning.choose(config, site, reading.fastest_allowed(config))
  Plan { choice, queue: planning.queue_at(config, site, choice.pace.speed, now) }
}

// Each load is either on site or on its way.
fn supply_from(config: Config, reading: Reading, loads: [Report], now: Moment) -> Supply {
  proved require loads.size <= max_loads
  proved require every report in loads { is_usable(config, report, now) }
  proved require not screening.is_stale(config, reading.at, now)
  claim is_supply_of(result, config, reading, loads, now)

  var on_site_kg = Int(reading.kg), arrivals = List<Arrival>()
  for report in loads {
    if report.waiting {
      on_site_kg += report.kg
    } else {
      arrivals.push(Arrival { due_s: ready_second(report, now), kg: report.kg })
    }
  }

  // What was laid since the reading may have come from a waiting truck as well as from the hopper.
  Supply { on_site_kg: max(on_site_kg - reading.kg_laid_since(config, now), 0), arrivals }
}

// A crew that follows the advice isn't caught short. This goes by the reports' own weights and
// times, to the microsecond, and supposes the worst: that the paver has gone at top speed since its
// reading, and that no late truck ever comes.
pub proof fn is_never_caught_short(
  given: Advice,
  config: Config,
  convoy: Convoy,
  reading: Reading,
  now: Moment,
  later: Moment,
) {
  require is_right(given, config, convoy, reading, now)
  require is_awaiting_load(given, now, later)
  claim is_as_promised(given, config, reading, now, later)

  prove every supply: Supply {
    if is_supply_of(supply, config, reading, given.loads.counted, now)
        and follows_from(given, config, supply) {
      is_as_promised(given, config, reading, now, later)
    }
  } by {
    schedule_is_cautious(given, config, supply, reading, now, later)
  }
}

// After a delayed reading, no truck has to tip before the first time that the crew is told of. This
// supposes the worst: that the paver has gone at top speed since its reading.
pub proof fn is_never_told_too_late(
  given: Advice,
  config: Config,
  reading: Reading,
  now: Moment,
  second: Second,
) {
  require tells_soonest_tip(given, config, reading, now)
  require not screening.is_stale(config, reading.at, now) and now - reading.at >= 1s
  require given.queue?.first() is some(next) and second < (given.soonest_tip_s else next.tip_in_s)

  spec paved = config.max_m_per_min.units * (now.micros() - reading.at.micros())
    + given.choice.pace.speed.units * second * 1_000_000
  claim if config.tip_at_kg is some(tip_at_kg)
      and is_truck_there(given.loads.counted, now, second) {
    reading.kg * specks_per_kg - paved * config.kg_per_m.units > tip_at_kg * specks_per_kg
  }
}

// The rest of this file defines the claims' terms.

pub spec fn is_right(
  given: Advice,
  config: Config,
  convoy: Convoy,
  reading: Reading,
  now: Moment,
) -> Bool {
  accounts_for_loads(given.loads, config, convoy, now)
    and heeds_limit(given.choice, config, reading)
    and (if config.tip_at_kg is none {
      given.queue is none and is_only_slowed(given.choice, config, reading)
    } else {
      is_planned(given, config, usable_loads(config, convoy, now), reading, now)
    })
    and any supply: Supply {
      is_supply_of(supply, config, reading, given.loads.counted, now)
        and follows_from(given, config, supply)
    }
}

// A limit only changes a pace that's faster than it.
spec fn heeds_limit(choice: Choice, config: Config, reading: Reading) -> Bool {
  choice.pace == choice.unlimited
    or (reading.limit is some(sent) and choice.unlimited.speed > max(sent, config.min_m_per_min))
}

// With no queue, a pace that's faster than the limit comes down to it, and keeps its outlook.
spec fn is_only_slowed(choice: Choice, config: Config, reading: Reading) -> Bool {
  sent = reading.limit else return true
  limit = max(sent, config.min_m_per_min)
  choice.unlimited.speed <= limit
    or (choice.pace.outlook == choice.unlimited.outlook and choice.pace.speed == limit)
}

spec fn follows_from(given: Advice, config: Config, supply: Supply) -> Bool {
  (config.tip_at_kg is not none or pace.is_right(given.choice.unlimited, config, supply))
    and pace.is_met(given.choice.pace, config, supply)
    and pace.lasts_for(given.empty_in_s, config, supply, given.choice.pace.speed)
    and given.on_site_kg == supply.on_site_kg
}

// The advice has the best plan, and its counted loads and `empty_in_s` are that plan's.
spec fn is_planned(
  given: Advice,
  config: Config,
  usable: [Report],
  reading: Reading,
  now: Moment,
) -> Bool {
  given.queue is some(queue)
    and gives_each_a_turn(queue, given.loads.counted, config, now)
    and any site: Site {
      is_site_of(site, config, usable, reading, now)
        and is_best_plan(given.choice, queue, config, site, reading, now)
        and planning.lasts_for(given.empty_in_s, config, site, given.choice.pace.speed)
    }
}

// The pace is the best of the allowed speeds' plans, and the queue is its plan.
spec fn is_best_plan(
  choice: Choice,
  queue: [Tip],
  config: Config,
  site: Site,
  reading: Reading,
  now: Moment,
) -> Bool {
  planning.is_best_up_to(choice.pace, config, site, reading.fastest_allowed(config))
    and planning.is_best_up_to(choice.unlimited, config, site, config.max_m_per_min)
    and planning.is_queue_at(queue, config, site, choice.pace.speed, now)
}

spec fn is_site_of(
  site: Site,
  config: Config,
  usable: [Report],
  reading: Reading,
  now: Moment,
) -> Bool {
  not screening.is_stale(config, reading.at, now)
    and site.line.is_of(config, usable, now)
    and site.hopper_kg == reading.kg
    and config.tip_at_kg == site.tip_at_kg
    and site.allowance_kg == reading.kg_laid_since(config, now)
}

// Every counted load has one turn, and no other load has any. This goes by the reports alone.
spec fn gives_each_a_turn(queue: [Tip], counted: [Report], config: Config, now: Moment) -> Bool {
  queue.all_distinct(tip => tip.load)
    and (every report in counted { is_queued(report, queue) })
    and every tip in queue {
      any report in counted { is_fit_turn(tip, report, config, now) }
    }
}

// The truck is there by its turn, and its mix is still hot enough.
spec fn is_fit_turn(tip: Tip, report: Report, config: Config, now: Moment) -> Bool {
  tip.load == report.load
    and (report.waiting or report.arrival - now <= 1s * tip.tip_in_s)
    and is_celsius_at(tip.celsius, config, report, now, tip.tip_in_s)
    and tip.celsius >= config.min_celsius
}

spec fn tells_soonest_tip(given: Advice, config: Config, reading: Reading, now: Moment) -> Bool {
  (speed, first_turn_s) = (given.choice.pace.speed, given.queue?.first()?.tip_in_s)
  counted = given.loads.counted
  soonest_tip.is_right(given.soonest_tip_s, config, reading, counted, speed, first_turn_s, now)
}

// Each load that's on its way has an arrival of its own, with its own weight and time.
spec fn is_supply_of(
  supply: Supply,
  config: Config,
  reading: Reading,
  loads: [Report],
  now: Moment,
) -> Bool {
  coming = loads.filter(report => not report.waiting)
  not screening.is_stale(config, reading.at, now)
    and supply.on_site_kg
      == max(reading.kg + waiting_kg(loads) - reading.kg_laid_since(config, now), 0)
    and supply.arrivals.size == coming.size
    and every i, arrival in supply.arrivals {
      arrival.kg == coming[i].kg
        and 0 <= arrival.due_s * 1_000_000 - (coming[i].arrival - now).micros() < 1_000_000
    }
}

spec fn waiting_kg(loads: [Report]) -> Int {
  loads.sum(report => if report.waiting { Int(report.kg) } else { 0 })
}

// Whether this moment is between now and the last counted load's arrival.
spec fn is_awaiting_load(given: Advice, now: Moment, later: Moment) -> Bool {
  any report in given.loads.counted { not report.waiting and now <= later <= report.arrival }
}

// There's mix left unless the crew was told that it would run dry, and the reserve is whole unless
// they were warned.
spec fn is_as_promised(
  given: Advice,
  config: Config,
  reading: Reading,
  now: Moment,
  later: Moment,
) -> Bool {
  left = mix_left(given, config, reading, now, later)
  match given.choice.pace.outlook {
    :keeps_reserve => left >= config.reserve_kg * specks_per_kg
    :below_reserve => left > 0
    :runs_dry => true
    :no_load_coming => false
  }
}

// One speck is laid in a microsecond at 0.01 metres a minute and 0.1 kg a metre.
const specks_per_kg = 60_000_000 * 100 * 10

spec fn mix_left(
  given: Advice,
  config: Config,
  reading: Reading,
  now: Moment,
  later: Moment,
) -> Int {
  paved = config.max_m_per_min.units * max(now.micros() - reading.at.micros(), 0)
    + given.choice.pace.speed.units * (later.micros() - now.micros())
  (reading.kg + arrived_kg(given.loads.counted, now, later)) * specks_per_kg
    - paved * config.kg_per_m.units
}

// A truck that's past its time, and hasn't said that it's here, may never come.
spec fn arrived_kg(loads: [Report], now: Moment, by_when: Moment) -> Int {
  loads.sum(report => if report.waiting or max(now, report.at) < report.arrival < by_when {
    Int(report.kg)
  } else {
    0
  })
}
