// Lemmas that carry a supply, or a plan for ranked trucks, back to the reports.
part of advice

// Every rounding leaves the schedule with less mix than there really is.
proof fn schedule_is_cautious(
  given: Advice,
  config: Config,
  supply: Supply,
  reading: Reading,
  now: Moment,
  later: Moment,
) {
  require every report in given.loads.counted { is_usable(config, report, now) }
  require is_supply_of(supply, config, reading, given.loads.counted, now)
  require pace.is_met(given.choice.pace, config, supply)
  require is_awaiting_load(given, now, later)
  claim is_as_promised(given, config, reading, now, later)

  spec ahead = later.micros() - now.micros()
  spec second = ahead.ceil_div(1_000_000)
  spec coming = given.loads.counted.filter(report => not report.waiting)
  spec laid = reading.kg_laid_since(config, now)
  spec rate = given.choice.pace.speed.units * config.kg_per_m.units
  pace.holds_at_every_second(config, supply, given.choice.pace, second)
  pace.holds_at_every_second(config, supply, given.choice.pace, 0)

  // A load that's scheduled before this second has really come before this moment.
  prove supply.delivered(second)
    <= supply.on_site_kg
      + coming.sum(report => if report.arrival < later { Int(report.kg) } else { 0 })
  if given.choice.pace.outlook is not :runs_dry {
    // There's mix on site, so all of the allowance for the reading's age was taken off.
    prove supply.on_site_kg > 0
    prove supply.on_site_kg + laid == reading.kg + waiting_kg(given.loads.counted)

    // Each load that has come was waiting, or has arrived from the road.
    prove arrived_kg(given.loads.counted, now, later)
      == waiting_kg(given.loads.counted)
        + coming.sum(report => if report.arrival < later { Int(report.kg) } else { 0 })
    prove supply.delivered(second) + laid
      <= reading.kg + arrived_kg(given.loads.counted, now, later)
    prove rate * ahead <= rate * second * 1_000_000
  }
}

// What the plan promises is true of the loads that are in its queue.
proof fn counted_loads_follow_plan(
  plan: Plan,
  empty_in_s: Int,
  supply: Supply,
  config: Config,
  usable: [Report],
  reading: Reading,
  now: Moment,
) {
  spec chosen = plan.choice.pace
  spec queue = plan.queue
  spec counted = usable.filter(report => is_queued(report, queue))

  require usable.all_distinct(report => report.load)
  require is_supply_of(supply, config, reading, counted, now)
  require pace.lasts_for(empty_in_s, config, supply, chosen.speed)
  require any site: Site {
    is_site_of(site, config, usable, reading, now)
      and is_best_plan(plan.choice, queue, config, site, reading, now)
  }

  claim gives_each_a_turn(queue, counted, config, now) and pace.is_met(chosen, config, supply)
  claim any site: Site {
    is_site_of(site, config, usable, reading, now)
      and is_best_plan(plan.choice, queue, config, site, reading, now)
      and planning.lasts_for(empty_in_s, config, site, chosen.speed)
  }

  prove every site: Site {
    if is_site_of(site, config, usable, reading, now)
        and is_best_plan(plan.choice, queue, config, site, reading, now) {
      gives_each_a_turn(queue, counted, config, now)
        and pace.is_met(chosen, config, supply)
        and planning.lasts_for(empty_in_s, config, site, chosen.speed)
    }
  } by {
    queue_has_counted_loads(queue, config, site, chosen.speed, usable, now)
    counted_loads_meet_outlook(chosen, queue, supply, config, site, usable, reading, now)
    counted_loads_last_as_planned(
      empty_in_s, queue, supply, config, site, chosen.speed, usable, reading, now,
    )
  }
}

// Ids are distinct, so the queue's ids pick out just the trucks that have turns.
proof fn ids_match_turns(
  queue: [Tip],
  config: Config,
  site: Site,
  speed: Speed,
  usable: [Report],
  now: Moment,
) {
  require site.line.is_of(config, usable, now) and usable.all_distinct(report => report.load)
  require planning.is_queue_at(queue, config, site, speed, now)
  claim site.line.by_urgency.all_distinct(truck => truck.report.load)
  claim every truck in site.line.by_urgency {
    has_turn(truck, site.turns_at(config, speed)) == is_queued(truck.report, queue)
  }
}

proof fn queue_has_counted_loads(
  queue: [Tip],
  config: Config,
  site: Site,
  speed: Speed,
  usable: [Report],
  now: Moment,
) {
  require site.line.is_of(config, usable, now) and usable.all_distinct(report => report.load)
  require planning.is_queue_at(queue, config, site, speed, now)

  spec counted = usable.filter(report => is_queued(report, queue))
  claim gives_each_a_turn(queue, counted, config, now)

  ids_match_turns(queue, config, site, speed, usable, now)
  spec reports = site.line.by_urgency.map(truck => truck.report)
  prove every rank, truck in site.line.by_urgency {
    reports[rank] == truck.report and usable.has(truck.report)
  }
}

// The mix that the plan was judged by is just that of the counted loads.
proof fn counted_loads_meet_outlook(
  chosen: Pace,
  queue: [Tip],
  supply: Supply,
  config: Config,
  site: Site,
  usable: [Report],
  reading: Reading,
  now: Moment,
) {
  require is_site_of(site, config, usable, reading, now)
    and usable.all_distinct(report => report.load)
  require planning.is_met(chosen, config, site)
  require planning.is_queue_at(queue, config, site, chosen.speed, now)

  spec counted = usable.filter(report => is_queued(report, queue))

  require is_supply_of(supply, config, reading, counted, now)

  claim pace.is_met(chosen, config, supply)

  ids_match_turns(queue, config, site, chosen.speed, usable, now)
  spec planned = site.turns_at(config, chosen.speed)
  spec coming = counted.filter(report => not report.waiting)
  prove every report in usable {
    any truck in site.line.by_arrival {
      truck.report == report and is_ready_second(truck.ready_s, report, now)
    }
  }

  prove every i, arrival in supply.arrivals {
    usable.has(coming[i])
      and not coming[i].waiting
      and is_ready_second(arrival.due_s, coming[i], now)
  }

  prove every arrival in supply.arrivals {
    any truck in site.line.by_arrival {
      not truck.report.waiting and truck.ready_s == arrival.due_s
    }
  }

  prove every arrival in supply.arrivals {
    site.delivered(planned, arrival.due_s) == supply.delivered(arrival.due_s)
  } by {
    delivers_the_same(queue, planned, supply, config, site, usable, reading, now, arrival.due_s)
  }
}

// The crew is told the same time until empty that the speed was chosen by.
proof fn counted_loads_last_as_planned(
  seconds: Int,
  queue: [Tip],
  supply: Supply,
  config: Config,
  site: Site,
  speed: Speed,
  usable: [Report],
  reading: Reading,
  now: Moment,
) {
  require is_site_of(site, config, usable, reading, now)
    and usable.all_distinct(report => report.load)
  require planning.is_queue_at(queue, config, site, speed, now)
  require is_supply_of(
    supply,
    config,
    reading,
    usable.filter(report => is_queued(report, queue)),
    now,
  )
  require pace.lasts_for(seconds, config, supply, speed)
  claim planning.lasts_for(seconds, config, site, speed)

  ids_match_turns(queue, config, site, speed, usable, now)
  spec planned = site.turns_at(config, speed)
  prove every second: Int { site.delivered(planned, second) == supply.delivered(second) } by {
    delivers_the_same(queue, planned, supply, config, site, usable, reading, now, second)
  }

  prove every second in 0..seconds {
    site.delivered(planned, second) * parts_per_kg > speed.units * config.kg_per_m.units * second
  } by {
    pace.has_mix_until_empty(config, supply, speed, seconds, second)
  }
}

proof fn delivers_the_same(
  queue: [Tip],
  planned: [Turn],
  supply: Supply,
  config: Config,
  site: Site,
  usable: [Report],
  reading: Reading,
  now: Moment,
  second: Int,
) {
  require is_site_of(site, config, usable, reading, now)
  require every truck in site.line.by_urgency {
    has_turn(truck, planned) == is_queued(truck.report, queue)
  }

  spec counted = usable.filter(report => is_queued(report, queue))

  require is_supply_of(supply, config, reading, counted, now)

  claim site.delivered(planned, second) == supply.delivered(second)

  spec trucks = site.line.by_arrival
  spec reports = trucks.map(truck => truck.report)
  prove is_permutation(reports, usable)
  prove every truck in trucks {
    has_turn(truck, planned) == is_queued(truck.report, queue)
      and is_ready_second(truck.ready_s, truck.report, now)
  }

  permutation_sum(reports, usable, report => if is_queued(report, queue) and report.waiting {
    Int(report.kg)
  } else {
    0
  })

  prove waiting_kg(counted)
    == reports.sum(report => if is_queued(report, queue) and report.waiting {
      Int(report.kg)
    } else {
      0
    })

  prove site.on_site_kg(planned) == supply.on_site_kg
  permutation_sum(reports, usable, report => if is_queued(report, queue) {
    due_kg(report, now, second)
  } else {
    0
  })

  spec coming = counted.filter(report => not report.waiting)
  prove supply.delivered(second)
    == supply.on_site_kg + coming.sum(report => due_kg(report, now, second))
  prove coming.sum(report => due_kg(report, now, second))
    == usable.sum(report => if is_queued(report, queue) { due_kg(report, now, second) } else { 0 })
  prove site.delivered(planned, second)
    == site.on_site_kg(planned) + reports.sum(report => if is_queued(report, queue) {
      due_kg(report, now, second)
    } else {
      0
    })
}

// What this load brings from the road before this second.
spec fn due_kg(report: Report, now: Moment, second: Int) -> Int {
  is_due = (report.arrival - now).micros() <= (second - 1) * 1_000_000
  if is_due and not report.waiting { Int(report.kg) } else { 0 }
}
