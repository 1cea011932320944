// A lemma about the loads that cool in the queue.
part of roster

// Moving the loads with no turn to the excluded leaves every load in one list, once.
pub proof fn cooled_loads_are_named(
  loads: Roster,
  screened: Roster,
  queue: [Tip],
  config: Config,
  convoy: Convoy,
  now: Moment,
) {
  require accounts_for_loads(screened, config, convoy, now)
  require every entry in screened.excluded { entry.reason is not :cools_in_queue }
  require splits(loads, screened, queue) and config.tip_at_kg is not none
  claim accounts_for_loads(loads, config, convoy, now)

  spec cooled = screened.counted.filter(report => not is_queued(report, queue))
  spec named = cooled.map(report => Excluded { load: report.load, reason: :cools_in_queue })
  prove every entry in named {
    entry.reason is :cools_in_queue
      and convoy.reports.get(entry.load) is some(report)
      and is_usable(config, report, now)
  }

  prove loads.excluded.all_distinct(entry => entry.load)
}
