// Sorts the convoy's loads into those that count and those that don't.
part proofs/roster

import ./config { Config }
import ./convoy { Convoy }
import ./load { LoadId, Report, max_loads }
import ./planning { Tip }
import ./screening { Exclusion, is_first_reason, is_usable }

pub data Excluded { load: LoadId, reason: Exclusion }
pub data Roster { counted: List<Report>, excluded: List<Excluded> }

// Every usable load counts, until a plan leaves it without a turn.
pub fn screen(config: Config, convoy: Convoy, now: Moment) -> Roster {
  claim result.counted == usable_loads(config, convoy, now)
  claim accounts_for_loads(result, config, convoy, now)
  claim every entry in result.excluded { entry.reason is not :cools_in_queue }
  claim result.counted.size + result.excluded.size <= max_loads

  var counted = List<Report>(), excluded = List<Excluded>()
  for id, report in convoy.reports {
    invariant every done in excluded { not _rest.has(done.load) }

    if screening.exclusion(config, report, now) is some(reason) {
      excluded.push(Excluded { load: id, reason })
    } else {
      counted.push(report)
    }
  }

  Roster { counted, excluded }
}

// Only the loads that have a turn in this queue still count.
pub fn Roster.exclude_unqueued(edit self, queue: [Tip]) {
  proved require @counted.size <= max_loads and @excluded.size <= max_loads
  claim splits(self, old self, queue)

  cooled = @counted
    .filter(report => not is_in(queue, report))
    .map(report => Excluded { load: report.load, reason: :cools_in_queue })
  @excluded.append(cooled)
  @counted.retain(report => is_in(queue, report))
}

fn is_in(queue: [Tip], report: Report) -> Bool {
  claim result == is_queued(report, queue)

  queue.any(tip => tip.load == report.load)
}

// The overdue load that was due last, which is the likeliest to have just arrived.
pub fn Roster.last_overdue(self, convoy: Convoy) -> LoadId? {
  claim is_last_overdue(result, self, convoy)

  latest = try @excluded
    .filter(entry => entry.reason is :overdue)
    .filter_map(entry => convoy.reports.get(entry.load))
    .min_by(report => (-report.arrival.micros(), report.load[..]))
  latest.load
}

// The rest of this file defines the claims' terms.

// Every load is in one list, once. It's counted by its newest report if that's usable, and is
// otherwise excluded for its first fault. Only a plan can exclude a usable load.
pub spec fn accounts_for_loads(loads: Roster, config: Config, convoy: Convoy, now: Moment) -> Bool {
  are_usable = every report in loads.counted {
    convoy.reports.get(report.load) == report and is_usable(config, report, now)
  }

  have_reasons = every entry in loads.excluded {
    convoy.reports.get(entry.load) is some(report)
      and if entry.reason is :cools_in_queue {
        config.tip_at_kg is not none and is_usable(config, report, now)
      } else {
        is_first_reason(entry.reason, config, report, now)
      }
  }

  are_all_named = every id, report in convoy.reports {
    loads.counted.has(report) or any entry in loads.excluded { entry.load == id }
  }

  are_usable
    and have_reasons
    and are_all_named
    and loads.counted.all_distinct(report => report.load)
    and loads.excluded.all_distinct(entry => entry.load)
}

pub spec fn usable_loads(config: Config, convoy: Convoy, now: Moment) -> [Report] {
  convoy.reports.values().filter(report => is_usable(config, report, now))
}

pub spec fn is_queued(report: Report, queue: [Tip]) -> Bool {
  any tip in queue { tip.load == report.load }
}

// The usable loads that are in the queue are counted, and the others are added to the excluded.
pub spec fn splits(loads: Roster, screened: Roster, queue: [Tip]) -> Bool {
  loads.counted == screened.counted.filter(report => is_queued(report, queue))
    and loads.excluded
      == screened.excluded
        + screened.counted
          .filter(report => not is_queued(report, queue))
          .map(report => Excluded { load: report.load, reason: :cools_in_queue })
}

// A load is named just when one is overdue. It's the last that was due, and then the first by id.
pub spec fn is_last_overdue(named: LoadId?, loads: Roster, convoy: Convoy) -> Bool {
  id = named else return every entry in loads.excluded {
    entry.reason is not :overdue or not convoy.reports.has(entry.load)
  }

  loads.excluded.has(Excluded { load: id, reason: :overdue })
    and convoy.reports.get(id) is some(last)
    and every entry in loads.excluded {
      if entry.reason is :overdue and convoy.reports.get(entry.load) is some(other) {
        other.arrival < last.arrival or (other.arrival == last.arrival and id <= other.load)
      }
    }
}
