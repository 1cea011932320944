// What the server remembers, and how repeated and reordered reports change it.
import ./config { Config }
import ./hopper { Reading }
import ./load { LoadId, Report, max_loads }
import ./screening

// Far more than a paver takes in a day.
const max_tipped = 10_000

// This is longer than any config lets a report stay fresh, so only stale ones are forgotten.
const report_lifetime = 2h

// A shift, since a truck may go on reporting a load that it has tipped.
const tip_span = 12h

// By then, every report that the tip covers is too old to be accepted.
const tip_lifetime = tip_span + report_lifetime

pub type Convoy {
  pub readonly reports: Map<LoadId, Report> = Map(),
  pub readonly reading: Reading? = none,
  pub readonly tipped: Map<LoadId, Moment> = Map(),  // the newest `at` that has named each
}
  claim @reports.size <= max_loads and @tipped.size <= max_tipped
  // Each report is under its own load's id, so no load has two.
  claim every id, report in @reports { report.load == id }
  // No load is both in the hopper and on its way.
  claim every _, report in @reports { not @was_tipped(report) }
  // No method, even one that's added later, replaces a reading or a report except by a newer one.
  claim every method {
    if old @reading is some(held) {
      @reading is some(kept) and (kept == held or kept.at > held.at)
    }
  }

  claim every method {
    every id, held in old @reports {
      if @reports.get(id) is some(kept) { kept == held or kept.at > held.at }
    }
  }

pub fn Convoy.new() -> Convoy { Convoy {} }

pub type Receipt = recorded | duplicate | superseded | tipped

pub table Refusal | message: Str {
  future_dated    | "The report is dated in the future. Check the clocks."
  too_old         | "The report is over two hours old. Check the clocks."
  conflict        | "A different report has the same time. Send this one again with a new time."
  full            | "The server is tracking too many loads."
  stale_reading   | "The newest hopper reading is too old to advise on. Check the clocks."
}

// Whether a tip of this report's id is about the same load, and not an earlier one with that id.
// Only the senders' times decide, so it doesn't matter when either datagram comes, or how often.
fn covers(named_at: Moment, report: Report) -> Bool { report.at - named_at <= tip_span }

// Keeps a truck's report, if it's the newest for its load.
pub fn Convoy.record_load(edit self, report: Report, now: Moment) -> Receipt fails Refusal {
  claim if succeeds { (old self).gives_receipt(result, report, now) }
  claim if fails refusal { (old self).refuses_load(refusal, report, now) }
  claim if succeeds and result is :recorded {
    has_noted_load(old self, self, report)
  } else {
    identical(self, old self)
  }

  // A newer report is never passed over without a refusal, unless its load has been tipped.
  claim if succeeds and not @was_tipped(report) {
    @reports.get(report.load) is some(kept) and kept.at >= report.at
  }

  // No report is lost, except to a newer one for the same load.
  claim every id, held in old @reports {
    @reports.get(id) == held or (id == report.load and report.at > held.at)
  }

  if @tipped.get(report.load) is some(named_at) and covers(named_at, report) { return :tipped }

  // Such a report would outrank every honest one that followed it.
  if screening.is_future_dated(report.at, now) { fail :future_dated }
  if now - report.at > report_lifetime { fail :too_old }

  if @reports.get(report.load) is some(held) {
    if report == held { return :duplicate }
    if report.at < held.at { return :superseded }
    if report.at == held.at { fail :conflict }
  } else if @reports.size >= max_loads {
    fail :full
  }

  @reports[report.load] = report
  :recorded
}

// Keeps the paver's reading, if it's the newest. The loads that it says were tipped stop counting
// either way, since a newer reading includes them too.
pub fn Convoy.record_hopper(edit self, reading: Reading, tipped: [LoadId], now: Moment)
    fails Refusal {
  claim fails == any refusal: Refusal { (old self).refuses_hopper(refusal, reading, tipped, now) }
  claim if fails refusal {
    (old self).refuses_hopper(refusal, reading, tipped, now) and identical(self, old self)
  }

  claim if succeeds { has_noted_hopper(old self, self, reading, tipped) }

  // However late this comes, it takes away no report that may be about a later load with that id.
  claim every id, held in old @reports {
    @reports.get(id) == held or (tipped.has(id) and held.at - reading.at <= 12h)
  }

  if screening.is_future_dated(reading.at, now) { fail :future_dated }

  named = Set.of(tipped).keys()  // A load that's named twice takes the room of one.
  prove every id: LoadId { named.has(id) == tipped.has(id) }
  prove is_permutation(named, SpecSet.of(tipped).keys())
  prove named.count(id => not @tipped.has(id))
    == SpecSet.of(tipped).keys().count(id => not @tipped.has(id))
  if named.count(id => not @tipped.has(id)) > max_tipped - @tipped.size { fail :full }

  if @reading is some(held) and held.at >= reading.at {
    if held.at == reading.at and held != reading { fail :conflict }
  } else {
    @reading = reading
  }

  for done, id in named {
    invariant every known, _ in old @tipped { @tipped.has(known) }
    invariant has_noted_hopper(old self, self, reading, named[..done])
    invariant @tipped.size
      <= (old @tipped).size + named[..done].count(other => not (old @tipped).has(other))

    if @reports.get(id) is some(held) and covers(reading.at, held) { @reports.swap_remove(id) }
    @tipped[id] = max(reading.at, @tipped.get(id) else reading.at)
  }
}

pub fn Convoy.fresh_reading(self, config: Config, now: Moment) -> Reading fails Refusal {
  claim if succeeds {
    @reading == result
      and not screening.is_stale(config, result.at, now)
      and not screening.is_future_dated(result.at, now)
  }

  claim if fails refusal { @withholds_advice(refusal, config, now) }

  reading = @reading else fail :stale_reading
  if screening.is_stale(config, reading.at, now) { fail :stale_reading }
  if screening.is_future_dated(reading.at, now) { fail :future_dated }
  reading
}

// Makes room for new loads, and keeps long-gone ones out of the advice.
pub fn Convoy.forget_old(edit self, now: Moment) {
  claim every id, report in @reports { (old @reports).get(id) == report }
  claim every id, report in old @reports {
    @reports.has(id) or every config: Config { screening.is_stale(config, report.at, now) }
  }

  // A report is kept for just two hours, and a tipped load for just fourteen.
  claim every id, report in old @reports { @reports.has(id) == (now - report.at <= 2h) }
  claim every id, named_at in old @tipped { @tipped.has(id) == (now - named_at <= 14h) }
  claim every id, named_at in @tipped { (old @tipped).get(id) == named_at }
  claim @reading == old @reading

  @reports.retain((_, report) => now - report.at <= report_lifetime)
  @tipped.retain((_, named_at) => now - named_at <= tip_lifetime)
}

// The rest of this file defines the claims' terms. They spell out the limits in NOTES.md, so that a
// slip in a constant above can't change both sides.

// The paver named this load after the report was made, or no more than 12 hours before.
spec fn Convoy.was_tipped(self, report: Report) -> Bool {
  @tipped.get(report.load) is some(named_at) and report.at - named_at <= 12h
}

// When a truck gets each receipt. Just one receipt or refusal fits any report.
pub spec fn Convoy.gives_receipt(self, receipt: Receipt, report: Report, now: Moment) -> Bool {
  held = @reports.get(report.load)
  is_heard = not @was_tipped(report) and is_timely(report.at, now)
  match receipt {
    :recorded => is_heard
      and if held is some(kept) { kept.at < report.at } else { @reports.size < 500 }
    :duplicate => is_heard and held == report
    :superseded => is_heard and held is some(kept) and kept.at > report.at
    :tipped => @was_tipped(report)
  }
}

pub spec fn Convoy.refuses_load(self, refusal: Refusal, report: Report, now: Moment) -> Bool {
  held = @reports.get(report.load)
  not @was_tipped(report) and match refusal {
    :future_dated => report.at - now > 5s
    :too_old => now - report.at > 2h
    :conflict =>
      is_timely(report.at, now) and held is some(kept) and kept.at == report.at and kept != report
    :full => is_timely(report.at, now) and held is none and @reports.size == 500
    :stale_reading => false
  }
}

// This report is now its load's, and nothing else has changed.
pub spec fn has_noted_load(before: Convoy, after: Convoy, report: Report) -> Bool {
  after.reading == before.reading and after.tipped == before.tipped and every id: LoadId {
    after.reports.get(id) == if id == report.load { report } else { before.reports.get(id) }
  }
}

// When the paver's report is turned away. A stale one isn't, since its tipped loads still matter.
pub spec fn Convoy.refuses_hopper(
  self,
  refusal: Refusal,
  reading: Reading,
  tipped: [LoadId],
  now: Moment,
) -> Bool {
  is_ahead = reading.at - now > 5s
  fits = @tipped.size + SpecSet.of(tipped).keys().count(id => not @tipped.has(id)) <= 10_000
  match refusal {
    :future_dated => is_ahead
    :full => not is_ahead and not fits
    :conflict => not is_ahead
      and fits
      and @reading is some(held)
      and held.at == reading.at
      and (held.kg != reading.kg or held.limit != reading.limit)
    :too_old | :stale_reading => false
  }
}

// The newest reading is held, and each named load is tipped as of the newest report to name it. The
// reports on those loads are gone, and no other load has changed.
pub spec fn has_noted_hopper(
  before: Convoy,
  after: Convoy,
  reading: Reading,
  tipped: [LoadId],
) -> Bool {
  newest = if before.reading is some(held) and held.at >= reading.at { held } else { reading }
  after.reading == newest and every id: LoadId {
    is_news = tipped.has(id) and not (before.tipped.get(id) is some(at) and at >= reading.at)
    is_gone = before.reports.get(id) is some(report) and after.was_tipped(report)
    after.tipped.get(id) == (if is_news { reading.at } else { before.tipped.get(id) })
      and if is_gone {
        not after.reports.has(id)
      } else {
        after.reports.get(id) == before.reports.get(id)
      }
  }
}

// When the newest reading is no basis for advice.
pub spec fn Convoy.withholds_advice(self, refusal: Refusal, config: Config, now: Moment) -> Bool {
  reading = @reading else return refusal is :stale_reading
  match refusal {
    :stale_reading => screening.is_stale(config, reading.at, now)
    :future_dated => screening.is_future_dated(reading.at, now)
    :too_old | :conflict | :full => false
  }
}

spec fn is_timely(at: Moment, now: Moment) -> Bool { at - now <= 5s and now - at <= 2h }
