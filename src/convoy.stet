// What the server remembers, and how repeated and reordered reports change it.
import ./config { Config }
import ./hopper { Reading }
import ./load { LoadId, Report }
import ./screening

// Advice that names this many loads still fits in one datagram.
pub const max_loads = 500

// Far more than a paver takes in a day.
const max_tipped = 10_000

// This is longer than any config lets a report stay fresh, so only stale ones are forgotten.
const report_lifetime = 2h

// A shift, since a truck may go on reporting a load that it has tipped.
const tipped_lifetime = 12h

pub type Convoy {
  pub readonly reports: Map<LoadId, Report> = Map(),
  pub readonly reading: Reading? = none,
  pub readonly tipped: Map<LoadId, Moment> = Map(),  // when the paver last named each
}
  claim @reports.size <= max_loads and @tipped.size <= max_tipped
  // Each report is under its own load's id, so no load has two.
  claim every id, report in @reports { report.load == id }
  // No load is both in the hopper and on its way.
  claim every id, _ in @reports { not @tipped.has(id) }
  // No method, even one that's added later, replaces a reading or a report except by a newer one.
  claim every method {
    if old @reading is some(held) {
      @reading is some(kept) and (kept == held or kept.at > held.at)
    }
  }

  claim every method {
    every id, held in old @reports {
      if @reports.get(id) is some(kept) { kept == held or kept.at > held.at }
    }
  }

pub fn Convoy.new() -> Convoy { Convoy {} }

pub type Receipt = recorded | duplicate | superseded | tipped

pub table Refusal | message: Str {
  future_dated    | "The report is dated in the future. Check the clocks."
  too_old         | "The report is over two hours old. Check the clocks."
  conflict        | "A different report has the same time. Send this one again with a new time."
  full            | "The server is tracking too many loads."
  stale_reading   | "The newest hopper reading is too old to advise on. Check the clocks."
}

// Keeps a truck's report, if it's the newest for its load.
pub fn Convoy.record_load(edit self, report: Report, now: Moment) -> Receipt fails Refusal {
  claim if succeeds { (old self).gives_receipt(result, report, now) }
  claim if fails refusal { (old self).refuses_load(refusal, report, now) }
  claim if succeeds and result is :recorded {
    has_noted_load(old self, self, report)
  } else {
    identical(self, old self)
  }

  // A newer report is never passed over without a refusal, unless its load has been tipped.
  claim if succeeds and not @tipped.has(report.load) {
    @reports.get(report.load) is some(kept) and kept.at >= report.at
  }

  // No report is lost, except to a newer one for the same load.
  claim every id, held in old @reports {
    @reports.get(id) == held or (id == report.load and report.at > held.at)
  }

  if @tipped.has(report.load) { return :tipped }

  // Such a report would outrank every honest one that followed it.
  if screening.is_future_dated(report.at, now) { fail :future_dated }
  if now - report.at > report_lifetime { fail :too_old }

  if @reports.get(report.load) is some(held) {
    if report == held { return :duplicate }
    if report.at < held.at { return :superseded }
    if report.at == held.at { fail :conflict }
  } else if @reports.size >= max_loads {
    fail :full
  }

  @reports[report.load] = report
  :recorded
}

// Keeps the paver's reading, if it's the newest. The loads that it says were tipped stop counting
// either way, since a newer reading includes them too.
pub fn Convoy.record_hopper(edit self, reading: Reading, tipped: [LoadId], now: Moment)
    fails Refusal {
  claim fails == any refusal: Refusal { (old self).refuses_hopper(refusal, reading, tipped, now) }
  claim if fails refusal {
    (old self).refuses_hopper(refusal, reading, tipped, now) and identical(self, old self)
  }

  claim if succeeds { has_noted_hopper(old self, self, reading, tipped, now) }

  // However late this comes, it takes away no report that may be about a later load with that id.
  claim every id, held in old @reports {
    @reports.get(id) == held or (tipped.has(id) and held.at - reading.at <= 12h)
  }

  if screening.is_future_dated(reading.at, now) { fail :future_dated }

  named = Set.of(tipped).keys()  // A load that's named twice takes the room of one.
  prove every id: LoadId { named.has(id) == tipped.has(id) }
  prove is_permutation(named, SpecSet.of(tipped).keys())
  prove named.count(id => not @tipped.has(id))
    == SpecSet.of(tipped).keys().count(id => not @tipped.has(id))
  if named.count(id => not @tipped.has(id)) > max_tipped - @tipped.size { fail :full }

  if @reading is some(held) and held.at >= reading.at {
    if held.at == reading.at and held != reading { fail :conflict }
  } else {
    @reading = reading
  }

  for done, id in named {
    invariant every known, _ in old @tipped { @tipped.has(known) }
    invariant has_noted_hopper(old self, self, reading, named[..done], now)
    invariant @tipped.size
      <= (old @tipped).size + named[..done].count(other => not (old @tipped).has(other))

    @reports.swap_remove(id)
    @tipped[id] = now
  }
}

pub fn Convoy.fresh_reading(self, config: Config, now: Moment) -> Reading fails Refusal {
  claim if succeeds {
    @reading == result
      and not screening.is_stale(config, result.at, now)
      and not screening.is_future_dated(result.at, now)
  }

  claim if fails refusal { @withholds_advice(refusal, config, now) }

  reading = @reading else fail :stale_reading
  if screening.is_stale(config, reading.at, now) { fail :stale_reading }
  if screening.is_future_dated(reading.at, now) { fail :future_dated }
  reading
}

// Makes room for new loads, and keeps long-gone ones out of the advice.
pub fn Convoy.forget_old(edit self, now: Moment) {
  claim every id, report in @reports { (old @reports).get(id) == report }
  claim every id, report in old @reports {
    @reports.has(id) or every config: Config { screening.is_stale(config, report.at, now) }
  }

  // A report is kept for just two hours, and a tipped load for just twelve.
  claim every id, report in old @reports { @reports.has(id) == (now - report.at <= 2h) }
  claim every id, named_at in old @tipped { @tipped.has(id) == (now - named_at <= 12h) }
  claim every id, named_at in @tipped { (old @tipped).get(id) == named_at }
  claim @reading == old @reading

  @reports.retain((_, report) => now - report.at <= report_lifetime)
  @tipped.retain((_, named_at) => now - named_at <= tipped_lifetime)
}

// The rest of this file defines the claims' terms. They spell out the limits in NOTES.md, so that a
// slip in a constant above can't change both sides.

// When a truck gets each receipt. Just one receipt or refusal fits any report.
pub spec fn Convoy.gives_receipt(self, receipt: Receipt, report: Report, now: Moment) -> Bool {
  held = @reports.get(report.load)
  is_heard = not @tipped.has(report.load) and is_timely(report.at, now)
  match receipt {
    :recorded => is_heard
      and if held is some(kept) { kept.at < report.at } else { @reports.size < 500 }
    :duplicate => is_heard and held == report
    :superseded => is_heard and held is some(kept) and kept.at > report.at
    :tipped => @tipped.has(report.load)
  }
}

pub spec fn Convoy.refuses_load(self, refusal: Refusal, report: Report, now: Moment) -> Bool {
  held = @reports.get(report.load)
  not @tipped.has(report.load) and match refusal {
    :future_dated => report.at - now > 5s
    :too_old => now - report.at > 2h
    :conflict =>
      is_timely(report.at, now) and held is some(kept) and kept.at == report.at and kept != report
    :full => is_timely(report.at, now) and held is none and @reports.size == 500
    :stale_reading => false
  }
}

// This report is now its load's, and nothing else has changed.
pub spec fn has_noted_load(before: Convoy, after: Convoy, report: Report) -> Bool {
  after.reading == before.reading and after.tipped == before.tipped and every id: LoadId {
    after.reports.get(id) == if id == report.load { report } else { before.reports.get(id) }
  }
}

// When the paver's report is turned away. A stale one isn't, since its tipped loads still matter.
pub spec fn Convoy.refuses_hopper(
  self,
  refusal: Refusal,
  reading: Reading,
  tipped: [LoadId],
  now: Moment,
) -> Bool {
  is_ahead = reading.at - now > 5s
  fits = @tipped.size + SpecSet.of(tipped).keys().count(id => not @tipped.has(id)) <= 10_000
  match refusal {
    :future_dated => is_ahead
    :full => not is_ahead and not fits
    :conflict => not is_ahead
      and fits
      and @reading is some(held)
      and held.at == reading.at
      and held.kg != reading.kg
    :too_old | :stale_reading => false
  }
}

// The newest reading is held, and each named load is off the road, and tipped as of now. No other
// load has changed.
pub spec fn has_noted_hopper(
  before: Convoy,
  after: Convoy,
  reading: Reading,
  tipped: [LoadId],
  now: Moment,
) -> Bool {
  newest = if before.reading is some(held) and held.at >= reading.at { held } else { reading }
  after.reading == newest and every id: LoadId {
    if tipped.has(id) {
      after.tipped.get(id) == now and not after.reports.has(id)
    } else {
      after.tipped.get(id) == before.tipped.get(id)
        and after.reports.get(id) == before.reports.get(id)
    }
  }
}

// When the newest reading is no basis for advice.
pub spec fn Convoy.withholds_advice(self, refusal: Refusal, config: Config, now: Moment) -> Bool {
  reading = @reading else return refusal is :stale_reading
  match refusal {
    :stale_reading => screening.is_stale(config, reading.at, now)
    :future_dated => screening.is_future_dated(reading.at, now)
    :too_old | :conflict | :full => false
  }
}

spec fn is_timely(at: Moment, now: Moment) -> Bool { at - now <= 5s and now - at <= 2h }
