// What the server remembers, and how repeated and reordered reports change it.
import ./config { Config }
import ./hopper { Reading }
import ./load { LoadId, Report }
import ./screening

// Advice that names this many loads still fits in one datagram.
pub const max_loads = 500

pub type Convoy {
  pub readonly reports: Map<LoadId, Report> = Map(),
  pub readonly reading: Reading? = none,
}
  claim @reports.size <= max_loads
  // Each report is under its own load's id, so no load has two.
  claim every id, report in @reports { report.load == id }

pub fn Convoy.new() -> Convoy { Convoy {} }

pub type Receipt = recorded | duplicate | superseded

pub table Refusal | message: Str {
  future_dated    | "The report is dated in the future. Check the clocks."
  conflict        | "A different report has the same time. Send this one again with a new time."
  full            | "The server is tracking too many loads."
  stale_reading   | "The newest hopper reading is too old to advise on. Check the clocks."
}

// Keeps a truck's report, if it's the newest for its load.
pub fn Convoy.record_load(edit self, report: Report, now: Moment) -> Receipt fails Refusal {
  claim if succeeds and result is :recorded {
    @reports.get(report.load) == report
  } else {
    identical(self, old self)
  }

  claim @reading == old @reading

  // No report is lost, except to a newer one for the same load.
  claim every id, held in old @reports {
    @reports.get(id) == held or (id == report.load and report.at > held.at)
  }

  claim every id, _ in @reports { id == report.load or (old @reports).has(id) }

  // Such a report would outrank every honest one that followed it.
  if screening.is_future_dated(report.at, now) { fail :future_dated }

  if @reports.get(report.load) is some(held) {
    if report == held { return :duplicate }
    if report.at < held.at { return :superseded }
    if report.at == held.at { fail :conflict }
  } else if @reports.size >= max_loads {
    fail :full
  }

  @reports[report.load] = report
  :recorded
}

// Keeps the paver's reading, if it's the newest.
pub fn Convoy.record_hopper(edit self, reading: Reading, now: Moment) fails Refusal {
  claim if fails { identical(self, old self) }
  claim if succeeds {
    @reading == if old @reading is some(held) and held.at >= reading.at { held } else { reading }
  }

  claim @reports == old @reports

  if screening.is_future_dated(reading.at, now) { fail :future_dated }

  if @reading is some(held) and held.at >= reading.at {
    if held.at == reading.at and held != reading { fail :conflict }
  } else {
    @reading = reading
  }
}

pub fn Convoy.fresh_reading(self, config: Config, now: Moment) -> Reading fails Refusal {
  claim if succeeds {
    @reading == result and not screening.is_stale(config, result.at, now)
  }

  reading = @reading else fail :stale_reading
  if screening.is_stale(config, reading.at, now) { fail :stale_reading }
  if screening.is_future_dated(reading.at, now) { fail :future_dated }
  reading
}
