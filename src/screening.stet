// Decides whether a load counts.
import ./config { Config }
import ./cooling
import ./load { Report }

// How far a sender's clock may run ahead of the server's.
const max_clock_lead = 5s

// The last of these is for a usable load that gets no turn, so only a plan can give it.
pub type Exclusion = stale | future_dated | overdue | past_cooling_table | too_cold | cools_in_queue

pub fn is_stale(config: Config, at: Moment, now: Moment) -> Bool {
  claim result == (now.micros() - at.micros() > config.stale_after_s * 1_000_000)

  now - at > config.stale_after()
}

pub fn is_future_dated(at: Moment, now: Moment) -> Bool {
  claim result == (at.micros() - now.micros() > 5_000_000)

  at - now > max_clock_lead
}

// Returns the first reason why this load doesn't count, or none if it does.
pub fn exclusion(config: Config, report: Report, now: Moment) -> Exclusion? {
  claim (result is none) == is_usable(config, report, now)
  claim if result is some(reason) { is_first_reason(reason, config, report, now) }

  if is_stale(config, report.at, now) { return :stale }

  // Such a report is refused as it comes in, but the server's clock may have been set back since.
  if is_future_dated(report.at, now) { return :future_dated }

  // The truck's clock may be a little ahead of the server's.
  present = max(now, report.at)
  if not report.waiting and report.arrival <= present { return :overdue }

  // A load that is waiting at the paver goes on cooling.
  available_at = if report.waiting { present } else { report.arrival }
  lost = cooling.loss(config.cooling, available_at - report.at) else return :past_cooling_table
  if report.celsius - lost < config.min_celsius { :too_cold } else { none }
}

// What each reason means.
pub spec fn applies(reason: Exclusion, config: Config, report: Report, now: Moment) -> Bool {
  age = now.micros() - report.at.micros()
  trip = if report.waiting { 0s } else { report.arrival - report.at }
  lost = cooling.loss(config.cooling, max(0s, max(trip, now - report.at)))
  match reason {
    :stale => age > config.stale_after_s * 1_000_000
    :future_dated => age < -5_000_000
    :overdue => not report.waiting and (report.arrival <= now or report.arrival <= report.at)
    :past_cooling_table => lost is none
    :too_cold => lost is some(degrees) and report.celsius < config.min_celsius + degrees
    :cools_in_queue => false
  }
}

// A load with several faults is excluded for the one with the lowest rank.
pub spec fn is_first_reason(
  reason: Exclusion,
  config: Config,
  report: Report,
  now: Moment,
) -> Bool {
  applies(reason, config, report, now) and every other: Exclusion {
    if rank(other) < rank(reason) { not applies(other, config, report, now) }
  }
}

spec fn rank(reason: Exclusion) -> Int {
  match reason {
    :stale => 1
    :future_dated => 2
    :overdue => 3
    :past_cooling_table => 4
    :too_cold => 5
    :cools_in_queue => 6
  }
}

pub spec fn is_usable(config: Config, report: Report, now: Moment) -> Bool {
  every reason: Exclusion { not applies(reason, config, report, now) }
}
