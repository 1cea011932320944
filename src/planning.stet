// Chooses a speed for a job with `tip_at_kg`, by planning the queue at each one. A slower speed can
// lose a load that a faster one tips in time, so no speed's outlook can be told from another's.
part proofs/planning

import json { Json }
import ./config { Config, MetresPerMinute, Speed, TipAtKg }
import ./hopper { HopperKg }
import ./line { Line, Truck, is_celsius_at }
import ./load { Celsius, LoadId }
import ./pace { Choice, Outlook, Pace, is_in_range }
import ./turns { Paver, Turn, are_sound, has_turn, is_plan }
import ./units { OnSiteKg, Second, max_convoy_kg, parts_per_kg, rate_at, seconds_to_lay }

// All that the plans start from.
pub data Site {
  line: Line,
  hopper_kg: HopperKg,
  tip_at_kg: TipAtKg,
  allowance_kg: Size,  // for the reading's age, which a plan is judged with, but made without
}

// A turn, as the crew is told of it.
pub data Tip is Json { load: LoadId, tip_in_s: Second, celsius: Celsius }

pub fn Site.turns_at(self, config: Config, speed: Speed) -> List<Turn> {
  spec paver = Paver {
    hopper_kg: @hopper_kg,
    tip_at_kg: @tip_at_kg,
    rate: speed.units * config.kg_per_m.units,
  }

  claim is_plan(result, @line, paver) and are_sound(result, @line)
  claim never panics
  claim terminates

  rate = rate_at(config, speed)
  turns.plan(@line, Paver { hopper_kg: @hopper_kg, tip_at_kg: @tip_at_kg, rate })
}

pub fn queue_at(config: Config, site: Site, speed: Speed, now: Moment) -> List<Tip> {
  proved require site.line.is_timed(config, now)
  claim is_queue_at(result, config, site, speed, now)

  site.turns_at(config, speed).map(turn => {
    report = site.line.by_urgency[turn.rank].report
    celsius = line.celsius_at(config, report, now, turn.second)
      else panic("a load is hot enough at its turn")
    Tip { load: report.load, tip_in_s: turn.second, celsius }
  })
}

// The speeds on each side of the limit are searched once, so a limit takes no more plans.
pub fn choose(config: Config, site: Site, limit: Speed) -> Choice {
  proved require is_in_range(config, limit)
  claim is_best_up_to(result.pace, config, site, limit)
  claim is_best_up_to(result.unlimited, config, site, config.max_m_per_min)
  claim if result.unlimited.speed <= limit { result.pace == result.unlimited }

  allowed = best_between(config, site, config.min_m_per_min, limit)
  faster = best_between(config, site, limit, config.max_m_per_min)
  unlimited = if faster.beats(allowed) { faster } else { allowed }
  proof unbeaten_is_best(allowed, config, site, limit)
  Choice { pace: allowed.pace(), unlimited: unlimited.pace() }
}

// What a plan comes to: its outlook, with any figure that plans with that outlook are compared by.
type Outcome =
  | keeps_reserve
  | below_reserve
  | runs_dry(empty_in_s: Int)
  | no_load_coming(tipped_kg: Int)

data Trial { speed: Speed, outcome: Outcome }

// Whether this is the better advice. Of two different speeds, one always beats the other.
fn Trial.beats(self, other: Trial) -> Bool {
  is_slower = @speed < other.speed
  match (@outcome, other.outcome) {
    (:keeps_reserve, :keeps_reserve) => @speed > other.speed
    (:below_reserve, :below_reserve) => is_slower
    (:runs_dry(seconds), :runs_dry(rival)) => seconds > rival or (seconds == rival and is_slower)
    (:no_load_coming(kg), :no_load_coming(rival)) => kg > rival or (kg == rival and is_slower)
    else => standing(@outcome) > standing(other.outcome)
  }
}

// If no load is on its way, every speed has that outcome, so its standing decides nothing.
table standing(outcome: Outcome) -> Int {
  :keeps_reserve     => 3
  :below_reserve     => 2
  :runs_dry(_)       => 1
  :no_load_coming(_) => 0
}

fn Trial.pace(self) -> Pace {
  outlook: Outlook = match @outcome {
    :keeps_reserve => :keeps_reserve
    :below_reserve => :below_reserve
    :runs_dry(_) => :runs_dry
    :no_load_coming(_) => :no_load_coming
  }

  Pace { outlook, speed: @speed }
}

fn best_between(config: Config, site: Site, low: Speed, high: Speed) -> Trial {
  proved require low <= high
  claim is_best_between(result, config, site, low.units, high.units)

  var best = trial_at(config, site, high)
  for hundredths in reverse low.units..high.units {
    // It's the best of the speeds so far, which are the faster ones.
    invariant is_best_between(best, config, site, hundredths, high.units)

    // No slower speed could beat it.
    if best.outcome is :keeps_reserve { break }

    slower = trial_at(config, site, MetresPerMinute.units(hundredths))
    if slower.beats(best) { best = slower }
  }

  best
}

fn trial_at(config: Config, site: Site, speed: Speed) -> Trial {
  claim result.speed == speed and is_true_trial(result, config, site)
  claim never panics
  claim terminates

  gets_turn = turn_flags(config, site, speed)
  waiting = waiting_kg(site.line, gets_turn)
  if site.line.by_arrival.all(truck => truck.report.waiting) {
    return Trial { speed, outcome: :no_load_coming(waiting) }
  }

  on_site_kg = max(site.hopper_kg + waiting - site.allowance_kg, 0)
  Trial { speed, outcome: outcome_of_arrivals(config, site, speed, gets_turn, on_site_kg) }
}

// The mix on site is lowest just before a load arrives, so this looks at each arrival in order.
fn outcome_of_arrivals(
  config: Config,
  site: Site,
  speed: Speed,
  gets_turn: [Bool],
  on_site_kg: OnSiteKg,
) -> Outcome {
  spec planned = site.turns_at(config, speed)
  spec trucks = site.line.by_arrival
  proved require is_load_coming(site) and on_site_kg == site.on_site_kg(planned)
  proved require are_flags_of(gets_turn, planned, site.line)
  claim is_true_trial(Trial { speed, outcome: result }, config, site)
  claim never panics
  claim terminates

  rate = rate_at(config, speed)
  var kg = Int(on_site_kg), is_short = false
  for at, truck in site.line.by_arrival {
    invariant kg == on_site_kg + trucks[..at].sum(done => coming_kg(done, planned))
    invariant lasts_until(trucks[..at], config, site, speed)
    invariant is_short == any done in trucks[..at] {
      not done.report.waiting
        and level(config, site, speed, done.ready_s) < config.reserve_kg * parts_per_kg
    }

    if truck.report.waiting { continue }

    // Of loads that arrive together, the first sets the level, so they don't cover for each other.
    proof delivered_before(site, planned, at, truck.ready_s)
    parts_left = kg * parts_per_kg - rate * truck.ready_s
    if parts_left <= 0 {
      proof runs_out(config, site, speed, at, kg)
      return :runs_dry(seconds_to_lay(kg, rate))
    }

    if parts_left < config.reserve_kg * parts_per_kg { is_short = true }
    if gets_turn[truck.rank] { kg += truck.report.kg }
  }

  if is_short { :below_reserve } else { :keeps_reserve }
}

// Whether each truck gets a turn, by its rank.
fn turn_flags(config: Config, site: Site, speed: Speed) -> List<Bool> {
  claim are_flags_of(result, site.turns_at(config, speed), site.line)

  var gets_turn = List.filled(site.line.by_urgency.size, false)
  for turn in site.turns_at(config, speed) { gets_turn[turn.rank] = true }
  gets_turn
}

fn waiting_kg(line: Line, gets_turn: [Bool]) -> Int {
  proved require gets_turn.size == line.by_urgency.size
  claim 0 <= result <= max_convoy_kg
  claim result
    == line.by_arrival.sum(truck => if truck.report.waiting and gets_turn.get(truck.rank) == true {
      Int(truck.report.kg)
    } else {
      0
    })

  line.by_arrival.sum(truck => if truck.report.waiting and gets_turn[truck.rank] {
    Int(truck.report.kg)
  } else {
    0
  })
}

// The rest of this file defines the claims' terms.

// This is the right pace for a range that ends at `top`.
pub spec fn is_best_up_to(pace: Pace, config: Config, site: Site, top: Speed) -> Bool {
  speed = pace.speed
  config.min_m_per_min <= speed <= top
    and (pace.outlook is :no_load_coming) == not is_load_coming(site)
    and is_met(pace, config, site)
    and every other: Speed {
      if config.min_m_per_min <= other <= top { is_preferred(pace, other, config, site) }
    }
}

// The trial beats every other speed whose units are in this range.
spec fn is_best_between(best: Trial, config: Config, site: Site, low: Int, high: Int) -> Bool {
  low <= best.speed.units <= high and is_true_trial(best, config, site) and every other: Speed {
    if low <= other.units <= high and other != best.speed {
      best.beats(trial_at(config, site, other))
    }
  }
}

spec fn is_true_trial(trial: Trial, config: Config, site: Site) -> Bool {
  speed = trial.speed
  (trial.outcome is :no_load_coming(_)) == not is_load_coming(site) and match trial.outcome {
    :keeps_reserve => keeps_reserve(config, site, speed)
    :below_reserve => not keeps_reserve(config, site, speed) and not empties(config, site, speed)
    :runs_dry(seconds) => empties(config, site, speed) and lasts_for(seconds, config, site, speed)
    :no_load_coming(kg) => kg == tipped_kg(config, site, speed)
  }
}

// The other speed is no better than this pace, and if it's slower, it's worse.
spec fn is_preferred(pace: Pace, other: Speed, config: Config, site: Site) -> Bool {
  speed = pace.speed
  match pace.outlook {
    :keeps_reserve => other <= speed or not keeps_reserve(config, site, other)
    :below_reserve =>
      not keeps_reserve(config, site, other) and (other >= speed or empties(config, site, other))
    :runs_dry => empties(config, site, other) and every seconds: Int {
      every rival: Int {
        if lasts_for(seconds, config, site, speed) and lasts_for(rival, config, site, other) {
          rival < seconds or (rival == seconds and other >= speed)
        }
      }
    }
    :no_load_coming => tipped_kg(config, site, other) < tipped_kg(config, site, speed)
      or (tipped_kg(config, site, other) == tipped_kg(config, site, speed) and other >= speed)
  }
}

// This speed's own plan is enough for what the outlook promises, however the speed was chosen.
pub spec fn is_met(pace: Pace, config: Config, site: Site) -> Bool {
  match pace.outlook {
    :keeps_reserve => keeps_reserve(config, site, pace.speed)
    :below_reserve => not empties(config, site, pace.speed)
    :runs_dry => true
    :no_load_coming => not is_load_coming(site)
  }
}

// The queue has this speed's turns in order, each with its load's temperature at that second.
pub spec fn is_queue_at(
  queue: [Tip],
  config: Config,
  site: Site,
  speed: Speed,
  now: Moment,
) -> Bool {
  planned = site.turns_at(config, speed)
  queue.size == planned.size and every i, tip in queue {
    site.line.by_urgency.get(planned[i].rank) is some(truck)
      and tip.load == truck.report.load
      and tip.tip_in_s == planned[i].second
      and tip.celsius >= config.min_celsius
      and is_celsius_at(tip.celsius, config, truck.report, now, tip.tip_in_s)
  }
}

spec fn are_flags_of(gets_turn: [Bool], planned: [Turn], line: Line) -> Bool {
  gets_turn.size == line.by_urgency.size
    and every truck in line.by_arrival { gets_turn[truck.rank] == has_turn(truck, planned) }
}

spec fn is_load_coming(site: Site) -> Bool {
  any truck in site.line.by_arrival { not truck.report.waiting }
}

spec fn tipped_kg(config: Config, site: Site, speed: Speed) -> Int {
  planned = site.turns_at(config, speed)
  site.line.by_arrival.sum(truck => added_kg(truck, planned))
}

// These look just before every usable load arrives, even one that gets no turn.
spec fn keeps_reserve(config: Config, site: Site, speed: Speed) -> Bool {
  every truck in site.line.by_arrival {
    truck.report.waiting
      or level(config, site, speed, truck.ready_s) >= config.reserve_kg * parts_per_kg
  }
}

spec fn empties(config: Config, site: Site, speed: Speed) -> Bool {
  any truck in site.line.by_arrival {
    not truck.report.waiting and level(config, site, speed, truck.ready_s) <= 0
  }
}

// There's mix on site at every second until these trucks have arrived.
spec fn lasts_until(trucks: [Truck], config: Config, site: Site, speed: Speed) -> Bool {
  every truck in trucks {
    truck.report.waiting
      or every second in 0..truck.ready_s + 1 { level(config, site, speed, second) > 0 }
  }
}

// The mix runs out at this second or before the next, and no sooner.
pub spec fn lasts_for(seconds: Int, config: Config, site: Site, speed: Speed) -> Bool {
  left = level(config, site, speed, seconds)
  seconds >= 0
    and left >= 0
    and (left == 0 or level(config, site, speed, seconds + 1) < 0)
    and every second in 0..seconds { level(config, site, speed, second) > 0 }
}

// The parts that are on site at this second, before any load that's due then has arrived.
spec fn level(config: Config, site: Site, speed: Speed, second: Int) -> Int {
  site.delivered(site.turns_at(config, speed), second) * parts_per_kg
    - speed.units * config.kg_per_m.units * second
}

pub spec fn Site.delivered(self, planned: [Turn], second: Int) -> Int {
  @on_site_kg(planned) + @line.by_arrival.sum(truck => if truck.ready_s < second {
    coming_kg(truck, planned)
  } else {
    0
  })
}

pub spec fn Site.on_site_kg(self, planned: [Turn]) -> Int {
  waiting =
    @line.by_arrival.sum(truck => if truck.report.waiting { added_kg(truck, planned) } else { 0 })
  max(@hopper_kg + waiting - @allowance_kg, 0)
}

spec fn coming_kg(truck: Truck, planned: [Turn]) -> Int {
  if truck.report.waiting { 0 } else { added_kg(truck, planned) }
}

// A load that gets no turn adds no mix.
spec fn added_kg(truck: Truck, planned: [Turn]) -> Int {
  if has_turn(truck, planned) { Int(truck.report.kg) } else { 0 }
}
