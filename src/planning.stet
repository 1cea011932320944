// Chooses a speed by planning the queue at each one. A slower speed can lose a load that a faster
// one tips in time, so no speed's outlook can be told from another's.
import json { Json }
import ./config { Config, MetresPerMinute, Speed, TipAtKg }
import ./hopper { HopperKg }
import ./line { Line, Second, Truck, is_celsius_at }
import ./load { Celsius, LoadId }
import ./pace { Outlook, Pace, is_in_range, parts_per_kg }
import ./turns { Paver, Turn, are_sound, has_turn, is_plan }

// All that the plans start from.
pub data Site {
  line: Line,
  hopper_kg: HopperKg,
  tip_at_kg: TipAtKg,
  allowance_kg: Size,  // for the reading's age, which a plan is judged with, but made without
}

// A turn, as the crew is told of it.
pub data Tip is Json { load: LoadId, tip_in_s: Second, celsius: Celsius }

pub fn Site.turns_at(self, config: Config, speed: Speed) -> List<Turn> {
  spec paver = Paver {
    hopper_kg: @hopper_kg,
    tip_at_kg: @tip_at_kg,
    rate: speed.units * config.kg_per_m.units,
  }

  claim is_plan(result, @line, paver) and are_sound(result, @line)
  claim never panics
  claim terminates

  rate = speed.units * config.kg_per_m.units
  turns.plan(@line, Paver { hopper_kg: @hopper_kg, tip_at_kg: @tip_at_kg, rate })
}

pub fn queue_at(config: Config, site: Site, speed: Speed, now: Moment) -> List<Tip> {
  proved require site.line.is_timed(config, now)
  claim is_queue_at(result, config, site, speed, now)

  site.turns_at(config, speed).map(turn => {
    report = site.line.by_urgency[turn.rank].report
    celsius = line.celsius_at(config, report, now, turn.second)
      else panic("a load is hot enough at its turn")
    Tip { load: report.load, tip_in_s: turn.second, celsius }
  })
}

pub fn choose(config: Config, site: Site) -> Pace {
  claim is_right(result, config, site)

  if site.line.by_arrival.all(truck => truck.report.waiting) {
    return Pace { outlook: :no_load_coming, speed: slowest_tipping_most(config, site) }
  }

  choose_up_to(config, site, config.max_m_per_min)
}

// A pace that's over the limit gives way to the limit. But a load may cool in the queue at that
// speed, so it's judged by its own plan, and a slower speed wins if it has a better outlook.
pub fn hold_down(config: Config, site: Site, unlimited: Pace, limit: Speed) -> Pace {
  proved require is_right(unlimited, config, site) and is_in_range(config, limit)
  claim is_held_down(result, config, site, unlimited, limit)
  claim is_met(result, config, site)

  if unlimited.speed <= limit { return unlimited }

  match unlimited.outlook {
    :no_load_coming => Pace { outlook: :no_load_coming, speed: limit }

    // Every speed below the unlimited one was found to empty the hopper.
    :below_reserve | :runs_dry => {
      spec best = Pace { outlook: :runs_dry, speed: config.min_m_per_min }
      prove is_best_up_to(best, config, site, limit)
      Pace { outlook: :runs_dry, speed: limit }
    }
    :keeps_reserve => {
      best = choose_up_to(config, site, limit)
      is_limit_as_good = best.outlook is :runs_dry
        or (best.outlook is :below_reserve and lowest_level(config, site, limit) > 0)
      if is_limit_as_good { Pace { ..best, speed: limit } } else { best }
    }
  }
}

// The best pace that's no faster than `top`, while a load is on its way.
fn choose_up_to(config: Config, site: Site, top: Speed) -> Pace {
  proved require is_in_range(config, top)
  claim is_best_up_to(result, config, site, top)

  var fallback = Pace { outlook: :runs_dry, speed: config.min_m_per_min }
  for units in reverse config.min_m_per_min.units..top.units + 1 {
    // No speed so far keeps the reserve, and those below the fallback empty the hopper.
    invariant every tried: Speed {
      if units <= tried.units and tried <= top {
        not keeps_reserve(config, site, tried)
          and if fallback.outlook is :runs_dry or tried < fallback.speed {
            empties(config, site, tried)
          }
      }
    }

    // Once a speed is found that doesn't empty the hopper, the fallback is such a speed.
    invariant if fallback.outlook is :runs_dry {
      fallback.speed == config.min_m_per_min
    } else {
      fallback.outlook is :below_reserve
        and fallback.speed.units >= units
        and not empties(config, site, fallback.speed)
    }

    speed = MetresPerMinute.units(units)
    lowest = lowest_level(config, site, speed)
    if lowest >= config.reserve_kg * parts_per_kg { return Pace { outlook: :keeps_reserve, speed } }
    if lowest > 0 { fallback = Pace { outlook: :below_reserve, speed } }
  }

  fallback
}

fn slowest_tipping_most(config: Config, site: Site) -> Speed {
  proved require not is_load_coming(site)
  claim is_in_range(config, result) and is_slowest_tipping_most(result, config, site)

  var best = config.min_m_per_min, most_kg = 0
  for units in config.min_m_per_min.units..config.max_m_per_min.units + 1 {
    invariant is_in_range(config, best) and best.units <= units
    invariant most_kg == tipped_kg(config, site, best)
      or (units == config.min_m_per_min.units and most_kg == 0)
    invariant every tried: Speed {
      if config.min_m_per_min <= tried and tried.units < units {
        tipped_kg(config, site, tried) <= most_kg
          and (tried >= best or tipped_kg(config, site, tried) < most_kg)
      }
    }

    speed = MetresPerMinute.units(units)
    kg = waiting_kg(site.line, with_turns(config, site, speed))
    if kg > most_kg { (best, most_kg) = (speed, kg) }
  }

  best
}

// The least mix on site just before any load arrives, in parts.
fn lowest_level(config: Config, site: Site, speed: Speed) -> Int {
  claim (result >= config.reserve_kg * parts_per_kg) == keeps_reserve(config, site, speed)
  claim (result <= 0) == empties(config, site, speed)

  gets_turn = with_turns(config, site, speed)
  rate = speed.units * config.kg_per_m.units
  var kg = max(site.hopper_kg + waiting_kg(site.line, gets_turn) - site.allowance_kg, 0)
  var lowest = Int.max_value()
  spec planned = site.turns_at(config, speed)
  spec trucks = site.line.by_arrival
  spec start = kg
  prove start == site.on_site_kg(planned)
  for at, truck in site.line.by_arrival {
    invariant kg == start + trucks[..at].sum(done => coming_kg(done, planned))
    invariant every done in trucks[..at] {
      done.report.waiting or lowest <= level(config, site, speed, done.ready_s)
    }

    invariant lowest == Int.max_value() or any done in trucks {
      not done.report.waiting and lowest >= level(config, site, speed, done.ready_s)
    }

    if truck.report.waiting { continue }

    proof delivered_before(site, planned, at)

    // Of loads that arrive together, the first sets the level, so they don't cover for each other.
    lowest = min(lowest, kg * parts_per_kg - rate * truck.ready_s)
    if gets_turn[truck.rank] { kg += truck.report.kg }
  }

  lowest
}

// Whether each truck gets a turn, by its rank.
fn with_turns(config: Config, site: Site, speed: Speed) -> List<Bool> {
  claim result.size == site.line.by_urgency.size
  claim every truck in site.line.by_arrival {
    result[truck.rank] == has_turn(truck, site.turns_at(config, speed))
  }

  var gets_turn = List.filled(site.line.by_urgency.size, false)
  for turn in site.turns_at(config, speed) { gets_turn[turn.rank] = true }
  gets_turn
}

fn waiting_kg(line: Line, gets_turn: [Bool]) -> Int {
  proved require gets_turn.size == line.by_urgency.size
  claim 0 <= result <= 50_000_000
  claim result
    == line.by_arrival.sum(truck => if truck.report.waiting and gets_turn.get(truck.rank) == true {
      Int(truck.report.kg)
    } else {
      0
    })

  line.by_arrival.sum(truck => if truck.report.waiting and gets_turn[truck.rank] {
    Int(truck.report.kg)
  } else {
    0
  })
}

// The trucks ahead of this one are those that arrive before it, and perhaps some that come with it.
proof fn delivered_before(site: Site, planned: [Turn], at: Int) {
  require 0 <= at < site.line.by_arrival.size

  spec trucks = site.line.by_arrival
  spec second = trucks[at].ready_s
  spec ahead = site.on_site_kg(planned) + trucks[..at].sum(truck => coming_kg(truck, planned))
  claim site.delivered(planned, second) <= ahead
  claim site.delivered(planned, second) == ahead
    or any truck in trucks[..at] { not truck.report.waiting and truck.ready_s == second }

  prove trucks == trucks[..at] + trucks[at..]
}

// The rest of this file defines the claims' terms.

pub spec fn is_right(pace: Pace, config: Config, site: Site) -> Bool {
  if is_load_coming(site) {
    is_best_up_to(pace, config, site, config.max_m_per_min)
  } else {
    pace.outlook is :no_load_coming
      and is_in_range(config, pace.speed)
      and is_slowest_tipping_most(pace.speed, config, site)
  }
}

spec fn is_best_up_to(pace: Pace, config: Config, site: Site, top: Speed) -> Bool {
  speed = pace.speed
  config.min_m_per_min <= speed <= top and match pace.outlook {
    :keeps_reserve => keeps_reserve(config, site, speed) and every faster: Speed {
      if speed < faster <= top { not keeps_reserve(config, site, faster) }
    }
    :below_reserve => not empties(config, site, speed) and every other: Speed {
      if config.min_m_per_min <= other <= top {
        not keeps_reserve(config, site, other) and (other >= speed or empties(config, site, other))
      }
    }
    :runs_dry => speed == config.min_m_per_min and every other: Speed {
      if config.min_m_per_min <= other <= top { empties(config, site, other) }
    }
    :no_load_coming => false
  }
}

// A pace that's over the limit becomes the limit, unless a slower speed has a better outlook.
pub spec fn is_held_down(
  pace: Pace,
  config: Config,
  site: Site,
  unlimited: Pace,
  limit: Speed,
) -> Bool {
  if unlimited.speed <= limit { return pace == unlimited }
  if not is_load_coming(site) {
    return pace.outlook is :no_load_coming and pace.speed == limit
  }

  any best: Pace {
    is_best_up_to(best, config, site, limit)
      and pace.outlook == best.outlook
      and pace.speed
        == if outlook_at(config, site, limit) == best.outlook { limit } else { best.speed }
  }
}

spec fn outlook_at(config: Config, site: Site, speed: Speed) -> Outlook {
  if keeps_reserve(config, site, speed) { return :keeps_reserve }
  if empties(config, site, speed) { :runs_dry } else { :below_reserve }
}

// This speed's own plan is enough for what the outlook promises, however the speed was chosen.
pub spec fn is_met(pace: Pace, config: Config, site: Site) -> Bool {
  match pace.outlook {
    :keeps_reserve => keeps_reserve(config, site, pace.speed)
    :below_reserve => not empties(config, site, pace.speed)
    :runs_dry => true
    :no_load_coming => not is_load_coming(site)
  }
}

// The queue has this speed's turns in order, each with its load's temperature at that second.
pub spec fn is_queue_at(
  queue: [Tip],
  config: Config,
  site: Site,
  speed: Speed,
  now: Moment,
) -> Bool {
  planned = site.turns_at(config, speed)
  queue.size == planned.size and every i, tip in queue {
    site.line.by_urgency.get(planned[i].rank) is some(truck)
      and tip.load == truck.report.load
      and tip.tip_in_s == planned[i].second
      and tip.celsius >= config.min_celsius
      and is_celsius_at(tip.celsius, config, truck.report, now, tip.tip_in_s)
  }
}

spec fn is_load_coming(site: Site) -> Bool {
  any truck in site.line.by_arrival { not truck.report.waiting }
}

spec fn is_slowest_tipping_most(speed: Speed, config: Config, site: Site) -> Bool {
  most = tipped_kg(config, site, speed)
  every other: Speed {
    if is_in_range(config, other) {
      tipped_kg(config, site, other) < most
        or (tipped_kg(config, site, other) == most and other >= speed)
    }
  }
}

spec fn tipped_kg(config: Config, site: Site, speed: Speed) -> Int {
  planned = site.turns_at(config, speed)
  site.line.by_arrival.sum(truck => added_kg(truck, planned))
}

// These look just before every usable load arrives, even one that gets no turn.
spec fn keeps_reserve(config: Config, site: Site, speed: Speed) -> Bool {
  every truck in site.line.by_arrival {
    truck.report.waiting
      or level(config, site, speed, truck.ready_s) >= config.reserve_kg * parts_per_kg
  }
}

spec fn empties(config: Config, site: Site, speed: Speed) -> Bool {
  any truck in site.line.by_arrival {
    not truck.report.waiting and level(config, site, speed, truck.ready_s) <= 0
  }
}

// The parts that are on site at this second, before any load that's due then has arrived.
spec fn level(config: Config, site: Site, speed: Speed, second: Int) -> Int {
  site.delivered(site.turns_at(config, speed), second) * parts_per_kg
    - speed.units * config.kg_per_m.units * second
}

pub spec fn Site.delivered(self, planned: [Turn], second: Int) -> Int {
  @on_site_kg(planned) + @line.by_arrival.sum(truck => if truck.ready_s < second {
    coming_kg(truck, planned)
  } else {
    0
  })
}

pub spec fn Site.on_site_kg(self, planned: [Turn]) -> Int {
  waiting =
    @line.by_arrival.sum(truck => if truck.report.waiting { added_kg(truck, planned) } else { 0 })
  max(@hopper_kg + waiting - @allowance_kg, 0)
}

spec fn coming_kg(truck: Truck, planned: [Turn]) -> Int {
  if truck.report.waiting { 0 } else { added_kg(truck, planned) }
}

// A load that gets no turn adds no mix.
spec fn added_kg(truck: Truck, planned: [Turn]) -> Int {
  if has_turn(truck, planned) { Int(truck.report.kg) } else { 0 }
}
