// Chooses a speed by planning the queue at each one. A slower speed can lose a load that a faster
// one tips in time, so no speed's outlook can be told from another's.
import json { Json }
import ./config { Config, MetresPerMinute, Speed, TipAtKg }
import ./hopper { HopperKg }
import ./line { Line, Second }
import ./load { Celsius, LoadId }
import ./pace { OnSiteKg, Outlook, Pace, parts_per_kg }
import ./turns { Paver, Turn }

// All that the plans start from.
pub data Site {
  line: Line,
  hopper_kg: HopperKg,
  tip_at_kg: TipAtKg,
  allowance_kg: Size,  // for the reading's age, which a plan is judged with, but made without
}

// A turn, as the crew is told of it.
pub data Tip is Json { load: LoadId, tip_in_s: Second, celsius: Celsius }

fn Site.turns_at(self, config: Config, speed: Speed) -> List<Turn> {
  rate = speed.units * config.kg_per_m.units
  turns.plan(@line, Paver { hopper_kg: @hopper_kg, tip_at_kg: @tip_at_kg, rate })
}

pub fn queue_at(config: Config, site: Site, speed: Speed, now: Moment) -> List<Tip> {
  site.turns_at(config, speed).map(turn => {
    report = site.line.by_urgency[turn.rank].report
    celsius = line.celsius_at(config, report, now, turn.second)
      else panic("a load is hot enough at its turn")
    Tip { load: report.load, tip_in_s: turn.second, celsius }
  })
}

pub fn choose(config: Config, site: Site) -> Pace {
  if site.line.by_arrival.all(truck => truck.report.waiting) {
    return Pace { outlook: :no_load_coming, speed: slowest_tipping_most(config, site) }
  }

  var fallback = Pace { outlook: :runs_dry, speed: config.min_m_per_min }
  for units in reverse config.min_m_per_min.units..config.max_m_per_min.units + 1 {
    speed = MetresPerMinute.units(units)
    lowest = lowest_level(config, site, speed)
    if lowest >= config.reserve_kg * parts_per_kg { return Pace { outlook: :keeps_reserve, speed } }
    if lowest > 0 { fallback = Pace { outlook: :below_reserve, speed } }
  }

  fallback
}

fn slowest_tipping_most(config: Config, site: Site) -> Speed {
  var best = config.min_m_per_min, most_kg = 0
  for units in config.min_m_per_min.units..config.max_m_per_min.units + 1 {
    speed = MetresPerMinute.units(units)
    kg = waiting_kg(site.line, with_turns(config, site, speed))
    if kg > most_kg { (best, most_kg) = (speed, kg) }
  }

  best
}

// The least mix on site just before any load arrives, in parts.
fn lowest_level(config: Config, site: Site, speed: Speed) -> Int {
  has_turn = with_turns(config, site, speed)
  rate = speed.units * config.kg_per_m.units
  var kg = max(site.hopper_kg + waiting_kg(site.line, has_turn) - site.allowance_kg, 0)
  var lowest = Int.max_value()
  for truck in site.line.by_arrival {
    if truck.report.waiting { continue }

    // Of loads that arrive together, the first sets the level, so they don't cover for each other.
    lowest = min(lowest, kg * parts_per_kg - rate * truck.ready_s)
    if has_turn[truck.rank] { kg += truck.report.kg }
  }

  lowest
}

// Whether each truck gets a turn, by its rank.
fn with_turns(config: Config, site: Site, speed: Speed) -> List<Bool> {
  var has_turn = List.filled(site.line.by_urgency.size, false)
  for turn in site.turns_at(config, speed) { has_turn[turn.rank] = true }
  has_turn
}

fn waiting_kg(line: Line, has_turn: [Bool]) -> Int {
  line.by_arrival.sum(truck => if truck.report.waiting and has_turn[truck.rank] {
    Int(truck.report.kg)
  } else {
    0
  })
}
