// Works out how long a supply of mix lasts, and chooses a speed for a job without `tip_at_kg`. With
// it, planning.stet chooses the speed.
import ./config { Config, MetresPerMinute, Speed }
import ./load { LoadKg, max_loads }
import ./units { OnSiteKg, horizon_s, max_supply_kg, parts_per_kg, rate_at, seconds_to_lay }

pub type DueSeconds = Int where 1 <= it <= horizon_s

pub data Arrival { due_s: DueSeconds, kg: LoadKg }

pub data Supply {
  on_site_kg: OnSiteKg,     // in the hopper, and in trucks that are waiting to tip
  arrivals: List<Arrival>,  // in any order
} where arrivals.size <= max_loads

pub type Outlook = keeps_reserve | below_reserve | runs_dry | no_load_coming
pub data Pace { outlook: Outlook, speed: Speed }

// The best pace that the limit allows, and what it would be with no limit.
pub data Choice { pace: Pace, unlimited: Pace }

pub fn Choice.is_held_down(self) -> Bool { @pace.speed < @unlimited.speed }

// All the mix that gets here before this second. A load is no help until it has arrived.
fn Supply.kg_before(self, second: Int) -> Int {
  claim result == @delivered(second)
  claim 0 <= result <= max_supply_kg

  @on_site_kg + @arrivals.sum(arrival => if arrival.due_s < second { Int(arrival.kg) } else { 0 })
}

pub fn choose(config: Config, supply: Supply, limit: Speed) -> Choice {
  proved require is_in_range(config, limit)
  claim is_right(result.unlimited, config, supply) and is_met(result.pace, config, supply)

  // With no queue to cool in, going slower only leaves more mix, so the outlook stands.
  unlimited = unlimited_pace(config, supply)
  Choice { pace: Pace { ..unlimited, speed: min(unlimited.speed, limit) }, unlimited }
}

fn unlimited_pace(config: Config, supply: Supply) -> Pace {
  claim is_right(result, config, supply)

  slowest = config.min_m_per_min
  if supply.arrivals.is_empty() { return Pace { outlook: :no_load_coming, speed: slowest } }

  if fastest_keeping_reserve(config, supply) is some(speed) {
    return Pace { outlook: :keeps_reserve, speed }
  }

  runs_dry = supply.arrivals.any(arrival => is_empty_at(config, supply, slowest, arrival.due_s))
  Pace { outlook: if runs_dry { :runs_dry } else { :below_reserve }, speed: slowest }
}

// The hopper is lowest just before each arrival, so each arrival sets a limit on the speed.
fn fastest_keeping_reserve(config: Config, supply: Supply) -> Speed? {
  claim if result is some(speed) {
    is_in_range(config, speed) and keeps_reserve(config, supply, speed)
  }

  claim every other: Speed {
    if is_in_range(config, other) and keeps_reserve(config, supply, other) {
      result is some(speed) and other <= speed
    }
  }

  var fastest = config.max_m_per_min.units
  for arrival in supply.arrivals {
    spare = (supply.kg_before(arrival.due_s) - config.reserve_kg) * parts_per_kg
    fastest = min(fastest, spare.floor_div(config.kg_per_m.units * arrival.due_s))
  }

  if fastest < config.min_m_per_min.units { none } else { MetresPerMinute.units(fastest) }
}

fn is_empty_at(config: Config, supply: Supply, speed: Speed, second: DueSeconds) -> Bool {
  claim result == (level(config, supply, speed, second) <= 0)

  supply.kg_before(second) * parts_per_kg <= rate_at(config, speed) * second
}

// How many whole seconds the mix lasts at this speed, if no other load turns up.
pub fn seconds_until_empty(config: Config, supply: Supply, speed: Speed) -> Int {
  claim lasts_for(result, config, supply, speed)

  first_late = supply.arrivals
    .filter(arrival => is_empty_at(config, supply, speed, arrival.due_s))
    .min_by(arrival => arrival.due_s)
  cutoff = first_late?.due_s else Int.max_value()
  kg = supply.kg_before(cutoff)
  seconds = seconds_to_lay(kg, rate_at(config, speed))

  // The loads that were added up are the ones that come in time.
  prove seconds <= cutoff
  prove every arrival in supply.arrivals {
    if arrival.due_s < cutoff { arrival.due_s <= seconds }
  }

  prove if every arrival in supply.arrivals {
    arrival.due_s >= cutoff or arrival.due_s != seconds
  } {
    supply.delivered(seconds) == kg
  }

  seconds
}

// The hopper holds what the outlook promises at every second until the last load is due, and not
// only at the moments that `choose` looks at.
pub proof fn holds_at_every_second(config: Config, supply: Supply, pace: Pace, second: Int) {
  require is_met(pace, config, supply)
  require any arrival in supply.arrivals { second <= arrival.due_s }
  claim if pace.outlook is :keeps_reserve {
    level(config, supply, pace.speed, second) >= config.reserve_kg * parts_per_kg
  }

  claim pace.outlook is :runs_dry or level(config, supply, pace.speed, second) > 0

  coming = supply.arrivals.filter(arrival => arrival.due_s >= second)
  if coming.min_by(arrival => arrival.due_s) is some(next) {
    prove supply.delivered(second) == supply.delivered(next.due_s)
  }
}

// There's mix at every second before it runs out, and not only as each load arrives.
pub proof fn has_mix_until_empty(
  config: Config,
  supply: Supply,
  speed: Speed,
  empty_s: Int,
  second: Int,
) {
  require lasts_for(empty_s, config, supply, speed) and second < empty_s
  claim level(config, supply, speed, second) > 0

  coming = supply.arrivals.filter(arrival => second <= arrival.due_s < empty_s)
  if coming.min_by(arrival => arrival.due_s) is some(next) {
    prove supply.delivered(second) == supply.delivered(next.due_s)
  }
}

// With no queue to cool in, going faster never makes the mix last longer.
pub proof fn faster_never_lasts_longer(
  config: Config,
  supply: Supply,
  speed: Speed,
  faster: Speed,
) {
  require speed <= faster

  spec seconds = seconds_until_empty(config, supply, speed)
  spec rival = seconds_until_empty(config, supply, faster)
  claim rival <= seconds

  if seconds < rival { has_mix_until_empty(config, supply, faster, rival, seconds) }
  if seconds + 1 < rival {
    has_mix_until_empty(config, supply, faster, rival, seconds + 1)
  }
}

// The rest of this file defines the claims' terms.

pub spec fn is_right(pace: Pace, config: Config, supply: Supply) -> Bool {
  is_slowest = pace.speed == config.min_m_per_min
  is_fastest = every faster: Speed {
    if pace.speed < faster <= config.max_m_per_min { not keeps_reserve(config, supply, faster) }
  }

  is_safe = keeps_reserve(config, supply, pace.speed)
  empties = any arrival in supply.arrivals { level(config, supply, pace.speed, arrival.due_s) <= 0 }
  is_in_range(config, pace.speed) and match pace.outlook {
    :keeps_reserve => is_safe and is_fastest and not empties and not supply.arrivals.is_empty()
    :below_reserve => is_slowest and not is_safe and not empties
    :runs_dry => is_slowest and empties
    :no_load_coming => is_slowest and supply.arrivals.is_empty()
  }
}

// This supply is enough for what the outlook promises, however the speed was chosen.
pub spec fn is_met(pace: Pace, config: Config, supply: Supply) -> Bool {
  match pace.outlook {
    :keeps_reserve => keeps_reserve(config, supply, pace.speed)
    :below_reserve => every arrival in supply.arrivals {
      level(config, supply, pace.speed, arrival.due_s) > 0
    }
    :runs_dry => true
    :no_load_coming => supply.arrivals.is_empty()
  }
}

// The mix runs out at this second or before the next, and not while waiting for an earlier load.
pub spec fn lasts_for(seconds: Int, config: Config, supply: Supply, speed: Speed) -> Bool {
  left = level(config, supply, speed, seconds)
  seconds >= 0
    and left >= 0
    and (left == 0 or level(config, supply, speed, seconds + 1) < 0)
    and every arrival in supply.arrivals {
      if arrival.due_s < seconds { level(config, supply, speed, arrival.due_s) > 0 }
    }
}

pub spec fn is_in_range(config: Config, speed: Speed) -> Bool {
  config.min_m_per_min <= speed <= config.max_m_per_min
}

spec fn keeps_reserve(config: Config, supply: Supply, speed: Speed) -> Bool {
  every arrival in supply.arrivals {
    level(config, supply, speed, arrival.due_s) >= config.reserve_kg * parts_per_kg
  }
}

// The parts that are left at this second, before any load that's due then has tipped.
spec fn level(config: Config, supply: Supply, speed: Speed, second: Int) -> Int {
  supply.delivered(second) * parts_per_kg - speed.units * config.kg_per_m.units * second
}

pub spec fn Supply.delivered(self, second: Int) -> Int {
  @on_site_kg + @arrivals.sum(arrival => if arrival.due_s < second { Int(arrival.kg) } else { 0 })
}
