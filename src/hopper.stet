// What the paver says about its hopper.
import ./config { Config, Speed }
import ./pace
import ./screening
import ./units { parts_per_kg, rate_at }

pub type HopperKg = Int where 0 <= it <= 100_000

pub data Reading {
  at: Moment,
  kg: HopperKg,
  limit: Speed? = none,  // how fast the paver can go for now, if the crew is holding it down
}

// The fastest speed that may be advised on this reading. It's always in the crew's range.
pub fn Reading.fastest_allowed(self, config: Config) -> Speed {
  claim pace.is_in_range(config, result)
  claim if @limit is some(limit) and limit < config.max_m_per_min {
    result == max(limit, config.min_m_per_min)
  } else {
    result == config.max_m_per_min
  }

  limit = @limit else return config.max_m_per_min
  limit.clamp(config.min_m_per_min, config.max_m_per_min)
}

// The most mix that can have been laid since this reading. The server doesn't know how fast the
// paver has gone, so it assumes the top speed, whatever the limit.
pub fn Reading.kg_laid_since(self, config: Config, now: Moment) -> Int {
  require not screening.is_stale(config, @at, now)
  claim result >= 0
  claim if now <= @at { result == 0 }

  // It's what the top speed lays in the reading's age, rounded up to a millisecond and then to a
  // kilogram.
  spec age = max(now.micros() - @at.micros(), 0)
  claim is_enough(result, config, config.max_m_per_min, age.round_up(1000))
  claim not is_enough(result - 1, config, config.max_m_per_min, age.round_up(1000))

  age_ms = max(now - @at, 0s).micros().ceil_div(1000)
  (rate_at(config, config.max_m_per_min) * age_ms).ceil_div(1000 * parts_per_kg)
}

// Whether this much mix covers paving for this long. A speed's units are hundredths of a metre a
// minute, and those of `kg_per_m` are tenths of a kilogram.
spec fn is_enough(kg: Int, config: Config, speed: Speed, micros: Int) -> Bool {
  kg * 10 * 100 * 60_000_000 >= config.kg_per_m.units * speed.units * micros
}
