// What the paver says about its hopper.
import ./config { Config }
import ./pace { parts_per_kg }
import ./screening

pub type HopperKg = Int where 0 <= it <= 100_000

pub data Reading { at: Moment, kg: HopperKg }

// The most mix that can have been laid since this reading. The server doesn't know how fast the
// paver has gone, so it assumes the top speed.
pub fn Reading.kg_laid_since(self, config: Config, now: Moment) -> Int {
  require not screening.is_stale(config, @at, now)
  claim result >= 0
  claim if now <= @at { result == 0 }

  age_ms = max(now - @at, 0s).micros().ceil_div(1000)
  (config.max_m_per_min.units * config.kg_per_m.units * age_ms).ceil_div(1000 * parts_per_kg)
}
