// What the paver says about its hopper.
import ./config { Config }
import ./pace { parts_per_kg }
import ./screening

pub type HopperKg = Int where 0 <= it <= 100_000

pub data Reading { at: Moment, kg: HopperKg }

// The least that can be left now. The server doesn't know how fast the paver has gone since the
// reading, so it assumes the top speed.
pub fn Reading.kg_left(self, config: Config, now: Moment) -> HopperKg {
  require not screening.is_stale(config, @at, now)
  claim result <= @kg
  claim if now <= @at { result == @kg }

  age_ms = max(now - @at, 0s).ms()
  laid_kg =
    (config.max_m_per_min.units * config.kg_per_m.units * age_ms).ceil_div(1000 * parts_per_kg)
  if laid_kg < @kg { @kg - laid_kg } else { 0 }
}
