// What the crew sets for a job.
import json { Json }
import ./cooling
import ./load { Celsius }

pub const max_tip_at_kg = 100_000

pub type MetresPerMinute = Decimal(2)
pub type Speed = MetresPerMinute where 0.01 <= it <= 100
pub type KgPerMetre = Decimal(1)
pub type Usage = KgPerMetre where 0.1 <= it <= 100_000
pub type ReserveKg = Int where 1 <= it <= 100_000
pub type TipAtKg = Int where 1 <= it <= max_tip_at_kg
pub type StaleSeconds = Int where 1 <= it <= 3600

pub data Config {
  kg_per_m: Usage,
  min_m_per_min: Speed,
  max_m_per_min: Speed,
  cooling: cooling.Table,
  min_celsius: Celsius,
  reserve_kg: ReserveKg = 2000,
  stale_after_s: StaleSeconds = 120,
  // when the hopper has room for a truck, if the queue is to be planned
  tip_at_kg: TipAtKg? = none,
}
  where min_m_per_min <= max_m_per_min, "min_m_per_min can't be more than max_m_per_min",
    if tip_at_kg is some(kg) { kg >= reserve_kg }, "tip_at_kg can't be less than reserve_kg"

pub Config is Json { null_is_none = false }

pub fn Config.stale_after(self) -> Duration { Duration.from_seconds(@stale_after_s) }
