// The units that mix and time are counted in, and how large the counts can get. The bounds refuse
// no input. They're what lets the prover show that the arithmetic never overflows.
import ./config { Config, Speed }
import ./load { Report, max_load_kg, max_loads }

// Mix is counted in parts of a kilogram, which keeps the arithmetic exact. One part is laid in a
// second at 0.01 metres a minute and 0.1 kg a metre.
pub const parts_per_kg = 60 * 100 * 10

// The parts that are laid in a second. The most is at 100 metres a minute and 100 tonnes a metre.
pub type Rate = Int where 1 <= it <= 10_000_000_000

pub fn rate_at(config: Config, speed: Speed) -> Rate { speed.units * config.kg_per_m.units }

// How many whole seconds this much mix lasts.
pub fn seconds_to_lay(kg: Int, rate: Rate) -> Int {
  proved require 0 <= kg <= max_supply_kg

  kg * parts_per_kg / rate
}

// The most mix that all the trucks can bring.
pub const max_convoy_kg = max_loads * max_load_kg

// A round number that's over `max_convoy_kg` and a full hopper together.
const max_on_site_kg = 100_000_000

pub type OnSiteKg = Int where 0 <= it <= max_on_site_kg

// The mix that's on site and the mix that's on its way are each bounded alone, so these add up.
pub const max_supply_kg = max_on_site_kg + max_convoy_kg

// A cooling table ends within a day. So by this second, every usable load has arrived, and none is
// still hot enough.
pub const horizon_s = 100_000

// Whole seconds from now.
pub type Second = Int where 0 <= it <= horizon_s

// The first second at which a truck is there. An arrival is rounded up, so that no truck is
// expected early.
pub fn ready_second(report: Report, now: Moment) -> Second {
  proved require report.waiting or 0s < report.arrival - now <= 1s * horizon_s
  claim is_ready_second(result, report, now)

  if report.waiting { 0 } else { (report.arrival - now).micros().ceil_div(1_000_000) }
}

pub spec fn is_ready_second(second: Int, report: Report, now: Moment) -> Bool {
  rounding = second * 1_000_000 - (report.arrival - now).micros()
  if report.waiting { second == 0 } else { 0 <= rounding < 1_000_000 }
}
