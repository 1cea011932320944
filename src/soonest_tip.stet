// A plan takes nothing off for the reading's age, so after a delayed reading, a truck may have to
// tip before the first turn. This works out how soon.
import ./config { Config, Speed }
import ./hopper { Reading }
import ./load { Report }
import ./screening { is_usable }
import ./units { Second, parts_per_kg, rate_at, ready_second }

// The first second at which a counted truck is there, and the hopper may have room for it. It's
// none unless the reading is a second old, and there's a first turn that comes later.
pub fn find(
  config: Config,
  reading: Reading,
  counted: [Report],
  speed: Speed,
  first_turn_s: Second?,
  now: Moment,
) -> Int? {
  proved require every report in counted { is_usable(config, report, now) }
  proved require not screening.is_stale(config, reading.at, now)
  claim is_right(result, config, reading, counted, speed, first_turn_s, now)

  turn_s = try first_turn_s
  tip_at_kg = try config.tip_at_kg
  if now - reading.at < 1s { return none }

  there_s = try counted.map(report => ready_second(report, now)).min()
  excess_kg = reading.kg - reading.kg_laid_since(config, now) - tip_at_kg
  room_s = (excess_kg * parts_per_kg).ceil_div(rate_at(config, speed))
  soonest_s = max(room_s, there_s)
  if soonest_s < turn_s { soonest_s } else { none }
}

// The rest of this file defines the claims' terms.

// The soonest tip is given just when the reading is a second old, and it's before the first turn.
pub spec fn is_right(
  soonest_s: Int?,
  config: Config,
  reading: Reading,
  counted: [Report],
  speed: Speed,
  first_turn_s: Second?,
  now: Moment,
) -> Bool {
  turn_s = first_turn_s else return soonest_s is none
  if now - reading.at < 1s { return soonest_s is none }

  (if soonest_s is some(soonest) { 0 <= soonest < turn_s }) and every second in 0..turn_s {
    may_have_to_tip(second, config, reading, counted, speed, now)
      == (soonest_s is some(soonest) and soonest <= second)
  }
}

// A truck is there, and the reading, less its allowance and what's been laid, leaves room for it.
spec fn may_have_to_tip(
  second: Int,
  config: Config,
  reading: Reading,
  counted: [Report],
  speed: Speed,
  now: Moment,
) -> Bool {
  config.tip_at_kg is some(tip_at_kg)
    and not screening.is_stale(config, reading.at, now)
    and is_truck_there(counted, now, second)
    and (reading.kg - reading.kg_laid_since(config, now)) * parts_per_kg
        - speed.units * config.kg_per_m.units * second
      <= tip_at_kg * parts_per_kg
}

pub spec fn is_truck_there(counted: [Report], now: Moment, second: Int) -> Bool {
  any report in counted {
    report.waiting or (report.arrival - now).micros() <= second * 1_000_000
  }
}
