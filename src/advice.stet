// Turns a hopper reading and the trucks' reports into advice.
import ./config { Config }
import ./convoy { Convoy, max_loads }
import ./hopper { Reading }
import ./load { LoadId, Report }
import ./pace { Arrival, OnSiteKg, Pace, Supply }
import ./screening { Exclusion, applies, is_usable }

pub data Excluded { load: LoadId, reason: Exclusion }

pub data Advice {
  pace: Pace,
  empty_in_s: Int,
  on_site_kg: OnSiteKg,
  counted: List<Report>,
  excluded: List<Excluded>,
}

pub fn advise(config: Config, convoy: Convoy, reading: Reading, now: Moment) -> Advice {
  require not screening.is_stale(config, reading.at, now)

  // The pace is worked out from the counted loads alone.
  claim pace.is_right(result.pace, config, supply_from(config, reading, result.counted, now))

  // Those are the newest reports of usable loads, and no load is among them twice.
  claim every report in result.counted {
    convoy.reports.get(report.load) == report and is_usable(config, report, now)
  }

  claim every i, report in result.counted {
    every j in 0..i { result.counted[j].load != report.load }
  }

  // Every other load is named, with a reason that's true of it.
  claim every id, report in convoy.reports {
    result.counted.has(report) or any entry in result.excluded { entry.load == id }
  }

  claim every entry in result.excluded {
    convoy.reports.get(entry.load) is some(report) and applies(entry.reason, config, report, now)
  }

  var counted = List<Report>(), excluded = List<Excluded>()
  for id, report in convoy.reports {
    if screening.exclusion(config, report, now) is some(reason) {
      excluded.push(Excluded { load: id, reason })
    } else {
      counted.push(report)
    }
  }

  supply = supply_from(config, reading, counted, now)
  chosen = pace.choose(config, supply)
  empty_in_s = pace.seconds_until_empty(config, supply, chosen.speed)
  Advice { pace: chosen, empty_in_s, on_site_kg: supply.on_site_kg, counted, excluded }
}

// Each load is either on site or on its way. Arrivals are rounded up, so none is expected early.
fn supply_from(config: Config, reading: Reading, loads: [Report], now: Moment) -> Supply {
  proved require loads.size <= max_loads
  proved require every report in loads { is_usable(config, report, now) }
  proved require not screening.is_stale(config, reading.at, now)
  claim is_supply_of(result, config, reading, loads, now)

  var on_site_kg = Int(reading.kg), arrivals = List<Arrival>()
  for report in loads {
    if report.is_waiting() {
      on_site_kg += report.kg
    } else {
      due_s = (report.arrival - now).micros().ceil_div(1_000_000)
      arrivals.push(Arrival { due_s, kg: report.kg })
    }
  }

  // What was laid since the reading may have come from a waiting truck as well as from the hopper.
  Supply { on_site_kg: max(on_site_kg - reading.kg_laid_since(config, now), 0), arrivals }
}

// Each load that's on its way has an arrival of its own, with its own weight and time.
spec fn is_supply_of(
  supply: Supply,
  config: Config,
  reading: Reading,
  loads: [Report],
  now: Moment,
) -> Bool {
  coming = loads.filter(report => report.arrival > report.at)
  not screening.is_stale(config, reading.at, now)
    and supply.on_site_kg
      == max(reading.kg + waiting_kg(loads) - reading.kg_laid_since(config, now), 0)
    and supply.arrivals.size == coming.size
    and every i, arrival in supply.arrivals {
      arrival.kg == coming[i].kg
        and 0 <= arrival.due_s * 1_000_000 - (coming[i].arrival - now).micros() < 1_000_000
    }
}

spec fn waiting_kg(loads: [Report]) -> Int {
  loads.sum(report => if report.arrival <= report.at { Int(report.kg) } else { 0 })
}
