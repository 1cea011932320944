// Turns a hopper reading and the trucks' reports into advice.
import ./config { Config }
import ./convoy { Convoy, max_loads }
import ./hopper { HopperKg, Reading }
import ./load { LoadId, Report }
import ./pace { Arrival, Pace, Supply }
import ./screening { Exclusion, applies, is_usable }

pub data Excluded { load: LoadId, reason: Exclusion }

pub data Advice {
  pace: Pace,
  empty_in_s: Int,
  hopper_kg: HopperKg,
  counted: List<Report>,
  excluded: List<Excluded>,
}

pub fn advise(config: Config, convoy: Convoy, reading: Reading, now: Moment) -> Advice {
  require not screening.is_stale(config, reading.at, now)

  // The pace is worked out from the counted loads alone.
  claim pace.is_right(
    result.pace,
    config,
    supply_from(config, result.hopper_kg, result.counted, now),
  )

  // Those are the newest reports of usable loads, and no load is among them twice.
  claim every report in result.counted {
    convoy.reports.get(report.load) == report and is_usable(config, report, now)
  }

  claim every i, report in result.counted {
    every j in 0..i { result.counted[j].load != report.load }
  }

  // Every other load is named, with a reason that's true of it.
  claim every id, report in convoy.reports {
    result.counted.has(report) or any entry in result.excluded { entry.load == id }
  }

  claim every entry in result.excluded {
    convoy.reports.get(entry.load) is some(report) and applies(entry.reason, config, report, now)
  }

  var counted = List<Report>(), excluded = List<Excluded>()
  for id, report in convoy.reports {
    if screening.exclusion(config, report, now) is some(reason) {
      excluded.push(Excluded { load: id, reason })
    } else {
      counted.push(report)
    }
  }

  hopper_kg = reading.kg_left(config, now)
  supply = supply_from(config, hopper_kg, counted, now)
  chosen = pace.choose(config, supply)
  empty_in_s = pace.seconds_until_empty(config, supply, chosen.speed)
  Advice { pace: chosen, empty_in_s, hopper_kg, counted, excluded }
}

// Each load is either on site or on its way. Arrivals are rounded up, so none is expected early.
fn supply_from(config: Config, hopper_kg: HopperKg, loads: [Report], now: Moment) -> Supply {
  proved require loads.size <= max_loads
  proved require every report in loads { is_usable(config, report, now) }
  claim result.on_site_kg + result.arrivals.sum(arrival => Int(arrival.kg))
    == hopper_kg + loads.sum(report => Int(report.kg))
  claim result.on_site_kg
    == hopper_kg + loads.sum(report => if report.arrival <= report.at { Int(report.kg) } else { 0 })
  claim every arrival in result.arrivals {
    any report in loads {
      report.kg == arrival.kg
        and 0 <= arrival.due_s * 1_000_000 - (report.arrival - now).micros() < 1_000_000
    }
  }

  var on_site_kg = Int(hopper_kg), arrivals = List<Arrival>()
  for report in loads {
    if report.is_waiting() {
      on_site_kg += report.kg
    } else {
      due_s = (report.arrival - now).micros().ceil_div(1_000_000)
      arrivals.push(Arrival { due_s, kg: report.kg })
    }
  }

  Supply { on_site_kg, arrivals }
}
