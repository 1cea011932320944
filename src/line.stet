// The usable loads as a plan sees them: when each truck is there, and how long its mix stays hot.
import ./config { Config }
import ./convoy { max_loads }
import ./cooling
import ./load { Celsius, Report }

// No load is still hot enough at this second, since it's past the end of any cooling table.
const horizon_s = 100_000

// Whole seconds from now.
pub type Second = Int where 0 <= it <= horizon_s

pub data Truck {
  report: Report,
  rank: Size,  // its place in `Line.by_urgency`
  ready_s: Second,
  last_hot_s: Second,
}

// The same trucks in two orders. Neither depends on the speed, so all the plans share them.
pub type Line { pub readonly by_urgency: List<Truck>, pub readonly by_arrival: List<Truck> }

pub fn Line.of(config: Config, usable: [Report], now: Moment) -> Line {
  require usable.size <= max_loads

  timed = usable
    .map(report => (last_hot_second(config, report, now), report))
    .sorted_by(((last_hot_s, report)) => (last_hot_s, report.load[..]))
  by_urgency = List.filled_by(timed.size, rank => {
    (last_hot_s, report) = timed[rank]
    Truck { report, rank, ready_s: ready_second(report, now), last_hot_s }
  })

  Line { by_arrival: by_urgency.sorted_by(truck => truck.ready_s), by_urgency }
}

// An arrival is rounded up, so that no truck is expected early.
fn ready_second(report: Report, now: Moment) -> Second {
  if report.waiting { 0 } else { (report.arrival - now).micros().ceil_div(1_000_000) }
}

// A load's temperature at this second, or none if it isn't hot enough then.
pub fn celsius_at(config: Config, report: Report, now: Moment, second: Second) -> Celsius? {
  // The truck's clock may be a little ahead of the server's.
  elapsed = max(now - report.at + Duration.from_seconds(second), 0s)
  celsius = report.celsius - try cooling.loss(config.cooling, elapsed)
  if celsius < config.min_celsius { none } else { celsius }
}

// A usable load is hot enough now, and never warms up, so a binary search finds this.
fn last_hot_second(config: Config, report: Report, now: Moment) -> Second {
  var hot: Second = 0, cold: Second = horizon_s
  while cold - hot > 1 {
    middle = (hot + cold) / 2
    if celsius_at(config, report, now, middle) is none { cold = middle } else { hot = middle }
  }

  hot
}
