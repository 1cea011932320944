// The usable loads as a plan sees them: when each truck is there, and how long its mix stays hot.
import ./config { Config }
import ./cooling
import ./load { Celsius, Report, max_loads }
import ./screening { is_usable }
import ./units { Second, horizon_s, is_ready_second, ready_second }

pub data Truck {
  report: Report,
  rank: Size,  // its place in `Line.by_urgency`
  ready_s: Second,
  last_hot_s: Second,
}

// The same trucks in two orders. Neither depends on the speed, so all the plans share them.
pub type Line { pub readonly by_urgency: List<Truck>, pub readonly by_arrival: List<Truck> }
  claim @by_urgency.size <= max_loads and is_permutation(@by_arrival, @by_urgency)
  claim every rank, truck in @by_urgency { truck.rank == rank }
  claim every truck in @by_arrival { @by_urgency.get(truck.rank) == truck }
  claim @by_arrival.all_distinct(truck => truck.rank)
  claim every j in 0..@by_urgency.size {
    every i in 0..j { not is_more_urgent(@by_urgency[j], @by_urgency[i]) }
  }

  claim every j in 0..@by_arrival.size {
    every i in 0..j { @by_arrival[i].ready_s <= @by_arrival[j].ready_s }
  }

pub fn Line.of(config: Config, usable: [Report], now: Moment) -> Line {
  proved require usable.size <= max_loads
  proved require every report in usable { is_usable(config, report, now) }
  claim result.is_of(config, usable, now)

  unsorted = usable.map(report => (last_hot_second(config, report, now), report))
  spec before = unsorted
  timed = unsorted.sorted_by(((last_hot_s, report)) => (last_hot_s, report.load[..]))
  by_urgency = List.filled_by(timed.size, rank => {
    (last_hot_s, report) = timed[rank]
    Truck { report, rank, ready_s: ready_second(report, now), last_hot_s }
  })

  prove before.map(pair => pair.1) == usable
  proof permutation_map(timed, before, pair => pair.1)
  prove by_urgency.map(truck => truck.report) == timed.map(pair => pair.1)

  Line { by_arrival: by_urgency.sorted_by(truck => truck.ready_s), by_urgency }
}

// A load's temperature at this second, or none if it isn't hot enough then.
pub fn celsius_at(config: Config, report: Report, now: Moment, second: Second) -> Celsius? {
  claim (result is not none) == is_hot_at(config, report, now, second)
  claim if result is some(celsius) {
    is_celsius_at(celsius, config, report, now, second) and celsius >= config.min_celsius
  }

  // The truck's clock may be a little ahead of the server's.
  elapsed = max(now - report.at + Duration.from_seconds(second), 0s)
  celsius = report.celsius - try cooling.loss(config.cooling, elapsed)
  if celsius < config.min_celsius { none } else { celsius }
}

// A usable load is hot enough now, and never warms up, so a binary search finds this.
fn last_hot_second(config: Config, report: Report, now: Moment) -> Second {
  claim if is_usable(config, report, now) { is_last_hot_second(result, config, report, now) }

  var hot: Second = 0, cold: Second = horizon_s
  prove if is_usable(config, report, now) {
    is_hot_at(config, report, now, 0) and not is_hot_at(config, report, now, horizon_s)
  } by {
    starts_hot_and_ends_cold(config, report, now)
  }

  while cold - hot > 1 {
    invariant if is_usable(config, report, now) {
      is_hot_at(config, report, now, hot) and not is_hot_at(config, report, now, cold)
    }

    middle = (hot + cold) / 2
    if celsius_at(config, report, now, middle) is none { cold = middle } else { hot = middle }
  }

  prove every second: Second {
    if is_usable(config, report, now) { is_hot_at(config, report, now, second) == (second <= hot) }
  } by {
    stays_cold(config, report, now, second, hot)
  }

  hot
}

proof fn starts_hot_and_ends_cold(config: Config, report: Report, now: Moment) {
  require is_usable(config, report, now)
  claim is_hot_at(config, report, now, 0)
  claim not is_hot_at(config, report, now, horizon_s)

  spec trip = if report.waiting { 0s } else { report.arrival - report.at }
  cooling.loss_never_falls(
    config.cooling,
    age_at(report, now, 0),
    max(0s, max(trip, now - report.at)),
  )
}

proof fn stays_cold(config: Config, report: Report, now: Moment, earlier: Second, later: Second) {
  claim if earlier <= later and is_hot_at(config, report, now, later) {
    is_hot_at(config, report, now, earlier)
  }

  if earlier <= later {
    cooling.loss_never_falls(
      config.cooling,
      age_at(report, now, earlier),
      age_at(report, now, later),
    )
  }
}

// The rest of this file defines the claims' terms.

// Each load has one truck.
pub spec fn Line.is_of(self, config: Config, loads: [Report], now: Moment) -> Bool {
  is_permutation(@by_urgency.map(truck => truck.report), loads) and @is_timed(config, now)
}

pub spec fn Line.is_timed(self, config: Config, now: Moment) -> Bool {
  every truck in @by_urgency {
    is_ready_second(truck.ready_s, truck.report, now)
      and is_last_hot_second(truck.last_hot_s, config, truck.report, now)
  }
}

spec fn is_more_urgent(truck: Truck, other: Truck) -> Bool {
  truck.last_hot_s < other.last_hot_s
    or (truck.last_hot_s == other.last_hot_s and truck.report.load < other.report.load)
}

spec fn is_last_hot_second(last: Second, config: Config, report: Report, now: Moment) -> Bool {
  opaque
  last < horizon_s
    and every second: Second { is_hot_at(config, report, now, second) == (second <= last) }
}

spec fn is_hot_at(config: Config, report: Report, now: Moment, second: Second) -> Bool {
  cooling.loss(config.cooling, age_at(report, now, second)) is some(lost)
    and report.celsius >= config.min_celsius + lost
}

// The table reaches this second, and leaves the load at this temperature.
pub spec fn is_celsius_at(
  celsius: Celsius,
  config: Config,
  report: Report,
  now: Moment,
  second: Second,
) -> Bool {
  cooling.loss(config.cooling, age_at(report, now, second)) is some(lost)
    and celsius + lost == report.celsius
}

spec fn age_at(report: Report, now: Moment, second: Second) -> Duration {
  max(0s, now - report.at + 1s * second)
}
