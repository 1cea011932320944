// Values that several modules' tests start from.
import json
import ./config { Config }
import ./load { Celsius, LoadId, Report }

pub const config_json: [u8] = embed "../job.example.json"

// 400 kg a metre at 1 to 10 metres a minute, with a reserve of 2 tonnes and a minimum of 130
// degrees.
pub fn job() -> Config {
  json.decode<Config>(config_json) catch _ { panic("the example is valid") }
}

// The same job with its queue planned. The hopper has room for a truck at 4 tonnes.
pub fn planned_job() -> Config { Config { ..job(), tip_at_kg: 4000 } }

pub const noon = Moment.from_seconds(1_799_236_800)  // 2027-01-06T12:00:00Z

// A report of 20 tonnes at 150 degrees, due at ten past noon.
pub fn report(load: LoadId, at: Moment = noon) -> Report {
  Report { load, at, kg: 20_000, celsius: 150, arrival: noon + 10m }
}

// A report of 20 tonnes that are at the paver at noon.
pub fn waiting(load: LoadId, celsius: Celsius) -> Report {
  Report { ..report(load), celsius, waiting: true }
}

// A report of 20 tonnes that are on their way at noon.
pub fn due(load: LoadId, celsius: Celsius, due_in: Duration) -> Report {
  Report { ..report(load), celsius, arrival: noon + due_in }
}
