// Values that several modules' tests start from.
import ./load { LoadId, Report }

pub const config_json: [u8] = embed "../job.example.json"

pub const noon = Moment.from_seconds(1_799_236_800)  // 2027-01-06T12:00:00Z

// A report of 20 tonnes at 150 degrees, due at ten past noon.
pub fn report(load: LoadId, at: Moment = noon) -> Report {
  Report { load, at, kg: 20_000, celsius: 150, arrival: noon + 10m }
}
