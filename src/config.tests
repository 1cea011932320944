import ./samples

test "the example config is read" {
  config = json.decode_strict<Config>(samples.config_json)
  expect config.kg_per_m == 400 and config.cooling.size == 3 and config.stale_after() == 2m
}

test "a config that makes no sense is refused" {
  (good, bad) = each(
    (`"kg_per_m": 400`, `"kg_per_m": 0`),
    (`"min_m_per_min": 1`, `"min_m_per_min": 0`),
    (`"min_m_per_min": 1`, `"min_m_per_min": 10.01`),
    (`"minutes": 0`, `"minutes": 1`),
    (`"minutes": 60`, `"minutes": 10`),
    (`"celsius_lost": 33`, `"celsius_lost": 7.9`),
    (`"reserve_kg": 2000`, `"reserve_kg": 0`),
    (`"stale_after_s": 120`, `"stale_after_s": 0`),
  )
  expect json.decode_strict<Config>(samples.config_json.replace(good, bad)) fails json.Error { .. }
}

test "the defaults are a reserve of 2,000 kg, and 120 s until a report is stale" {
  config = json.decode_strict<Config>(
    `{"kg_per_m":400,"min_m_per_min":1,"max_m_per_min":10,"min_celsius":130,`
      + `"cooling":[{"minutes":0,"celsius_lost":0},{"minutes":10,"celsius_lost":8}]}`
  )
  expect config.reserve_kg == 2000 and config.stale_after_s == 120
}

test "a setting may be at its limit, and no further" {
  (name, example, limit, beyond) = each(
    ("kg_per_m", "400", "0.1", "0.05"),
    ("min_m_per_min", "1", "0.01", "0.005"),
    ("min_m_per_min", "1", "10", "10.01"),
    ("max_m_per_min", "10", "100", "100.01"),
    ("minutes", "60", "1440", "1441"),
    ("celsius_lost", "33", "8", "7.9"),
    ("min_celsius", "130", "400", "400.1"),
    ("reserve_kg", "2000", "100000", "100001"),
    ("stale_after_s", "120", "3600", "3601"),
  )
  setting = "\"{name}\": "
  at_limit = samples.config_json.replace(setting + example, setting + limit)
  too_far = samples.config_json.replace(setting + example, setting + beyond)
  expect json.decode_strict<Config>(at_limit) succeeds
  expect json.decode_strict<Config>(too_far) fails json.Error { .. }
}

fn with_tip_at(value: Str) -> List<u8> {
  samples.config_json.replace(`"reserve_kg"`, "\"tip_at_kg\": {value}, \"reserve_kg\"")
}

test "tip_at_kg may be left out, or be from the reserve to 100,000" {
  expect samples.job().tip_at_kg is none
  kg = each(2000, 100_000)
  expect json.decode_strict<Config>(with_tip_at("{kg}")).tip_at_kg == kg
}

test "any other tip_at_kg is refused by name" {
  bad = with_tip_at(each("1999", "0", "100001", "4000.5", `"4000"`, "null"))
  expect json.decode_strict<Config>(bad) fails json.Error { .. }
  _ = json.decode_strict<Config>(bad) catch e { expect "{e}".contains("tip_at_kg") }
}

// The example job's JSON, with these rows of minutes and degrees lost after the first.
fn with_cooling(rows: [(Int, Text)]) -> Text {
  later = rows.map(((minutes, lost)) => ",\{\"minutes\":{minutes},\"celsius_lost\":{lost}}")
  `{"kg_per_m":400,"min_m_per_min":1,"max_m_per_min":10,"min_celsius":130,`
    + `"cooling":[{"minutes":0,"celsius_lost":0}`
    + "{later.join("")}]}"
}

test "a cooling table that starts slowly is refused, with its name and the reason" {
  bad = with_cooling(
    each(
      [(20, "2"), (60, "42")],
      [(10, "4"), (20, "9.1")],
      [(60, "6"), (61, "9")],
      // No row is steep enough by itself, but the last two lose 1.2 degrees more than the first
      // two.
      [(10, "4"), (20, "8"), (30, "12.6"), (40, "17.2")],
      // The last minute loses 1.1 degrees, and the first 0.099, which would round up to 0.1.
      [(100, "9.9"), (101, "11")],
    )
  )
  expect json.decode_strict<Config>(bad) fails json.Error { .. }
  _ = json.decode_strict<Config>(bad) catch e {
    expect "{e}".contains("cooling") and "{e}".contains("from minute 0")
  }
}

test "a later stretch may lose up to a degree more than the first, and more than the one before" {
  good = with_cooling(
    each(
      [(10, "4"), (20, "9")],
      [(10, "10"), (20, "12"), (30, "20")],
      [(100, "10"), (101, "11.1")],
      List.filled_by(1440, n => (n + 1, "{(n + 1) / 10}")),
    )
  )
  expect json.decode_strict<Config>(good) succeeds
}
