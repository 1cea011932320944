import ./samples

test "the example config is read" {
  config = json.decode_strict<Config>(samples.config_json)
  expect config.kg_per_m == 400 and config.cooling.size == 3 and config.stale_after() == 2m
}

test "a config that makes no sense is refused" {
  (good, bad) = each(
    (`"kg_per_m": 400`, `"kg_per_m": 0`),
    (`"min_m_per_min": 1`, `"min_m_per_min": 0`),
    (`"min_m_per_min": 1`, `"min_m_per_min": 10.01`),
    (`"minutes": 0`, `"minutes": 1`),
    (`"minutes": 60`, `"minutes": 10`),
    (`"celsius_lost": 33`, `"celsius_lost": 7.9`),
    (`"reserve_kg": 2000`, `"reserve_kg": 0`),
    (`"stale_after_s": 120`, `"stale_after_s": 0`),
  )
  expect json.decode_strict<Config>(samples.config_json.replace(good, bad)) fails json.Error { .. }
}
