{
  "kg_per_m": 400,
  "min_m_per_min": 1,
  "max_m_per_min": 10,
  "cooling": [
    {"minutes": 0, "celsius_lost": 0},
    {"minutes": 10, "celsius_lost": 8},
    {"minutes": 60, "celsius_lost": 33}
  ],
  "min_celsius": 130,
  "reserve_kg": 2000,
  "stale_after_s": 120
}
