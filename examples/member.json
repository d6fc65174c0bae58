{
  "segments": {
    "head":      { "length_cm": 31, "mass_kg": 5.7 },
    "torso":     { "length_cm": 51, "mass_kg": 34.8 },
    "upper_arm": { "length_cm": 31, "mass_kg": 2.0 },
    "forearm":   { "length_cm": 33, "mass_kg": 1.5 },
    "thigh":     { "length_cm": 43, "mass_kg": 7.0 },
    "shin":      { "length_cm": 43, "mass_kg": 4.25 }
  },
  "ranges": {
    "shoulder": { "min_deg": -60, "max_deg": 180 },
    "hip":      { "min_deg": -10, "max_deg": 130 },
    "knee":     { "min_deg": 0, "max_deg": 140 },
    "max_spread_deg": 50
  }
}
