import ./samples

fn complaint(from: Str, to: Str) -> Text {
  _ = read(samples.member_json.replace(from, to)) catch e { return "{e}" }
  "accepted"
}

test "limbs count twice in the total mass" {
  expect samples.member().segments.total_kg().is_near(70.0, 1e-9)
}

test "a mistake in the file is named" {
  expect complaint("51", "0.51") == `"segments.torso.length_cm": must be 5 to 100`
  expect complaint("34.8", "34800") == `"segments.torso.mass_kg": must be 0.1 to 200`
  expect complaint("34.8", `"NaN"`) == `"segments.torso.mass_kg": must be 0.1 to 200`
  expect complaint("130", "-20") == `"ranges.hip": min_deg is above max_deg`
  expect complaint("140", "400") == `"ranges.knee.max_deg": must be -180 to 180`
  expect complaint("shin", "calf") == `"segments": line 8: the name at column 5 isn't allowed here`
}

test "the greatest spread is optional, and is a whole number from 1 to 90" {
  expect samples.member().ranges.max_spread_deg == 50
  expect read(samples.member_json_without_spread).ranges.max_spread_deg is none
  expect complaint("50", each("1", "90")) == "accepted"
  expect complaint("50", each("0", "91")) == `"ranges.max_spread_deg": must be 1 to 90`
  expect complaint("50", "45.5").starts_with(`"ranges.max_spread_deg": `)
}

test "the nearest angle stays in the range" {
  range = JointRange { min_deg: 10, max_deg: 120 }
  expect range.nearest(0) == 10 and range.nearest(45) == 45 and range.nearest(180) == 120
}
