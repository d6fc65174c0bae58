// The example files and some builders, for the tests of every module.
import vectors { vec2 }
import ./bands { Band, Reading, Stock }
import ./body { Body, Degrees, JointRange }
import ./figure { Bend, Hold, Legs, Shape }
import ./statics { Rig, Setup }

pub const member_json: Str = embed "../examples/member.json"
pub const bands_json: Str = embed "../examples/bands.json"

pub const member_json_without_spread = member_json.replace(",\n    \"max_spread_deg\": 50", "")

pub fn member() -> Body {
  body.read(member_json) catch _ { panic("the example is valid") }
}

// Their hips bend to 30°, and their knees don't straighten past 90°. So bending the hips lifts the
// shins out, and makes the tuck harder than the goal.
pub fn member_with_hard_tuck() -> Body {
  var stiff = member()
  stiff.ranges.hip.max_deg = 30
  stiff.ranges.knee.min_deg = 90
  stiff
}

pub fn member_with_shoulder(min_deg: Degrees, max_deg: Degrees) -> Body {
  var stiff = member()
  stiff.ranges.shoulder = JointRange { min_deg, max_deg }
  stiff
}

pub fn member_with_least_hip(min_deg: Degrees) -> Body {
  var stiff = member()
  stiff.ranges.hip.min_deg = min_deg
  stiff
}

pub fn stock() -> Stock {
  bands.read(bands_json) catch _ { panic("the example is valid") }
}

pub fn only_yellow() -> Stock {
  var crew = stock()
  for edit band in crew.bands {
    if band.name != "yellow" { band.owned = 0 }
  }

  crew
}

pub fn shape_of(hip: Degrees, knee: Degrees, legs: Legs = :together) -> Shape {
  Shape { bend: Bend { hip, knee }, legs }
}

// A band that the crew has one of, from each reading's length in cm and pull in kg.
pub fn band_of(name: Str, readings: [(F64, F64)]) -> Band {
  curve = readings.map(((length_cm, pull_kg)) => Reading { length_cm, pull_kg })
  Band { name, owned: 1, curve }
}

pub fn one_band(name: Str, readings: [(F64, F64)]) -> Stock {
  Stock { bands: [band_of(name, readings)] }
}

// The bands go to the hips, from the bar, or for a planche from 1.2 m above it.
pub fn setup(hold: Hold) -> Setup {
  anchor = vec2(0.0, if hold == :planche { 1.2 } else { 0.0 })
  Setup { body: member(), hold, stock: stock(), rig: Rig { anchor, loop_at: :hips } }
}
