// What a pose has to meet, for the claims to judge the solver by.
//
// Nothing here may call the program's functions or use its constants, or one slip would change both
// a rule and its check. Floats round at each step, so sums go in the same order as the solver's.
// Whether the formulas are good physics is tested by model.tests, which uses other ones.
import vectors { vec2 }
import ./bands { Stock }
import ./body { Segment }
import ./figure { Figure, Point, Shape }
import ./statics { Setup, Stance }

const origin: Point = vec2(0.0, 0.0)  // where the bar is

spec fn meters(segment: Segment) -> F64 { segment.length_cm / 100.0 }

pub spec fn joints(setup: Setup, shape: Shape, lean_degrees: F64) -> Figure {
  opaque
  parts = setup.body.segments
  lean = lean_degrees.to_radians()
  (thigh, shin) = (F64(shape.hip).to_radians(), F64(shape.hip - shape.knee).to_radians())
  arms_up = if setup.hold == :planche { 1.0 } else { -1.0 }
  chest_up = if setup.hold == :front_lever { 1.0 } else { -1.0 }

  along_arm = vec2(lean.sin(), arms_up * lean.cos())
  elbow = along_arm * meters(parts.forearm)
  shoulder = elbow + along_arm * meters(parts.upper_arm)
  crown = shoulder + vec2(meters(parts.head), 0.0)
  hip = shoulder - vec2(meters(parts.torso), 0.0)
  knee = hip + vec2(-thigh.cos(), chest_up * thigh.sin()) * meters(parts.thigh)
  ankle = knee + vec2(-shin.cos(), chest_up * shin.sin()) * meters(parts.shin)
  Figure { elbow, shoulder, crown, hip, knee, ankle }
}

// The torso and the legs stay 5 cm from the bar.
pub spec fn is_clear_of_bar(body: Figure) -> Bool {
  opaque
  meters_from_bar(body.shoulder, body.hip) >= 0.05
    and meters_from_bar(body.hip, body.knee) >= 0.05
    and meters_from_bar(body.knee, body.ankle) >= 0.05
}

spec fn meters_from_bar(from: Point, to: Point) -> F64 {
  share = (origin - from).dot(to - from) / (to - from).length_squared()
  (from.mix(to, share.clamp(0.0, 1.0)) - origin).length()
}

spec fn looped_joint(setup: Setup, body: Figure) -> Point {
  match setup.rig.loop_at {
    :hips => body.hip
    :knees => body.knee
    :ankles => body.ankle
  }
}

pub spec fn band_length_cm(setup: Setup, body: Figure) -> F64 {
  opaque
  100.0 * (setup.rig.anchor - looped_joint(setup, body)).length()
}

// Each band that's in use was measured at this length or a greater one.
pub spec fn is_within_readings(stock: Stock, counts: [Size], length_cm: F64) -> Bool {
  opaque
  counts.size == stock.bands.size and every i, band in stock.bands {
    counts[i] == 0 or any reading in band.curve { length_cm <= reading.length_cm }
  }
}
