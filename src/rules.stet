// What a pose has to meet, for the claims to judge the solver by.
//
// Nothing here may call the program's functions or use its constants, or one slip would change both
// a rule and its check. Floats round at each step, so sums go in the same order as the solver's.
// Whether the formulas are good physics is tested by the model in model/, which uses other ones.
import vectors { vec2 }
import ./bands { Reading, Stock }
import ./body { JointRange, Ranges, Segment, Segments }
import ./figure { Bend, Figure, Point, Shape }
import ./statics { Setup, Stance }

const origin: Point = vec2(0.0, 0.0)  // where the bar is

pub spec fn is_within(range: JointRange, tenths: Int) -> Bool {
  10 * range.min_deg <= tenths <= 10 * range.max_deg
}

spec fn leg_fits(ranges: Ranges, bend: Bend) -> Bool {
  is_within(ranges.hip, 10 * bend.hip) and is_within(ranges.knee, 10 * bend.knee)
}

pub spec fn legs_fit(ranges: Ranges, shape: Shape) -> Bool {
  leg_fits(ranges, shape.bend) and match shape.legs {
    :together | :half_lay => true
    :one_leg(other) => leg_fits(ranges, other)
    :straddle(spread) => ranges.max_spread_deg is some(most) and spread <= most
  }
}

// Every claim says it this way, and not by the code's `Stance.has_bands`, which it has to check.
pub spec fn has_no_band(counts: [Size]) -> Bool { counts.all(count => count == 0) }

spec fn meters(segment: Segment) -> F64 { segment.length_cm / 100.0 }

pub spec fn joints(setup: Setup, shape: Shape, lean_degrees: F64) -> Figure {
  opaque
  parts = setup.body.segments
  lean = lean_degrees.to_radians()
  arms_up = if setup.hold == :planche { 1.0 } else { -1.0 }

  along_arm = vec2(lean.sin(), arms_up * lean.cos())
  elbow = along_arm * meters(parts.forearm)
  shoulder = elbow + along_arm * meters(parts.upper_arm)
  crown = shoulder + vec2(meters(parts.head), 0.0)
  hip = shoulder - vec2(meters(parts.torso), 0.0)
  seen = if shape.legs is :straddle(spread) { F64(spread).to_radians().cos() } else { 1.0 }
  (knee, ankle) = knee_and_ankle(setup, hip, shape.bend, seen)
  (other_knee, other_ankle) = match shape.legs {
    :one_leg(other) => knee_and_ankle(setup, hip, other, seen)
    else => (knee, ankle)
  }

  Figure { elbow, shoulder, crown, hip, knee, ankle, other_knee, other_ankle }
}

spec fn knee_and_ankle(
  setup: Setup,
  hip: Point,
  bend: Bend,
  seen: F64,  // the share of the leg's length that shows from the side
) -> (Point, Point) {
  parts = setup.body.segments
  (thigh, shin) = (F64(bend.hip).to_radians(), F64(bend.hip - bend.knee).to_radians())
  chest_up = if setup.hold == :front_lever { 1.0 } else { -1.0 }
  knee = hip + vec2(-thigh.cos(), chest_up * thigh.sin()) * (meters(parts.thigh) * seen)
  (knee, knee + vec2(-shin.cos(), chest_up * shin.sin()) * (meters(parts.shin) * seen))
}

// The torso and each leg stay 5 cm from the bar.
pub spec fn is_clear_of_bar(body: Figure) -> Bool {
  opaque
  meters_from_bar(body.shoulder, body.hip) >= 0.05
    and meters_from_bar(body.hip, body.knee) >= 0.05
    and meters_from_bar(body.knee, body.ankle) >= 0.05
    and meters_from_bar(body.hip, body.other_knee) >= 0.05
    and meters_from_bar(body.other_knee, body.other_ankle) >= 0.05
}

spec fn meters_from_bar(from: Point, to: Point) -> F64 {
  if (to - from).length_squared() == 0.0 { return (from - origin).length() }
  share = (origin - from).dot(to - from) / (to - from).length_squared()
  (from.mix(to, share.clamp(0.0, 1.0)) - origin).length()
}

spec fn looped_joint(setup: Setup, body: Figure) -> Point {
  match setup.rig.loop_at {
    :hips => body.hip
    :knees => body.other_knee
    :ankles => body.other_ankle
  }
}

pub spec fn band_length_cm(setup: Setup, body: Figure) -> F64 {
  opaque
  100.0 * (setup.rig.anchor - looped_joint(setup, body)).length()
}

// A band stays 2 cm from the bar's center, unless it's tied within 5 cm of it.
pub spec fn is_band_off_bar(anchor: Point, looped: Point) -> Bool {
  opaque
  anchor.length() <= 0.05 or meters_from_bar(anchor, looped) >= 0.02
}

pub spec fn bands_stay_off_bar(setup: Setup, counts: [Size], body: Figure) -> Bool {
  has_no_band(counts) or is_band_off_bar(setup.rig.anchor, looped_joint(setup, body))
}

// A band's ends aren't on opposite sides of the level line from the hip joint to the crown, or else
// it passes beyond that line's ends. Whatever is within a nanometer of the line is on it.
pub spec fn is_band_off_body(body: Figure, anchor: Point, looped: Point) -> Bool {
  opaque
  (start, end) = (anchor.y - body.hip.y, looped.y - body.hip.y)
  changes_sides = (start > 1e-9 and end < -1e-9) or (start < -1e-9 and end > 1e-9)
  passes_at = anchor.mix(looped, start / (start - end)).x
  not (changes_sides and body.hip.x - 1e-9 <= passes_at <= body.crown.x + 1e-9)
}

pub spec fn bands_stay_off_body(setup: Setup, counts: [Size], body: Figure) -> Bool {
  has_no_band(counts) or is_band_off_body(body, setup.rig.anchor, looped_joint(setup, body))
}

// A loop at the knees or ankles can't hold spread legs.
pub spec fn can_be_looped(setup: Setup, stance: Stance) -> Bool {
  has_no_band(stance.counts) or setup.rig.loop_at == :hips or stance.shape.legs is not :straddle(_)
}

// Each band that's in use was measured at this length or a greater one.
pub spec fn is_within_readings(stock: Stock, counts: [Size], length_cm: F64) -> Bool {
  opaque
  counts.size == stock.bands.size and every i, band in stock.bands {
    counts[i] == 0 or any reading in band.curve { length_cm <= reading.length_cm }
  }
}

// Nobody is asked to rig a band that would hang loose.
pub spec fn is_every_band_pulling(stock: Stock, counts: [Size], length_cm: F64) -> Bool {
  opaque
  counts.size == stock.bands.size
    and every i, band in stock.bands { counts[i] == 0 or curve_kg(band.curve, length_cm) > 0.0 }
}

// A slack band pulls nothing, and between two readings the pull follows a straight line.
pub spec fn curve_kg(curve: [Reading], length_cm: F64) -> F64 {
  opaque
  passed = curve.find_where(reading => not (reading.length_cm < length_cm)) else curve.size
  if passed == 0 { return 0.0 }
  if passed == curve.size { return curve[passed - 1].pull_kg }
  (shorter, longer) = (curve[passed - 1], curve[passed])
  share = (length_cm - shorter.length_cm) / (longer.length_cm - shorter.length_cm)
  shorter.pull_kg + share * (longer.pull_kg - shorter.pull_kg)
}

// What the bands in use pull together, of the first few kinds in the stock.
pub spec fn pull_kg(stock: Stock, counts: [Size], kinds: Int, length_cm: F64) -> F64 {
  if kinds <= 0 { return 0.0 }
  others = pull_kg(stock, counts, kinds - 1, length_cm)
  count = counts.get(kinds - 1) else return others
  band = stock.bands.get(kinds - 1) else return others
  if count == 0 { others } else { others + F64(count) * curve_kg(band.curve, length_cm) }
}

const newtons_per_kg = 9.80665

// In newtons, from the loop toward the anchor.
pub spec fn band_force(setup: Setup, counts: [Size], body: Figure) -> Point {
  opaque
  kg = pull_kg(setup.stock, counts, counts.size, band_length_cm(setup, body))
  (setup.rig.anchor - looped_joint(setup, body)).normalize_or_zero() * (kg * newtons_per_kg)
}

spec fn weight_moment(segment: Segment, center: Point) -> F64 {
  center.cross(vec2(0.0, -segment.mass_kg * newtons_per_kg))
}

pub spec fn moment_about_bar(setup: Setup, counts: [Size], body: Figure) -> F64 {
  opaque
  parts = setup.body.segments
  shins = weight_moment(parts.shin, body.knee.mix(body.ankle, 0.606))
    + weight_moment(parts.shin, body.other_knee.mix(body.other_ankle, 0.606))
  thighs = weight_moment(parts.thigh, body.hip.mix(body.knee, 0.433))
    + weight_moment(parts.thigh, body.hip.mix(body.other_knee, 0.433))
  shins
    + thighs
    + weight_moment(parts.torso, body.shoulder.mix(body.hip, 0.5))
    + weight_moment(parts.head, body.shoulder.mix(body.crown, 0.6))
    + looped_joint(setup, body).cross(band_force(setup, counts, body))
    + weight_moment(parts.upper_arm, body.shoulder.mix(body.elbow, 0.436)) * 2.0
    + weight_moment(parts.forearm, body.elbow.mix(origin, 0.53)) * 2.0
}

spec fn weight_newtons(parts: Segments) -> F64 {
  arm_kg = parts.upper_arm.mass_kg + parts.forearm.mass_kg
  side_kg = arm_kg + parts.thigh.mass_kg + parts.shin.mass_kg
  (parts.head.mass_kg + parts.torso.mass_kg + 2.0 * side_kg) * newtons_per_kg
}

// Moving the body's weight 2 mm would cancel the moment that's left about the bar.
pub spec fn is_balanced(setup: Setup, counts: [Size], body: Figure) -> Bool {
  1000.0 * moment_about_bar(setup, counts, body).abs() / weight_newtons(setup.body.segments) <= 2.0
}

// How much less the moment about the shoulder is for the bands.
pub spec fn relief(setup: Setup, counts: [Size], body: Figure) -> F64 {
  opaque
  band_force(setup, counts, body).cross(looped_joint(setup, body) - body.shoulder)
}

// Any bands ease the shoulders, and don't lift the whole body.
pub spec fn bands_only_assist(setup: Setup, counts: [Size], body: Figure) -> Bool {
  (has_no_band(counts) or not (relief(setup, counts, body) <= 0.0))
    and not (band_force(setup, counts, body).y >= weight_newtons(setup.body.segments))
}
