// The moments on a figure that holds still, and the leans at which it can.
//
// Moments are in newton-meters, and a positive one would drop the feet. The hands turn freely on
// the bar, so a figure balances when the moment there is zero.
import vectors { vec2 }
import ./bands { Counts, Stock }
import ./body { Body, Segment }
import ./figure { Figure, Hold, Lean, Loop, Point, Shape, bar }
import ./rules

pub const gravity = 9.80665

// Bands run straight from the anchor to the body.
pub data Rig { anchor: Point, loop_at: Loop }

// Everything that stays the same from one rung to the next.
pub data Setup { body: Body, hold: Hold, stock: Stock, rig: Rig }

// All of a pose but its lean.
pub data Stance { shape: Shape, counts: Counts }

pub fn Stance.has_bands(self) -> Bool { @counts.any(count => count > 0) }

// The moment about each point, of the loads that are further from the hands than it is. Those about
// the bar, the elbows and the shoulders are for both arms together. Each leg has its own.
pub data Moments { bar: F64, elbow: F64, shoulder: F64, leg: LegMoments, other_leg: LegMoments }

pub data LegMoments { hip: F64, knee: F64 }

// What a pose's bands do together.
pub data Assist {
  length_cm: F64,
  pull_kg: F64,
  force: Point,  // on the body, in newtons
  relief: F64,   // how much less the moment about the shoulder is for it
}

// One force, or the sum of several, with its moment about the bar.
data Load { force: Point, moment: F64 }
Load is vector

const no_load = Load { force: vec2(0.0, 0.0), moment: 0.0 }

fn Load.at(point: Point, force: Point) -> Load { Load { force, moment: point.cross(force) } }

fn Load.moment_about(self, pivot: Point) -> F64 { @moment - pivot.cross(@force) }

fn weight(segment: Segment, center: Point) -> Load {
  Load.at(center, vec2(0.0, -segment.mass_kg * gravity))
}

pub inline fn Setup.figure(self, shape: Shape, lean_degrees: F64) -> Figure {
  claim identical(result, rules.joints(self, shape, lean_degrees))

  Figure(@body.segments, @hold, shape, lean_degrees)
}

pub inline fn assist(setup: Setup, counts: Counts, figure: Figure) -> Assist {
  claim identical(result.length_cm, rules.band_length_cm(setup, figure))
  claim identical(result.force, rules.band_force(setup, counts, figure))
  claim identical(result.relief, rules.relief(setup, counts, figure))

  looped = figure.at(setup.rig.loop_at)
  span = setup.rig.anchor - looped
  length_cm = span.length() * 100.0
  pull_kg = setup.stock.pull_kg(counts, length_cm)
  force = span.normalize_or_zero() * (pull_kg * gravity)  // A band of no length is slack.
  Assist { length_cm, pull_kg, force, relief: force.cross(looped - figure.shoulder) }
}

// The search for a lean only reads `bar`. Inlining this and what it calls spares it the others.
pub inline fn moments(setup: Setup, stance: Stance, lean_degrees: F64) -> Moments {
  spec joints = rules.joints(setup, stance.shape, lean_degrees)
  claim identical(result.bar, rules.moment_about_bar(setup, stance.counts, joints))

  segments = setup.body.segments
  figure = setup.figure(stance.shape, lean_degrees)
  band = Load.at(figure.at(setup.rig.loop_at), assist(setup, stance.counts, figure).force)

  // The fractions place each center of mass. Those of the limbs and the torso follow Winter's
  // "Biomechanics and Motor Control of Human Movement", and the head's and forearm's are estimates.
  shin = weight(segments.shin, figure.knee.mix(figure.ankle, 0.606))
  other_shin = weight(segments.shin, figure.other_knee.mix(figure.other_ankle, 0.606))
  shins = shin + other_shin
  thigh = weight(segments.thigh, figure.hip.mix(figure.knee, 0.433))
  other_thigh = weight(segments.thigh, figure.hip.mix(figure.other_knee, 0.433))
  thighs = thigh + other_thigh
  torso = weight(segments.torso, figure.shoulder.mix(figure.hip, 0.5))
  head = weight(segments.head, figure.shoulder.mix(figure.crown, 0.6))
  upper_arms = weight(segments.upper_arm, figure.shoulder.mix(figure.elbow, 0.436)) * 2.0
  forearms = weight(segments.forearm, figure.elbow.mix(bar, 0.53)) * 2.0

  // Two legs in one loop share its pull equally. In a one-leg pose, it only holds the other leg.
  (share, other_share) = if stance.shape.legs is :one_leg(_) { (0.0, 1.0) } else { (0.5, 0.5) }
  (band_past_hip, band_past_knee) = match setup.rig.loop_at {
    :hips => (no_load, no_load)
    :knees => (band, no_load)
    :ankles => (band, band)
  }

  leg = LegMoments {
    hip: (shin + thigh + band_past_hip * share).moment_about(figure.hip),
    knee: (shin + band_past_knee * share).moment_about(figure.knee),
  }

  other_leg = LegMoments {
    hip: (other_shin + other_thigh + band_past_hip * other_share).moment_about(figure.hip),
    knee: (other_shin + band_past_knee * other_share).moment_about(figure.other_knee),
  }

  past_shoulder = shins + thighs + torso + head + band
  past_elbow = past_shoulder + upper_arms
  whole = past_elbow + forearms
  Moments {
    bar: whole.moment,
    elbow: past_elbow.moment_about(figure.elbow),
    shoulder: past_shoulder.moment_about(figure.shoulder),
    leg,
    other_leg,
  }
}

// Returns each lean at which the moment about the bar changes sign, in rising order, to the nearest
// tenth of a degree.
pub fn balancing_leans(setup: Setup, stance: Stance) -> List<Lean> {
  claim every i in 0..result.size, j in i + 1..result.size { result[i] < result[j] }

  greatest_change = greatest_change_per_tenth(setup, stance.counts)
  var leans = List<Lean>(), tenths = -900, moment = moment_before(setup, stance, -900)
  while tenths <= 900 {
    // A stiff band can change the sign twice within a degree, so this only skips the leans in
    // which the moment can't reach zero.
    tenths += (moment.abs() / greatest_change).floor().to_int_clamped(1, 901 - tenths)
    next = moment_before(setup, stance, tenths)
    if (next > 0.0) != (moment > 0.0) { leans.push(Lean.units(tenths - 1)) }
    moment = next
  }

  leans
}

// The moment about the bar at the least lean that rounds to this many tenths of a degree.
fn moment_before(setup: Setup, stance: Stance, tenths: Int) -> F64 {
  moments(setup, stance, ((F64(tenths) - 0.5) / 10.0).clamp(-90.0, 90.0)).bar
}

// A limit on how much a tenth of a degree can change the moment about the bar. No part of the body
// moves further than the shoulders do, and a band's force acts through its anchor.
fn greatest_change_per_tenth(setup: Setup, counts: Counts) -> F64 {
  segments = setup.body.segments
  travel = (segments.forearm.meters() + segments.upper_arm.meters()) * 0.1.to_radians()
  band_kg = 100.0 * setup.stock.steepest_kg_per_cm(counts) * setup.rig.anchor.length()
  (segments.total_kg() + band_kg) * gravity * travel
}
