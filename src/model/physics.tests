// A second account of the physics, which shares no code with the program's. It uses virtual work:
// the torque at a joint is the energy that's released, per radian, when everything beyond that
// joint turns a little.
import vectors { Vec2, vec2 }
import ./cases { Case, Joint, Link, Style }

// The angles as they're printed. In a one-leg shape, those are the bent leg's.
pub data Shape { hip: Int, knee: Int, style: Style = :together, spread: Int = 0 }

pub data Pose { shape: Shape, lean: F64, used: [Int; 2] }

// In centimeters from the bar, toward the head and upward.
pub type Place = Vec2<F64>

// Where each joint is, on one side of the body.
pub data Skeleton { places: [Place; 6] }

pub fn Skeleton.at(self, joint: Joint) -> Place { @places[Int(joint)] }

pub fn level(sample: Case, hip: Int) -> Shape {
  Shape { hip, knee: min(max(hip, sample.knee_min), sample.knee_max) }
}

pub fn tuck(sample: Case) -> Shape { level(sample, sample.hip_max) }

pub fn goal(sample: Case) -> Shape { level(sample, max(sample.hip_min, 0)) }

// The pose whose legs both do what this one's other leg does. That's the leg that a loop holds.
pub fn other_side(sample: Case, pose: Pose) -> Pose {
  if pose.shape.style == :one_leg { Pose { ..pose, shape: goal(sample) } } else { pose }
}

// All that's beyond the pivot is turned counterclockwise by `turn`, in radians.
pub fn skeleton(sample: Case, pose: Pose, pivot: Joint = :grip, turn: F64 = 0.0) -> Skeleton {
  thigh = 180.0 - sample.hold.chest_side * F64(pose.shape.hip)
  var places = [vec2(0.0, 0.0); 6]
  for link in Link.all {
    degrees = match link {
      :forearm | :upper_arm => sample.hold.arm_side * (90.0 - pose.lean)
      :torso => 180.0
      :thigh => thigh
      :shin => thigh + sample.hold.chest_side * F64(pose.shape.knee)
    }

    heading = degrees.to_radians() + (if Int(link.near) >= Int(pivot) { turn } else { 0.0 })
    seen = if link is :thigh | :shin { F64(pose.shape.spread).to_radians().cos() } else { 1.0 }
    span = vec2(heading.cos(), heading.sin()) * (F64(sample.length_cm(link)) * seen)
    places[Int(link.far)] = places[Int(link.near)] + span
  }

  Skeleton { places }
}

pub fn shoulder_flexion(sample: Case, pose: Pose) -> F64 {
  shoulder = skeleton(sample, pose).at(:shoulder)
  (-sample.hold.chest_side * shoulder.y).atan2(shoulder.x).to_degrees()
}

pub fn anchor(sample: Case) -> Place { vec2(F64(sample.anchor_ahead), F64(sample.anchor_up)) }

pub fn band_cm(sample: Case, side: Skeleton) -> F64 {
  (anchor(sample) - side.at(sample.loop_at.joint)).length()
}

pub fn pull_kg(sample: Case, pose: Pose) -> F64 {
  length = band_cm(sample, skeleton(sample, other_side(sample, pose)))
  var kg = 0.0
  for kind, band in sample.bands {
    var stretch = length - F64(band.taut_cm)
    for (extra_cm, extra_kg) in band.gains {
      kg += F64(pose.used[kind] * extra_kg) * (stretch / F64(extra_cm)).clamp(0.0, 1.0)
      stretch -= F64(extra_cm)
    }
  }

  kg
}

pub fn body_kg(sample: Case) -> F64 {
  F64(sample.head_kg + Link.all.sum(link => link.count * sample.mass_kg(link)))
}

// The potential energy of a body whose sides are both like this one, in kilogram-centimeters.
fn energy(sample: Case, side: Skeleton) -> F64 {
  (shoulder, hip) = (side.at(:shoulder).y, side.at(:hip).y)
  head_rise = 0.6 * F64(sample.head_cm) * (shoulder - hip) / F64(sample.length_cm(:torso))
  var total = F64(sample.head_kg) * (shoulder + head_rise)
  for link in Link.all {
    (near, far) = (side.at(link.near).y, side.at(link.far).y)
    total += F64(link.count * sample.mass_kg(link)) * (near + link.center * (far - near))
  }

  total
}

// In newton-meters, for one side of the body, which has half of the energy and this much pull.
fn side_torque(sample: Case, side: Pose, pull_kg: F64, joint: Joint) -> F64 {
  (before, after) = (skeleton(sample, side, joint, -1e-6), skeleton(sample, side, joint, 1e-6))
  released = (energy(sample, before) - energy(sample, after)) / 2.0
  band_work = pull_kg * (band_cm(sample, before) - band_cm(sample, after))
  0.0980665 * (released + band_work) / 2e-6
}

// Two legs in one loop share its pull equally. In a one-leg pose, it only holds the other leg.
pub fn side_torques(sample: Case, pose: Pose, joint: Joint) -> [F64; 2] {
  pull = pull_kg(sample, pose)
  if pose.shape.style != :one_leg { return [side_torque(sample, pose, pull / 2.0, joint); 2] }
  [
    side_torque(sample, pose, 0.0, joint),
    side_torque(sample, other_side(sample, pose), pull, joint),
  ]
}

pub fn torque(sample: Case, pose: Pose, joint: Joint) -> F64 {
  [side, other] = side_torques(sample, pose, joint)
  side + other
}

// The model and the program round differently, by less than this in any unit that's used here.
pub const rounding = 1e-6

// Some pose is so near a limit that rounding decides, so there's more than one right answer.
pub data TooClose {}

// To the nearest tenth of a newton-meter.
pub fn in_tenths(torque: F64) -> Int {
  tenths = (10.0 * torque).round()
  if not torque.is_near(tenths / 10.0, 0.05 - rounding) { fail TooClose {} }
  tenths.to_int() else panic("it's finite")
}

fn drops_feet(sample: Case, pose: Pose, lean: F64) -> Bool {
  moment = torque(sample, Pose { ..pose, lean }, :grip)
  if moment.abs() < rounding { fail TooClose {} }
  moment > 0.0
}

// Tries every tenth of a degree from the least lean to 90°, and returns the poses at those that are
// nearest to an exact balance, from the furthest back.
pub fn balance_points(
  sample: Case,
  shape: Shape,
  used: [Int; 2],
  least_lean: Int = 0,
) -> List<Pose> {
  var pose = Pose { shape, lean: F64(least_lean), used }, found = List<Pose>()
  var drops_behind = drops_feet(sample, pose, max(pose.lean - 0.05, -90.0))
  for tenths in 10 * least_lean..=900 {
    pose.lean = F64(tenths) / 10.0
    drops_ahead = drops_feet(sample, pose, min(pose.lean + 0.05, 90.0))
    if drops_ahead != drops_behind { found.push(pose) }
    drops_behind = drops_ahead
  }

  found
}
