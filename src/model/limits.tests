// The rules that a pose has to keep, as the model words them.
import vectors { vec2 }
import ./cases { Case, Link }
import ./physics { Place, Pose, rounding }

pub table Rule   | reason: Str {
  loop_holds     | "a loop can't hold spread legs"
  balance        | "no lean balances it"
  ahead_of_bar   | "it only balances with the shoulders behind the bar"
  shoulder       | "the lean that balances it is outside the shoulder's range"
  stretch        | "a band would stretch past its last reading"
  clearance      | "the body would touch the bar"
  taut           | "a band would be slack"
  bands_help     | "the bands wouldn't ease the shoulders"
  some_effort    | "the shoulders would have nothing to hold"
  bands_off_body | "a band would pass through the body"
  bands_off_bar  | "a band would touch the bar"
}

// Names the first rule that the pose breaks, after each limit has been eased by `slack`.
pub fn broken_rule(sample: Case, pose: Pose, slack: F64) -> Rule? {
  looped_side = physics.skeleton(sample, physics.other_side(sample, pose))
  has_bands = pose.used.sum() > 0
  if has_bands and pose.shape.spread > 0 and sample.loop_at != :hips { return :loop_holds }
  weight = 9.80665 * physics.body_kg(sample)
  if 1000.0 * physics.torque(sample, pose, :grip).abs() / weight > 2.0 + slack { return :balance }
  if pose.lean < 0.0 { return :ahead_of_bar }
  if pose.lean < F64(sample.shoulder_stiffness) { return :shoulder }
  band_cm = physics.band_cm(sample, looped_side)
  for kind, band in sample.bands {
    longest = F64(band.taut_cm + band.gains.sum(gain => gain.0))
    if pose.used[kind] > 0 and band_cm > longest + slack { return :stretch }
  }

  for side in [looped_side, physics.skeleton(sample, pose)] {
    for link in [Link.torso, Link.thigh, Link.shin] {
      if distance_to_line(vec2(0.0, 0.0), side.at(link.near), side.at(link.far)) < 5.0 - slack {
        return :clearance
      }
    }
  }

  for kind, count in pose.used {
    if count > 0 and physics.pull_kg(sample, Pose { ..pose, used: one_of(kind) }) == 0.0 {
      return :taut
    }
  }

  effort = physics.torque(sample, pose, :shoulder)
  relief = physics.torque(sample, Pose { ..pose, used: [0, 0] }, :shoulder) - effort
  if has_bands and relief <= -slack { return :bands_help }
  if effort < 0.05 - slack { return :some_effort }
  if not has_bands { return none }

  (anchor, looped) = (physics.anchor(sample), looped_side.at(sample.loop_at.joint))
  lift_kg = physics.pull_kg(sample, pose) * (anchor - looped).y / band_cm
  if lift_kg >= physics.body_kg(sample) + slack { return :some_effort }

  band = (anchor, looped)
  trunk = (looped_side.at(:hip), looped_side.at(:shoulder) + vec2(F64(sample.head_cm), 0.0))
  if are_parted(band, trunk, rounding) and are_parted(trunk, band, slack) { return :bands_off_body }

  is_tied_at_bar = sample.anchor_ahead.pow(2) + sample.anchor_up.pow(2) <= 5 * 5
  band_to_bar = distance_to_line(vec2(0.0, 0.0), anchor, looped)
  if not is_tied_at_bar and band_to_bar < 2.0 - slack { return :bands_off_bar }
  none
}

pub fn one_of(kind: Int) -> [Int; 2] {
  if kind == 0 { [1, 0] } else { [0, 1] }
}

// The distance to an end of the line, or else the height of the triangle that the three make.
pub fn distance_to_line(place: Place, from: Place, to: Place) -> F64 {
  if (place - from).dot(to - from) <= 0.0 { return (place - from).length() }
  if (place - to).dot(from - to) <= 0.0 { return (place - to).length() }
  (from - place).cross(to - place).abs() / (to - from).length()
}

// How far the place is to the left of the endless line through the other two.
fn left_of_line(place: Place, from: Place, to: Place) -> F64 {
  (to - from).cross(place - from) / (to - from).length()
}

// The first two places are on opposite sides of the line, each by more than the margin.
fn are_parted(places: (Place, Place), line: (Place, Place), margin: F64) -> Bool {
  (first, second) = (left_of_line(places.0, line.0, line.1), left_of_line(places.1, line.0, line.1))
  min(first, second) < -margin and max(first, second) > margin
}
