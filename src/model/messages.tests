// Works out what the member should be told: the notices, the shoulder's needs and any strain.
import ../printed { Need, Notice, Rung }
import ./cases { Case, Joint, Named, band_names }
import ./limits { Rule, one_of }
import ./physics { Pose, Shape, TooClose, in_tenths, rounding }
import ./rungs { pose_on }
import ./search

pub fn notices(sample: Case) -> List<Notice> {
  // A band is tried by itself even if the member allows none.
  held = search.all_held(Case { ..sample, max_bands: 1 }).map(other => other.pose)
  var due = List<Notice>()
  if not held.any(pose => pose.shape == physics.tuck(sample) and pose.used == [0, 0]) {
    due.push(:tuck_with_no_band)
  }

  for kind, band in sample.bands {
    if band.owned > 0 and not held.any(pose => pose.used[kind] > 0) {
      due.push(:single_band(band_names[kind], rule_against(sample, kind).reason))
    }
  }

  due
}

// Why one of this band makes no pose in the goal's shape.
fn rule_against(sample: Case, kind: Int) -> Rule {
  var broken = List<Rule>(), ahead = List<Rule>()
  for pose in physics.balance_points(sample, physics.goal(sample), one_of(kind), least_lean: -90) {
    if limits.broken_rule(sample, pose, rounding) != limits.broken_rule(sample, pose, -rounding) {
      fail TooClose {}
    }

    rule = limits.broken_rule(sample, pose, rounding) else panic("the band suits no shape")
    broken.push(rule)
    if pose.lean >= 0.0 { ahead.push(rule) }
  }

  if ahead.has(:bands_off_bar) { return :bands_off_bar }
  if ahead.any(rule => rule != :balance) { return ahead[0] }
  if broken.has(:ahead_of_bar) { :ahead_of_bar } else { :balance }
}

// A need is due exactly if the shape balances, with no band, where the shoulder can't go.
fn check_need(sample: Case, shape: Shape, told: Need?) {
  points = physics.balance_points(sample, shape, [0, 0])
  pose = points.first_where(point => point.lean < F64(sample.shoulder_stiffness)) else {
    expect told is none
    return
  }

  range = (sample.shoulder_stiffness - 90, 90 - sample.shoulder_stiffness)
  expect told is some(need)
    and need.range == range
    and not (F64(range.0) <= need.angle <= F64(range.1))
    and need.angle.is_near(physics.shoulder_flexion(sample, pose), rounding)

  // With all the range that it needs, the shape isn't held at some other lean.
  loose = sample.with_stiffness(0)
  if search.solve(loose, shape, [0, 0]) is some(held) { expect held.pose == pose }
}

pub fn check_goal_need(sample: Case, told: Need?) { check_need(sample, physics.goal(sample), told) }

pub fn check_tuck_need(sample: Case, told: Need?) { check_need(sample, physics.tuck(sample), told) }

pub fn check_named_need(sample: Case, named: Named, told: Need?) {
  shape = search.named_shape(sample, named)
  if search.permits(sample, shape) { check_need(sample, shape, told) } else { expect told is none }
}

// What each leg carries at this joint, without sign and in tenths.
fn leg_loads(sample: Case, pose: Pose, joint: Joint) -> List<Int> {
  physics.side_torques(sample, pose, joint).map(torque => in_tenths(torque.abs()))
}

// The rungs with a hip over 5 N·m above one hip in the goal, or a knee that far above one knee.
pub fn strained_rungs(sample: Case, rungs: [Rung]) -> List<Int> {
  goal = pose_on(rungs[rungs.size - 1])
  rungs
    .filter(rung => [Joint.hip, Joint.knee].any(joint => {
      leg_loads(sample, pose_on(rung), joint)
        .any(load => load > leg_loads(sample, goal, joint)[0] + 50)
    }))
    .map(rung => rung.number)
}
