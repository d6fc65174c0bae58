// Checks that each printed rung keeps the rules, and has the right numbers.
import ../printed { Panel, Rung }
import ./cases { Case, Joint, Named, Style, band_names }
import ./limits
import ./physics { Pose, Shape, rounding }
import ./search

fn band_kind(name: Str) -> Int {
  band_names.find_where(known => name == known) else panic("the crew has this band")
}

pub fn pose_on(rung: Rung) -> Pose {
  var used = [0, 0]
  if rung.bands != "none" {
    for entry in rung.bands.split_text(" + ") {
      (count, some(name)) = entry.cut_text("×") else panic("a band has a name")
      used[band_kind(name)] += count.to_int() else panic("a band has a count")
    }
  }

  var shape = Shape { hip: rung.hip, knee: rung.knee }
  if rung.legs is some(legs) {
    (name, spread) = legs.cut(' ')
    shape.style = Style.all.first_where(style => style.option == name) else panic("it's a style")
    if spread is some(degrees) {
      shape.spread = degrees.strip_suffix("°")?.to_int() else panic("a spread is in degrees")
    }
  }

  Pose { shape, lean: rung.lean, used }
}

fn check_rung(sample: Case, rung: Rung, named: Named?) {
  pose = pose_on(rung)
  expect sample.hip_min <= rung.hip <= sample.hip_max
    and sample.knee_min <= rung.knee <= sample.knee_max
  expect pose.shape.spread <= sample.max_spread
  expect (rung.legs is none) == (sample.legs is none)
  if rung.number == 1 and named is some(first) {
    expect pose.shape == search.named_shape(sample, first) and pose.used == [0, 0]
  } else {
    expect search.shapes(sample).has(pose.shape)
  }

  expect search.band_choices(sample).has(pose.used)
  expect limits.broken_rule(sample, pose, rounding) == none

  shown = rung.torques
  for (joint, tenths) in [
    (Joint.elbow, shown.elbow),
    (Joint.shoulder, shown.shoulder),
    (Joint.hip, shown.hip),
    (Joint.knee, shown.knee),
  ] {
    expect physics.torque(sample, pose, joint).is_near(F64(tenths) / 10.0, 0.0501)
  }
}

pub fn check_rungs(sample: Case, rungs: [Rung], named: Named? = none) {
  for at, rung in rungs {
    expect rung.number == at + 1
    check_rung(sample, rung, named)
  }

  expect rungs[0].jump is none and not rungs[0].is_gap
  for at in 1..rungs.size {
    jump = rungs[at].torques.shoulder - rungs[at - 1].torques.shoulder
    expect jump > 0 and rungs[at].jump == jump
    expect rungs[at].is_gap == (jump > 10 * sample.step)
  }

  top = rungs[rungs.size - 1]
  expect pose_on(top).shape == physics.goal(sample) and top.bands == "none"
}

// Checks the numbers that only the drawing has.
pub fn check_captions(sample: Case, panels: [Panel]) {
  for at, panel in panels {
    expect panel.is_goal == (at == panels.size - 1)

    pose = pose_on(panel.rung)
    looped_side = physics.skeleton(sample, physics.other_side(sample, pose))
    expect panel.shoulder_angle.is_near(physics.shoulder_flexion(sample, pose), rounding)

    expect (panel.pull is none) == (pose.used == [0, 0])
    if panel.pull is some(pull) {
      expect pull.kg.is_near(physics.pull_kg(sample, pose), 0.05 + rounding)
      expect pull.cm.is_near(physics.band_cm(sample, looped_side), 0.5 + rounding)
    }
  }
}
