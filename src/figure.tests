import ./samples

fn is_at(point: Point, x: F64, y: F64) -> Bool { (point - vec2(x, y)).length() < 1e-9 }

fn posed(hold: Hold, hip: Degrees, knee: Degrees, lean: F64) -> Figure {
  Figure(samples.member().segments, hold, Shape { hip, knee }, lean)
}

test "a front lever hangs below the bar with its knees up" {
  figure = posed(:front_lever, 90, 90, 0.0)
  expect is_at(figure.elbow, 0.0, -0.33) and is_at(figure.shoulder, 0.0, -0.64)
  expect is_at(figure.crown, 0.31, -0.64) and is_at(figure.hip, -0.51, -0.64)
  expect is_at(figure.knee, -0.51, -0.21) and is_at(figure.ankle, -0.94, -0.21)
}

test "a back lever and a planche have their knees down" {
  expect is_at(posed(:back_lever, 90, 0, 0.0).ankle, -0.51, -1.5)
  expect is_at(posed(:planche, 90, 90, 0.0).ankle, -0.94, 0.21)
}

test "the shoulder's angle is the one between the drawn arm and torso" {
  hold = each(Hold.all)
  figure = posed(hold, 0, 0, 30.0)
  arm = bar - figure.shoulder
  drawn = (hold.chest_side * arm.y).atan2(-arm.x).to_degrees()
  expect drawn.is_near(F64(hold.shoulder_angle(30)), 1e-9)
}

test "straight legs can't fold through the bar, but tucked ones pass below it" {
  expect not posed(:front_lever, 120, 0, 14.0).clears_bar()
  expect posed(:front_lever, 120, 120, 14.0).clears_bar()
}
