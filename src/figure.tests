import ./samples { shape_of }

fn is_at(point: Point, x: F64, y: F64) -> Bool { (point - vec2(x, y)).length() < 1e-9 }

fn posed(hold: Hold, shape: Shape, lean: F64) -> Figure {
  Figure(samples.member().segments, hold, shape, lean)
}

test "a front lever hangs below the bar with its knees up" {
  figure = posed(:front_lever, shape_of(90, 90), 0.0)
  expect is_at(figure.elbow, 0.0, -0.33) and is_at(figure.shoulder, 0.0, -0.64)
  expect is_at(figure.crown, 0.31, -0.64) and is_at(figure.hip, -0.51, -0.64)
  expect is_at(figure.knee, -0.51, -0.21) and is_at(figure.ankle, -0.94, -0.21)
}

test "a back lever and a planche have their knees down" {
  expect is_at(posed(:back_lever, shape_of(90, 0), 0.0).ankle, -0.51, -1.5)
  expect is_at(posed(:planche, shape_of(90, 90), 0.0).ankle, -0.94, 0.21)
}

const straight = Bend { hip: 0, knee: 0 }

test "a one-leg figure is looped by the leg that isn't bent" {
  figure = posed(:front_lever, shape_of(90, 90, :one_leg(straight)), 0.0)
  expect is_at(figure.knee, -0.51, -0.21) and is_at(figure.ankle, -0.94, -0.21)
  expect is_at(figure.at(:knees), -0.94, -0.64) and is_at(figure.at(:ankles), -1.37, -0.64)
}

test "each leg has to clear the bar" {
  folded = Bend { hip: 120, knee: 0 }
  expect posed(:front_lever, shape_of(120, 120, :one_leg(straight)), 14.0).clears_bar()
  expect not posed(:front_lever, shape_of(120, 0, :one_leg(straight)), 14.0).clears_bar()
  expect not posed(:front_lever, shape_of(0, 0, :one_leg(folded)), 14.0).clears_bar()
}

test "legs that are spread by 60° keep their directions, at half their length" {
  figure = posed(:front_lever, shape_of(90, 90, :straddle(60)), 0.0)
  expect is_at(figure.knee, -0.51, -0.425) and is_at(figure.ankle, -0.725, -0.425)
  expect figure.other_knee == figure.knee and figure.other_ankle == figure.ankle
}

test "legs that are spread by 90° are as clear of the bar as the hips" {
  expect is_at(posed(:front_lever, shape_of(90, 90, :straddle(90)), 0.0).ankle, -0.51, -0.64)
  expect posed(:front_lever, shape_of(90, 90, :straddle(90)), 20.0).clears_bar()
}

test "the shoulder's angle is the one between the drawn arm and torso" {
  hold = each(Hold.all)
  figure = posed(hold, shape_of(0, 0), 30.0)
  arm = bar - figure.shoulder
  drawn = (hold.chest_side * arm.y).atan2(-arm.x).to_degrees()
  expect drawn.is_near(F64(hold.shoulder_angle(30)), 1e-9)
}

test "straight legs can't fold through the bar, but tucked ones pass below it" {
  expect not posed(:front_lever, shape_of(120, 0), 14.0).clears_bar()
  expect posed(:front_lever, shape_of(120, 120), 14.0).clears_bar()
}

test "a band has to stay 2 cm from the bar, but only between its ends" {
  expect band_clears_bar(vec2(0.02, 0.5), vec2(0.02, -0.5))
  expect not band_clears_bar(vec2(0.0199, 0.5), vec2(0.0199, -0.5))
  expect band_clears_bar(vec2(0.0, 1.2), vec2(0.0, 0.5))
  expect band_clears_bar(vec2(0.0, -0.06), vec2(0.0, -0.5))
}

// In meters, 3 cm and 4 cm aren't exact, so rounding could put that anchor just past 5 cm.
test "a band may cross the bar exactly if it's tied within 5 cm of it" {
  (ahead, up) = (each(-6..=6), each(-6..=6))
  anchor = vec2(F64(ahead), F64(up)) / 100.0
  expect band_clears_bar(anchor, anchor * -10.0) == (ahead * ahead + up * up <= 25)
}

test "a band crosses the body anywhere from the hip joint to the crown, in either direction" {
  figure = posed(:planche, shape_of(90, 90), 0.0)  // Those are at -51 cm and 31 cm, and 64 cm up.
  (cm, ends) = (each(-52, -51, -20, 0, 15, 31, 32), each((1.2, 0.2), (0.2, 1.2)))
  x = F64(cm) / 100.0
  expect figure.is_crossed_by_band(vec2(x, ends.0), vec2(x, ends.1)) == (-51 <= cm <= 31)
}

test "a band that stops short of the torso doesn't cross it" {
  figure = posed(:planche, shape_of(90, 90), 0.0)
  expect not figure.is_crossed_by_band(vec2(0.0, 1.2), vec2(-0.2, 0.65))
  expect not figure.is_crossed_by_band(bar, figure.knee)
  expect figure.is_crossed_by_band(vec2(0.0, 1.2), vec2(-0.2, 0.63))
}

// The knees are folded onto the torso. At 60° the torso is 32 cm from the bar's height.
test "a band that only starts or ends on the torso doesn't cross it, however that's rounded" {
  (hold, anchor) = (each(Hold.all), vec2(0.0, each(-1.2, 1.2)))
  for lean in 0..90 {
    figure = posed(hold, shape_of(180, 0), F64(lean))
    expect not figure.is_crossed_by_band(anchor, figure.hip)
    expect not figure.is_crossed_by_band(anchor, figure.knee)
  }

  tucked = posed(hold, shape_of(90, 90), 60.0)
  expect not tucked.is_crossed_by_band(vec2(0.3, 0.32 * hold.shoulder_side), tucked.knee)
}
