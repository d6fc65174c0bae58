import ./samples

fn is_at(point: Point, x: F64, y: F64) -> Bool { (point - vec2(x, y)).length() < 1e-9 }

fn posed(hold: Hold, hip: Degrees, knee: Degrees, lean: F64) -> Figure {
  Figure(samples.member().segments, hold, Shape { hip, knee }, lean)
}

test "a front lever hangs below the bar with its knees up" {
  figure = posed(:front_lever, 90, 90, 0.0)
  expect is_at(figure.elbow, 0.0, -0.33) and is_at(figure.shoulder, 0.0, -0.64)
  expect is_at(figure.crown, 0.31, -0.64) and is_at(figure.hip, -0.51, -0.64)
  expect is_at(figure.knee, -0.51, -0.21) and is_at(figure.ankle, -0.94, -0.21)
}

test "a back lever and a planche have their knees down" {
  expect is_at(posed(:back_lever, 90, 0, 0.0).ankle, -0.51, -1.5)
  expect is_at(posed(:planche, 90, 90, 0.0).ankle, -0.94, 0.21)
}

fn one_legged(bent: Bend, other: Bend, lean: F64) -> Figure {
  shape = Shape { hip: bent.hip, knee: bent.knee, legs: :one_leg(other) }
  Figure(samples.member().segments, :front_lever, shape, lean)
}

test "a one-leg figure is looped by the leg that isn't bent" {
  figure = one_legged(Bend { hip: 90, knee: 90 }, Bend { hip: 0, knee: 0 }, 0.0)
  expect is_at(figure.knee, -0.51, -0.21) and is_at(figure.ankle, -0.94, -0.21)
  expect is_at(figure.at(:knees), -0.94, -0.64) and is_at(figure.at(:ankles), -1.37, -0.64)
}

test "each leg has to clear the bar" {
  (folded, straight) = (Bend { hip: 120, knee: 0 }, Bend { hip: 0, knee: 0 })
  expect one_legged(Bend { hip: 120, knee: 120 }, straight, 14.0).clears_bar()
  expect not one_legged(folded, straight, 14.0).clears_bar()
  expect not one_legged(straight, folded, 14.0).clears_bar()
}

fn straddled(spread: Spread, lean: F64) -> Figure {
  shape = Shape { hip: 90, knee: 90, legs: :straddle(spread) }
  Figure(samples.member().segments, :front_lever, shape, lean)
}

test "legs that are spread by 60° keep their directions, at half their length" {
  figure = straddled(60, 0.0)
  expect is_at(figure.knee, -0.51, -0.425) and is_at(figure.ankle, -0.725, -0.425)
  expect figure.other_knee == figure.knee and figure.other_ankle == figure.ankle
}

test "legs that are spread by 90° are as clear of the bar as the hips" {
  expect is_at(straddled(90, 0.0).ankle, -0.51, -0.64)
  expect straddled(90, 20.0).clears_bar()
}

test "the shoulder's angle is the one between the drawn arm and torso" {
  hold = each(Hold.all)
  figure = posed(hold, 0, 0, 30.0)
  arm = bar - figure.shoulder
  drawn = (hold.chest_side * arm.y).atan2(-arm.x).to_degrees()
  expect drawn.is_near(F64(hold.shoulder_angle(30)), 1e-9)
}

test "straight legs can't fold through the bar, but tucked ones pass below it" {
  expect not posed(:front_lever, 120, 0, 14.0).clears_bar()
  expect posed(:front_lever, 120, 120, 14.0).clears_bar()
}

test "a band has to stay 2 cm from the bar, but only between its ends" {
  expect band_clears_bar(vec2(0.02, 0.5), vec2(0.02, -0.5))
  expect not band_clears_bar(vec2(0.0199, 0.5), vec2(0.0199, -0.5))
  expect band_clears_bar(vec2(0.0, 1.2), vec2(0.0, 0.5))
  expect band_clears_bar(vec2(0.0, -0.06), vec2(0.0, -0.5))
}

// In meters, 3 cm and 4 cm aren't exact, so rounding could put that anchor just past 5 cm.
test "a band may cross the bar exactly if it's tied within 5 cm of it" {
  (ahead, up) = (each(-6..=6), each(-6..=6))
  anchor = vec2(F64(ahead), F64(up)) / 100.0
  expect band_clears_bar(anchor, anchor * -10.0) == (ahead * ahead + up * up <= 25)
}
