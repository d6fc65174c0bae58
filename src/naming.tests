import ./samples { shape_of }

test "a named shape has its angle, and the rest is as in its style's other shapes" {
  var ranges = samples.member().ranges
  ranges.hip.min_deg = 10
  ranges.knee = JointRange { min_deg: 20, max_deg: 100 }
  (style, angle, shape): (Style, NamedAngle, Shape) = each(
    (:together, 83, shape_of(83, 83)),
    (:together, 130, shape_of(130, 100)),
    (:together, 10, shape_of(10, 20)),
    (:one_leg, 111, shape_of(111, 100, :one_leg(Bend { hip: 10, knee: 20 }))),
    (:half_lay, 21, shape_of(10, 21, :half_lay)),
    (:half_lay, 100, shape_of(10, 100, :half_lay)),
    (:straddle, 50, shape_of(10, 20, :straddle(50))),
  )
  expect named_shape(ranges, Style.all, Named { style, angle }) == shape
}

test "a named angle is refused, and not brought into range" {
  var ranges = samples.member().ranges
  ranges.hip.min_deg = 20
  ranges.knee.min_deg = 5
  (style, angle, why): (Style, NamedAngle, Refusal) = each(
    (:together, 131, :hip_range(ranges.hip)),
    (:together, 19, :hip_range(ranges.hip)),
    (:one_leg, 131, :hip_range(ranges.hip)),
    (:one_leg, 19, :hip_range(ranges.hip)),
    (:half_lay, 141, :knee_range(ranges.knee)),
    (:half_lay, 4, :knee_range(ranges.knee)),
    (:half_lay, 5, :knees_too_straight),
    (:half_lay, 20, :knees_too_straight),
    (:straddle, 51, :spread_range(50)),
    (:straddle, 180, :spread_range(50)),
  )
  expect named_shape(ranges, Style.all, Named { style, angle }) fails Refusal(given)
    and given == why
}

test "a named shape needs its style listed, unless it's the tuck's or the goal's" {
  var ranges = samples.member().ranges
  ranges.hip.min_deg = 20
  for angle in [130, 20] {
    expect named_shape(ranges, [:straddle], Named { style: :together, angle }).bend.hip == angle
    expect named_shape(ranges, [:together], Named { style: :one_leg, angle }) fails :unlisted_style
  }

  expect named_shape(ranges, [:straddle], Named {
    style: :together,
    angle: 90,
  }) fails :unlisted_style
}
