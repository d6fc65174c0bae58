import ./body { JointRange }
import ./samples

// Writes a one-leg shape's other leg after "+", and a spread after "<".
fn angles(ranges: Ranges, step: AngleStep, styles: [Style] = [:together]) -> Text {
  on_offer(ranges, step, styles)
    .map(shape => {
      more = match shape.legs {
        :together | :half_lay => ""
        :one_leg(other) => "+{other.hip}/{other.knee}"
        :straddle(spread) => "<{spread}"
      }

      "{shape.bend.hip}/{shape.bend.knee}{more}"
    })
    .join(" ")
}

test "shapes open from the tuck to straight, by round angles" {
  expect angles(samples.member().ranges, 45) == "130/130 90/90 45/45 0/0"
}

test "stiff hips and knees bound the shapes" {
  var ranges = samples.member().ranges
  ranges.hip.min_deg = 10
  ranges.knee = JointRange { min_deg: 20, max_deg: 100 }
  expect angles(ranges, 45) == "130/100 90/90 45/45 10/20"
  ranges.hip.max_deg = 10
  expect angles(ranges, 45) == "10/20"
}

test "each style adds its shapes to the tuck and the goal" {
  ranges = samples.member().ranges
  expect angles(ranges, 45, [:one_leg]) == "130/130 0/0 130/130+0/0 90/90+0/0 45/45+0/0"
  expect angles(ranges, 45, [:half_lay]) == "130/130 0/0 0/140 0/135 0/90 0/45"
  expect angles(ranges, 25, [:straddle]) == "130/130 0/0 0/0<50 0/0<25"
  expect angles(ranges, 90, [:straddle, :together, :straddle]) == "130/130 90/90 0/0 0/0<50"
}

test "each style starts from the goal that stiff hips and knees allow" {
  var ranges = samples.member().ranges
  ranges.hip.min_deg = 10
  ranges.knee = JointRange { min_deg: 45, max_deg: 100 }
  expect angles(ranges, 90, [:one_leg]) == "130/100 10/45 130/100+10/45 90/90+10/45"
  expect angles(ranges, 45, [:half_lay]) == "130/100 10/45 10/100 10/90"
  expect angles(ranges, 90, [:straddle]) == "130/100 10/45 10/45<50"
  ranges.hip.max_deg = 10
  ranges.knee.max_deg = 45
  expect angles(ranges, 5, [:one_leg, :half_lay]) == "10/45"
}
