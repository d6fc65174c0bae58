import ./body { Degrees }
import ./figure { Bend, Legs, Shape, Style }
import ./poses { Torques }
import ./samples { shape_of }
import ./statics { Stance }

fn pose_of(effort: Int, bands: Size, hip: Degrees = 0, legs: Legs = :together) -> Pose {
  Pose {
    stance: Stance { shape: shape_of(hip, 0, legs), counts: [bands] },
    lean: 0,
    torques: Torques { shoulder: Torque(effort), elbow: 0, hip: 0, knee: 0 },
  }
}

// Writes a gap as "!", and each band as "b".
fn climbed(options: [(Int, Size)], step: Step) -> Text {
  rungs = climb(options.map(((effort, bands)) => pose_of(effort, bands)), step)
  rungs
    .map(rung => {
      mark = if rung.is_gap { "!" } else { "" }
      "{mark}{rung.pose.effort().to_int(:down)}{"b".repeat(rung.pose.band_count())}"
    })
    .join(" ")
}

test "a jump of exactly the step isn't a gap" {
  expect climbed([(10, 0), (20, 0)], 10) == "10 20"
  expect climbed([(10, 0), (20, 0)], 9.9) == "10 !20"
}

test "one pose is a ladder" { expect climbed([(10, 0)], 5) == "10" }

test "a gap is as narrow as the poses allow" {
  expect climbed([(10, 0), (12, 0), (14, 1), (30, 2), (31, 0)], 10) == "10 14b !30bb 31"
}

test "a rung with no band is preferred, and then even spacing" {
  expect climbed([(10, 0), (17, 1), (20, 0), (24, 0)], 10) == "10 20 24"
  expect climbed([(10, 0), (14, 0), (17, 0), (20, 0), (24, 0)], 10) == "10 17 24"
}

test "of two banded rungs, the one that's shaped like its neighbors is preferred" {
  ranked = [pose_of(10, 0, 105), pose_of(18, 1, 15), pose_of(20, 1, 90), pose_of(26, 0, 90)]
  expect climb(ranked, 10).map(rung => rung.pose.stance.shape.bend.hip) == [105, 90, 90]
}

const one_leg = Legs.one_leg(Bend { hip: 0, knee: 0 })

fn styles_climbed(ranked: [Pose]) -> List<Style> {
  climb(ranked, 10).map(rung => rung.pose.style())
}

test "a ladder keeps to a style, except onto the last rung" {
  ranked = [
    pose_of(10, 0, 0, :half_lay),
    pose_of(18, 0),
    pose_of(20, 0, 0, :half_lay),
    pose_of(26, 0),
  ]
  expect styles_climbed(ranked) == [:half_lay, :half_lay, :together]
}

test "a change of spread isn't a change of style" {
  ranked = [
    pose_of(10, 0, 0, :straddle(45)),
    pose_of(18, 0),
    pose_of(20, 0, 0, :straddle(30)),
    pose_of(26, 0),
  ]
  expect styles_climbed(ranked) == [:straddle, :straddle, :together]
}

test "only one of the poses with a torque is a rung, on either side of a gap" {
  ranked = [
    pose_of(10, 0, 0, :half_lay),
    pose_of(15, 0),
    pose_of(15, 0, 0, :half_lay),
    pose_of(40, 0),
    pose_of(40, 0, 0, :half_lay),
    pose_of(45, 0),
  ]
  expect styles_climbed(ranked) == [:half_lay, :half_lay, :half_lay, :together]
}

test "a start is chosen by the ladder that it gives, and by its own bands" {
  above = [pose_of(20, 0, 0, :half_lay), pose_of(30, 0)]
  expect styles_climbed([pose_of(10, 0), pose_of(10, 0, 0, :half_lay)][..] + above)[0] == :half_lay
  expect styles_climbed([pose_of(10, 0), pose_of(10, 2, 0, :half_lay)][..] + above)[0] == :together
}

// The first hip alone would swing less with the legs together: 130° against 140°. But the other
// swings 130° too, against 100° in the one-leg ladder.
test "both hips' swinging counts" {
  ranked = [pose_of(10, 0, 100), pose_of(18, 1, 115), pose_of(20, 0, 120, one_leg), pose_of(26, 0)]
  expect styles_climbed(ranked) == [:together, :one_leg, :together]
}

type Small = Int where 1 <= it <= 9
type Rise = Int where 0 <= it <= 9
type BandCount = Int where 0 <= it <= 2

// The angles of the hip that bends and of the other one.
fn model_hips(pose: Pose) -> [Int; 2] {
  hip = pose.stance.shape.bend.hip
  [hip, if pose.stance.shape.legs == one_leg { 0 } else { hip }]
}

// Returns the parts of the cost. It's none unless the choice rises from the least torque, or if a
// jump above the step passes over a pose.
fn model_cost(chosen: [Pose], ranked: [Pose], step: Step) -> (Int, Int, Int)? {
  if chosen[0].effort() != ranked[0].effort() { return none }
  var bother = chosen.sum(pose => 1 + pose.stance.counts[0]), hip_travel = 0, unevenness = 0
  for i in 1..chosen.size {
    (low, high) = (chosen[i - 1].effort(), chosen[i].effort())
    if high <= low { return none }
    if high - low > step and ranked.any(pose => low < pose.effort() < high) { return none }
    if i < chosen.size - 1 and chosen[i].style() != chosen[i - 1].style() { bother += 1 }
    for side in 0..2 {
      hip_travel += (model_hips(chosen[i])[side] - model_hips(chosen[i - 1])[side]).abs()
    }

    unevenness += (high - low).units.pow(2)
  }

  (bother, hip_travel, unevenness)
}

fn check_is_cheapest(ranked: [Pose], step: Step) {
  var costs = List<(Int, Int, Int)>()
  for below in 0..128 {
    mask = 0b1000_0000 | below
    var chosen = List<Pose>()
    for i, pose in ranked {
      if ((mask >> i) & 1) == 1 { chosen.push(pose) }
    }

    if model_cost(chosen, ranked, step) is some(cost) { costs.push(cost) }
  }

  expect costs.size > 0
  expect model_cost(climb(ranked, step).map(rung => rung.pose), ranked, step) == costs.min()
}

test "no other choice of rungs is cheaper" (
  rises: [(Small, BandCount, Small); 8],
  whole_step: Small,
) {
  var ranked = List<Pose>(), effort = 0
  for (rise, bands, hip) in rises {
    effort += rise
    ranked.push(pose_of(effort, bands, hip))
  }

  check_is_cheapest(ranked, Torque(whole_step * 2))
}

test "no other choice of rungs is cheaper, where styles share torques" (
  rises: [(Rise, BandCount, Small, Style); 7],
  whole_step: Small,
) {
  var ranked = List<Pose>(), effort = 0
  for (rise, bands, hip, style) in rises {
    effort += rise / 2
    legs: Legs = match style {
      :together => :together
      :one_leg => one_leg
      :half_lay => :half_lay
      :straddle => :straddle(10 * hip)
    }

    ranked.push(pose_of(effort, bands, hip, legs))
  }

  ranked.push(pose_of(effort + 1, 0))
  check_is_cheapest(ranked, Torque(whole_step))
}
