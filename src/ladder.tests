import ./body { Degrees }
import ./figure { Shape }
import ./poses { Torques }
import ./statics { Stance }

fn pose_of(effort: Int, bands: Size, hip: Degrees = 0) -> Pose {
  Pose {
    stance: Stance { shape: Shape { hip, knee: 0 }, counts: [bands] },
    lean: 0,
    torques: Torques { shoulder: Torque(effort), elbow: 0, hip: 0, knee: 0 },
  }
}

// Writes a gap as "!", and each band as "b".
fn climbed(options: [(Int, Size)], step: Step) -> Text {
  rungs = climb(options.map(((effort, bands)) => pose_of(effort, bands)), step)
  rungs
    .map(rung => {
      mark = if rung.is_gap { "!" } else { "" }
      "{mark}{rung.pose.effort().to_int(:down)}{"b".repeat(rung.pose.band_count())}"
    })
    .join(" ")
}

test "a jump of exactly the step isn't a gap" {
  expect climbed([(10, 0), (20, 0)], 10) == "10 20"
  expect climbed([(10, 0), (20, 0)], 9.9) == "10 !20"
}

test "one pose is a ladder" { expect climbed([(10, 0)], 5) == "10" }

test "a gap is as narrow as the poses allow" {
  expect climbed([(10, 0), (12, 0), (14, 1), (30, 2), (31, 0)], 10) == "10 14b !30bb 31"
}

test "a rung with no band is preferred, and then even spacing" {
  expect climbed([(10, 0), (17, 1), (20, 0), (24, 0)], 10) == "10 20 24"
  expect climbed([(10, 0), (14, 0), (17, 0), (20, 0), (24, 0)], 10) == "10 17 24"
}

test "of two banded rungs, the one that's shaped like its neighbors is preferred" {
  ranked = [pose_of(10, 0, 105), pose_of(18, 1, 15), pose_of(20, 1, 90), pose_of(26, 0, 90)]
  expect climb(ranked, 10).map(rung => rung.pose.stance.shape.hip) == [105, 90, 90]
}

type Small = Int where 1 <= it <= 9
type BandCount = Int where 0 <= it <= 2

// Returns the parts of the cost, or none if a jump above the step passes over a pose.
fn model_cost(chosen: [Pose], ranked: [Pose], step: Step) -> (Int, Int, Int)? {
  var bother = 0, hip_travel = 0, unevenness = 0
  for i in 1..chosen.size {
    (low, high) = (chosen[i - 1].effort(), chosen[i].effort())
    if high - low > step and ranked.any(pose => low < pose.effort() < high) { return none }
    bother += 1 + chosen[i].stance.counts[0]
    hip_travel += (chosen[i].stance.shape.hip - chosen[i - 1].stance.shape.hip).abs()
    unevenness += (high - low).units.pow(2)
  }

  (bother, hip_travel, unevenness)
}

test "no other choice of rungs is cheaper" (
  rises: [(Small, BandCount, Small); 8],
  whole_step: Small,
) {
  step: Step = Torque(whole_step * 2)
  var ranked = List<Pose>(), effort = 0
  for (rise, bands, hip) in rises {
    effort += rise
    ranked.push(pose_of(effort, bands, hip))
  }

  var costs = List<(Int, Int, Int)>()
  for middle in 0..64 {
    mask = 0b1000_0001 | (middle << 1)
    var chosen = List<Pose>()
    for i, pose in ranked {
      if ((mask >> i) & 1) == 1 { chosen.push(pose) }
    }

    if model_cost(chosen, ranked, step) is some(cost) { costs.push(cost) }
  }

  expect model_cost(climb(ranked, step).map(rung => rung.pose), ranked, step) == costs.min()
}
