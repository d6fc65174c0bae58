// Chooses which poses become rungs.
import ./poses { Pose, Torque }

pub type Step = Torque where it > 0, "must be above 0"

pub data Rung { pose: Pose, is_gap: Bool }

// Poses with different shoulder torques, from the easiest to the hardest.
pub spec fn is_ranked(poses: [Pose]) -> Bool {
  every i in 0..poses.size, j in i + 1..poses.size { poses[i].effort() < poses[j].effort() }
}

pub spec fn rises_and_marks_gaps(rungs: [Rung], step: Step) -> Bool {
  rungs.size > 0 and not rungs[0].is_gap and every i in 1..rungs.size {
    jump = rungs[i].pose.torques.shoulder.units - rungs[i - 1].pose.torques.shoulder.units
    jump > 0 and rungs[i].is_gap == (jump > step.units)
  }
}

// Returns a ladder from the first pose to the last.
pub fn climb(ranked: [Pose], step: Step) -> List<Rung> {
  proved require ranked.size > 0, is_ranked(ranked)
  claim rises_and_marks_gaps(result, step)
  claim result[0].pose == ranked[0] and result[result.size - 1].pose == ranked[ranked.size - 1]
  claim every rung in result { ranked.has(rung.pose) }

  // Nobody is left with a gap that one of the poses would have narrowed.
  claim every i in 1..result.size, pose in ranked {
    not (result[i].is_gap and result[i - 1].pose.effort() < pose.effort() < result[i].pose.effort())
  }

  next = best_moves(ranked, step)
  var rungs: List<Rung> = [Rung { pose: ranked[0], is_gap: false }], at = 0
  while at < ranked.size - 1 {
    to = next[at]
    rungs.push(Rung { pose: ranked[to], is_gap: ranked[to].effort() - ranked[at].effort() > step })
    at = to
  }

  rungs
}

// What a ladder costs, where less is better. A rung is one unit of bother and so is each band to
// rig for it. A tie goes to the ladder whose hips swing back and forth the least, and then to the
// least sum of squared jumps, which is the most even spacing.
data Cost { bother: Int, hip_travel: Int, unevenness: Int }
Cost is Ordered

fn Cost.with_move(self, from: Pose, to: Pose) -> Cost {
  jump = (to.effort() - from.effort()).units
  Cost {
    bother: @bother + 1 + to.band_count(),
    hip_travel: @hip_travel + (to.stance.shape.hip - from.stance.shape.hip).abs(),
    unevenness: @unevenness + jump * jump,
  }
}

// For each pose but the last, returns where the cheapest ladder from there goes next. A move either
// stays within the step or goes to the very next pose.
fn best_moves(ranked: [Pose], step: Step) -> List<Int> {
  proved require ranked.size > 0
  claim result.size == ranked.size - 1
  claim every at, to in result {
    at < to < ranked.size and (to == at + 1 or ranked[to].effort() - ranked[at].effort() <= step)
  }

  var next = List.filled_by(ranked.size - 1, at => at + 1)
  var costs = List.filled(ranked.size, Cost { bother: 0, hip_travel: 0, unevenness: 0 })
  for at in reverse 0..next.size {
    costs[at] = costs[at + 1].with_move(ranked[at], ranked[at + 1])
    for to in at + 2..ranked.size {
      if ranked[to].effort() - ranked[at].effort() > step { break }
      cost = costs[to].with_move(ranked[at], ranked[to])
      if cost < costs[at] {
        costs[at] = cost
        next[at] = to
      }
    }
  }

  next
}
