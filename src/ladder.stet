// Chooses which poses become rungs.
import ./poses { Pose, Torque }

pub type Step = Torque where it > 0, "must be above 0"

pub data Rung { pose: Pose, is_gap: Bool }

// From the easiest to the hardest. Several poses may have the same torque.
pub spec fn is_ranked(poses: [Pose]) -> Bool {
  every i in 0..poses.size, j in i + 1..poses.size { poses[i].effort() <= poses[j].effort() }
}

// The last pose is harder than all the others.
pub spec fn has_top(poses: [Pose]) -> Bool {
  poses.size > 0
    and every i in 0..poses.size - 1 { poses[i].effort() < poses[poses.size - 1].effort() }
}

pub spec fn rises_and_marks_gaps(rungs: [Rung], step: Step) -> Bool {
  rungs.size > 0 and not rungs[0].is_gap and every i in 1..rungs.size {
    jump = rungs[i].pose.torques.shoulder.units - rungs[i - 1].pose.torques.shoulder.units
    jump > 0 and rungs[i].is_gap == (jump > step.units)
  }
}

// Returns a ladder from one of the easiest poses to the last.
pub fn climb(ranked: [Pose], step: Step) -> List<Rung> {
  proved require is_ranked(ranked), has_top(ranked)
  claim rises_and_marks_gaps(result, step)
  claim result[0].pose.effort() == ranked[0].effort()
  claim result[result.size - 1].pose == ranked[ranked.size - 1]
  claim every rung in result { ranked.has(rung.pose) }

  // Nobody is left with a gap that one of the poses would have narrowed.
  claim every i in 1..result.size, pose in ranked {
    not (result[i].is_gap and result[i - 1].pose.effort() < pose.effort() < result[i].pose.effort())
  }

  Moves { first, next } = best_moves(ranked, step)
  var rungs: List<Rung> = [Rung { pose: ranked[first], is_gap: false }], at = first
  while at < ranked.size - 1 {
    to = next[at]
    rungs.push(Rung { pose: ranked[to], is_gap: ranked[to].effort() - ranked[at].effort() > step })
    at = to
  }

  rungs
}

// What a ladder costs, where less is better. A rung is one unit of bother, and so is each band to
// rig for it and each change of style. A tie goes to the ladder whose hips swing back and forth the
// least, and then to the least sum of squared jumps, which is the most even spacing.
data Cost { bother: Int, hip_travel: Int, unevenness: Int }
Cost is Ordered

// The cost of a ladder that starts at `to`, once `from` is put below it.
fn Cost.with_move(self, from: Pose, to: Pose, is_last_move: Bool) -> Cost {
  jump = (to.effort() - from.effort()).units
  changes_style = not is_last_move and from.style() != to.style()
  Cost {
    bother: @bother + 1 + from.band_count() + (if changes_style { 1 } else { 0 }),
    hip_travel: @hip_travel + swing(from, to),
    unevenness: @unevenness + jump * jump,
  }
}

// No ladder is worse for having this pose in the other's place. It counts the bands and compares
// the hips by itself, so that it checks the code's `band_count` and `swing`.
pub spec fn is_as_good(pose: Pose, other: Pose) -> Bool {
  (bands, other_bands) = (pose.stance.counts.sum(), other.stance.counts.sum())
  has_same_hips = pose.stance.shape.bend.hip == other.stance.shape.bend.hip
    and pose.stance.shape.other_bend().hip == other.stance.shape.other_bend().hip
  pose.effort() == other.effort()
    and pose.style() == other.style()
    and (bands < other_bands or (bands == other_bands and has_same_hips))
}

// How far both hips move, added together.
pub fn swing(from: Pose, to: Pose) -> Int {
  (before, after) = (from.stance.shape, to.stance.shape)
  (after.bend.hip - before.bend.hip).abs()
    + (after.other_bend().hip - before.other_bend().hip).abs()
}

// These are positions among the ranked poses.
data Moves {
  first: Int,       // where the cheapest ladder starts
  next: List<Int>,  // for each pose but the last, where the cheapest ladder from there goes
}

// A move either stays within the step or goes to the very next torque.
fn best_moves(ranked: [Pose], step: Step) -> Moves {
  proved require is_ranked(ranked), has_top(ranked)
  claim 0 <= result.first < ranked.size and ranked[result.first].effort() == ranked[0].effort()
  claim result.next.size == ranked.size - 1
  claim every at, to in result.next { is_move(ranked, step, at, to) }

  top = ranked.size - 1
  var next = List.filled(top, top)
  var costs = List.filled(ranked.size, Cost { bother: 0, hip_travel: 0, unevenness: 0 })
  for at in reverse 0..top {
    from = ranked[at]
    harder = first_harder(ranked, from.effort())
    reach = max(step, ranked[harder].effort() - from.effort())
    for to in harder..ranked.size {
      invariant to == harder or is_move(ranked, step, at, next[at])

      if ranked[to].effort() - from.effort() > reach { break }
      cost = costs[to].with_move(from, ranked[to], is_last_move: to == top)
      if to == harder or cost < costs[at] {
        costs[at] = cost
        next[at] = to
      }
    }
  }

  starts = costs[..first_harder(ranked, ranked[0].effort())]
  first = starts.find_min_by(cost => cost) else panic("the first pose is among the easiest")
  Moves { first, next }
}

spec fn is_move(ranked: [Pose], step: Step, at: Int, to: Int) -> Bool {
  0 <= at < to < ranked.size
    and ranked[at].effort() < ranked[to].effort()
    and (ranked[to].effort().units - ranked[at].effort().units <= step.units
      or not any pose in ranked { ranked[at].effort() < pose.effort() < ranked[to].effort() })
}

fn first_harder(ranked: [Pose], effort: Torque) -> Int {
  proved require is_ranked(ranked)
  claim 0 <= result <= ranked.size
  claim every at, pose in ranked { (at >= result) == (pose.effort() > effort) }

  ranked.partition_point(pose => pose.effort() <= effort)
}
