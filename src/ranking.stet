// Tries every shape with every choice of bands, and ranks the poses that can be held.
import ./bands { Counts, comes_before }
import ./figure { Shape }
import ./ladder { has_top, is_ranked }
import ./poses { Pose, Torque, is_sound }
import ./rules { legs_fit }
import ./statics { Setup, Stance }

// Returns the best poses for each style and torque that can be had below the goal's, and then the
// goal.
pub fn up_to(goal: Pose, setup: Setup, offered: [Shape], bands_at_once: Size) -> List<Pose> {
  proved require is_sound(setup, goal),
    every shape in offered { legs_fit(setup.body.ranges, shape) }
  proved require offered.has(goal.stance.shape), goal.stance.counts.sum() <= bands_at_once
  claim is_ranked(result) and has_top(result) and result[result.size - 1] == goal
  claim every pose in result { is_sound(setup, pose) }
  claim every pose in result { pose.stance.counts.sum() <= bands_at_once }
  claim every pose in result { offered.has(pose.stance.shape) }
  claim every stance: Stance {
    not is_left_out(stance, result, goal, setup, offered, bands_at_once)
  }

  var ranked = List<Pose>(), counts = setup.stock.none_used()
  prove every other: Counts {
    if setup.stock.covers(other) { counts == other or comes_before(counts, other) }
  } by {
    bands.fewer_comes_first(counts, other)
  }

  loop {
    // The prover can find this, but only by a long search.
    invariant every kept in ranked { offered.has(kept.stance.shape) }

    for at, shape in offered {
      // This one also spares it a long search.
      invariant every kept in ranked { offered.has(kept.stance.shape) }
      invariant every stance: Stance {
        if is_left_out(stance, ranked, goal, setup, offered, bands_at_once) {
          (counts == stance.counts and offered[at..].has(stance.shape))
            or comes_before(counts, stance.counts)
        }
      }

      // Many stances can't be held, and they just aren't on offer.
      pose = poses.solve(setup, Stance { shape, counts: copy counts }) catch _ { continue }
      if pose.effort() < goal.effort() { keep_if_best(edit ranked, pose) }
    }

    if not setup.stock.next_choice(edit counts, bands_at_once) { break }
  }

  ranked.push(goal)
  ranked
}

// The stance makes a pose that's easier than the goal, and no ranked pose is as good.
pub spec fn is_left_out(
  stance: Stance,
  ranked: [Pose],
  goal: Pose,
  setup: Setup,
  offered: [Shape],
  bands_at_once: Size,
) -> Bool {
  opaque
  offered.has(stance.shape)
    and legs_fit(setup.body.ranges, stance.shape)
    and setup.stock.allows(stance.counts, bands_at_once)
    and poses.solve(setup, stance) returns pose
    and pose.effort() < goal.effort()
    and not has_as_good(ranked, pose)
}

pub spec fn has_as_good(ranked: [Pose], pose: Pose) -> Bool {
  any kept in ranked { ladder.is_as_good(kept, pose) }
}

// Of the poses with one style and torque, this keeps those with the fewest bands. If several also
// have the same hips, no rule tells them apart, so the earliest stands for them all.
fn keep_if_best(edit ranked: List<Pose>, take pose: Pose) {
  proved require is_ranked(ranked)
  claim is_ranked(ranked)
  claim every kept in ranked { kept == old pose or (old ranked).has(kept) }
  claim every kept in old ranked {
    if rules.has_no_band(kept.stance.counts) { ranked.has(kept) }
  }

  claim has_as_good(ranked, old pose)
  claim every other: Pose {
    if has_as_good(old ranked, other) { has_as_good(ranked, other) }
  }

  bands = pose.band_count()
  var at = ranked.partition_point(other => rank(other) < rank(pose))
  while at < ranked.size and rank(ranked[at]) == rank(pose) {
    // This is still the new pose's place.
    invariant is_ranked(ranked) and 0 <= at <= ranked.size
    invariant at == 0 or ranked[at - 1].effort() <= pose.effort()
    invariant at == ranked.size or pose.effort() <= ranked[at].effort()

    // A rival is only removed if the new pose is as good.
    invariant every was in old ranked { ranked.has(was) or ladder.is_as_good(pose, was) }

    rival_bands = ranked[at].band_count()
    if rival_bands < bands { return }
    if rival_bands == bands and ladder.swing(ranked[at], pose) == 0 { return }
    if rival_bands > bands { _ = ranked.remove(at) } else { at += 1 }
  }

  ranked.insert(at, pose)
}

fn rank(pose: Pose) -> (Torque, Int) { (pose.effort(), Int(pose.style())) }
