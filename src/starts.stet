// Decides where a ladder starts.
import ./figure { Shape, Style }
import ./ladder { has_top, is_ranked }
import ./naming { Named }
import ./poses { Pose, Torque }
import ./rules { legs_fit }
import ./shapes
import ./statics { Setup }

// Where the member asks to start.
pub type Start = tuck | torque(Torque) | pose(Named)

// What that comes to: this very pose, or whichever is best of those at or just below a torque.
pub type Bottom = exactly(Pose) | near(Torque)

// Why a ladder can't start from the tuck or a named pose.
pub type Refusal = no_shape(naming.Refusal) | not_held(poses.Refusal) | too_hard

// The heading says why the tuck is left out, wherever the ladder starts.
pub data Settled { bottom: Bottom, tuck_refusal: Refusal? }

// The ladder can't start from the named pose.
pub data NoStart { named: Named, refusal: Refusal }

pub fn settle(
  asked: Start,
  setup: Setup,
  styles: [Style],
  offered: [Shape],
  goal: Pose,
) -> Settled {
  proved require shapes.has_ranges_for(setup.body.ranges, styles)
  proved require every shape in offered { legs_fit(setup.body.ranges, shape) }

  tuck = try_first_rung(setup, shapes.tuck_shape(setup.body.ranges), goal)
  bottom: Bottom = match (asked, tuck) {
    (:pose(named), _) => :exactly(named_rung(setup, styles, named, goal))
    (:torque(wanted), _) => :near(wanted)
    (:tuck, :held(pose)) => :exactly(pose)
    (:tuck, :refused(_)) => :near(easiest_tightest(setup, offered))
  }

  Settled { bottom, tuck_refusal: if tuck is :refused(refusal) { refusal } else { none } }
}

type FirstRung = held(Pose) | refused(Refusal)

// A shape can be a first rung if it's held with no band, and a ladder leads from it to the goal.
fn try_first_rung(setup: Setup, shape: Shape, goal: Pose) -> FirstRung {
  proved require legs_fit(setup.body.ranges, shape)
  claim if result is :held(pose) {
    poses.is_sound(setup, pose)
      and pose.stance.shape == shape
      and rules.has_no_band(pose.stance.counts)
      and (pose == goal or pose.effort() < goal.effort())
  }

  pose = poses.solve_with_no_band(setup, shape) catch refusal {
    return :refused(:not_held(refusal))
  }

  if pose == goal or pose.effort() < goal.effort() { :held(pose) } else { :refused(:too_hard) }
}

fn named_rung(setup: Setup, styles: [Style], named: Named, goal: Pose) -> Pose {
  proved require shapes.has_ranges_for(setup.body.ranges, styles)
  claim if succeeds {
    poses.is_sound(setup, result)
      and naming.is_named_stance(setup.body.ranges, named, result.stance)
      and naming.fits_ranges_and_styles(setup.body.ranges, styles, result.stance.shape)
      and (result == goal or result.effort() < goal.effort())
  }

  shape = naming.named_shape(setup.body.ranges, styles, named) catch refusal {
    fail NoStart { named, refusal: :no_shape(refusal) }
  }

  match try_first_rung(setup, shape, goal) {
    :held(pose) => pose
    :refused(refusal) => fail NoStart { named, refusal }
  }
}

// The least torque among each style's most bent or spread shape that can be held with no band.
fn easiest_tightest(setup: Setup, offered: [Shape]) -> Torque {
  proved require every shape in offered { legs_fit(setup.body.ranges, shape) }

  var efforts = List<Torque>()
  for style in Style.all {
    for shape in offered {
      if shape.style() != style { continue }
      pose = poses.solve_with_no_band(setup, shape) catch _ { continue }
      efforts.push(pose.effort())
      break  // A style's shapes are offered from its most bent or spread.
    }
  }

  efforts.min() else panic("the goal is among the shapes")
}

// Puts this pose in place of all those that are no harder.
pub fn start_with(edit ranked: List<Pose>, first: Pose) {
  proved require is_ranked(ranked), has_top(ranked)
  proved require first == ranked[ranked.size - 1]
    or first.effort() < ranked[ranked.size - 1].effort()
  claim is_ranked(ranked) and has_top(ranked) and ranked[0] == first
  claim ranked[ranked.size - 1] == (old ranked)[(old ranked).size - 1]
  claim every pose in ranked {
    pose == first or (pose.effort() > first.effort() and (old ranked).has(pose))
  }

  claim every pose in old ranked {
    if pose.effort() > first.effort() { ranked.has(pose) }
  }

  ranked.retain(pose => pose.effort() > first.effort())
  ranked.insert(0, first)
}

// Drops the poses below the hardest torque that isn't above this one.
pub fn start_near(edit ranked: List<Pose>, wanted: Torque) {
  proved require is_ranked(ranked), has_top(ranked)
  claim is_ranked(ranked) and has_top(ranked)
  claim ranked[ranked.size - 1] == (old ranked)[(old ranked).size - 1]
  claim every pose in ranked { (old ranked).has(pose) }
  claim every pose in old ranked {
    if pose.effort() >= ranked[0].effort() { ranked.has(pose) }
  }

  claim every pose in old ranked {
    not (ranked[0].effort() < pose.effort() <= wanted)
      and (ranked[0].effort() <= wanted or ranked[0].effort() <= pose.effort())
  }

  first = ranked.find_last_where(pose => pose.effort() <= wanted) else 0  // or else the easiest
  bottom = ranked[first].effort()
  ranked.retain(pose => pose.effort() >= bottom)
}
