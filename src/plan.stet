// Makes a ladder of the poses that a member can hold, and states what they can rely on.
import ./body { Ranges }
import ./figure { Bend, Shape, Style }
import ./ladder { Rung, Step, has_top, is_ranked, rises_and_marks_gaps }
import ./misfits { Misfit }
import ./poses { Named, Pose, Refusal, Torque, is_sound }
import ./ranking { has_as_good, is_left_out }
import ./rules { legs_fit }
import ./shapes { AngleStep }
import ./statics { Setup, Stance }

// Where the ladder begins.
pub type Start = tuck | torque(Torque) | pose(Named)

pub data Request {
  step: Step,
  angle_step: AngleStep,
  bands_at_once: Size,
  start: Start,
  styles: List<Style> = [:together],
}

pub data Plan {
  rungs: List<Rung>,
  tuck_refusal: Refusal?,  // why the tightest tuck can't be a rung without a band
  misfits: List<Misfit>,
}

pub data NoGoal { refusal: Refusal }

// The ladder can't start from the named pose.
pub data NoStart { named: Named, refusal: Refusal }

pub fn make(setup: Setup, request: Request) -> Plan {
  claim if succeeds {
    every rung in result.rungs { is_sound(setup, rung.pose) }
  }

  // Only a named pose may be off the angle step, and only as the first rung.
  claim if succeeds {
    every at, rung in result.rungs {
      is_allowed(setup, request, rung.pose.stance) or (at == 0 and request.start is :pose(_))
    }
  }

  // Nobody who names a pose is started from any other, or with a band.
  claim if succeeds and request.start is :pose(named) {
    is_named(setup, named, result.rungs[0].pose.stance)
  }

  // Nobody is given a style that they didn't list, except in the tuck's and the goal's shapes.
  claim if succeeds {
    every rung in result.rungs {
      request.styles.has(rung.pose.style())
        or shapes.is_tuck_or_goal(setup.body.ranges, rung.pose.stance.shape)
    }
  }

  claim if succeeds { rises_and_marks_gaps(result.rungs, request.step) }
  claim if succeeds {
    is_goal(setup, result.rungs[result.rungs.size - 1].pose.stance)
  }

  // Nobody who can straighten their legs is given a goal with bent hips or knees.
  claim if succeeds and can_straighten(setup.body.ranges) {
    result.rungs[result.rungs.size - 1].pose.stance.shape
      == Shape { bend: Bend { hip: 0, knee: 0 } }
  }

  // Nobody is left with a gap that some shape and choice of bands would have narrowed.
  claim if succeeds {
    every stance: Stance {
      if is_allowed(setup, request, stance) and poses.solve(setup, stance) returns pose {
        not narrows_a_gap(pose.torques.shoulder, result.rungs)
      }
    }
  }

  // The ladder starts as near to the requested torque as it can, and above it only if it has to.
  claim if succeeds and request.start is :torque(wanted) {
    bottom = result.rungs[0].pose.torques.shoulder
    top = result.rungs[result.rungs.size - 1].pose.torques.shoulder
    every stance: Stance {
      if is_allowed(setup, request, stance) and poses.solve(setup, stance) returns pose {
        not (bottom < pose.torques.shoulder <= min(wanted, top))
          and (bottom <= wanted or bottom <= pose.torques.shoulder)
      }
    }
  }

  // Nobody is started anywhere but at the tuck with no band, unless they ask or are told why.
  claim if succeeds and request.start is :tuck and result.tuck_refusal is none {
    bottom = result.rungs[0].pose.stance
    bottom.shape.legs is :together
      and bottom.shape.bend.hip == setup.body.ranges.hip.max_deg
      and bottom.counts.sum() == 0
  }

  // Nobody whose goal can be held is refused a ladder, unless it's for the pose that they named.
  claim every stance: Stance {
    if is_allowed(setup, request, stance)
        and is_goal(setup, stance)
        and poses.solve(setup, stance) returns _ {
      succeeds or (request.start is :pose(_) and fails NoStart)
    }
  }

  // A named pose is only refused if it's out of bounds, can't be held or is no easier than the
  // goal.
  claim if request.start is :pose(named) {
    every first: Stance, last: Stance {
      if can_name(setup, request, named, first)
          and is_allowed(setup, request, last)
          and is_goal(setup, last)
          and poses.solve(setup, first) returns bottom
          and poses.solve(setup, last) returns top
          and (bottom == top or bottom.torques.shoulder < top.torques.shoulder) {
        succeeds
      }
    }
  }

  // Nobody is told that they need a shoulder angle that they have, or one for some other pose.
  claim if fails NoGoal { refusal: :shoulder_range(angle) } {
    every stance: Stance {
      if is_allowed(setup, request, stance) and is_goal(setup, stance) {
        poses.is_needed(setup, stance, angle)
      }
    }
  }

  claim if succeeds and result.tuck_refusal is some(:shoulder_range(angle)) {
    every stance: Stance {
      if is_allowed(setup, request, stance) and is_tuck(setup, stance) {
        poses.is_needed(setup, stance, angle)
      }
    }
  }

  claim if fails NoStart { named, refusal: :shoulder_range(angle) } {
    request.start == :pose(named) and every stance: Stance {
      if can_name(setup, request, named, stance) { poses.is_needed(setup, stance, angle) }
    }
  }

  goal_shape = shapes.goal_shape(setup.body.ranges)
  prove every stance: Stance {
    if is_allowed(setup, request, stance) and is_goal(setup, stance) {
      stance.shape.bend.hip.abs() <= goal_shape.bend.hip.abs()
        and identical(stance, Stance { shape: goal_shape, counts: setup.stock.none_used() })
    }
  }

  goal = unassisted(setup, goal_shape) catch refusal { fail NoGoal { refusal } }
  named_start: Pose? = if request.start is :pose(named) {
    named_pose(setup, request.styles, named, goal) catch refusal { fail NoStart { named, refusal } }
  } else {
    none
  }

  offered = shapes.on_offer(setup.body.ranges, request.angle_step, request.styles)
  tuck = tightest_unassisted(setup, offered, :together) else panic("the goal is among the shapes")
  var ranked = ranking.up_to(goal, setup, offered, request.bands_at_once)

  // Every torque that's on offer below the goal's has a ranked pose.
  spec all_ranked = ranked
  prove every stance: Stance {
    if is_allowed(setup, request, stance) and poses.solve(setup, stance) returns pose {
      not is_left_out(stance, all_ranked, goal, setup, offered, request.bands_at_once)
        and (pose.effort() >= goal.effort() or has_as_good(all_ranked, pose))
    }
  }

  left_out = tuck_refusal(setup, offered[0], goal)
  if named_start is some(first) {
    start_with(edit ranked, first)
  } else if request.start is :tuck and left_out is none {
    start_with(edit ranked, tuck)
  } else {
    start = if request.start is :torque(wanted) { wanted } else { easiest_tightest(setup, offered) }
    start_near(edit ranked, start)
  }

  // Wherever it starts, the goal is still on top, and no harder pose has been dropped.
  prove has_top(ranked) and ranked[ranked.size - 1] == goal
  prove every pose in ranked { is_sound(setup, pose) }
  prove every pose in ranked {
    is_allowed(setup, request, pose.stance) or named_start == pose
  }

  prove every pose in all_ranked {
    if pose.effort() > ranked[0].effort() { ranked.has(pose) }
  }

  rungs = ladder.climb(ranked, request.step)
  prove every pose in all_ranked { not narrows_a_gap(pose.effort(), rungs) }
  prove every at in 1..rungs.size { rungs[at].pose.effort() > rungs[0].pose.effort() }
  Plan { rungs, tuck_refusal: left_out, misfits: misfits.find(setup, offered, goal_shape) }
}

// It uses no band, the legs are together, the hips are as straight as their range allows, and the
// shins are as level as the knees' range allows.
pub spec fn is_goal(setup: Setup, stance: Stance) -> Bool {
  (hips, knees, shape) = (setup.body.ranges.hip, setup.body.ranges.knee, stance.shape)
  stance.counts.all(count => count == 0)
    and shape.legs is :together
    and every hip in hips.min_deg..=hips.max_deg { shape.bend.hip.abs() <= hip.abs() }
    and every knee in knees.min_deg..=knees.max_deg {
      (shape.bend.hip - shape.bend.knee).abs() <= (shape.bend.hip - knee).abs()
    }
}

spec fn is_tuck(setup: Setup, stance: Stance) -> Bool {
  stance.counts.all(count => count == 0)
    and stance.shape.legs is :together
    and stance.shape.bend.hip == setup.body.ranges.hip.max_deg
}

pub spec fn is_named(setup: Setup, named: Named, stance: Stance) -> Bool {
  stance.counts.all(count => count == 0) and poses.is_named(setup.body.ranges, named, stance.shape)
}

spec fn can_name(setup: Setup, request: Request, named: Named, stance: Stance) -> Bool {
  is_named(setup, named, stance)
    and poses.is_permitted(setup.body.ranges, request.styles, stance.shape)
    and setup.stock.covers(stance.counts)
}

spec fn can_straighten(ranges: Ranges) -> Bool {
  ranges.hip.min_deg <= 0 <= ranges.hip.max_deg and ranges.knee.min_deg <= 0 <= ranges.knee.max_deg
}

spec fn is_allowed(setup: Setup, request: Request, stance: Stance) -> Bool {
  shapes.is_offered(setup.body.ranges, request.angle_step, request.styles, stance.shape)
    and setup.stock.allows(stance.counts, request.bands_at_once)
}

spec fn narrows_a_gap(effort: Torque, rungs: [Rung]) -> Bool {
  any i in 1..rungs.size {
    rungs[i].is_gap and rungs[i - 1].pose.torques.shoulder < effort < rungs[i].pose.torques.shoulder
  }
}

fn unassisted(setup: Setup, shape: Shape) -> Pose {
  proved require legs_fit(setup.body.ranges, shape)

  poses.solve(setup, Stance { shape, counts: setup.stock.none_used() })
}

// The style's most bent or spread shape that can be held with no band.
fn tightest_unassisted(setup: Setup, offered: [Shape], style: Style) -> Pose? {
  proved require every shape in offered { legs_fit(setup.body.ranges, shape) }
  claim if result is some(pose) {
    is_sound(setup, pose) and offered.has(pose.stance.shape) and pose.stance.counts.sum() == 0
  }

  claim if offered.size > 0
      and offered[0].style() == style
      and unassisted(setup, offered[0]) returns pose {
    result == pose
  }

  for shape in offered {
    if shape.style() != style { continue }
    return unassisted(setup, shape) catch _ { continue }
  }

  none
}

// The torque to start at, if the tuck is left out.
fn easiest_tightest(setup: Setup, offered: [Shape]) -> Torque {
  proved require every shape in offered { legs_fit(setup.body.ranges, shape) }

  efforts = Style.all.filter_map(style => tightest_unassisted(setup, offered, style)?.effort())
  efforts.min() else panic("the goal is among the shapes")
}

fn tuck_refusal(setup: Setup, tuck: Shape, goal: Pose) -> Refusal? {
  proved require legs_fit(setup.body.ranges, tuck)

  _ = first_rung(setup, tuck, goal) catch refusal { return refusal }
  none
}

fn named_pose(setup: Setup, styles: [Style], named: Named, goal: Pose) -> Pose {
  claim if succeeds {
    is_sound(setup, result)
      and is_named(setup, named, result.stance)
      and result.stance.counts.sum() == 0
      and poses.is_permitted(setup.body.ranges, styles, result.stance.shape)
      and (result == goal or result.effort() < goal.effort())
  }

  first_rung(setup, poses.named_shape(setup.body.ranges, styles, named), goal)
}

// The shape's pose with no band, if a ladder can lead from it to the goal.
fn first_rung(setup: Setup, shape: Shape, goal: Pose) -> Pose {
  proved require legs_fit(setup.body.ranges, shape)

  pose = unassisted(setup, shape)
  if pose != goal and pose.effort() >= goal.effort() { fail Refusal.too_hard }
  pose
}

// Puts this pose in place of all those that are no harder.
fn start_with(edit ranked: List<Pose>, first: Pose) {
  proved require is_ranked(ranked), has_top(ranked)
  proved require first == ranked[ranked.size - 1]
    or first.effort() < ranked[ranked.size - 1].effort()
  claim is_ranked(ranked) and has_top(ranked) and ranked[0] == first
  claim ranked[ranked.size - 1] == (old ranked)[(old ranked).size - 1]
  claim every pose in ranked {
    pose == first or (pose.effort() > first.effort() and (old ranked).has(pose))
  }

  claim every pose in old ranked {
    if pose.effort() > first.effort() { ranked.has(pose) }
  }

  ranked.retain(pose => pose.effort() > first.effort())
  ranked.insert(0, first)
}

// Drops the poses below the hardest torque that isn't above this one.
fn start_near(edit ranked: List<Pose>, wanted: Torque) {
  proved require is_ranked(ranked), has_top(ranked)
  claim is_ranked(ranked) and has_top(ranked)
  claim ranked[ranked.size - 1] == (old ranked)[(old ranked).size - 1]
  claim every pose in ranked { (old ranked).has(pose) }
  claim every pose in old ranked {
    if pose.effort() >= ranked[0].effort() { ranked.has(pose) }
  }

  claim every pose in old ranked {
    not (ranked[0].effort() < pose.effort() <= wanted)
      and (ranked[0].effort() <= wanted or ranked[0].effort() <= pose.effort())
  }

  first = ranked.find_last_where(pose => pose.effort() <= wanted) else 0  // or else the easiest
  bottom = ranked[first].effort()
  ranked.retain(pose => pose.effort() >= bottom)
}
