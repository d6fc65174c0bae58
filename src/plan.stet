// Makes a ladder of the poses that a member can hold, and states what they can rely on.
import ./body { Ranges }
import ./figure { Bend, Shape, Style }
import ./ladder { Rung, Step, has_top, rises_and_marks_gaps }
import ./misfits { Misfit }
import ./naming { Named }
import ./poses { Torque, is_sound }
import ./ranking { has_as_good, is_left_out }
import ./rules
import ./shapes { AngleStep }
import ./starts { NoStart, Settled, Start }
import ./statics { Setup, Stance }

pub data Request {
  step: Step,
  angle_step: AngleStep,
  bands_at_once: Size,
  start: Start,
  styles: List<Style> = [:together],
}

pub data Plan {
  rungs: List<Rung>,
  tuck_refusal: starts.Refusal?,  // why the tightest tuck can't be a rung without a band
  misfits: List<Misfit>,
}

pub data NoGoal { refusal: poses.Refusal }

pub fn make(setup: Setup, request: Request) -> Plan {
  proved require shapes.has_ranges_for(setup.body.ranges, request.styles)
  claim if succeeds {
    every rung in result.rungs { is_sound(setup, rung.pose) }
  }

  // Only a named pose may be off the angle step, and only as the first rung.
  claim if succeeds {
    every at, rung in result.rungs {
      is_searched(setup, request, rung.pose.stance) or (at == 0 and request.start is :pose(_))
    }
  }

  // Nobody who names a pose is started from any other, or with a band.
  claim if succeeds and request.start is :pose(named) {
    naming.is_named_stance(setup.body.ranges, named, result.rungs[0].pose.stance)
  }

  // Nobody is given a style that they didn't list, except in the tuck's and the goal's shapes.
  claim if succeeds {
    every rung in result.rungs {
      request.styles.has(rung.pose.style())
        or shapes.is_tuck_or_goal(setup.body.ranges, rung.pose.stance.shape)
    }
  }

  claim if succeeds { rises_and_marks_gaps(result.rungs, request.step) }
  claim if succeeds {
    is_goal(setup, result.rungs[result.rungs.size - 1].pose.stance)
  }

  // Nobody who can straighten their legs is given a goal with bent hips or knees.
  claim if succeeds and can_straighten(setup.body.ranges) {
    result.rungs[result.rungs.size - 1].pose.stance.shape
      == Shape { bend: Bend { hip: 0, knee: 0 } }
  }

  // Nobody is left with a gap that some shape and choice of bands would have narrowed.
  claim if succeeds {
    every stance: Stance {
      if is_searched(setup, request, stance) and poses.solve(setup, stance) returns pose {
        not narrows_a_gap(pose.torques.shoulder, result.rungs)
      }
    }
  }

  // The ladder starts as near to the requested torque as it can, and above it only if it has to.
  claim if succeeds and request.start is :torque(wanted) {
    bottom = result.rungs[0].pose.torques.shoulder
    top = result.rungs[result.rungs.size - 1].pose.torques.shoulder
    every stance: Stance {
      if is_searched(setup, request, stance) and poses.solve(setup, stance) returns pose {
        not (bottom < pose.torques.shoulder <= min(wanted, top))
          and (bottom <= wanted or bottom <= pose.torques.shoulder)
      }
    }
  }

  // Nobody is started anywhere but at the tuck with no band, unless they ask or are told why.
  claim if succeeds and request.start is :tuck and result.tuck_refusal is none {
    bottom = result.rungs[0].pose.stance
    bottom.shape.legs is :together
      and bottom.shape.bend.hip == setup.body.ranges.hip.max_deg
      and rules.has_no_band(bottom.counts)
  }

  // Nobody whose goal can be held is refused a ladder, unless it's for the pose that they named.
  claim every stance: Stance {
    if is_searched(setup, request, stance)
        and is_goal(setup, stance)
        and poses.solve(setup, stance) returns _ {
      succeeds or (request.start is :pose(_) and fails NoStart)
    }
  }

  // A named pose is only refused if it's out of bounds, can't be held or is no easier than the
  // goal.
  claim if request.start is :pose(named) {
    every first: Stance, last: Stance {
      if is_named_and_fits(setup, request, named, first)
          and is_searched(setup, request, last)
          and is_goal(setup, last)
          and poses.solve(setup, first) returns bottom
          and poses.solve(setup, last) returns top
          and (bottom == top or bottom.torques.shoulder < top.torques.shoulder) {
        succeeds
      }
    }
  }

  // Nobody is told that they need a shoulder angle that they have, or one for some other pose.
  claim if fails NoGoal { refusal: :shoulder_range(angle) } {
    every stance: Stance {
      if is_searched(setup, request, stance) and is_goal(setup, stance) {
        poses.is_needed(setup, stance, angle)
      }
    }
  }

  claim if succeeds and result.tuck_refusal is some(:not_held(:shoulder_range(angle))) {
    every stance: Stance {
      if is_searched(setup, request, stance) and is_tuck(setup, stance) {
        poses.is_needed(setup, stance, angle)
      }
    }
  }

  claim if fails NoStart { named, refusal: :not_held(:shoulder_range(angle)) } {
    request.start == :pose(named) and every stance: Stance {
      if is_named_and_fits(setup, request, named, stance) { poses.is_needed(setup, stance, angle) }
    }
  }

  goal_shape = shapes.goal_shape(setup.body.ranges)
  prove every stance: Stance {
    if is_searched(setup, request, stance) and is_goal(setup, stance) {
      stance.shape.bend.hip.abs() <= goal_shape.bend.hip.abs()
        and identical(stance, Stance { shape: goal_shape, counts: setup.stock.none_used() })
    }
  }

  goal = poses.solve_with_no_band(setup, goal_shape) catch refusal { fail NoGoal { refusal } }
  offered = shapes.on_offer(setup.body.ranges, request.angle_step, request.styles)
  Settled { bottom, tuck_refusal } =
    starts.settle(request.start, setup, request.styles, offered, goal)
  var ranked = ranking.up_to(goal, setup, offered, request.bands_at_once)

  // Every torque that's on offer below the goal's has a ranked pose.
  spec all_ranked = ranked
  prove every stance: Stance {
    if is_searched(setup, request, stance) and poses.solve(setup, stance) returns pose {
      not is_left_out(stance, all_ranked, goal, setup, offered, request.bands_at_once)
        and (pose.effort() >= goal.effort() or has_as_good(all_ranked, pose))
    }
  }

  match bottom {
    :exactly(first) => starts.start_with(edit ranked, first)
    :near(torque) => starts.start_near(edit ranked, torque)
  }

  // Wherever it starts, the goal is still on top, and no harder pose has been dropped.
  prove has_top(ranked) and ranked[ranked.size - 1] == goal
  prove every pose in all_ranked {
    if pose.effort() > ranked[0].effort() { ranked.has(pose) }
  }

  rungs = ladder.climb(ranked, request.step)
  prove every at in 1..rungs.size { rungs[at].pose.effort() > rungs[0].pose.effort() }
  Plan { rungs, tuck_refusal, misfits: misfits.find(setup, offered, goal_shape) }
}

// It uses no band, the legs are together, the hips are as straight as their range allows, and the
// shins are as level as the knees' range allows.
pub spec fn is_goal(setup: Setup, stance: Stance) -> Bool {
  (hips, knees, shape) = (setup.body.ranges.hip, setup.body.ranges.knee, stance.shape)
  rules.has_no_band(stance.counts)
    and shape.legs is :together
    and every hip in hips.min_deg..=hips.max_deg { shape.bend.hip.abs() <= hip.abs() }
    and every knee in knees.min_deg..=knees.max_deg {
      (shape.bend.hip - shape.bend.knee).abs() <= (shape.bend.hip - knee).abs()
    }
}

spec fn is_tuck(setup: Setup, stance: Stance) -> Bool {
  rules.has_no_band(stance.counts)
    and stance.shape.legs is :together
    and stance.shape.bend.hip == setup.body.ranges.hip.max_deg
}

// It's the stance that was named, and the member can try it. The search may not, since a named
// shape needn't be on the angle step.
spec fn is_named_and_fits(setup: Setup, request: Request, named: Named, stance: Stance) -> Bool {
  naming.is_named_stance(setup.body.ranges, named, stance)
    and naming.fits_ranges_and_styles(setup.body.ranges, request.styles, stance.shape)
    and setup.stock.covers(stance.counts)
}

spec fn can_straighten(ranges: Ranges) -> Bool {
  ranges.hip.min_deg <= 0 <= ranges.hip.max_deg and ranges.knee.min_deg <= 0 <= ranges.knee.max_deg
}

// The search tries this stance: its shape is on offer, and its bands are an allowed choice.
spec fn is_searched(setup: Setup, request: Request, stance: Stance) -> Bool {
  shapes.is_shape_on_offer(setup.body.ranges, request.angle_step, request.styles, stance.shape)
    and setup.stock.allows(stance.counts, request.bands_at_once)
}

spec fn narrows_a_gap(effort: Torque, rungs: [Rung]) -> Bool {
  any i in 1..rungs.size {
    rungs[i].is_gap and rungs[i - 1].pose.torques.shoulder < effort < rungs[i].pose.torques.shoulder
  }
}
