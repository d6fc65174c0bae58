// The shapes that are on offer to a member, from the tuck to the goal.
//
// The spec functions here say the same as the code in other words, so that the claims can check it.
import ./body { Degrees, Ranges }
import ./figure { Bend, Shape, Style }
import ./rules { legs_fit }

pub type AngleStep = Int where 1 <= it <= 180

// The shins stay level as far as the knees allow, which is easy to check without a protractor.
pub fn level_bend(ranges: Ranges, hip: Degrees) -> Bend {
  Bend { hip, knee: ranges.knee.nearest(hip) }
}

pub fn goal_bend(ranges: Ranges) -> Bend { level_bend(ranges, ranges.hip.nearest(0)) }

pub fn goal_shape(ranges: Ranges) -> Shape {
  claim legs_fit(ranges, result)

  Shape { bend: goal_bend(ranges) }
}

pub fn tuck_shape(ranges: Ranges) -> Shape {
  claim legs_fit(ranges, result)

  Shape { bend: level_bend(ranges, ranges.hip.max_deg) }
}

// The greatest angle, or a multiple of the step below it, and in either case above the goal's.
spec fn is_stop(angle: Int, goal: Int, greatest: Int, step: AngleStep) -> Bool {
  goal < angle <= greatest and (angle == greatest or angle % step == 0)
}

pub spec fn level_knee(ranges: Ranges, hip: Int) -> Int {
  max(ranges.knee.min_deg, min(hip, ranges.knee.max_deg))
}

pub spec fn goal_hip(ranges: Ranges) -> Int { max(ranges.hip.min_deg, min(0, ranges.hip.max_deg)) }

pub spec fn is_bent_as_goal(ranges: Ranges, bend: Bend) -> Bool {
  bend.hip == goal_hip(ranges) and bend.knee == level_knee(ranges, bend.hip)
}

pub spec fn is_tuck_or_goal(ranges: Ranges, shape: Shape) -> Bool {
  shape.legs is :together
    and (shape.bend.hip == ranges.hip.max_deg or shape.bend.hip == goal_hip(ranges))
    and shape.bend.knee == level_knee(ranges, shape.bend.hip)
}

// It's one of its own style's shapes, other than the goal.
spec fn is_on_the_way(ranges: Ranges, step: AngleStep, shape: Shape) -> Bool {
  Bend { hip, knee } = shape.bend
  is_bent =
    is_stop(hip, goal_hip(ranges), ranges.hip.max_deg, step) and knee == level_knee(ranges, hip)
  match shape.legs {
    :together => is_bent
    :one_leg(other) => is_bent and is_bent_as_goal(ranges, other)
    :half_lay =>
      hip == goal_hip(ranges) and is_stop(knee, level_knee(ranges, hip), ranges.knee.max_deg, step)
    :straddle(spread) => is_bent_as_goal(ranges, shape.bend)
      and ranges.max_spread_deg is some(most)
      and is_stop(spread, 0, most, step)
  }
}

// It's within the member's ranges, and is the tuck, the goal, or a listed style's shape that's on
// the angle step.
pub spec fn is_shape_on_offer(
  ranges: Ranges,
  step: AngleStep,
  styles: [Style],
  shape: Shape,
) -> Bool {
  legs_fit(ranges, shape)
    and (is_tuck_or_goal(ranges, shape)
      or (styles.has(shape.style()) and is_on_the_way(ranges, step, shape)))
}

// The member's file has what these styles need. The command refuses one that doesn't.
pub spec fn has_ranges_for(ranges: Ranges, styles: [Style]) -> Bool {
  not styles.has(:straddle) or ranges.max_spread_deg is not none
}

// From the greatest angle down toward the goal's, by round angles.
fn stops(goal: Degrees, greatest: Degrees, step: AngleStep) -> List<Degrees> {
  claim every angle: Degrees { result.has(angle) == is_stop(angle, goal, greatest, step) }
  claim if goal < greatest { result.size > 0 and result[0] == greatest }

  var found = List<Degrees>()
  for angle in reverse goal + 1..greatest + 1 {
    if angle == greatest or angle % step == 0 { found.push(angle) }
  }

  found
}

// The tightest tuck comes first, and each style's shapes start from its most bent or spread.
pub fn on_offer(ranges: Ranges, step: AngleStep, styles: [Style]) -> List<Shape> {
  claim every shape in result { legs_fit(ranges, shape) }
  claim result.size > 0 and result[0].bend.hip == ranges.hip.max_deg and result[0].legs is :together
  claim every shape: Shape {
    result.has(shape) == is_shape_on_offer(ranges, step, styles, shape)
  }

  goal = goal_bend(ranges)
  bent = stops(goal.hip, ranges.hip.max_deg, step).map(hip => level_bend(ranges, hip))
  var found = bent.map(bend => Shape { bend })
  if not styles.has(:together) { found.truncate(1) }  // The tuck is always on offer.
  found.push(Shape { bend: goal })
  if styles.has(:one_leg) {
    found += bent.map(bend => Shape { bend, legs: :one_leg(goal) })
  }

  if styles.has(:half_lay) {
    found += stops(goal.knee, ranges.knee.max_deg, step)
      .map(knee => Shape { bend: Bend { ..goal, knee }, legs: :half_lay })
  }

  if styles.has(:straddle) and ranges.max_spread_deg is some(most) {
    found += stops(0, most, step).map(spread => Shape { bend: goal, legs: :straddle(spread) })
  }

  found
}
