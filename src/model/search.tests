// Finds every pose that a case has, by trying them all.
import ./cases { Case, Named, Style }
import ./limits
import ./physics { Pose, Shape, TooClose, in_tenths, rounding }

// The greatest angle and each multiple of the step below it, as long as they're above the least.
fn angles(sample: Case, least: Int, greatest: Int) -> List<Int> {
  var angles = List<Int>()
  for angle in 0..greatest by sample.angle_step { angles.push(angle) }
  angles.push(greatest)
  angles.reversed().filter(angle => angle > least)
}

// The style's shapes on offer, from the most bent or spread.
fn shapes_of(sample: Case, style: Style) -> List<Shape> {
  goal = physics.goal(sample)
  is_listed = if sample.legs is some(listed) { listed.has(style) } else { style == :together }
  if not is_listed {
    return if style == :together { [physics.tuck(sample), goal] } else { [] }
  }

  bent = angles(sample, goal.hip, sample.hip_max)
    .map(hip => Shape { ..physics.level(sample, hip), style })
  match style {
    :together => bent + [goal]
    :one_leg => bent
    :half_lay =>
      angles(sample, goal.knee, sample.knee_max).map(knee => Shape { ..goal, style, knee })
    :straddle => angles(sample, 0, sample.max_spread).map(spread => Shape { ..goal, style, spread })
  }
}

pub fn shapes(sample: Case) -> List<Shape> { Style.all.flat_map(style => shapes_of(sample, style)) }

// With an angle step of 1, every shape that the ranges and the styles allow is on offer.
pub fn permits(sample: Case, shape: Shape) -> Bool {
  shapes(Case { ..sample, angle_step: 1 }).has(shape)
}

pub fn named_shape(sample: Case, named: Named) -> Shape {
  (style, angle) = (named.style, named.angle)
  match style {
    :together | :one_leg => Shape { ..physics.level(sample, angle), style }
    :half_lay => Shape { ..physics.goal(sample), style, knee: angle }
    :straddle => Shape { ..physics.goal(sample), style, spread: angle }
  }
}

pub fn band_choices(sample: Case) -> List<[Int; 2]> {
  var choices = List<[Int; 2]>()
  for blue in 0..=sample.bands[0].owned {
    for green in 0..=sample.bands[1].owned {
      if blue + green <= sample.max_bands { choices.push([blue, green]) }
    }
  }

  choices
}

// A pose that can be held, with its shoulder torque in tenths.
pub data Held { pose: Pose, effort: Int }

// The furthest forward that breaks no rule.
pub fn solve(sample: Case, shape: Shape, used: [Int; 2]) -> Held? {
  points = physics.balance_points(sample, shape, used)
  pose = try points.last_where(point => limits.broken_rule(sample, point, rounding) is none)
  if limits.broken_rule(sample, pose, -rounding) is not none { fail TooClose {} }
  Held { pose, effort: in_tenths(physics.torque(sample, pose, :shoulder)) }
}

// In the order of the shapes.
pub fn all_held(sample: Case) -> List<Held> {
  shapes(sample)
    .flat_map(shape => band_choices(sample).filter_map(used => solve(sample, shape, used)))
}

pub fn has_goal(sample: Case) -> Bool { solve(sample, physics.goal(sample), [0, 0]) is not none }

// The named pose, if a ladder can start from it.
pub fn named_start(sample: Case, named: Named) -> Held? {
  shape = named_shape(sample, named)
  if not permits(sample, shape) { return none }
  start = try solve(sample, shape, [0, 0])
  goal = try solve(sample, physics.goal(sample), [0, 0])
  if start == goal or start.effort < goal.effort { start } else { none }
}

pub fn can_start_from(sample: Case, named: Named) -> Bool { named_start(sample, named) is not none }
