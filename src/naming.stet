// Reads the value of --from-pose, and finds the shape that it names.
import ./body { JointRange, Ranges, Spread }
import ./figure { Bend, Shape, Style }
import ./rules
import ./shapes { goal_hip, is_bent_as_goal, level_knee }
import ./statics { Stance }

pub type NamedAngle = Int where 1 <= it <= 180

// A shape as a member names it, by its style and the one angle that varies within that style.
pub data Named { style: Style, angle: NamedAngle }

pub Named is Shown {
  fn text(self) -> Text { "{@style.title}:{@angle}" }
}

pub Named is FromText {
  misfit = "must be STYLE:ANGLE, with together, one-leg, half-lay or straddle "
    + "and whole degrees from 1 to 180"

  fn read(text: Str) -> Named? {
    (title, digits) = text.cut(':')
    angle = try digits?.parse_digits(10)
    Named { style: try Style.from_title(title), angle: try NamedAngle.of(angle) }
  }
}

// Why a name gives no shape for this member.
pub type Refusal =
  | unlisted_style
  | hip_range(JointRange)
  | knee_range(JointRange)
  | spread_range(most: Spread)
  | knees_too_straight

// It has the named style and angle, and the rest is as in that style's other shapes.
spec fn is_named_shape(ranges: Ranges, named: Named, shape: Shape) -> Bool {
  Bend { hip, knee } = shape.bend
  is_bent = hip == named.angle and knee == level_knee(ranges, hip)
  match shape.legs {
    :together => named.style == :together and is_bent
    :one_leg(other) => named.style == :one_leg and is_bent and is_bent_as_goal(ranges, other)
    :half_lay => named.style == :half_lay
      and hip == goal_hip(ranges)
      and knee == named.angle
      and knee > level_knee(ranges, hip)
    :straddle(spread) =>
      named.style == :straddle and is_bent_as_goal(ranges, shape.bend) and spread == named.angle
  }
}

// It's the named shape, with no band.
pub spec fn is_named_stance(ranges: Ranges, named: Named, stance: Stance) -> Bool {
  rules.has_no_band(stance.counts) and is_named_shape(ranges, named, stance.shape)
}

// The member can make this shape, and asked for its style unless it's the tuck's or the goal's.
// Unlike a shape on offer, it may be off the angle step.
pub spec fn fits_ranges_and_styles(ranges: Ranges, styles: [Style], shape: Shape) -> Bool {
  rules.legs_fit(ranges, shape)
    and (styles.has(shape.style()) or shapes.is_tuck_or_goal(ranges, shape))
}

pub fn named_shape(ranges: Ranges, styles: [Style], named: Named) -> Shape {
  proved require shapes.has_ranges_for(ranges, styles)
  claim if succeeds {
    is_named_shape(ranges, named, result) and fits_ranges_and_styles(ranges, styles, result)
  }

  claim every shape: Shape {
    if is_named_shape(ranges, named, shape) and fits_ranges_and_styles(ranges, styles, shape) {
      succeeds and result == shape
    }
  }

  (goal, angle) = (shapes.goal_bend(ranges), named.angle)
  is_always_offered =
    named.style == :together and (angle == ranges.hip.max_deg or angle == goal.hip)
  if not styles.has(named.style) and not is_always_offered { fail Refusal.unlisted_style }

  match named.style {
    :together | :one_leg => {
      if not ranges.hip.has(angle) { fail Refusal.hip_range(ranges.hip) }
      bend = shapes.level_bend(ranges, angle)
      Shape { bend, legs: if named.style == :together { :together } else { :one_leg(goal) } }
    }
    :half_lay => {
      if not ranges.knee.has(angle) { fail Refusal.knee_range(ranges.knee) }
      if angle <= goal.knee { fail Refusal.knees_too_straight }
      Shape { bend: Bend { ..goal, knee: angle }, legs: :half_lay }
    }
    :straddle => {
      most = ranges.max_spread_deg else panic("a listed straddle has a greatest spread")
      if angle > most { fail Refusal.spread_range(most) }
      Shape { bend: goal, legs: :straddle(Spread(angle)) }
    }
  }
}
