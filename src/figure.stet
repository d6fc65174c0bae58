// Where the joints of the stick figure are, seen from the side.
//
// Positions are in meters. The bar is at the origin, x points toward the head and y points up. The
// arms are straight and the torso is level, so a shape and a lean fix the whole figure.
import vectors { Vec2, vec2 }
import ./body { Degrees, Segments, Spread }
import ./rules

pub type Point = Vec2<F64>

// In the last two columns, 1 is up and -1 is down.
pub table Hold | title: Str    | shoulder_side: F64 | chest_side: F64 {
  front_lever  | "Front lever" | -1.0               | 1.0
  back_lever   | "Back lever"  | -1.0               | -1.0
  planche      | "Planche"     | 1.0                | -1.0
}

// How far one leg's hip and knee are bent.
pub data Bend { hip: Degrees, knee: Degrees }

pub table Style | title: Str {
  together      | "together"
  one_leg       | "one-leg"
  half_lay      | "half-lay"
  straddle      | "straddle"
}

pub fn Style.from_title(title: Str) -> Style? {
  Style.all.first_where(style => style.title == title)
}

// A style, with what it adds to a shape's bend.
pub type Legs = together | one_leg(other: Bend) | half_lay | straddle(Spread)

// Both legs have this bend, except in a one-leg shape, where it's the bent leg's.
pub data Shape { bend: Bend, legs: Legs = :together }

pub fn Shape.style(self) -> Style {
  match @legs {
    :together => :together
    :one_leg(_) => :one_leg
    :half_lay => :half_lay
    :straddle(_) => :straddle
  }
}

pub fn Shape.other_bend(self) -> Bend {
  if @legs is :one_leg(other) { other } else { @bend }
}

pub type Angle = Decimal(1)  // in degrees

// The arms' angle from the vertical. It's positive with the shoulders ahead of the bar.
pub type Lean = Angle where -90 <= it <= 90

// The other leg hides behind the first, except in a one-leg shape, where it's as in the goal.
pub data Figure {
  elbow: Point,
  shoulder: Point,
  crown: Point,
  hip: Point,
  knee: Point,
  ankle: Point,
  other_knee: Point,
  other_ankle: Point,
}

// Where a band is looped around the body.
pub type Loop = hips | knees | ankles

pub const bar: Point = vec2(0.0, 0.0)

// The center line of a limb or a band has to pass at least this far from the bar's, in meters.
const limb_clearance = 0.05
const band_clearance = 0.02

// An anchor that's within this of the bar's center is a knot or a clip on the bar itself.
const knot_reach = 0.05

// A point this near to a line is on it. Rounding can leave a fully folded knee just off the torso.
const rounding = 1e-9

pub inline fn Figure.new(
  segments: Segments,
  hold: Hold,
  shape: Shape,
  lean_degrees: F64,
) -> Figure {
  lean = lean_degrees.to_radians()
  along_arm = vec2(lean.sin(), hold.shoulder_side * lean.cos())
  elbow = along_arm * segments.forearm.meters()
  shoulder = elbow + along_arm * segments.upper_arm.meters()
  crown = shoulder + vec2(segments.head.meters(), 0.0)
  hip = shoulder - vec2(segments.torso.meters(), 0.0)

  // Spread legs keep their directions, and look shorter from the side.
  seen = if shape.legs is :straddle(spread) { F64(spread).to_radians().cos() } else { 1.0 }
  (thigh, shin) = (segments.thigh.meters() * seen, segments.shin.meters() * seen)
  knee = hip + along_leg(hold, shape.bend.hip) * thigh
  ankle = knee + along_leg(hold, shape.bend.hip - shape.bend.knee) * shin
  var figure = Figure {
    elbow,
    shoulder,
    crown,
    hip,
    knee,
    ankle,
    other_knee: knee,
    other_ankle: ankle,
  }

  if shape.legs is :one_leg(other) {
    figure.other_knee = hip + along_leg(hold, other.hip) * thigh
    figure.other_ankle = figure.other_knee + along_leg(hold, other.hip - other.knee) * shin
  }

  figure
}

// The direction of a part of the leg that's turned this far from the torso's line, toward the
// chest.
inline fn along_leg(hold: Hold, degrees: Int) -> Point {
  angle = F64(degrees).to_radians()
  vec2(-angle.cos(), hold.chest_side * angle.sin())
}

// The shoulder's flexion. It's negative in a back lever, where the arms are behind the back.
pub fn Hold.shoulder_angle(self, lean: Lean) -> Angle {
  match self {
    :front_lever | :planche => 90 - lean
    :back_lever => lean - 90
  }
}

// A loop holds a one-leg pose by the leg that's as in the goal.
pub fn Figure.at(self, place: Loop) -> Point {
  match place {
    :hips => @hip
    :knees => @other_knee
    :ankles => @other_ankle
  }
}

pub fn Figure.clears_bar(self) -> Bool {
  claim result == rules.is_clear_of_bar(self)

  [
    (@shoulder, @hip),
    (@hip, @knee),
    (@knee, @ankle),
    (@hip, @other_knee),
    (@other_knee, @other_ankle),
  ].all(((from, to)) => distance_to_bar(from, to) >= limb_clearance)
}

pub fn band_clears_bar(anchor: Point, looped: Point) -> Bool {
  claim result == rules.is_band_off_bar(anchor, looped)

  anchor.length() <= knot_reach or distance_to_bar(anchor, looped) >= band_clearance
}

// Only the center line from the hip joint to the crown counts, and a band may start or end on it.
pub fn Figure.is_crossed_by_band(self, anchor: Point, looped: Point) -> Bool {
  claim result != rules.is_band_off_body(self, anchor, looped)

  (start, end) = (anchor.y - @hip.y, looped.y - @hip.y)  // The torso and the head are level.
  if not (min(start, end) < -rounding and max(start, end) > rounding) { return false }
  @hip.x - rounding <= anchor.mix(looped, start / (start - end)).x <= @crown.x + rounding
}

fn distance_to_bar(from: Point, to: Point) -> F64 {
  span = to - from
  if span.length_squared() == 0.0 { return (from - bar).length() }  // a leg that's spread by 90°
  closest = ((bar - from).dot(span) / span.length_squared()).clamp(0.0, 1.0)
  (from.mix(to, closest) - bar).length()
}
