// Checks a printed ladder against the spec's rules, with a second account of the physics that
// shares no code with the program's. It uses virtual work: the torque at a joint is the energy
// that's released, per radian, when everything beyond that joint turns a little.
import vectors { Vec2, vec2 }
import ./printed { Need, Notice, Panel, Rung }

type Cm = Int where 30 <= it <= 50
type Kg = Int where 1 <= it <= 9
type Owned = Int where 0 <= it <= 2
type Offset = Int where -50 <= it <= 130
type Bend = Int where 60 <= it <= 150
type KneeBend = Int where 30 <= it <= 150
type LeastBend = Int where -20 <= it <= 30
pub type Stiffness = Int where -30 <= it <= 30
type StepSize = Int where 1 <= it <= 30
type Start = Int where 0 <= it <= 300
type AngleStep = Int where 1 <= it <= 180
type MaxBands = Int where 0 <= it <= 4
pub type Spread = Int where 1 <= it <= 90
type ExtraCm = Int where 1 <= it <= 200
type ExtraKg = Int where 0 <= it <= 20

// Each reading after the first, by how much it adds to the one before.
type Gains = List<(ExtraCm, ExtraKg)> where 1 <= it.size <= 4
data Band { owned: Owned, taut_cm: Cm, gains: Gains }

const band_names: List<Text> = ["blue", "green"]

pub table Hold | option: Str   | arm_side: F64 | chest_side: F64 {
  front_lever  | "front-lever" | -1.0          | 1.0
  back_lever   | "back-lever"  | -1.0          | -1.0
  planche      | "planche"     | 1.0           | -1.0
}

// In order from the bar to the feet.
pub type Joint = grip | elbow | shoulder | hip | knee | ankle

// The parts between the joints. A link's center of mass is `center` of the way from its near joint
// to its far one. The body has `count` of it, and each weighs `kg_scale` times what a case draws.
pub table Link | near: Joint | far: Joint | center: F64 | count: Int | kg_scale: Int {
  forearm      | :grip       | :elbow     | 0.47        | 2          | 1
  upper_arm    | :elbow      | :shoulder  | 0.564       | 2          | 1
  torso        | :shoulder   | :hip       | 0.5         | 1          | 6
  thigh        | :hip        | :knee      | 0.433       | 2          | 1
  shin         | :knee       | :ankle     | 0.606       | 2          | 1
}

pub table Loop | joint: Joint {
  hips         | :hip
  knees        | :knee
  ankles       | :ankle
}

pub table Style | option: Str {
  together      | "together"
  one_leg       | "one-leg"
  half_lay      | "half-lay"
  straddle      | "straddle"
}

pub type Styles = List<Style> where 1 <= it.size <= 5

pub type NamedAngle = Int where 1 <= it <= 180

// A value of --from-pose.
pub data Named { style: Style, angle: NamedAngle }

pub fn Named.option(self) -> Text { "--from-pose {@style.option}:{@angle}" }

// A member, their crew's bands and their options. `cm` and `kg` have an item for each link.
pub type Case {
  cm: [Cm; 5],
  kg: [Kg; 5],
  head_cm: Cm,
  head_kg: Kg,
  hip_min: LeastBend,
  hip_max: Bend,
  knee_min: LeastBend,
  knee_max: KneeBend,
  max_spread: Spread,
  shoulder_stiffness: Stiffness,
  bands: [Band; 2],
  hold: Hold,
  loop_at: Loop,
  anchor_up: Offset,
  anchor_ahead: Offset,
  step: StepSize,
  from: Start?,
  angle_step: AngleStep,
  max_bands: MaxBands,
  legs: Styles?,
}

// A member of usual build, with bands that help in every hold, wherever they're looped.
pub fn Case.typical(hold: Hold, loop_at: Loop) -> Case {
  Case {
    cm: [33, 31, 50, 44, 41],
    kg: [1, 2, 6, 7, 4],
    head_cm: 30,
    head_kg: 5,
    hip_min: -10,
    hip_max: 130,
    knee_min: 0,
    knee_max: 100,
    max_spread: 90,
    shoulder_stiffness: 10,
    bands: [
      Band { owned: 2, taut_cm: 35, gains: [(15, 1), (40, 2), (120, 2)] },
      Band { owned: 1, taut_cm: 40, gains: [(20, 5), (30, 0), (40, 6), (50, 3)] },
    ],
    hold,
    loop_at,
    anchor_up: if hold == :planche { 130 } else { 20 },
    anchor_ahead: -40,
    step: 8,
    from: 0,
    angle_step: 40,
    max_bands: 2,
    legs: none,
  }
}

pub fn Case.with_legs(self, legs: Styles?) -> Case { Case { ..self, legs } }

pub fn Case.without_from(self) -> Case { Case { ..self, from: none } }

pub fn Case.tied_at(self, anchor_ahead: Int, anchor_up: Int) -> Case {
  Case { ..self, anchor_ahead, anchor_up }
}

// One band is too long to go taut. The other is stiff enough to balance a shape at several leans.
pub fn Case.with_unsuited_bands(self) -> Case {
  bands = [
    Band { owned: 1, taut_cm: 50, gains: [(200, 0), (10, 5)] },
    Band { owned: 1, taut_cm: 30, gains: [(20, 20), (20, 20), (20, 20), (60, 20)] },
  ]
  Case { ..self, bands }
}

// The shapes are so close that many poses share a torque.
pub fn Case.with_ties(hold: Hold, step: Int, from: Int) -> Case {
  Case { ..Case.typical(hold, :hips), angle_step: 3, step, from }
}

pub fn Case.with_bands_reversed(self) -> Case { Case { ..self, bands: [@bands[1], @bands[0]] } }

// These shoulders are too stiff for a plain tuck, and the bands are strong enough to move the lean
// a long way. So bands often make a pose together that they don't make singly.
pub fn Case.with_strong_bands(
  hold: Hold,
  loop_at: Loop,
  anchor_ahead: Int,
  anchor_up: Int,
) -> Case {
  Case {
    ..Case.typical(hold, loop_at),
    shoulder_stiffness: 30,
    bands: [
      Band { owned: 2, taut_cm: 35, gains: [(15, 14), (30, 13)] },
      Band { owned: 1, taut_cm: 50, gains: [(30, 12), (50, 7)] },
    ],
    anchor_ahead,
    anchor_up,
  }
}

// The bands are tied about this far beyond the bar, in line with the loop of a half-open body. So
// as the body opens, they sweep across the bar. If it's negative, they stop short of the bar.
pub fn Case.tied_beyond_bar(hold: Hold, loop_at: Loop, beyond_cm: F64) -> Case {
  usual = Case.typical(hold, loop_at)
  half_open = Pose { shape: Shape { hip: 80, knee: 80 }, lean: 32.0, used: [0, 0] }
  looped = usual.skeleton(half_open).at(loop_at.joint)
  anchor = looped * (-beyond_cm / looped.length())
  Case {
    ..usual,
    anchor_ahead: anchor.x.round().to_int() else panic("it's finite"),
    anchor_up: anchor.y.round().to_int() else panic("it's finite"),
  }
}

// The green band balances some shapes at two leans that are under a degree apart. A search by whole
// degrees missed both, and said that the band suited no shape.
pub fn Case.with_stiff_band() -> Case {
  Case {
    cm: [35, 35, 36, 46, 30],
    kg: [1, 1, 2, 2, 1],
    head_cm: 30,
    head_kg: 5,
    hip_min: 0,
    hip_max: 63,
    knee_min: 0,
    knee_max: 30,
    max_spread: 90,
    shoulder_stiffness: 0,
    bands: [
      Band { owned: 0, taut_cm: 30, gains: [(1, 0)] },
      Band { owned: 1, taut_cm: 32, gains: [(2, 20)] },
    ],
    hold: :planche,
    loop_at: :knees,
    anchor_up: 0,
    anchor_ahead: -48,
    step: 1,
    from: 0,
    angle_step: 1,
    max_bands: 1,
    legs: none,
  }
}

fn Case.length_cm(self, link: Link) -> Int { @cm[Int(link)] }

fn Case.mass_kg(self, link: Link) -> Int { @kg[Int(link)] * link.kg_scale }

fn Case.segment(self, link: Link) -> Text {
  "\{\"length_cm\": {@length_cm(link)}, \"mass_kg\": {@mass_kg(link)}}"
}

pub fn Case.member_json(self) -> Text {
  """
    \{"segments": \{
      "forearm": {@segment(:forearm)}, "upper_arm": {@segment(:upper_arm)},
      "torso": {@segment(:torso)}, "thigh": {@segment(:thigh)}, "shin": {@segment(:shin)},
      "head": \{"length_cm": {@head_cm}, "mass_kg": {@head_kg}}
    }, "ranges": \{
      "shoulder": \{"min_deg": {@shoulder_stiffness - 90}, "max_deg": {90 - @shoulder_stiffness}},
      "hip": \{"min_deg": {@hip_min}, "max_deg": {@hip_max}},
      "knee": \{"min_deg": {@knee_min}, "max_deg": {@knee_max}},
      "max_spread_deg": {@max_spread}
    }}
    """
}

fn Band.json(self, name: Str) -> Text {
  var cm: Int = @taut_cm, kg = 0
  var curve = "\{\"length_cm\": {cm}, \"pull_kg\": 0}"
  for (extra_cm, extra_kg) in @gains {
    cm += extra_cm
    kg += extra_kg
    curve += ", \{\"length_cm\": {cm}, \"pull_kg\": {kg}}"
  }

  "\{\"name\": \"{name}\", \"owned\": {@owned}, \"curve\": [{curve}]}"
}

pub fn Case.bands_json(self) -> Text {
  "\{\"bands\": [{@bands[0].json(band_names[0])}, {@bands[1].json(band_names[1])}]}"
}

pub fn Case.options(self) -> Text {
  start = if @from is some(torque) { "--from {torque}" } else { "" }
  legs = if @legs is some(styles) {
    "--legs {styles.map(style => style.option).join(",")}"
  } else {
    ""
  }

  "--hold {@hold.option} --loop {@loop_at.name} --step {@step} --max-bands {@max_bands} "
    + "--anchor-up {@anchor_up} --anchor-ahead {@anchor_ahead} --angle-step {@angle_step} {start} "
    + legs
}

// For one leg, the angles are the bent leg's.
data Shape { hip: Int, knee: Int, style: Style = :together, spread: Int = 0 }

data Pose { shape: Shape, lean: F64, used: [Int; 2] }

// The pose whose legs both do what this one's other leg does. That's the leg that a loop holds.
fn Case.other_side(self, pose: Pose) -> Pose {
  if pose.shape.style == :one_leg { Pose { ..pose, shape: @goal() } } else { pose }
}

// In centimeters from the bar, toward the head and upward.
pub type Place = Vec2<F64>

// Where each joint is, on one side of the body.
pub data Skeleton { places: [Place; 6] }

pub fn Skeleton.at(self, joint: Joint) -> Place { @places[Int(joint)] }

// All that's beyond the pivot is turned counterclockwise by `turn`, in radians.
fn Case.skeleton(self, pose: Pose, pivot: Joint = :grip, turn: F64 = 0.0) -> Skeleton {
  thigh = 180.0 - @hold.chest_side * F64(pose.shape.hip)
  var places = [vec2(0.0, 0.0); 6]
  for link in Link.all {
    degrees = match link {
      :forearm | :upper_arm => @hold.arm_side * (90.0 - pose.lean)
      :torso => 180.0
      :thigh => thigh
      :shin => thigh + @hold.chest_side * F64(pose.shape.knee)
    }

    heading = degrees.to_radians() + (if Int(link.near) >= Int(pivot) { turn } else { 0.0 })
    seen = if link is :thigh | :shin { F64(pose.shape.spread).to_radians().cos() } else { 1.0 }
    span = vec2(heading.cos(), heading.sin()) * (F64(@length_cm(link)) * seen)
    places[Int(link.far)] = places[Int(link.near)] + span
  }

  Skeleton { places }
}

fn Case.anchor(self) -> Place { vec2(F64(@anchor_ahead), F64(@anchor_up)) }

fn Case.band_cm(self, side: Skeleton) -> F64 { (@anchor() - side.at(@loop_at.joint)).length() }

fn Case.pull_kg(self, pose: Pose) -> F64 {
  length = @band_cm(@skeleton(@other_side(pose)))
  var kg = 0.0
  for kind, band in @bands {
    var stretch = length - F64(band.taut_cm)
    for (extra_cm, extra_kg) in band.gains {
      kg += F64(pose.used[kind] * extra_kg) * (stretch / F64(extra_cm)).clamp(0.0, 1.0)
      stretch -= F64(extra_cm)
    }
  }

  kg
}

fn Case.body_kg(self) -> F64 {
  F64(@head_kg + Link.all.sum(link => link.count * @mass_kg(link)))
}

// The potential energy of a body whose sides are both like this one, in kilogram-centimeters.
fn Case.energy(self, side: Skeleton) -> F64 {
  (shoulder, hip) = (side.at(:shoulder).y, side.at(:hip).y)
  head_rise = 0.6 * F64(@head_cm) * (shoulder - hip) / F64(@length_cm(:torso))
  var total = F64(@head_kg) * (shoulder + head_rise)
  for link in Link.all {
    (near, far) = (side.at(link.near).y, side.at(link.far).y)
    total += F64(link.count * @mass_kg(link)) * (near + link.center * (far - near))
  }

  total
}

// In newton-meters, for one side of the body, which has half of the energy and this much pull.
fn Case.side_torque(self, side: Pose, pull_kg: F64, joint: Joint) -> F64 {
  (before, after) = (@skeleton(side, joint, -1e-6), @skeleton(side, joint, 1e-6))
  released = (@energy(before) - @energy(after)) / 2.0
  band_work = pull_kg * (@band_cm(before) - @band_cm(after))
  0.0980665 * (released + band_work) / 2e-6
}

// Two legs in one loop share its pull equally. In a one-leg pose, it only holds the other leg.
fn Case.side_torques(self, pose: Pose, joint: Joint) -> [F64; 2] {
  pull = @pull_kg(pose)
  if pose.shape.style != :one_leg { return [@side_torque(pose, pull / 2.0, joint); 2] }
  [@side_torque(pose, 0.0, joint), @side_torque(@other_side(pose), pull, joint)]
}

fn Case.torque(self, pose: Pose, joint: Joint) -> F64 {
  [side, other] = @side_torques(pose, joint)
  side + other
}

// The distance to an end of the line, or else the height of the triangle that the three make.
pub fn distance_to_line(place: Place, from: Place, to: Place) -> F64 {
  if (place - from).dot(to - from) <= 0.0 { return (place - from).length() }
  if (place - to).dot(from - to) <= 0.0 { return (place - to).length() }
  (from - place).cross(to - place).abs() / (to - from).length()
}

// The model and the program round differently, by less than this in any unit that's used here.
const rounding = 1e-6

// How far the place is to the left of the endless line through the other two.
fn left_of_line(place: Place, from: Place, to: Place) -> F64 {
  (to - from).cross(place - from) / (to - from).length()
}

// The first two places are on opposite sides of the line, each by more than the margin.
fn are_parted(places: (Place, Place), line: (Place, Place), margin: F64) -> Bool {
  (first, second) = (left_of_line(places.0, line.0, line.1), left_of_line(places.1, line.0, line.1))
  min(first, second) < -margin and max(first, second) > margin
}

table Rule       | reason: Str {
  loop_holds     | "a loop can't hold spread legs"
  balance        | "no lean balances it"
  ahead_of_bar   | "it only balances with the shoulders behind the bar"
  shoulder       | "the lean that balances it is outside the shoulder's range"
  stretch        | "a band would stretch past its last reading"
  clearance      | "the body would touch the bar"
  taut           | "a band would be slack"
  bands_help     | "the bands wouldn't ease the shoulders"
  some_effort    | "the shoulders would have nothing to hold"
  bands_off_body | "a band would pass through the body"
  bands_off_bar  | "a band would touch the bar"
}

// Names the first rule that the pose breaks, after each limit has been eased by `slack`.
fn Case.broken_rule(self, pose: Pose, slack: F64) -> Rule? {
  looped_side = @skeleton(@other_side(pose))
  has_bands = pose.used.sum() > 0
  if has_bands and pose.shape.spread > 0 and @loop_at != :hips { return :loop_holds }
  if 1000.0 * @torque(pose, :grip).abs() / (9.80665 * @body_kg()) > 2.0 + slack { return :balance }
  if pose.lean < 0.0 { return :ahead_of_bar }
  if pose.lean < F64(@shoulder_stiffness) { return :shoulder }
  for kind, band in @bands {
    longest = F64(band.taut_cm + band.gains.sum(gain => gain.0))
    if pose.used[kind] > 0 and @band_cm(looped_side) > longest + slack { return :stretch }
  }

  for side in [looped_side, @skeleton(pose)] {
    for link in [Link.torso, Link.thigh, Link.shin] {
      if distance_to_line(vec2(0.0, 0.0), side.at(link.near), side.at(link.far)) < 5.0 - slack {
        return :clearance
      }
    }
  }

  for kind, count in pose.used {
    if count > 0 and @pull_kg(Pose { ..pose, used: one_of(kind) }) == 0.0 { return :taut }
  }

  relief = @torque(Pose { ..pose, used: [0, 0] }, :shoulder) - @torque(pose, :shoulder)
  if has_bands and relief <= -slack { return :bands_help }
  if @torque(pose, :shoulder) < 0.05 - slack { return :some_effort }
  if not has_bands { return none }
  lift_kg = @pull_kg(pose) * (@anchor() - looped_side.at(@loop_at.joint)).y / @band_cm(looped_side)
  if lift_kg >= @body_kg() + slack { return :some_effort }

  band = (@anchor(), looped_side.at(@loop_at.joint))
  trunk = (looped_side.at(:hip), looped_side.at(:shoulder) + vec2(F64(@head_cm), 0.0))
  if are_parted(band, trunk, rounding) and are_parted(trunk, band, slack) { return :bands_off_body }

  is_tied_at_bar = @anchor_ahead * @anchor_ahead + @anchor_up * @anchor_up <= 5 * 5
  band_to_bar = distance_to_line(vec2(0.0, 0.0), @anchor(), looped_side.at(@loop_at.joint))
  if not is_tied_at_bar and band_to_bar < 2.0 - slack { return :bands_off_bar }
  none
}

fn one_of(kind: Int) -> [Int; 2] {
  if kind == 0 { [1, 0] } else { [0, 1] }
}

fn Case.level(self, hip: Int) -> Shape { Shape { hip, knee: min(max(hip, @knee_min), @knee_max) } }

fn Case.tuck(self) -> Shape { @level(@hip_max) }

fn Case.goal(self) -> Shape { @level(max(@hip_min, 0)) }

// The greatest angle and each multiple of the step below it, as long as they're above the least.
fn Case.angles(self, least: Int, greatest: Int) -> List<Int> {
  var angles = List<Int>()
  for angle in 0..greatest by @angle_step { angles.push(angle) }
  angles.push(greatest)
  angles.reversed().filter(angle => angle > least)
}

// The style's shapes on offer, from the most bent or spread.
fn Case.shapes_of(self, style: Style) -> List<Shape> {
  goal = @goal()
  is_listed = if @legs is some(listed) { listed.has(style) } else { style == :together }
  if not is_listed {
    return if style == :together { [@tuck(), goal] } else { [] }
  }

  bent = @angles(goal.hip, @hip_max).map(hip => Shape { ..@level(hip), style })
  match style {
    :together => bent + [goal]
    :one_leg => bent
    :half_lay => @angles(goal.knee, @knee_max).map(knee => Shape { ..goal, style, knee })
    :straddle => @angles(0, @max_spread).map(spread => Shape { ..goal, style, spread })
  }
}

fn Case.shapes(self) -> List<Shape> { Style.all.flat_map(style => @shapes_of(style)) }

// With an angle step of 1, every shape that the ranges and the styles allow is on offer.
fn Case.permits(self, shape: Shape) -> Bool { Case { ..self, angle_step: 1 }.shapes().has(shape) }

fn Case.named_shape(self, named: Named) -> Shape {
  (style, angle) = (named.style, named.angle)
  match style {
    :together | :one_leg => Shape { ..@level(angle), style }
    :half_lay => Shape { ..@goal(), style, knee: angle }
    :straddle => Shape { ..@goal(), style, spread: angle }
  }
}

fn Case.band_choices(self) -> List<[Int; 2]> {
  var choices = List<[Int; 2]>()
  for blue in 0..=@bands[0].owned {
    for green in 0..=@bands[1].owned {
      if blue + green <= @max_bands { choices.push([blue, green]) }
    }
  }

  choices
}

fn band_kind(name: Str) -> Int {
  band_names.find_where(known => name == known) else panic("the crew has this band")
}

fn pose_on(rung: Rung) -> Pose {
  var used = [0, 0]
  if rung.bands != "none" {
    for entry in rung.bands.split_text(" + ") {
      (count, some(name)) = entry.cut_text("×") else panic("a band has a name")
      used[band_kind(name)] += count.to_int() else panic("a band has a count")
    }
  }

  var shape = Shape { hip: rung.hip, knee: rung.knee }
  if rung.legs is some(legs) {
    (name, spread) = legs.cut(' ')
    shape.style = Style.all.first_where(style => style.option == name) else panic("it's a style")
    if spread is some(degrees) {
      shape.spread = degrees.strip_suffix("°")?.to_int() else panic("a spread is in degrees")
    }
  }

  Pose { shape, lean: rung.lean, used }
}

fn Case.check_rung(self, rung: Rung, named: Named?) {
  pose = pose_on(rung)
  expect @hip_min <= rung.hip <= @hip_max and @knee_min <= rung.knee <= @knee_max
  expect pose.shape.spread <= @max_spread
  expect (rung.legs is none) == (@legs is none)
  if rung.number == 1 and named is some(first) {
    expect pose.shape == @named_shape(first) and pose.used == [0, 0]
  } else {
    expect @shapes().has(pose.shape)
  }

  expect @band_choices().has(pose.used)
  expect @broken_rule(pose, rounding) == none

  shown = rung.torques
  for (joint, tenths) in [
    (Joint.elbow, shown.elbow),
    (Joint.shoulder, shown.shoulder),
    (Joint.hip, shown.hip),
    (Joint.knee, shown.knee),
  ] {
    expect @torque(pose, joint).is_near(F64(tenths) / 10.0, 0.0501)
  }
}

pub fn Case.check_rungs(self, rungs: [Rung], named: Named? = none) {
  for at, rung in rungs {
    expect rung.number == at + 1
    @check_rung(rung, named)
  }

  expect rungs[0].jump is none and not rungs[0].is_gap
  for at in 1..rungs.size {
    jump = rungs[at].torques.shoulder - rungs[at - 1].torques.shoulder
    expect jump > 0 and rungs[at].jump == jump
    expect rungs[at].is_gap == (jump > 10 * @step)
  }

  top = rungs[rungs.size - 1]
  expect pose_on(top).shape == @goal() and top.bands == "none"
}

fn Case.shoulder_flexion(self, pose: Pose) -> F64 {
  shoulder = @skeleton(pose).at(:shoulder)
  (-@hold.chest_side * shoulder.y).atan2(shoulder.x).to_degrees()
}

// Checks the numbers that only the drawing has.
pub fn Case.check_captions(self, panels: [Panel]) {
  for at, panel in panels {
    expect panel.is_goal == (at == panels.size - 1)

    pose = pose_on(panel.rung)
    looped_side = @skeleton(@other_side(pose))
    expect panel.shoulder_angle.is_near(@shoulder_flexion(pose), rounding)

    expect (panel.pull is none) == (pose.used == [0, 0])
    if panel.pull is some(pull) {
      expect pull.kg.is_near(@pull_kg(pose), 0.05 + rounding)
      expect pull.cm.is_near(@band_cm(looped_side), 0.5 + rounding)
    }
  }
}

// What a rung's figure should show, in centimeters.
pub data Outline {
  side: Skeleton,
  other_side: Skeleton,
  head: Place,
  head_radius: F64,
  faces_up: Bool,
  band: (Place, Place)?,  // its ends, on the body and at the anchor
}

pub fn Case.outline(self, rung: Rung) -> Outline {
  side = @skeleton(pose_on(rung))
  other = @skeleton(@other_side(pose_on(rung)))
  Outline {
    side,
    other_side: other,
    head: side.at(:shoulder) + vec2(0.65 * F64(@head_cm), 0.0),
    head_radius: 0.35 * F64(@head_cm),
    faces_up: @hold == :front_lever,
    band: if rung.bands == "none" { none } else { (other.at(@loop_at.joint), @anchor()) },
  }
}

// Some pose is so near a limit that rounding decides, so there's more than one right answer.
pub data TooClose {}

fn Case.drops_feet(self, pose: Pose, lean: F64) -> Bool {
  moment = @torque(Pose { ..pose, lean }, :grip)
  if moment.abs() < rounding { fail TooClose {} }
  moment > 0.0
}

// A pose that can be held, with its shoulder torque in tenths.
data Held { pose: Pose, effort: Int }

// Tries every tenth of a degree from the least lean to 90°, and returns the poses at those that are
// nearest to an exact balance, from the furthest back.
fn Case.balance_points(self, shape: Shape, used: [Int; 2], least_lean: Int = 0) -> List<Pose> {
  var pose = Pose { shape, lean: F64(least_lean), used }, found = List<Pose>()
  var drops_behind = @drops_feet(pose, max(pose.lean - 0.05, -90.0))
  for tenths in 10 * least_lean..=900 {
    pose.lean = F64(tenths) / 10.0
    drops_ahead = @drops_feet(pose, min(pose.lean + 0.05, 90.0))
    if drops_ahead != drops_behind { found.push(pose) }
    drops_behind = drops_ahead
  }

  found
}

// The furthest forward that breaks no rule.
fn Case.solve(self, shape: Shape, used: [Int; 2]) -> Held? {
  points = @balance_points(shape, used)
  pose = try points.last_where(point => @broken_rule(point, rounding) is none)
  if @broken_rule(pose, -rounding) is not none { fail TooClose {} }
  Held { pose, effort: in_tenths(@torque(pose, :shoulder)) }
}

pub fn Case.has_goal(self) -> Bool { @solve(@goal(), [0, 0]) is not none }

// The named pose, if a ladder can start from it.
fn Case.named_start(self, named: Named) -> Held? {
  shape = @named_shape(named)
  if not @permits(shape) { return none }
  (start, goal) = (try @solve(shape, [0, 0]), try @solve(@goal(), [0, 0]))
  if start == goal or start.effort < goal.effort { start } else { none }
}

pub fn Case.can_start_from(self, named: Named) -> Bool { @named_start(named) is not none }

// In the order of the shapes.
fn Case.all_held(self) -> List<Held> {
  @shapes().flat_map(shape => @band_choices().filter_map(used => @solve(shape, used)))
}

// Finds every pose that can be held, and expects that none of them would make a better ladder.
pub fn Case.check_nothing_left_out(self, rungs: [Rung], named: Named? = none) {
  held = @candidates(named)
  ladder = rungs.map(rung => Held { pose: pose_on(rung), effort: rung.torques.shoulder })
  goal = ladder[ladder.size - 1]
  check_fewest_bands(ladder, held)

  starts = @starts(held, goal, named)
  expect starts.has(ladder[0])

  if ladder.size == 1 { return }
  above = held.filter(other => ladder[0].effort < other.effort < goal.effort)
  rising = starts + above.sorted_by(other => other.effort) + [goal]
  expect @gaps(ladder) == @gaps(rising)
  expect @cost_of(ladder) == @least_cost(rising)
}

// A named pose comes first, and takes the place of all those that aren't harder.
fn Case.candidates(self, named: Named?) -> List<Held> {
  held = @all_held()
  start = @named_start(named else return held) else panic("the ladder starts from it")
  [start][..] + held.filter(other => other.effort > start.effort)
}

// Each rung can be held, and no pose of its style has its torque with fewer bands.
fn check_fewest_bands(ladder: [Held], held: [Held]) {
  for rung in ladder {
    expect held.has(rung)
    rivals = held.filter(
      other => other.effort == rung.effort and other.pose.shape.style == rung.pose.shape.style
    )
    expect rivals.all(rival => rival.pose.used.sum() >= rung.pose.used.sum())
  }
}

// The poses that a ladder may start from, which all have one torque.
fn Case.starts(self, held: [Held], goal: Held, named: Named?) -> List<Held> {
  if named is not none { return [held[0]] }
  if @from is some(torque) { return hardest_within(held, min(10 * torque, goal.effort)) }

  plain = held.filter(other => other.pose.used == [0, 0])
  if plain[0].pose.shape == @tuck() and plain[0].effort < goal.effort { return [plain[0]] }
  tightest = Style.all.filter_map(
    style => plain.first_where(other => other.pose.shape.style == style)?.effort
  )
  hardest_within(held, min(tightest.min() else panic("the goal has no band"), goal.effort))
}

// The hardest poses that are no harder than this, or else the easiest.
fn hardest_within(held: [Held], most: Int) -> List<Held> {
  efforts = held.map(other => other.effort).sorted()
  chosen = efforts.last_where(effort => effort <= most) else efforts[0]
  held.filter(other => other.effort == chosen)
}

// In the order that they count: the rungs, bands and changes of style in total, the swinging of
// both hips, and the squares of the jumps.
type Cost = (Int, Int, Int)

fn first_cost(start: Pose) -> Cost { (1 + start.used.sum(), 0, 0) }

fn Case.cost_after(self, cost: Cost, from: Held, to: Held, is_last: Bool) -> Cost {
  changes = if is_last or from.pose.shape.style == to.pose.shape.style { 0 } else { 1 }
  swing = (to.pose.shape.hip - from.pose.shape.hip).abs()
    + (@other_side(to.pose).shape.hip - @other_side(from.pose).shape.hip).abs()
  jump = to.effort - from.effort
  (cost.0 + 1 + to.pose.used.sum() + changes, cost.1 + swing, cost.2 + jump * jump)
}

fn Case.cost_of(self, ladder: [Held]) -> Cost {
  var cost = first_cost(ladder[0].pose)
  for at in 1..ladder.size {
    cost = @cost_after(cost, ladder[at - 1], ladder[at], at == ladder.size - 1)
  }

  cost
}

// Of any ladder from one of the easiest poses to the last. It works upward, unlike the program.
fn Case.least_cost(self, rising: [Held]) -> Cost {
  var to_reach = List<Cost>()
  for at, held in rising {
    var ways = List<Cost>()
    if held.effort == rising[0].effort { ways.push(first_cost(held.pose)) }
    just_below = rising[..at].last_where(lower => lower.effort < held.effort)?.effort
    for from, lower in rising[..at] {
      if 0 < held.effort - lower.effort <= 10 * @step or lower.effort == just_below {
        ways.push(@cost_after(to_reach[from], lower, held, at == rising.size - 1))
      }
    }

    to_reach.push(ways.min() else panic("a pose is easiest, or has one below"))
  }

  to_reach[rising.size - 1]
}

// The torques on either side of each jump that's above the step.
fn Case.gaps(self, rising: [Held]) -> List<(Int, Int)> {
  List
    .filled_by(rising.size - 1, at => (rising[at].effort, rising[at + 1].effort))
    .filter(((low, high)) => high - low > 10 * @step)
}

// Why one of this band makes no pose in the goal's shape.
fn Case.rule_against(self, kind: Int) -> Rule {
  var broken = List<Rule>(), ahead = List<Rule>()
  for pose in @balance_points(@goal(), one_of(kind), least_lean: -90) {
    if @broken_rule(pose, rounding) != @broken_rule(pose, -rounding) { fail TooClose {} }
    rule = @broken_rule(pose, rounding) else panic("the band suits no shape")
    broken.push(rule)
    if pose.lean >= 0.0 { ahead.push(rule) }
  }

  if ahead.has(:bands_off_bar) { return :bands_off_bar }
  if ahead.any(rule => rule != :balance) { return ahead[0] }
  if broken.has(:ahead_of_bar) { :ahead_of_bar } else { :balance }
}

pub fn Case.notices(self) -> List<Notice> {
  // A band is tried by itself even if the member allows none.
  held = Case { ..self, max_bands: 1 }.all_held().map(other => other.pose)
  var due = List<Notice>()
  if not held.any(pose => pose.shape == @tuck() and pose.used == [0, 0]) {
    due.push(:tuck_with_no_band)
  }

  for kind, band in @bands {
    if band.owned > 0 and not held.any(pose => pose.used[kind] > 0) {
      due.push(:single_band(band_names[kind], @rule_against(kind).reason))
    }
  }

  due
}

pub fn Case.with_stiffness(self, shoulder_stiffness: Stiffness) -> Case {
  Case { ..self, shoulder_stiffness }
}

// A need is due exactly if the shape balances, with no band, where the shoulder can't go.
fn Case.check_need(self, shape: Shape, told: Need?) {
  points = @balance_points(shape, [0, 0])
  pose = points.first_where(point => point.lean < F64(@shoulder_stiffness)) else {
    expect told is none
    return
  }

  range = (@shoulder_stiffness - 90, 90 - @shoulder_stiffness)
  expect told is some(need)
    and need.range == range
    and not (F64(range.0) <= need.angle <= F64(range.1))
    and need.angle.is_near(@shoulder_flexion(pose), rounding)

  // With all the range that it needs, the shape isn't held at some other lean.
  if @with_stiffness(0).solve(shape, [0, 0]) is some(held) { expect held.pose == pose }
}

pub fn Case.check_goal_need(self, told: Need?) { @check_need(@goal(), told) }

pub fn Case.check_named_need(self, named: Named, told: Need?) {
  shape = @named_shape(named)
  if @permits(shape) { @check_need(shape, told) } else { expect told is none }
}

pub fn Case.check_tuck_need(self, told: Need?) { @check_need(@tuck(), told) }

// To the nearest tenth of a newton-meter.
fn in_tenths(torque: F64) -> Int {
  tenths = (10.0 * torque).round()
  if not torque.is_near(tenths / 10.0, 0.05 - rounding) { fail TooClose {} }
  tenths.to_int() else panic("it's finite")
}

// What each leg carries at this joint, without sign and in tenths.
fn Case.leg_loads(self, pose: Pose, joint: Joint) -> List<Int> {
  @side_torques(pose, joint).map(torque => in_tenths(torque.abs()))
}

// The rungs with a hip over 5 N·m above one hip in the goal, or a knee that far above one knee.
pub fn Case.strained_rungs(self, rungs: [Rung]) -> List<Int> {
  goal = pose_on(rungs[rungs.size - 1])
  rungs
    .filter(rung => [Joint.hip, Joint.knee].any(joint => {
      @leg_loads(pose_on(rung), joint).any(load => load > @leg_loads(goal, joint)[0] + 50)
    }))
    .map(rung => rung.number)
}
