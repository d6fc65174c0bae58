// The members, bands and options that the model is tried on, and their files and command lines.
import ./physics { Pose, Shape }

pub type Cm = Int where 30 <= it <= 50
pub type Kg = Int where 1 <= it <= 9
pub type Owned = Int where 0 <= it <= 2
pub type Offset = Int where -50 <= it <= 130
pub type Bend = Int where 60 <= it <= 150
pub type KneeBend = Int where 30 <= it <= 150
pub type LeastBend = Int where -20 <= it <= 30
pub type Stiffness = Int where -30 <= it <= 30
pub type StepSize = Int where 1 <= it <= 30
pub type Start = Int where 0 <= it <= 300
pub type AngleStep = Int where 1 <= it <= 180
pub type MaxBands = Int where 0 <= it <= 4
pub type Spread = Int where 1 <= it <= 90
pub type ExtraCm = Int where 1 <= it <= 200
pub type ExtraKg = Int where 0 <= it <= 20

// Each reading after the first, by how much it adds to the one before.
pub type Gains = List<(ExtraCm, ExtraKg)> where 1 <= it.size <= 4
pub data Band { owned: Owned, taut_cm: Cm, gains: Gains }

pub const band_names: List<Text> = ["blue", "green"]

pub table Hold | option: Str   | arm_side: F64 | chest_side: F64 {
  front_lever  | "front-lever" | -1.0          | 1.0
  back_lever   | "back-lever"  | -1.0          | -1.0
  planche      | "planche"     | 1.0           | -1.0
}

// In order from the bar to the feet.
pub type Joint = grip | elbow | shoulder | hip | knee | ankle

// The parts between the joints. A link's center of mass is `center` of the way from its near joint
// to its far one. The body has `count` of it, and each weighs `kg_scale` times what a case draws.
pub table Link | near: Joint | far: Joint | center: F64 | count: Int | kg_scale: Int {
  forearm      | :grip       | :elbow     | 0.47        | 2          | 1
  upper_arm    | :elbow      | :shoulder  | 0.564       | 2          | 1
  torso        | :shoulder   | :hip       | 0.5         | 1          | 6
  thigh        | :hip        | :knee      | 0.433       | 2          | 1
  shin         | :knee       | :ankle     | 0.606       | 2          | 1
}

pub table Loop | joint: Joint {
  hips         | :hip
  knees        | :knee
  ankles       | :ankle
}

pub table Style | option: Str {
  together      | "together"
  one_leg       | "one-leg"
  half_lay      | "half-lay"
  straddle      | "straddle"
}

pub type Styles = List<Style> where 1 <= it.size <= 5

pub type NamedAngle = Int where 1 <= it <= 180

// A value of --from-pose.
pub data Named { style: Style, angle: NamedAngle }

pub fn Named.option(self) -> Text { "--from-pose {@style.option}:{@angle}" }

// A member, their crew's bands and their options. `cm` and `kg` have an item for each link.
pub data Case {
  cm: [Cm; 5],
  kg: [Kg; 5],
  head_cm: Cm,
  head_kg: Kg,
  hip_min: LeastBend,
  hip_max: Bend,
  knee_min: LeastBend,
  knee_max: KneeBend,
  max_spread: Spread,
  shoulder_stiffness: Stiffness,
  bands: [Band; 2],
  hold: Hold,
  loop_at: Loop,
  anchor_up: Offset,
  anchor_ahead: Offset,
  step: StepSize,
  from: Start?,
  angle_step: AngleStep,
  max_bands: MaxBands,
  legs: Styles?,
}

pub fn Case.length_cm(self, link: Link) -> Int { @cm[Int(link)] }

pub fn Case.mass_kg(self, link: Link) -> Int { @kg[Int(link)] * link.kg_scale }

fn Case.segment(self, link: Link) -> Text {
  "\{\"length_cm\": {@length_cm(link)}, \"mass_kg\": {@mass_kg(link)}}"
}

pub fn Case.member_json(self) -> Text {
  """
    \{"segments": \{
      "forearm": {@segment(:forearm)}, "upper_arm": {@segment(:upper_arm)},
      "torso": {@segment(:torso)}, "thigh": {@segment(:thigh)}, "shin": {@segment(:shin)},
      "head": \{"length_cm": {@head_cm}, "mass_kg": {@head_kg}}
    }, "ranges": \{
      "shoulder": \{"min_deg": {@shoulder_stiffness - 90}, "max_deg": {90 - @shoulder_stiffness}},
      "hip": \{"min_deg": {@hip_min}, "max_deg": {@hip_max}},
      "knee": \{"min_deg": {@knee_min}, "max_deg": {@knee_max}},
      "max_spread_deg": {@max_spread}
    }}
    """
}

fn Band.json(self, name: Str) -> Text {
  var cm: Int = @taut_cm, kg = 0
  var curve = "\{\"length_cm\": {cm}, \"pull_kg\": 0}"
  for (extra_cm, extra_kg) in @gains {
    cm += extra_cm
    kg += extra_kg
    curve += ", \{\"length_cm\": {cm}, \"pull_kg\": {kg}}"
  }

  "\{\"name\": \"{name}\", \"owned\": {@owned}, \"curve\": [{curve}]}"
}

pub fn Case.bands_json(self) -> Text {
  "\{\"bands\": [{@bands[0].json(band_names[0])}, {@bands[1].json(band_names[1])}]}"
}

pub fn Case.options(self) -> Text {
  start = if @from is some(torque) { "--from {torque}" } else { "" }
  legs = if @legs is some(styles) {
    "--legs {styles.map(style => style.option).join(",")}"
  } else {
    ""
  }

  "--hold {@hold.option} --loop {@loop_at.name} --step {@step} --max-bands {@max_bands} "
    + "--anchor-up {@anchor_up} --anchor-ahead {@anchor_ahead} --angle-step {@angle_step} {start} "
    + legs
}

// The fixed cases, and then the ways to vary any case.

// A member of usual build, with bands that help in every hold, wherever they're looped.
pub fn Case.typical(hold: Hold, loop_at: Loop) -> Case {
  Case {
    cm: [33, 31, 50, 44, 41],
    kg: [1, 2, 6, 7, 4],
    head_cm: 30,
    head_kg: 5,
    hip_min: -10,
    hip_max: 130,
    knee_min: 0,
    knee_max: 100,
    max_spread: 90,
    shoulder_stiffness: 10,
    bands: [
      Band { owned: 2, taut_cm: 35, gains: [(15, 1), (40, 2), (120, 2)] },
      Band { owned: 1, taut_cm: 40, gains: [(20, 5), (30, 0), (40, 6), (50, 3)] },
    ],
    hold,
    loop_at,
    anchor_up: if hold == :planche { 130 } else { 20 },
    anchor_ahead: -40,
    step: 8,
    from: 0,
    angle_step: 40,
    max_bands: 2,
    legs: none,
  }
}

// The shapes are so close that many poses share a torque.
pub fn Case.with_ties(hold: Hold, step: Int, from: Int) -> Case {
  Case { ..Case.typical(hold, :hips), angle_step: 3, step, from }
}

// These shoulders are too stiff for a plain tuck, and the bands are strong enough to move the lean
// a long way. So bands often make a pose together that they don't make singly.
pub fn Case.with_strong_bands(
  hold: Hold,
  loop_at: Loop,
  anchor_ahead: Int,
  anchor_up: Int,
) -> Case {
  Case {
    ..Case.typical(hold, loop_at),
    shoulder_stiffness: 30,
    bands: [
      Band { owned: 2, taut_cm: 35, gains: [(15, 14), (30, 13)] },
      Band { owned: 1, taut_cm: 50, gains: [(30, 12), (50, 7)] },
    ],
    anchor_ahead,
    anchor_up,
  }
}

// The bands are tied about this far beyond the bar, in line with the loop of a half-open body. So
// as the body opens, they sweep across the bar. If it's negative, they stop short of the bar.
pub fn Case.tied_beyond_bar(hold: Hold, loop_at: Loop, beyond_cm: F64) -> Case {
  usual = Case.typical(hold, loop_at)
  half_open = Pose { shape: Shape { hip: 80, knee: 80 }, lean: 32.0, used: [0, 0] }
  looped = physics.skeleton(usual, half_open).at(loop_at.joint)
  anchor = looped * (-beyond_cm / looped.length())
  Case {
    ..usual,
    anchor_ahead: anchor.x.round().to_int() else panic("it's finite"),
    anchor_up: anchor.y.round().to_int() else panic("it's finite"),
  }
}

// The green band balances some shapes at two leans that are under a degree apart. A search by whole
// degrees missed both, and said that the band suited no shape.
pub fn Case.with_stiff_band() -> Case {
  Case {
    cm: [35, 35, 36, 46, 30],
    kg: [1, 1, 2, 2, 1],
    head_cm: 30,
    head_kg: 5,
    hip_min: 0,
    hip_max: 63,
    knee_min: 0,
    knee_max: 30,
    max_spread: 90,
    shoulder_stiffness: 0,
    bands: [
      Band { owned: 0, taut_cm: 30, gains: [(1, 0)] },
      Band { owned: 1, taut_cm: 32, gains: [(2, 20)] },
    ],
    hold: :planche,
    loop_at: :knees,
    anchor_up: 0,
    anchor_ahead: -48,
    step: 1,
    from: 0,
    angle_step: 1,
    max_bands: 1,
    legs: none,
  }
}

pub fn Case.with_legs(self, legs: Styles?) -> Case { Case { ..self, legs } }

pub fn Case.without_from(self) -> Case { Case { ..self, from: none } }

pub fn Case.tied_at(self, anchor_ahead: Int, anchor_up: Int) -> Case {
  Case { ..self, anchor_ahead, anchor_up }
}

pub fn Case.with_stiffness(self, shoulder_stiffness: Stiffness) -> Case {
  Case { ..self, shoulder_stiffness }
}

pub fn Case.with_bands_reversed(self) -> Case { Case { ..self, bands: [@bands[1], @bands[0]] } }

// One band is too long to go taut. The other is stiff enough to balance a shape at several leans.
pub fn Case.with_unsuited_bands(self) -> Case {
  bands = [
    Band { owned: 1, taut_cm: 50, gains: [(200, 0), (10, 5)] },
    Band { owned: 1, taut_cm: 30, gains: [(20, 20), (20, 20), (20, 20), (60, 20)] },
  ]
  Case { ..self, bands }
}
