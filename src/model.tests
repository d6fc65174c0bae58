// Checks a printed table against the spec's rules, with a second account of the physics that shares
// no code with the program's. It uses virtual work: the torque at a joint is the energy that's
// released, per radian, when everything beyond that joint turns a little.

type Cm = Int where 30 <= it <= 50
type Kg = Int where 1 <= it <= 9
type Owned = Int where 0 <= it <= 2
type Offset = Int where -50 <= it <= 130
type Bend = Int where 60 <= it <= 150
type Stiffness = Int where 0 <= it <= 30
type StepSize = Int where 1 <= it <= 30

table Hold    | option: Str   | arm_side: F64 | chest_side: F64 {
  front_lever | "front-lever" | -1.0          | 1.0
  back_lever  | "back-lever"  | -1.0          | -1.0
  planche     | "planche"     | 1.0           | -1.0
}

// `link` is the one whose far end the band holds.
table Loop | link: Int {
  hips     | 2
  knees    | 3
  ankles   | 4
}

// The links run from the bar: forearm, upper arm, torso, thigh and shin.
pub type Case {
  cm: [Cm; 5],
  kg: [Kg; 5],
  hip_max: Bend,
  knee_max: Bend,
  leg_min: Stiffness,
  shoulder_stiffness: Stiffness,
  owned: [Owned; 2],
  hold: Hold,
  loop_at: Loop,
  anchor_up: Offset,
  anchor_ahead: Offset,
  step: StepSize,
}

fn Case.segment(self, link: Int) -> Text {
  "\{\"length_cm\": {@cm[link]}, \"mass_kg\": {@kg[link] * (if link == 2 { 6 } else { 1 })}}"
}

pub fn Case.member_json(self) -> Text {
  """
    \{"segments": \{
      "forearm": {@segment(0)}, "upper_arm": {@segment(1)}, "torso": {@segment(2)},
      "thigh": {@segment(3)}, "shin": {@segment(4)}, "head": \{"length_cm": 30, "mass_kg": 5}
    }, "ranges": \{
      "shoulder": \{"min_deg": {@shoulder_stiffness - 90}, "max_deg": {90 - @shoulder_stiffness}},
      "hip": \{"min_deg": {@leg_min}, "max_deg": {@hip_max}},
      "knee": \{"min_deg": {@leg_min / 2}, "max_deg": {@knee_max}}
    }}
    """
}

// Both go taut at 30 cm. Then "light" gains 0.05 kg a centimeter, and "heavy" gains 0.2.
pub fn Case.bands_json(self) -> Text {
  taut = `{"length_cm": 30, "pull_kg": 0}`
  """
    \{"bands": [
      \{"name": "light", "owned": {@owned[0]}, "curve": [{taut}, \{"length_cm": 230, "pull_kg": 10}]},
      \{"name": "heavy", "owned": {@owned[1]}, "curve": [{taut}, \{"length_cm": 110, "pull_kg": 16}]}
    ]}
    """
}

pub fn Case.options(self) -> Text {
  "--hold {@hold.option} --loop {@loop_at.name} --step {@step} --from 0 --max-bands 3 "
    + "--anchor-up {@anchor_up} --anchor-ahead {@anchor_ahead} --angle-step 30"
}

data Row { hip: F64, knee: F64, lean: F64, light: Int, heavy: Int }

// Returns the energy in joules and the band's length in centimeters, after the links from `first`
// on have turned counterclockwise.
fn Case.energy(self, row: Row, first: Int, turn: F64) -> (F64, F64) {
  arm = @hold.arm_side * (90.0 - row.lean)
  thigh = 180.0 - @hold.chest_side * row.hip
  headings = [arm, arm, 180.0, thigh, thigh + @hold.chest_side * row.knee]
  centers = [0.47, 0.564, 0.5, 0.433, 0.606]
  var x = 0.0, y = 0.0, kg_meters = 0.0, band = 0.0
  for link in 0..5 {
    heading = headings[link].to_radians() + (if link >= first { turn } else { 0.0 })
    rise = F64(@cm[link]) / 100.0 * heading.sin()
    kg_meters += F64(@kg[link] * (if link == 2 { 6 } else { 2 })) * (y + centers[link] * rise)
    if link == 2 { kg_meters += 5.0 * (y - 0.18 * heading.sin()) }  // the head
    x += F64(@cm[link]) / 100.0 * heading.cos()
    y += rise
    if link == @loop_at.link {
      band = (100.0 * x - F64(@anchor_ahead)).hypot(100.0 * y - F64(@anchor_up))
    }
  }

  kg_per_cm = 0.05 * F64(row.light) + 0.2 * F64(row.heavy)
  kg_meters += 0.5 * kg_per_cm * max(band - 30.0, 0.0).powi(2) / 100.0
  (9.80665 * kg_meters, band)
}

fn Case.torque(self, row: Row, link: Int) -> F64 {
  (@energy(row, link, -1e-6).0 - @energy(row, link, 1e-6).0) / 2e-6
}

fn number(word: Str) -> F64 { word.to_float() else panic("the cell holds a number") }

fn used(words: [Str], name: Str) -> Int {
  words.sum(word => if word.strip_suffix("×{name}") is some(count) {
    tenths(count) / 10
  } else {
    0
  })
}

fn tenths(word: Str) -> Int {
  (number(word) * 10.0).round().to_int() else panic("it's finite")
}

pub fn Case.check_table(self, printed: Str) {
  lines = printed.lines()
    .filter(line => line.words().first()?.to_int() is not none and not line.contains("rung"))
  expect lines.size > 0
  weight = 9.80665 * F64(5 + 2 * @kg.sum() + 4 * @kg[2])
  var previous: Int? = none
  for at, line in lines {
    words = line.words().filter(word => word != "GAP")
    row = Row {
      hip: number(words[1]),
      knee: number(words[2]),
      lean: number(words[3]),
      light: used(words, "light"),
      heavy: used(words, "heavy"),
    }

    expect @torque(row, 0).abs() / weight <= 0.002
    for (link, column) in [(1, 6), (2, 4), (3, 7), (4, 8)] {
      expect @torque(row, link).is_near(number(words[column]), 0.0501)
    }

    expect F64(@leg_min) <= row.hip <= F64(@hip_max)
    expect F64(@leg_min / 2) <= row.knee <= F64(@knee_max)
    expect row.lean >= F64(@shoulder_stiffness)
    expect row.light <= @owned[0] and row.heavy <= @owned[1] and row.light + row.heavy <= 3
    if row.heavy > 0 { expect @energy(row, 0, 0.0).1 <= 110.000001 }
    if row.light > 0 { expect @energy(row, 0, 0.0).1 <= 230.000001 }

    shoulder = tenths(words[4])
    if previous is some(before) {
      expect shoulder > before and tenths(words[5]) == shoulder - before
    }

    expect line.contains("GAP") == (shoulder - (previous else shoulder) > 10 * @step)
    if at == lines.size - 1 { expect row.hip == F64(@leg_min) and words[9] == "none" }
    previous = shoulder
  }
}

// Looks for a lean at which the goal balances, within the shoulder's range. It's none if that's so
// near the edge of the range that rounding decides.
pub fn Case.has_goal(self) -> Bool? {
  goal = Row { hip: F64(@leg_min), knee: F64(@leg_min), lean: 90.0, light: 0, heavy: 0 }
  if @torque(goal, 0) > 0.0 { return false }
  edge = F64(@shoulder_stiffness)
  if @torque(Row { ..goal, lean: edge + 0.06 }, 0) > 0.0 { return true }
  if @torque(Row { ..goal, lean: edge - 0.06 }, 0) < 0.0 { return false }
  none
}
