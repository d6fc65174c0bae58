// Turns a stance into a pose that the member can be shown, or says why there is none.
import ./bands { Counts, Stock }
import ./figure { Angle, Lean, Shape, Style }
import ./rules
import ./statics { Setup, Stance, gravity }

// In newton-meters. Torques are compared as they're printed, to one decimal place.
pub type Torque = Decimal(1)

// Each is for both sides of the body together.
pub data Torques { shoulder: Torque, elbow: Torque, hip: Torque, knee: Torque }

pub data Pose { stance: Stance, lean: Lean, torques: Torques }

// Poses are ranked by this. The claims about a finished ladder read `torques.shoulder` in its
// place, since that's what is printed, so a slip here can't change both the order and its check.
pub fn Pose.effort(self) -> Torque { @torques.shoulder }

pub fn Pose.style(self) -> Style { @stance.shape.style() }

pub fn Pose.band_count(self) -> Int { @stance.counts.sum() }

// Why a lean, or a stance at all of its leans, makes no pose.
pub type Refusal =
  | cant_be_looped
  | unbalanced
  | leans_back
  | shoulder_range(needed: Angle)
  | hits_bar
  | overstretched
  | slack
  | no_help
  | no_effort
  | band_crosses_body
  | band_hits_bar

const tolerance_mm = 2.0

// How far the body's weight would have to move, to cancel the moment that's left about the bar.
fn imbalance_mm(setup: Setup, stance: Stance, lean: Lean) -> F64 {
  moment = statics.moments(setup, stance, F64(lean)).bar
  1000.0 * moment.abs() / (setup.body.segments.total_kg() * gravity)
}

fn is_overstretched(stock: Stock, counts: Counts, length_cm: F64) -> Bool {
  proved require stock.covers(counts)
  claim result != rules.is_within_readings(stock, counts, length_cm)

  any i in 0..counts.size {
    counts[i] > 0 and not (length_cm <= stock.bands[i].longest_cm())
  }
}

fn has_slack_band(stock: Stock, counts: Counts, length_cm: F64) -> Bool {
  proved require stock.covers(counts)
  claim result != rules.is_every_band_pulling(stock, counts, length_cm)

  any i in 0..counts.size {
    counts[i] > 0 and not (stock.bands[i].pull_kg(length_cm) > 0.0)
  }
}

spec fn shoulder_tenths(setup: Setup, lean: Lean) -> Int {
  arm_to_torso = 900 - lean.units
  if setup.hold == :back_lever { -arm_to_torso } else { arm_to_torso }
}

// What the member is promised of every pose that they're shown.
pub spec fn is_sound(setup: Setup, pose: Pose) -> Bool {
  joints = rules.joints(setup, pose.stance.shape, F64(pose.lean))
  band_cm = rules.band_length_cm(setup, joints)
  rules.is_within(setup.body.ranges.shoulder, shoulder_tenths(setup, pose.lean))
    and rules.legs_fit(setup.body.ranges, pose.stance.shape)
    and setup.stock.covers(pose.stance.counts)
    and rules.can_be_looped(setup, pose.stance)
    and pose.lean.units >= 0
    and pose.torques.shoulder.units > 0
    and rules.is_balanced(setup, pose.stance.counts, joints)
    and rules.bands_only_assist(setup, pose.stance.counts, joints)
    and rules.is_clear_of_bar(joints)
    and rules.bands_stay_off_bar(setup, pose.stance.counts, joints)
    and rules.bands_stay_off_body(setup, pose.stance.counts, joints)
    and rules.is_within_readings(setup.stock, pose.stance.counts, band_cm)
    and rules.is_every_band_pulling(setup.stock, pose.stance.counts, band_cm)
}

// The stance balances with the shoulder at this angle, and the member's doesn't go there.
pub spec fn is_needed(setup: Setup, stance: Stance, angle: Angle) -> Bool {
  not rules.is_within(setup.body.ranges.shoulder, angle.units)
    and any lean in statics.balancing_leans(setup, stance) {
      angle.units == shoulder_tenths(setup, lean)
        and lean.units >= 0
        and balances_at(setup, stance, lean)
    }
}

spec fn balances_at(setup: Setup, stance: Stance, lean: Lean) -> Bool {
  rules.is_balanced(setup, stance.counts, rules.joints(setup, stance.shape, F64(lean)))
}

// If several leans would do, this takes the furthest forward, which is the most like the goal.
pub fn solve(setup: Setup, stance: Stance) -> Pose {
  proved require rules.legs_fit(setup.body.ranges, stance.shape), setup.stock.covers(stance.counts)
  claim if succeeds { result.stance == stance and is_sound(setup, result) }
  claim if fails :shoulder_range(angle) { is_needed(setup, stance, angle) }

  // Nobody is told that a stance only balances behind the bar, if it balances anywhere else.
  claim if fails :leans_back {
    every lean in statics.balancing_leans(setup, stance) {
      lean < 0 or not balances_at(setup, stance, lean)
    }
  }

  // A lean that keeps the rules is only passed over for one that's further forward.
  claim every lean in statics.balancing_leans(setup, stance) {
    if pose_at(setup, stance, lean) returns pose and is_sound(setup, pose) {
      succeeds and result.lean >= lean
    }
  }

  if not can_be_looped(setup, stance) { fail Refusal.cant_be_looped }

  leans = statics.balancing_leans(setup, stance)
  var refused = List<RefusedLean>()
  for at, lean in reverse leans {
    // These say that every lean so far was refused, and for the reason that's recorded.
    invariant every tried in leans[at..] {
      refusal_at(setup, stance, tried) is some(why)
        and refused.has(RefusedLean { lean: tried, why })
    }

    invariant every entry in refused {
      leans.has(entry.lean) and refusal_at(setup, stance, entry.lean) == entry.why
    }

    why = refusal_at(setup, stance, lean) else return pose_at(setup, stance, lean)
    refused.push(RefusedLean { lean, why })
  }

  fail main_reason(refused)
}

pub fn solve_with_no_band(setup: Setup, shape: Shape) -> Pose {
  proved require rules.legs_fit(setup.body.ranges, shape)

  solve(setup, Stance { shape, counts: setup.stock.none_used() })
}

data RefusedLean { lean: Lean, why: Refusal }

// Picks the reason that the member is given, from those of the leans from front to back.
fn main_reason(refused: [RefusedLean]) -> Refusal {
  // Such a lean keeps every other rule, so it's the nearest to a pose.
  if refused.any(entry => entry.why is :band_hits_bar) { return :band_hits_bar }

  if refused.any(entry => entry.lean >= 0 and entry.why is not :unbalanced) {
    furthest_back = refused.last_where(entry => entry.lean >= 0) else panic("one is ahead")
    return furthest_back.why
  }

  // No lean ahead of the bar balances.
  if refused.any(entry => entry.why is :leans_back) { :leans_back } else { :unbalanced }
}

// A loop at the knees or ankles can't hold spread legs.
fn can_be_looped(setup: Setup, stance: Stance) -> Bool {
  claim result == rules.can_be_looped(setup, stance)

  is_spread = stance.shape.legs is :straddle(_)
  not (is_spread and setup.rig.loop_at != :hips and stance.has_bands())
}

// Judges the lean after it's been rounded, since that's the one that the member will try.
fn refusal_at(setup: Setup, stance: Stance, lean: Lean) -> Refusal? {
  proved require rules.legs_fit(setup.body.ranges, stance.shape), setup.stock.covers(stance.counts)
  proved require rules.can_be_looped(setup, stance)
  claim if pose_at(setup, stance, lean) returns pose { (result is none) == is_sound(setup, pose) }
  claim if result is some(:unbalanced) { not balances_at(setup, stance, lean) }
  claim if result is some(:leans_back) { lean < 0 }
  claim if result is some(:shoulder_range(angle)) {
    angle.units == shoulder_tenths(setup, lean)
      and not rules.is_within(setup.body.ranges.shoulder, angle.units)
      and lean >= 0
      and balances_at(setup, stance, lean)
  }

  if not (imbalance_mm(setup, stance, lean) <= tolerance_mm) { return :unbalanced }
  if lean < 0 { return :leans_back }
  range = setup.body.ranges.shoulder
  flexion = setup.hold.shoulder_angle(lean)
  if not (Angle(range.min_deg) <= flexion <= Angle(range.max_deg)) {
    return :shoulder_range(flexion)
  }

  has_bands = stance.has_bands()
  drawn = setup.figure(stance.shape, F64(lean))
  assist = statics.assist(setup, stance.counts, drawn)
  if is_overstretched(setup.stock, stance.counts, assist.length_cm) { return :overstretched }
  if not drawn.clears_bar() { return :hits_bar }
  if has_slack_band(setup.stock, stance.counts, assist.length_cm) { return :slack }
  if has_bands and assist.relief <= 0.0 { return :no_help }
  is_lifted_off = assist.force.y >= setup.body.segments.total_kg() * gravity
  if is_lifted_off or torques(setup, stance, lean).shoulder <= 0 { return :no_effort }

  (anchor, looped) = (setup.rig.anchor, drawn.at(setup.rig.loop_at))
  if has_bands and drawn.is_crossed_by_band(anchor, looped) { return :band_crosses_body }

  // This comes last, since it's only given as the reason where there's no other.
  if has_bands and not figure.band_clears_bar(anchor, looped) { return :band_hits_bar }

  none
}

fn pose_at(setup: Setup, stance: Stance, lean: Lean) -> Pose {
  Pose { stance, lean, torques: torques(setup, stance, lean) }
}

fn torques(setup: Setup, stance: Stance, lean: Lean) -> Torques {
  moments = statics.moments(setup, stance, F64(lean))
  Torques {
    shoulder: rounded(moments.shoulder),
    elbow: rounded(moments.elbow),
    hip: rounded(moments.leg.hip + moments.other_leg.hip),
    knee: rounded(moments.leg.knee + moments.other_leg.knee),
  }
}

pub fn rounded(moment: F64) -> Torque {
  Torque.from_float(moment, :half_even) else panic("bounded measurements give a bounded moment")
}
