import ./body { Degrees, Segments }
import ./figure { Bend }
import ./samples { shape_of }

const straight = Stance { shape: shape_of(0, 0), counts: [0, 0, 0] }

fn Moments.both_hips(self) -> F64 { @leg.hip + @other_leg.hip }

fn Moments.both_knees(self) -> F64 { @leg.knee + @other_leg.knee }

// Worked by hand, in kg·m behind the shoulder:
//   torso 34.8 × 0.255, thighs 14 × 0.69619, shins 8.5 × 1.20058, head 5.7 × -0.186: 27.76539.
// The lean has to move the 63 kg at the shoulder (0.64 m from the bar), the upper arms' 4 kg
// (0.50484 m) and the forearms' 3 kg (0.1551 m) by as much: asin(27.76539 / 42.80466) = 40.44°.
test "a straight body, worked by hand" {
  setup = samples.setup(each(Hold.all))
  expect balancing_leans(setup, straight) == [40.4]

  found = moments(setup, straight, 40.44)
  expect found.bar.abs() < 0.01
  expect found.shoulder.is_near(27.76539 * 9.80665, 1e-6)
  expect found.both_hips().is_near((14.0 * 0.18619 + 8.5 * 0.69058) * 9.80665, 1e-6)
  expect found.both_knees().is_near(8.5 * 0.26058 * 9.80665, 1e-6)
}

test "with no band, the lean is the one that trigonometry gives" (
  member: Body,
  hold: Hold,
  shape: Shape,
) {
  setup = Setup { ..samples.setup(hold), body: member }
  stance = Stance { ..straight, shape }
  sine = moments(setup, stance, 0.0).bar
    / (moments(setup, stance, 0.0).bar - moments(setup, stance, 90.0).bar)
  leans = balancing_leans(setup, stance)
  if sine.abs() > 1.000001 { expect leans.is_empty() }
  if sine.abs() < 0.999999 {
    expect leans.size == 1
    expect F64(leans[0]).is_near(sine.asin().to_degrees(), 0.050001)
  }
}

// The code adds up loads from the feet. This starts from the other end, where the bar pushes up on
// the hands with the body's whole weight.
test "the arms' torques are the same when they're worked out from the hands" {
  hip: Degrees = each(0, 45, 90, 130)
  setup = samples.setup(each(Hold.all))
  stance = Stance { ..straight, shape: shape_of(hip, hip) }
  lean = F64(balancing_leans(setup, stance)[0])
  found = moments(setup, stance, lean)
  reach = lean.to_radians().sin() * 9.80665
  expect (found.elbow - found.bar).is_near(reach * (70.0 * 0.33 - 3.0 * 0.1749), 1e-6)
  expect (found.shoulder - found.bar).is_near(
    reach * (70.0 * 0.64 - 3.0 * 0.4849 - 4.0 * 0.13516),
    1e-6,
  )
}

test "a band that's tied to the bar eases the shoulders, and leaves the lean alone" {
  setup = Setup { ..samples.setup(:front_lever), rig: Rig { anchor: bar, loop_at: each(Loop.all) } }
  banded = Stance { ..straight, counts: [0, 1, 0] }
  expect balancing_leans(setup, banded) == [40.4]

  relief = assist(setup, banded.counts, setup.figure(banded.shape, 40.4)).relief
  expect relief > 10.0
  expect moments(setup, banded, 40.4).shoulder.is_near(27.76539 * 9.80665 - relief, 1e-6)
}

// At a lean of 30° the shoulder is 0.32 m ahead of the bar. The anchor is put 80 cm straight above
// the loop, where the red band lifts 12 kg, so each moment drops by that times a level distance.
test "a band from overhead, worked by hand" {
  (loop_at, behind_shoulder) = each((Loop.hips, 0.51), (Loop.knees, 0.94), (Loop.ankles, 1.37))
  anchor = vec2(0.32 - behind_shoulder, 0.64 * 0.75.sqrt() + 0.8)
  setup = Setup { ..samples.setup(:planche), rig: Rig { anchor, loop_at } }
  plain = moments(setup, straight, 30.0)
  banded = moments(setup, Stance { ..straight, counts: [0, 1, 0] }, 30.0)
  lift = 12.0 * 9.80665
  expect (plain.bar - banded.bar).is_near(lift * (behind_shoulder - 0.32), 1e-6)
  expect (plain.elbow - banded.elbow).is_near(lift * (behind_shoulder - 0.155), 1e-6)
  expect (plain.shoulder - banded.shoulder).is_near(lift * behind_shoulder, 1e-6)
  expect (plain.both_hips() - banded.both_hips()).is_near(lift * (behind_shoulder - 0.51), 1e-6)
  expect (plain.both_knees() - banded.both_knees()).is_near(
    lift * max(behind_shoulder - 0.94, 0.0),
    1e-6,
  )
}

const one_leg = shape_of(90, 90, :one_leg(Bend { hip: 0, knee: 0 }))

// The straight leg is as above. The bent one's thigh is upright, so only its shin has a lever.
test "a one-leg body, worked by hand" {
  found = moments(samples.setup(each(Hold.all)), Stance { ..straight, shape: one_leg }, 35.1)
  expect found.both_hips()
    .is_near((7.0 * 0.18619 + 4.25 * 0.69058 + 4.25 * 0.26058) * 9.80665, 1e-6)
  expect found.both_knees().is_near(8.5 * 0.26058 * 9.80665, 1e-6)
  expect found.shoulder.is_near((27.76539 - 7.0 * 0.18619 - 4.25 * 0.43) * 9.80665, 1e-6)
}

test "a band eases a one-leg body's joints as much as a straight one's" {
  setup = Setup { ..samples.setup(:front_lever), rig: Rig { anchor: bar, loop_at: each(Loop.all) } }
  eased = [straight.shape, one_leg].map(shape => {
    plain = moments(setup, Stance { ..straight, shape }, 35.1)
    banded = moments(setup, Stance { shape, counts: [1, 0, 0] }, 35.1)
    [
      plain.shoulder - banded.shoulder,
      plain.both_hips() - banded.both_hips(),
      plain.both_knees() - banded.both_knees(),
    ]
  })

  for joint in 0..3 { expect eased[0][joint].is_near(eased[1][joint], 1e-6) }
}

test "a band from overhead lets a planche lean less" {
  setup = samples.setup(:planche)
  banded = Stance { ..straight, counts: [0, 1, 0] }
  [lean] = balancing_leans(setup, banded) else panic("there should be one")
  expect lean < 40
  expect moments(setup, banded, F64(lean) - 0.05).bar > 0.0
  expect moments(setup, banded, F64(lean) + 0.05).bar < 0.0
}

// The band goes taut at 32 cm, and pulls 20 kg at 34. The model found this case.
fn stiff_planche() -> Setup {
  var member = samples.member()
  member.segments = Segments {
    head: Segment { length_cm: 30.0, mass_kg: 5.0 },
    torso: Segment { length_cm: 36.0, mass_kg: 12.0 },
    upper_arm: Segment { length_cm: 35.0, mass_kg: 1.0 },
    forearm: Segment { length_cm: 35.0, mass_kg: 1.0 },
    thigh: Segment { length_cm: 46.0, mass_kg: 2.0 },
    shin: Segment { length_cm: 30.0, mass_kg: 1.0 },
  }

  Setup {
    body: member,
    hold: :planche,
    stock: samples.one_band("stiff", [(32.0, 0.0), (34.0, 20.0)]),
    rig: Rig { anchor: vec2(-0.48, 0.0), loop_at: :knees },
  }
}

// Tries both sides of every tenth of a degree.
fn leans_by_full_scan(setup: Setup, stance: Stance) -> List<Lean> {
  drops = List.filled_by(1802, at => {
    moments(setup, stance, ((F64(at) - 900.5) / 10.0).clamp(-90.0, 90.0)).bar > 0.0
  })

  var leans = List<Lean>()
  for at in 0..=1800 {
    if drops[at] != drops[at + 1] { leans.push(Lean.units(at - 900)) }
  }

  leans
}

test "two leans that are under a degree apart are both found" {
  stance = Stance { shape: shape_of(63, 30), counts: [1] }
  expect balancing_leans(stiff_planche(), stance) == [14.9, 32.5, 32.9]
}

test "skipping leans misses none, wherever a stiff band is tied" {
  var setup = Setup { ..stiff_planche(), hold: each(Hold.all) }
  setup.rig.loop_at = each(Loop.all)
  for ahead in -100..=100 by 20 {
    for up in -100..=100 by 20 {
      setup.rig.anchor = vec2(F64(ahead), F64(up)) / 100.0
      stance = Stance { shape: shape_of(63, 30), counts: [1] }
      expect balancing_leans(setup, stance) == leans_by_full_scan(setup, stance)
    }
  }
}

type OffsetCm = Int where -200 <= it <= 200
type Few = Int where 0 <= it <= 5

test "skipping leans misses none, for any body" (
  member: Body,
  hold: Hold,
  shape: Shape,
  loop_at: Loop,
  anchor_cm: [OffsetCm; 2],
  counts: [Few; 3],
) {
  rig = Rig { anchor: vec2(F64(anchor_cm[0]), F64(anchor_cm[1])) / 100.0, loop_at }
  setup = Setup { ..samples.setup(hold), body: member, rig }
  stance = Stance { shape, counts: [counts[0], counts[1], counts[2]] }
  expect balancing_leans(setup, stance) == leans_by_full_scan(setup, stance)
}
