import ./body { JointRange }
import ./figure { Hold }
import ./naming { NamedAngle }
import ./poses { Pose }
import ./samples { shape_of }

const usual = Request { step: 10, angle_step: 15, bands_at_once: 2, start: :tuck }

fn first_pose(setup: Setup, request: Request) -> Pose { make(setup, request).rungs[0].pose }

fn gap_count(setup: Setup, request: Request) -> Int {
  make(setup, request).rungs.count(rung => rung.is_gap)
}

test "a ladder runs from the tuck to the full hold, both without a band" {
  plan = make(samples.setup(each(Hold.front_lever, Hold.planche)), usual)
  stances = plan.rungs.map(rung => rung.pose.stance)
  expect stances.first() == Stance { shape: shape_of(130, 130), counts: [0, 0, 0] }
  expect stances.last() == Stance { shape: shape_of(0, 0), counts: [0, 0, 0] }
  expect plan.tuck_refusal is none
}

test "the goal's knees only bend if they can't straighten, or to level the shins" {
  (hip_min, knee_min, goal) =
    each((-10, -5, shape_of(0, 0)), (0, 15, shape_of(0, 15)), (20, 0, shape_of(20, 20)))
  var setup = samples.setup(:front_lever)
  setup.body.ranges.hip = JointRange { min_deg: hip_min, max_deg: 130 }
  setup.body.ranges.knee = JointRange { min_deg: knee_min, max_deg: 140 }
  expect make(setup, usual).rungs.last()?.pose.stance.shape == goal
}

// The torque is a constant plus 61.4 N·m × cos(hip), so each 15° from 120° to 45° adds over 10.
test "bands or finer angles close the gaps" {
  setup = samples.setup(:front_lever)
  expect gap_count(setup, Request { ..usual, bands_at_once: 0 }) == 5
  expect gap_count(setup, Request { ..usual, bands_at_once: 0, angle_step: 5 }) == 0
  expect gap_count(setup, usual) == 0
}

test "a ladder starts at the hardest pose that the member can already hold" {
  setup = samples.setup(:front_lever)
  expect 115 < first_pose(setup, Request { ..usual, start: :torque(120) }).effort() <= 120
  expect first_pose(setup, Request { ..usual, start: :torque(120) }).stance.has_bands()
  expect first_pose(setup, Request {
    ..usual,
    start: :torque(0),
    bands_at_once: 0,
  }).stance.shape.bend.hip == 130

  expect make(setup, Request { ..usual, start: :torque(999) }).rungs.size == 1
}

test "a back lever skips the tucks that stiff shoulders don't allow" {
  plan = make(samples.setup(:back_lever), usual)
  expect plan.tuck_refusal == :not_held(:shoulder_range(-65.9))

  // It leans 30.2°, so it needs 59.8° of the 60°.
  expect plan.rungs[0].pose.stance.shape.bend.hip == 90
}

test "there's no ladder to a goal that can't be held" {
  var setup = samples.setup(:back_lever)
  setup.body.ranges.shoulder.min_deg = -40
  expect make(setup, usual) fails NoGoal { refusal: :shoulder_range(-49.6) }
}

test "hips that can't bend make a ladder of bands alone" {
  var setup = samples.setup(:front_lever)
  setup.body.ranges.hip.max_deg = 0
  expect make(setup, usual).rungs.size == 1
  expect make(setup, Request { ..usual, start: :torque(0) }).rungs.size > 5
}

test "no shape with any bands would narrow a gap" {
  setup = samples.setup(each(Hold.all))
  rungs = make(setup, Request { ..usual, step: 3, bands_at_once: 4, start: :torque(0) }).rungs
  expect rungs.any(rung => rung.is_gap)
  for hip in [130, 120, 105, 90, 75, 60, 45, 30, 15, 0] {
    for choice in 0..12 {
      counts: List<Size> = [choice % 3, choice / 3 % 2, choice / 6]
      stance = Stance { shape: shape_of(hip, hip), counts }
      effort = (poses.solve(setup, stance) catch _ { continue }).effort()
      expect effort >= rungs[0].pose.effort()
      for i in 1..rungs.size {
        expect not (rungs[i].is_gap
          and rungs[i - 1].pose.effort() < effort < rungs[i].pose.effort())
      }
    }
  }
}

test "a band that suits no shape is named" {
  var setup = samples.setup(:front_lever)
  expect make(setup, usual).misfits.is_empty()
  setup.rig.anchor.y = 0.65  // 114 to 129 cm from the hips
  expect make(setup, usual).misfits == [Misfit { name: "purple", refusal: :overstretched }]
}

test "a misfit's reason is the one for the goal's shape" {
  var setup = samples.setup(:back_lever)  // Its tuck is outside the shoulder's range.
  setup.rig.anchor.y = 0.65
  expect make(setup, usual).misfits == [Misfit { name: "purple", refusal: :overstretched }]
}

test "if the tuck is left out, the ladder starts at the easiest of each style's tightest shape" {
  setup = samples.setup(:back_lever)
  expect first_pose(setup, Request { ..usual, styles: Style.all }).effort() == 210.9
  expect first_pose(setup, Request { ..usual, styles: [:straddle, :one_leg] }).effort() == 221.8
  expect first_pose(setup, Request { ..usual, styles: [:straddle, :half_lay] }).effort() == 233.9
  expect first_pose(setup, Request { ..usual, styles: [:straddle] }).effort() == 242.6
}

test "a tuck that's no easier than the goal gives way to another style" {
  var setup = samples.setup(:front_lever)
  setup.body.ranges.hip.max_deg = 30
  setup.body.ranges.knee.min_deg = 90
  expect make(setup, usual).rungs.size == 1

  plan = make(setup, Request { ..usual, styles: [:half_lay] })
  expect plan.tuck_refusal == :too_hard
  expect plan.rungs[0].pose.stance.shape == shape_of(0, 140, :half_lay)
}

// Both legs at 60° have the torque of one leg at 90°.
test "a torque that styles share starts the ladder in the style that goes on best" {
  setup = samples.setup(:front_lever)
  both = Request { ..usual, bands_at_once: 0, start: :torque(241.6), styles: [:together, :one_leg] }
  expect first_pose(setup, both).style() == :one_leg
  expect first_pose(setup, Request { ..both, styles: [:together] }).effort() == 241.6
}

// The hips at 20° with yellow and red have the torque of the hips at 70° with two yellows.
test "a torque that one style has twice starts the ladder from the pose that swings least" {
  request = Request { ..usual, step: 5, angle_step: 10, start: :torque(208.9) }
  expect first_pose(samples.setup(:planche), request).stance
    == Stance { shape: shape_of(20, 20), counts: [1, 1, 0] }
}

// Straight legs have the same torque whether they're raised by 60° or spread by as much.
test "a ladder from the tuck has the tuck itself, though another style shares its torque" {
  var setup = samples.setup(:front_lever)
  setup.body.ranges.hip.max_deg = 60
  setup.body.ranges.knee.max_deg = 0
  setup.body.ranges.max_spread_deg = 60
  request = Request { ..usual, bands_at_once: 0, styles: [:straddle] }
  tuck = first_pose(setup, request)
  expect tuck.stance.shape == shape_of(60, 0)

  chosen = first_pose(setup, Request { ..request, start: :torque(tuck.effort()) })
  expect chosen.effort() == tuck.effort() and chosen.style() == :straddle
}

test "a band isn't named if it suits a shape of any listed style" {
  var setup = samples.setup(:front_lever)
  setup.rig.loop_at = :ankles
  setup.body.ranges.hip.max_deg = 0
  setup.stock.bands[2].curve[3].length_cm = 90.0  // The ankles are 107 cm from the bar.
  misfit = Misfit { name: "purple", refusal: :overstretched }
  expect make(setup, usual).misfits == [misfit]
  expect make(setup, Request { ..usual, styles: [:straddle] }).misfits == [misfit]
  expect make(setup, Request { ..usual, styles: [:half_lay] }).misfits.is_empty()
}

fn from_pose(style: Style, angle: NamedAngle) -> Request {
  Request { ..usual, start: :pose(Named { style, angle }), styles: Style.all }
}

test "a named pose is the first rung, and only that one is off the angle step" {
  rungs = make(samples.setup(:front_lever), from_pose(:together, 97)).rungs
  expect rungs[0].pose.stance == Stance { shape: shape_of(97, 97), counts: [0, 0, 0] }
  expect rungs[1..].all(rung => rung.pose.stance.shape.bend.hip != 97)
}

test "a named pose is the first rung, though another style shares its torque" {
  (style, angle): (Style, NamedAngle) = each((:together, 60), (:one_leg, 90))
  first = first_pose(samples.setup(:front_lever), from_pose(style, angle))
  expect (first.style(), first.effort()) == (style, 241.6)
}

test "naming the tuck gives the usual ladder" {
  setup = samples.setup(each(Hold.front_lever, Hold.planche))
  expect make(setup, from_pose(:together, 130))
    == make(setup, Request { ..usual, styles: Style.all })
}

test "a ladder starts at the tuck though a listed style is easier, unless that's named" {
  var setup = samples.setup(:front_lever)
  setup.body.ranges.hip.max_deg = 30
  tuck = first_pose(setup, Request { ..usual, styles: Style.all })
  expect tuck.stance.shape == shape_of(30, 30)
  expect first_pose(setup, from_pose(:half_lay, 140)).effort() < tuck.effort()
}

test "naming the goal gives a ladder of one rung" {
  var setup = samples.setup(:front_lever)
  setup.body.ranges.hip.min_deg = 20
  expect make(setup, from_pose(:together, 20)).rungs.map(rung => rung.pose.stance.shape)
    == [shape_of(20, 20)]
  expect make(setup, from_pose(:one_leg, 20)) fails NoStart { refusal: :too_hard, .. }
}

test "a named pose is refused if its torque rounds to the goal's, or is above it" {
  var setup = samples.setup(:front_lever)
  expect make(setup, from_pose(each(Style.all), 1)) fails NoStart { refusal: :too_hard, .. }
  setup.body.ranges.knee.min_deg = 90
  expect make(setup, from_pose(:together, 30)) fails NoStart { refusal: :too_hard, .. }
}

test "a named pose that can't be held is refused, but the goal is refused first" {
  var setup = samples.setup(:back_lever)
  expect make(setup, from_pose(:together, 130)) fails NoStart {
    refusal: :not_held(:shoulder_range(-65.9)),
    ..,
  }

  setup.body.ranges.shoulder.min_deg = -40
  expect make(setup, from_pose(:together, each(130, 131))) fails NoGoal { .. }
}
