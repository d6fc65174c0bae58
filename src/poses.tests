import vectors { vec2 }
import ./bands { Counts, Stock }
import ./body { Body, Degrees, JointRange, Ranges, Spread }
import ./figure { Hold, Loop }
import ./samples { band_of, one_band, shape_of }
import ./statics { Rig }

fn stance_of(hip: Degrees, counts: Counts) -> Stance {
  Stance { shape: shape_of(hip, hip), counts }
}

test "a full front lever has the torques that were worked by hand" {
  pose = solve(samples.setup(:front_lever), stance_of(0, [0, 0, 0]))
  expect pose.lean == 40.4
  expect pose.torques == Torques { shoulder: 272.3, elbow: 143.7, hip: 83.1, knee: 21.7 }
}

// Spreading the legs by 60° halves the levers that they have about the hips and the knees.
test "a straddle has the torques that were worked by hand" {
  (spread, shoulder, hip, knee): (Spread, Torque, Torque, Torque) =
    each((60, 230.7, 41.6, 10.9), (90, 189.2, 0.0, 0.0))
  var setup = samples.setup(:front_lever)
  setup.body.ranges.max_spread_deg = 90
  shape = shape_of(0, 0, :straddle(spread))
  found = solve(setup, Stance { shape, counts: [0, 0, 0] }).torques
  expect (found.shoulder, found.hip, found.knee) == (shoulder, hip, knee)
}

test "a straddle only has bands with the loop at the hips" {
  var setup = samples.setup(:front_lever)
  shape = shape_of(0, 0, :straddle(45))
  expect solve(setup, Stance { shape, counts: [1, 0, 0] }).effort() < 247.9
  setup.rig.loop_at = each(Loop.knees, Loop.ankles)
  expect solve(setup, Stance { shape, counts: [0, 0, 0] }).effort() == 247.9
  expect solve(setup, Stance { shape, counts: [1, 0, 0] }) fails :cant_be_looped
}

test "a full back lever needs 49.6° of shoulder extension" {
  var setup = samples.setup(:back_lever)
  setup.body.ranges.shoulder.min_deg = -50
  expect solve(setup, stance_of(0, [0, 0, 0])).lean == 40.4
  setup.body.ranges.shoulder.min_deg = -49
  expect solve(setup, stance_of(0, [0, 0, 0])) fails :shoulder_range(-49.6)
}

test "the angle that a shoulder needs is the one that it would have if it were free" (
  member: Body,
  hold: Hold,
  shape: Shape,
) {
  free = JointRange { min_deg: -180, max_deg: 180 }
  stance = Stance { shape, counts: [0, 0, 0] }
  var setup = samples.setup(hold)

  // Many generated bodies balance in no shape, so the example's is tried too.
  for segments in [member.segments, samples.member().segments] {
    ranges = Ranges { shoulder: free, hip: free, knee: free, max_spread_deg: 90 }
    setup.body = Body { segments, ranges }
    pose = solve(setup, stance) catch _ { continue }
    (angle, range) = (hold.shoulder_angle(pose.lean), member.ranges.shoulder)
    setup.body.ranges.shoulder = range
    if F64(range.min_deg) <= F64(angle) <= F64(range.max_deg) {
      expect solve(setup, stance) == pose
    } else {
      expect solve(setup, stance) fails :shoulder_range(needed) and needed == angle
    }
  }
}

test "arms that are too short can't bring the weight under the bar" {
  var setup = samples.setup(each(Hold.all))
  setup.body.segments.upper_arm.length_cm = 5.0
  expect solve(setup, stance_of(0, [0, 0, 0])) fails :unbalanced
}

test "legs that would pass through the bar are refused" {
  folded = Stance { shape: shape_of(115, 0), counts: [0, 0, 0] }
  expect solve(samples.setup(:front_lever), folded) fails :hits_bar
}

test "a shape that the shoulder and the bar both rule out is put down to the shoulder" {
  var setup = samples.setup(:front_lever)
  setup.body.ranges.shoulder.max_deg = 60
  folded = Stance { shape: shape_of(115, 0), counts: [0, 0, 0] }
  expect solve(setup, folded) fails :shoulder_range(needed)
    and statics.balancing_leans(setup, folded) == [90 - needed]
}

test "a band isn't used past its last reading" {
  var setup = samples.setup(:front_lever)
  setup.rig = Rig { anchor: vec2(0.0, 0.7), loop_at: :hips }  // 119 cm from the hips
  expect solve(setup, stance_of(0, [0, 1, 0])).torques.shoulder < 272.3
  expect solve(setup, stance_of(0, [0, 0, 1])) fails :overstretched
}

test "a band that pulls the hips down is no help, and one with no pull is slack" {
  var setup = samples.setup(:planche)
  setup.rig.anchor = vec2(0.0, -0.5)
  expect solve(setup, stance_of(0, [0, 1, 0])) fails :no_help
  setup.rig.anchor = vec2(0.0, 0.6)
  expect solve(setup, stance_of(0, [0, 1, 0])) fails :slack
}

// The first band balances the body at 93 cm and at 118 cm, where the second is overstretched.
test "a slack band isn't listed beside one that does the work" {
  var setup = samples.setup(:planche)
  setup.rig.anchor = vec2(-0.9, 0.9)
  setup.stock = Stock {
    bands: [
      band_of("strong", [(92.0, 0.0), (108.0, 47.0), (300.0, 47.0)]),
      band_of("long", [(116.0, 0.0), (117.0, 1.0)]),
    ],
  }

  expect solve(setup, stance_of(0, [1, 0])).lean == 67.4
  expect solve(setup, stance_of(0, [1, 1])) fails :slack
}

test "a band that touches the bar is refused for any other reason first" {
  var setup = samples.setup(:front_lever)
  setup.rig.anchor = vec2(0.01, 0.06)
  expect solve(setup, stance_of(0, [0, 0, 1])) fails :band_hits_bar
  setup.stock.bands[2].owned = 5
  expect solve(setup, stance_of(0, [0, 0, 5])) fails :no_effort
  setup.stock = one_band("short", [(10.0, 0.0), (20.0, 1.0)])
  expect solve(setup, stance_of(0, [1])) fails :overstretched
  setup.stock = one_band("long", [(200.0, 0.0), (300.0, 1.0)])
  expect solve(setup, stance_of(0, [1])) fails :slack
}

// From here, the band passes the bar on its way to the knees, which are under the torso.
test "a band through the body is refused for any other reason first, except touching the bar" {
  var setup = samples.setup(:back_lever)
  setup.body.ranges.shoulder.min_deg = -90
  setup.rig = Rig { anchor: vec2(0.0, 0.06), loop_at: :knees }
  stance = stance_of(130, [1, 0, 0])
  drawn = setup.figure(stance.shape, F64(statics.balancing_leans(setup, stance)[0]))
  expect not figure.band_clears_bar(setup.rig.anchor, drawn.knee)
  expect solve(setup, stance) fails :band_crosses_body
  setup.stock.bands[0].owned = 200
  expect solve(setup, stance_of(130, [200, 0, 0])) fails :no_effort
  setup.stock = one_band("short", [(10.0, 0.0), (20.0, 1.0)])
  expect solve(setup, stance_of(130, [1])) fails :overstretched
}

test "a lean whose band touches the bar gives way to one that's further back" {
  var setup = samples.setup(:front_lever)
  setup.rig.anchor = vec2(0.3, 1.8)
  setup.stock = one_band("stiff", [(232.0, 0.0), (234.0, 60.0), (300.0, 60.0)])
  expect statics.balancing_leans(setup, stance_of(0, [1])) == [37.8, 38.5, 40.3]
  expect refusal_at(setup, stance_of(0, [1]), 40.3) == :band_hits_bar
  expect solve(setup, stance_of(0, [1])).lean == 38.5
}

test "a pose that only the bar is in the way of isn't said to balance only behind it" {
  var setup = samples.setup(:front_lever)
  setup.rig.anchor = vec2(0.2, 1.1)
  setup.stock = one_band("stiff", [(161.0, 0.0), (171.0, 100.0)])
  expect statics.balancing_leans(setup, stance_of(0, [1])) == [-84.8, 40.4]
  expect solve(setup, stance_of(0, [1])) fails :band_hits_bar
}

test "bands that do all the work make no pose" {
  var setup = samples.setup(:front_lever)
  setup.stock.bands[2].owned = 5
  expect solve(setup, stance_of(0, [0, 0, 5])) fails :no_effort
}

// The hips are 72 cm from the anchor with no band, so this one stops them short, as a rope would.
test "a band so stiff that no tenth of a degree balances is refused" {
  var setup = samples.setup(:planche)
  setup.stock = one_band("rope", [(69.0, 0.0), (69.001, 20.0), (300.0, 20.0)])
  expect statics.balancing_leans(setup, stance_of(0, [1])).size == 1
  expect solve(setup, stance_of(0, [1])) fails :unbalanced
}

test "a rope that stops the body behind the bar doesn't hide that it's slack ahead of it" {
  var setup = samples.setup(:planche)
  setup.stock = one_band("rope", [(90.0, 0.0), (90.001, 90.0)])
  expect statics.balancing_leans(setup, stance_of(0, [1])) == [-15.8, 40.4]
  expect refusal_at(setup, stance_of(0, [1]), -15.8) == :unbalanced
  expect solve(setup, stance_of(0, [1])) fails :slack
}

test "a band that drags the shoulders behind the bar doesn't make a planche" {
  expect solve(samples.setup(:planche), stance_of(30, [0, 1, 1])) fails :leans_back
}

fn reason_among(leans: [(Lean, Refusal)]) -> Refusal {
  main_reason(leans.map(((lean, why)) => RefusedLean { lean, why }))
}

test "the reason is the one for the lean that's furthest back, of those ahead of the bar" {
  expect reason_among([(40, :slack), (0, :no_help), (-20, :leans_back)]) == :no_help
  expect reason_among([(40, :slack), (10, :unbalanced), (-20, :leans_back)]) == :unbalanced
}

test "a band that only touches the bar gives the reason, whatever is further back" {
  expect reason_among([(40, :band_hits_bar), (10, :overstretched)]) == :band_hits_bar
}

test "a lean behind the bar only gives the reason if no other balances" {
  expect reason_among([(40, :unbalanced), (-10, :leans_back), (-20, :unbalanced)]) == :leans_back
  expect reason_among([(40, :unbalanced), (-10, :unbalanced)]) == :unbalanced
  expect reason_among([]) == :unbalanced
}
