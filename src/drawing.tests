import ./body { Body, JointRange, Ranges, Segment, Segments }
import ./figure { Hold, Loop, Style }
import ./plan { Request }
import ./samples
import ./statics { Rig }

type Length = Int where 5 <= it <= 100

fn check_rails(setup: Setup) {
  check_rails_for(setup, none)
  for style in Style.all { check_rails_for(setup, style) }
}

fn check_rails_for(setup: Setup, style: Style?) {
  styles: List<Style> = [style else :together]
  request = Request { step: 50, angle_step: 90, bands_at_once: 1, start: :torque(0), styles }
  planned = plan.make(setup, request) catch _ { return }

  drawn = draw(setup, planned.rungs, names_legs: style is not none)
  expect drawn.count("Rung ") == planned.rungs.size
  expect drawn.count("GAP") == planned.rungs.count(rung => rung.is_gap)
  for line in drawn.lines() {
    expect line.char_list()[picture_columns + 1] is '║' | '╣' | '╎'
  }
}

test "any body that has a ladder is drawn between straight rails" (
  lengths: [Length; 6],
  hold: Hold,
) {
  var setup = samples.setup(hold)
  setup.body.ranges.shoulder = JointRange { min_deg: -180, max_deg: 180 }
  setup.body.segments.head.length_cm = F64(lengths[0])
  setup.body.segments.torso.length_cm = F64(lengths[1])
  setup.body.segments.upper_arm.length_cm = F64(lengths[2])
  setup.body.segments.forearm.length_cm = F64(lengths[3])
  setup.body.segments.thigh.length_cm = F64(lengths[4])
  setup.body.segments.shin.length_cm = F64(lengths[5])
  check_rails(setup)
}

test "measurements at their limits are planned and drawn without a panic" (
  sizes: [(Bool, Bool); 6],
  is_far: Bool,
  is_strong: Bool,
  hold: Hold,
  loop_at: Loop,
) {
  parts = sizes.map(((is_long, is_heavy)) => Segment {
    length_cm: if is_long { 100.0 } else { 5.0 },
    mass_kg: if is_heavy { 200.0 } else { 0.1 },
  })

  pull_kg = if is_strong { 1000.0 } else { 1e-300 }
  rope = samples.one_band("rope", [(1.0, 0.0), (1.0 + F64.epsilon(), pull_kg), (1000.0, pull_kg)])
  free = JointRange { min_deg: -180, max_deg: 180 }
  segments = Segments {
    head: parts[0],
    torso: parts[1],
    upper_arm: parts[2],
    forearm: parts[3],
    thigh: parts[4],
    shin: parts[5],
  }

  check_rails(Setup {
    body: Body {
      segments,
      ranges: Ranges { shoulder: free, hip: free, knee: free, max_spread_deg: 90 },
    },
    hold,
    stock: rope,
    rig: Rig { anchor: if is_far { vec2(-10.0, 10.0) } else { bar }, loop_at },
  })
}
