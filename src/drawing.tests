import ./body { Body, JointRange, Segment }
import ./figure { Hold }
import ./plan { Request }
import ./samples

type Length = Int where 5 <= it <= 100

test "any body that has a ladder is drawn between straight rails" (
  lengths: [Length; 6],
  hold: Hold,
) {
  var setup = samples.setup(hold)
  setup.body.ranges.shoulder = JointRange { min_deg: -180, max_deg: 180 }
  setup.body.segments.head.length_cm = F64(lengths[0])
  setup.body.segments.torso.length_cm = F64(lengths[1])
  setup.body.segments.upper_arm.length_cm = F64(lengths[2])
  setup.body.segments.forearm.length_cm = F64(lengths[3])
  setup.body.segments.thigh.length_cm = F64(lengths[4])
  setup.body.segments.shin.length_cm = F64(lengths[5])
  request = Request { step: 50, angle_step: 90, bands_at_once: 1, start: 0 }
  planned = plan.make(setup, request) catch _ { return }

  drawn = draw(setup, planned.rungs)
  expect drawn.count("Rung ") == planned.rungs.size
  expect drawn.count("GAP") == planned.rungs.count(rung => rung.is_gap)
  for line in drawn.lines() {
    expect line.char_list()[picture_columns + 1] is '║' | '╣' | '╎'
  }
}
