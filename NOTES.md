# Notes

## Open questions about the spec
- **Should a member be told when the shoulder isn't all that's in the way?** A tuck with straight
  knees can be outside the shoulder's range and also touch the bar. Today only the shoulder is named,
  with the angle at which the shape balances, so gaining that range brings up the second reason.

## Rules that must always hold
1. Every pose that I'm shown balances, at the lean that's printed.
2. No pose takes my shoulder, hip or knee outside the range that I entered.
3. Each rung is harder on my shoulders than the one before, and the last is my goal, with no band.
   If I can straighten both my hips and my knees, the goal has both straight.
4. Every jump above my step is marked as a gap, and no other jump is.
5. No pose needs more of a band than the crew owns, or more bands at once than I allowed.
6. No band is stretched further than we measured it.
7. The drawing and the table show the same ladder, and each figure is the pose in its caption.
8. No pose that I'm shown has a band within 2 cm of the bar's center, unless it's tied at the bar.
9. When I'm told what my shoulder needs, that angle is outside my range, and it's the one that the
   pose would have if my range allowed it.

## Other rules
- The holds are the straight-arm front lever, back lever and planche, with both legs together.
- A pose balances if moving the body's weight 2 mm would cancel the moment that's left about the bar.
  That tolerance is never spent to stay within the shoulder's range: a pose that needs 50.1° is
  refused to a shoulder that stops at 50°.
- By default, bands run to the hips from the bar, or for a planche from 120 cm above it.
- A ladder starts at the tuck with no band, unless the member asks for another torque.
- The tuck is the hips' greatest flexion, and the goal has them as near to straight as they go. The
  shapes between have hip angles that are multiples of the angle step.
- The knees bend as much as the hips, so that the shins stay level, as far as their range allows.
  That goes for the goal too, since it reaches furthest: hips that stop at 20° give knees at 20°.
- Leans and torques are rounded to a tenth before any rule is applied to them.
- A pose is left out if the shoulders are behind the bar, if the torso or a leg comes within 5 cm of
  the bar, if any of its bands is slack, if they don't ease the shoulders, or if they lift the whole
  body or leave the shoulders nothing to hold. The ground and the bar's posts are ignored.
- A pose with bands is left out if any part of the straight line from the anchor to the loop is less
  than 2 cm from the bar's center. An anchor that's 5 cm or less from there is tied at the bar, and
  this doesn't apply to it.
- The only leans that are tried are the tenths of a degree nearest to an exact balance. If several
  keep every rule, the one furthest forward is used. So a shape with the same bands gives one rung
  at most.
- Where the shoulder's range rules out the goal, or the tuck with no band, the message adds the range
  and the angle that's needed, to one decimal and signed as in the captions. A band's notice doesn't.
- If the tuck can't be held without a band, the ladder starts at the tightest shape that can, and
  says why. If no pose is as easy as `--from`, it starts at the easiest, and says so.
- A pose that's no easier than the goal is left out, which can happen if the knees can't straighten.
  If that's the tuck, the heading says so.
- A gap is only left where no pose lies between its two rungs. Among such ladders, the one with the
  fewest rungs and bands in total wins. A tie goes to the least swinging of the hips from rung to
  rung, and then to the most even jumps. So a rung with a band may be more open than the next.
- Of two poses with the same shoulder torque, only the one with fewer bands is considered.
- Bands in one pose share an anchor and a loop, and their pulls add up. Between two readings, the
  pull follows a straight line.
- If one of a band makes no pose by itself, it's named above the ladder, with the reason for the
  goal's shape. A rung may still use it together with others.
- That reason is "a band would touch the bar" if nothing else rules out one of the leans that balance
  it. Otherwise it's the reason for the lean that's furthest back.
- A file is refused if it has an unknown field, two bands whose names differ only in case, spacing
  or invisible characters, or a curve whose pull falls. A reading is 1 to 1000 cm and 0 to 1000 kg.
