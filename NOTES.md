# Notes

## Open questions about the spec
- **Which holds?** The spec names none. The program knows the straight-arm front lever, back lever
  and planche, with both legs together. It has no straddle or one-leg shapes.
- **What is the tolerance?** The spec gives none. A pose balances if moving the body's weight 2 mm
  would cancel the moment that's left about the bar.
- **Where is a band tied?** The spec doesn't say. By default it runs from the bar to the hips, or
  for a planche from 120 cm above the bar. Options move both ends.
- **Where does the ladder start?** At the tuck with no band, unless the member asks for another
  torque.
- **Should the goal's knees be straight when the hips can't be?** The spec says "fully stretched".
  Today the shins stay level in the goal too, so hips that stop at 20° give knees at 20°.
  For the example member that's 268.6 N·m, and straight knees would be 267.3.
- **May the tolerance be spent to stay within the shoulder's range?** Today a pose that balances best
  at 50.1° is refused to a shoulder that stops at 50°, though 50° is within the 2 mm. If that's the
  goal, there's no ladder.
- **Should a shape that balances at two leans with the same bands give two rungs?** Today it gives
  only the one that's further forward. The other could narrow a gap, but is easy to mistake for it.

## Rules that must always hold
1. Every pose that I'm shown balances, at the lean that's printed.
2. No pose takes my shoulder, hip or knee outside the range that I entered.
3. Each rung is harder on my shoulders than the one before, and the last is my goal, with no band.
   If I can straighten both my hips and my knees, the goal has both straight.
4. Every jump above my step is marked as a gap, and no other jump is.
5. No pose needs more of a band than the crew owns, or more bands at once than I allowed.
6. No band is stretched further than we measured it.
7. The drawing and the table show the same ladder, and each figure is the pose in its caption.
8. No pose that I'm shown has a band within 2 cm of the bar's center, unless it's tied at the bar.

## Other rules
- The tuck is the hips' greatest flexion, and the goal has them as near to straight as they go. The
  shapes between have hip angles that are multiples of the angle step.
- The knees bend as much as the hips, so that the shins stay level, as far as their range allows.
- Leans and torques are rounded to a tenth before any rule is applied to them.
- A pose is left out if the shoulders are behind the bar, if the torso or a leg comes within 5 cm of
  the bar, if any of its bands is slack, if they don't ease the shoulders, or if they lift the whole
  body or leave the shoulders nothing to hold. The ground and the bar's posts are ignored.
- A pose with bands is left out if any part of the straight line from the anchor to the loop is less
  than 2 cm from the bar's center. An anchor that's 5 cm or less from there is tied at the bar, and
  this doesn't apply to it.
- The only leans that are tried are the tenths of a degree nearest to an exact balance. If several
  give a pose, the one furthest forward is used.
- If the tuck can't be held without a band, the ladder starts at the tightest shape that can, and
  says why. If no pose is as easy as `--from`, it starts at the easiest, and says so.
- A pose that's no easier than the goal is left out, which can happen if the knees can't straighten.
  If that's the tuck, the heading says so.
- A gap is only left where no pose lies between its two rungs. Among such ladders, the one with the
  fewest rungs and bands in total wins. A tie goes to the least swinging of the hips from rung to
  rung, and then to the most even jumps. So a rung with a band may be more open than the next.
- Of two poses with the same shoulder torque, only the one with fewer bands is considered.
- Bands in one pose share an anchor and a loop, and their pulls add up. Between two readings, the
  pull follows a straight line.
- If one of a band makes no pose by itself, it's named above the ladder, with the reason for the
  goal's shape. A rung may still use it together with others.
- That reason is "a band would touch the bar" if nothing else rules out one of the leans that balance
  it. Otherwise it's the reason for the lean that's furthest back.
- A file is refused if it has an unknown field, two bands whose names differ only in case, spacing
  or invisible characters, or a curve whose pull falls. A reading is 1 to 1000 cm and 0 to 1000 kg.
