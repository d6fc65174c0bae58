# Notes

## Open questions about the spec
- **Should a band's notice also pass over a lean that misses the 2 mm tolerance?** A band as stiff as a
  rope can have such a lean. If it's the furthest back of those ahead of the bar, the notice says "no
  lean balances it", even if another lean does and is ruled out for some other reason. That's kept,
  since only the leans behind the bar were to be ignored.

## Rules that must always hold
1. Every pose that I'm shown balances, at the lean that's printed, in every style.
2. No pose takes my shoulder, or either hip or knee, outside the range that I entered, or spreads my
   legs further than I entered. Each leg stays clear of the bar.
3. Each rung is harder on my shoulders than the one before, whatever their styles, and the last is my
   goal, with no band. If I can straighten both my hips and my knees, the goal has both straight.
4. Every jump above my step is marked as a gap, and no other jump is.
5. No pose needs more of a band than the crew owns, or more bands at once than I allowed.
6. No band is stretched further than we measured it.
7. The drawing and the table show the same ladder, and each figure is the pose in its caption.
8. No pose that I'm shown has a band within 2 cm of the bar's center, unless it's tied at the bar.
9. When I'm told what my shoulder needs, that angle is outside my range, and it's the one that the
   pose would have if my range allowed it.
10. Apart from the tuck's and the goal's shapes, every rung has a style that I listed.
11. Any ladder that I get with `--from-pose` starts with exactly the pose that I named, with no band.
12. No pose that I'm shown has a band crossing my torso or head.
13. The heading names exactly the rungs that load a hip or a knee over 5 N·m more than the goal does.
14. No other allowed ladder beats mine by the written rules, ties included, whatever the order of the
    bands' file.

## Other rules
- The holds are the straight-arm front lever, back lever and planche.
- A pose balances if moving the body's weight 2 mm would cancel the moment that's left about the bar.
  That tolerance is never spent to stay within the shoulder's range: a pose that needs 50.1° is
  refused to a shoulder that stops at 50°.
- By default, bands run to the hips from the bar, or for a planche from 120 cm above it.
- A ladder starts at the tuck with no band, unless the member asks for another torque or names a pose.
  That holds even if a listed style is easier than the tuck, since `--from` reaches those poses.
- `--from-pose STYLE:ANGLE` names a shape by both hips' angle for `together`, the bent leg's hip for
  `one-leg`, both knees for `half-lay` or the spread for `straddle`. The angle is 1 to 180, in digits,
  and needn't be a multiple of the angle step. The rest is as in that style's other shapes.
- The named pose is rung 1, even if another has its torque, and the move from it counts like any
  other. Its shape isn't added to those on offer, for the rungs above or for a band's notice.
- A named pose exits with 2 if its style isn't listed (unless it's the tuck or the goal), if it's
  outside a range, if it's a half-lay whose knees bend no more than the goal's, if it can't be held
  with no band, or if it's no easier than the goal. Naming the goal itself gives a ladder of one rung.
- A value of `--from-pose` in any other form exits with 2, and so does giving `--from` too. After
  those and the files, a goal that can't be held exits with 1, whatever pose is named.
- The tuck is the hips' greatest flexion, and the goal has them as near to straight as they go. The
  shapes between have hip angles that are multiples of the angle step.
- The knees bend as much as the hips, so that the shins stay level, as far as their range allows.
  That goes for the goal too, since it reaches furthest: hips that stop at 20° give knees at 20°.
- Those shapes are the style `together`, which is the only one without `--legs`. The tuck's and the
  goal's shapes are always on offer, with or without bands, and count as `together`.
- `one-leg` has one leg as in the goal, and the other as in any `together` shape but the goal.
- `half-lay` has the hips as in the goal, and both knees bent more than there: at their greatest
  flexion, or at a multiple of the angle step below it.
- `straddle` is the goal's shape with each leg spread from the midline, by `max_spread_deg` or by a
  positive multiple of the angle step below it. From the side, thighs and shins keep their
  directions, and are shorter by the cosine of the spread. At 90° they're in line with the hips.
- An unknown or empty style exits with 2, and so does `straddle` without `max_spread_deg`. The order
  of the styles and any repeats make no difference.
- Each leg has its own mass. Hip and knee torques add up both legs, as seen from the side.
- The heading's last line, on strain, takes each leg's own hip and knee torques, without sign and
  rounded to a tenth. Two legs in one loop share its pull equally. A hip is compared with one hip in the
  goal and a knee with one knee, and exactly 5.0 N·m more isn't named. It changes no rung or column.
- A loop at the knees or ankles holds a one-leg pose by the leg that's as in the goal. It can't hold
  spread legs, so a straddle only has bands with the loop at the hips.
- Leans and torques are rounded to a tenth before any rule is applied to them.
- A pose is left out if the shoulders are behind the bar, if the torso or a leg comes within 5 cm of
  the bar, if any of its bands is slack, if they don't ease the shoulders, or if they lift the whole
  body or leave the shoulders nothing to hold. The ground and the bar's posts are ignored.
- A pose with bands is left out if any part of the straight line from the anchor to the loop is less
  than 2 cm from the bar's center. An anchor that's 5 cm or less from there is tied at the bar, and
  this doesn't apply to it.
- It's also left out if that line crosses the center line from the hip joint to the crown, even right
  at one of those two. A line that only starts or ends on it doesn't cross it. This comes after all of a
  lean's other reasons, except that a band would touch the bar.
- The only leans that are tried are the tenths of a degree nearest to an exact balance. If several
  keep every rule, the one furthest forward is used. So a shape with the same bands gives one rung
  at most.
- Where the shoulder's range rules out the goal, the named pose or the tuck with no band, the message
  adds the range and the angle that's needed, to one decimal and signed as in the captions. A band's
  notice doesn't. Only the shoulder is named, even if something else is also in the way.
- If the tuck is left out, the heading says why, wherever the ladder starts. By default it then starts
  at the easiest of each style's most bent or spread shape that can be held with no band. If no pose
  is as easy as `--from`, it starts at the easiest, and says so.
- If several poses have the torque that's picked in one of those ways, or by `--from`, the ladder
  starts with the one that gives the winning ladder, counting that pose's own bands. A ladder that
  starts from the tuck always has the tuck itself.
- A pose that's no easier than the goal is left out, which can happen if the knees can't straighten.
  If that's the tuck, the heading says so.
- A gap is only left where no pose lies between its two rungs. Among such ladders, the one with the
  fewest rungs, bands and changes of style in total wins. The move onto the last rung is never a
  change of style, and nor is a change of spread.
- A tie goes to the least swinging of both hips added together, and then to the most even jumps. So a
  rung with a band may be more open than the next. A one-leg pose always bends the same leg, and
  spreading the legs isn't swinging.
- Of the poses with the same style and shoulder torque, all those with the fewest bands are considered.
  Poses of different styles are all considered. The order of the bands' file only decides between
  ladders that tie on every rule.
- With `--legs`, even `--legs together`, the table and the captions name each rung's style, with a
  straddle's spread. A one-leg pose's angles are the bent leg's, and its figure shows both legs.
- Bands in one pose share an anchor and a loop, and their pulls add up. Between two readings, the
  pull follows a straight line.
- If one of a band makes no pose by itself, in any shape on offer, it's named above the ladder, with
  the reason for the goal's shape. A rung may still use it together with others.
- That reason is "a band would touch the bar" if nothing else rules out one of the leans that balance
  it. It's "it only balances with the shoulders behind the bar" if some lean balances it within the
  tolerance, and all that do are behind the bar. Otherwise it's the reason for the lean that's furthest
  back, of those that aren't behind the bar.
- A band with no pull at that lean gets "a band would be slack", and not that it wouldn't ease the
  shoulders.
- Where there are gaps, the summary suggests more bands or a smaller `--angle-step`. At an angle step of
  1, it suggests more bands or more styles, or just more bands if all four styles are listed.
- A file is refused if it has an unknown field, two bands whose names differ only in case, spacing
  or invisible characters, or a curve whose pull falls. A reading is 1 to 1000 cm and 0 to 1000 kg.
