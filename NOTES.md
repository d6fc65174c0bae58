# Notes

## Rules that must always hold
1. Every pose that I'm shown balances, at the lean that's printed, in every style.
2. No pose takes my shoulder, or either hip or knee, outside the range that I entered, or spreads my
   legs further than I entered. Each leg stays clear of the bar.
3. Each rung is harder on my shoulders than the one before, whatever their styles, and the last is my
   goal, with no band. If I can straighten both my hips and my knees, the goal has both straight.
4. Every jump above my step is marked as a gap, and no other jump is.
5. No pose needs more of a band than the crew owns, or more bands at once than I allowed.
6. No band is stretched further than we measured it.
7. The drawing and the table show the same ladder, and each figure is the pose in its caption.
8. No pose that I'm shown has a band within 2 cm of the bar's center, unless it's tied at the bar.
9. When I'm told what my shoulder needs, that angle is outside my range, and it's the one that the
   pose would have if my range allowed it.
10. Apart from the tuck's and the goal's shapes, every rung has a style that I listed.
11. Any ladder that I get with `--from-pose` starts with exactly the pose that I named, with no band.
12. No pose that I'm shown has a band crossing my torso or head.
13. The heading names exactly the rungs that load a hip or a knee over 5 N·m more than the goal does.
14. No other allowed ladder beats mine by the written rules, ties included, whatever the order of the
    bands' file.

## Other rules
SPEC.md and README.md give the rest.

### Shapes
- The tuck has the hips at their greatest flexion. The knees bend as much as the hips, as far as their
  range allows, and that goes for the goal too: hips that stop at 20° give knees at 20°.
- The tuck's and the goal's shapes count as `together`, and are on offer with bands as well as without.
  The bent leg of a `one-leg` shape on offer is as in any `together` shape but the goal.
- From the side, a straddle's thighs and shins keep their directions, and are shorter by the cosine of
  the spread. At 90° they're in line with the hips.
- The order of the styles in `--legs` and any repeats make no difference, and an empty one is a mistake.
  Even `--legs together` names each rung's style. A straddle's name comes with its spread, and a one-leg
  figure shows both legs.

### Poses
- Leans and torques are rounded to a tenth before any rule is applied to them. The only leans that are
  tried are the tenths nearest to an exact balance, and a shape with the same bands gives one rung at most.
- A pose balances if moving the body's weight 2 mm would cancel the moment that's left about the bar.
  That tolerance is never spent to stay within the shoulder's range: a pose that needs 50.1° is
  refused to a shoulder that stops at 50°.
- The ground and the bar's posts are ignored.
- Bands in one pose run straight from one anchor to one loop, and their pulls add up. Between two
  readings, the pull follows a straight line.
- A band crosses the body even right at the hip joint or the crown, but not if it only starts or ends
  on the line between them. An anchor that's exactly 5 cm from the bar's center is tied at the bar.
- Each leg has its own mass, and two legs in one loop share its pull equally.

### Ladders
- **The start.** By default it's the tuck itself, with no band, even if a listed style is easier or
  another pose has its torque. If the tuck is left out, it's the torque of the easiest of each style's
  most bent or spread shape that can be held with no band. If several poses have that torque, or the one
  that `--from` picks, the start is the one that gives the winning ladder, counting its own bands.
- **A named pose.** Its angle is written in digits, and the rest is as in its style's other shapes, so a
  half-lay whose knees bend no more than the goal's is refused. The move from it counts like any other,
  but its shape isn't added to those on offer, for the rungs above or for a band's notice. Naming the
  goal itself gives a ladder of one rung.
- Any other pose that's no easier than the goal is left out. That can happen even to the tuck, if the
  knees can't straighten.
- **The winner.** Of the ladders that leave no needless gap, it's the one with the fewest rungs, bands
  and changes of style in total. The move onto the last rung is never a change of style, and nor is a
  change of spread.
- **Ties.** A tie goes to the least swinging of both hips added together, and then to the most even jumps.
  So a rung with a band may be more open than the next. A one-leg pose always bends the same leg, and
  spreading the legs isn't swinging. Every pose with the fewest bands for its style and torque is
  considered, so the order of the bands' file only decides between ladders that tie on every rule.

### Messages
- If the tuck is left out, the heading says why, wherever the ladder starts. It also says so if no pose
  is as easy as `--from`.
- **A lean's reason** is the first of these that applies: it doesn't balance, the shoulders are behind
  the bar, it's outside the shoulder's range, a band is overstretched, the body touches the bar, a band
  is slack, the bands don't ease the shoulders, the shoulders have nothing to hold, a band crosses the
  body, or a band touches the bar.
- **A band's notice.** If one of a band makes no pose by itself, in any shape on offer, the heading names
  it, though a rung may still use it together with others. The reason is the one for the goal's shape.
  It's "a band would touch the bar" if that's any lean's reason. It's "it only balances with the
  shoulders behind the bar" if some lean balances within the tolerance, and all that do are behind the
  bar. Otherwise it's the reason for the lean that's furthest back, of those that aren't behind the bar,
  even if that lean misses the tolerance.
- The angle that a shoulder needs is given with its range, to one decimal and signed as in the captions.
  A band's notice has no such numbers.
- The line on strain compares a hip with one hip in the goal, and a knee with one knee, each rounded to
  a tenth. Exactly 5.0 N·m more isn't named.
- Where there are gaps, the summary suggests more bands or a smaller `--angle-step`. At an angle step of
  1, it suggests more bands or more styles, or just more bands if all four styles are listed.

### Refusals
- A mistake in an option or a file is reported first. After that, a goal that can't be held exits
  with 1, whatever pose is named.
- A file is refused if it has an unknown field, two bands whose names differ only in case, spacing
  or invisible characters, or a curve whose pull falls. A reading is 1 to 1000 cm and 0 to 1000 kg.
