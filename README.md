# Calisthenics Hold Ladder

A command that plans small steps from a tucked bar hold to a straight one: a front lever, a back
lever or a planche. It solves for the lean that balances a stick figure of you, with or without
bands, works out the joint torques, and draws a ladder of poses that rise in shoulder torque.

```
║                     ⢠⣶⡆                ║ Shoulder 210.9 N·m (+9.1)
║                       ⠣⡀               ║ Elbow 111.1, hip 21.7, knee 21.7
║        ⠈⠉⠉⠉⠉⠉⠉⠉⠉⠉⡇     ⠱⡀              ║ Lean 30.2°, shoulder at 59.8°
║                  ⡇      ⠑⡄             ║ Hips at 90°, knees at 90°
║                  ⡇       ⠘⡄            ║ Bands: none
║                  ⡇        ⠈⢆   ⢀⠤⠤⢄    ║
║                  ⣧⣤⣤⣤⣤⣤⣤⣤⣤⣤⣬⣦⣀⣰⠃   ⢳   ║
║                               ⠈⢦⣀⢀⣠⠎   ║
║                                  ⠉     ║
╠════════════════ Rung 6 ════════════════╣
║                     ⢠⣶⡆                ║ Shoulder 201.8 N·m (+6.8)
║                     ⢀⠂⠣⡀               ║ Elbow 106.4, hip 21.7, knee 21.7
║        ⠈⠉⠉⠉⠉⠉⠉⠉⠉⠉⡇  ⡂  ⠱⡀              ║ Lean 30.2°, shoulder at 59.8°
║                  ⡇ ⡐    ⠑⡄             ║ Hips at 90°, knees at 90°
║                  ⡇⢀⠂     ⠘⡄            ║ Bands: 1×yellow
║                  ⡇⡂       ⠈⢆   ⢀⠤⠤⢄    ║ Pull 1.9 kg at 58 cm
║                  ⣷⣤⣤⣤⣤⣤⣤⣤⣤⣤⣬⣦⣀⣰⠃   ⢳   ║
║                               ⠈⢦⣀⢀⣠⠎   ║
║                                  ⠉     ║
╠════════════════ Rung 5 ════════════════╣
```

The ladder is read from the bottom up. The blob is the bar, and the dotted line is a band.

## Running it

Build it with `stet build`, which writes tmp/main. Then copy the two files in examples/, and put in
your own numbers.

    tmp/main examples/member.json
    tmp/main examples/member.json --bands examples/bands.json
    tmp/main examples/member.json --bands examples/bands.json --hold planche --from 150 --table
    tmp/main examples/member.json --hold back-lever --step 5 --angle-step 4
    tmp/main examples/member.json --legs together,one-leg,half-lay,straddle
    tmp/main examples/member.json --legs half-lay,straddle --from-pose straddle:40

| Option | Default | Meaning |
|-|-|-|
| `--hold` | `front-lever` | or `back-lever` or `planche` |
| `--legs` | `together` | The styles to use, with commas between. Each rung then names its style. |
| `--step` | 10 | A larger jump in shoulder torque, in N·m, is marked as a gap. |
| `--from` | the tuck | Start at the hardest pose that needs no more than this torque. |
| `--from-pose` | the tuck | Or start at this pose, with no band, such as `together:80`. See below. |
| `--angle-step` | 15 | The degrees between one hip angle, half-lay's knee angle or spread and the next. |
| `--bands` | none | The crew's bands. |
| `--max-bands` | 2 | The most bands in one pose. Every combination is tried, so a high number with many kinds of band is slow: all 24 bands of 12 kinds take about half a minute, and a minute with every style. |
| `--loop` | `hips` | Where bands hold the body, or `knees` or `ankles`. |
| `--anchor-up`, `--anchor-ahead` | on the bar, or 120 up for a planche | Where bands are tied, in cm above the bar and toward the head. |
| `--table` | | Print a table in place of the drawing. |

| Style | The legs |
|-|-|
| `together` | Both open from the tuck to the goal. Those two shapes are on offer whatever you list. |
| `one-leg` | One is as in the goal, and the other opens from the tuck. The angles shown are the bent leg's, and a loop at the knees or ankles holds the other. |
| `half-lay` | The hips are as in the goal, and both knees are bent further. |
| `straddle` | They're as in the goal, but spread sideways. This needs `max_spread_deg` in your file, and only takes bands with the loop at the hips. |

**To start from the pose that you can hold today,** give `--from-pose STYLE:ANGLE` in place of `--from`.
The angle is both hips' for `together`, the bent leg's hip for `one-leg`, both knees' for `half-lay`,
and the spread for `straddle`. It's in whole degrees from 1 to 180, and needn't be a multiple of the
angle step. The style has to be one of `--legs`, unless you name the tuck or the goal. If the pose is
outside your ranges, can't be held or is no easier than the goal, it says so and exits with 2.

It exits with 1 if the goal can't be held, 2 for a mistake in a file or an option, and 3 if the
output couldn't be written. A reader that stops early, as `head` does, ends it quietly with 141.

If your shoulder's range rules out the goal, the pose that you named or the tuck with no band, it says
what angle you'd need. A pose whose band would touch the bar is left out, unless the band is tied at
the bar. So is one whose band would cross the center line from your hip joint to your crown. Arms and
legs don't count, so a band may still be drawn across them.

**The member's file** has lengths (5 to 100 cm) and masses (0.1 to 200 kg, for one arm or one leg).
Measure the head from the shoulder joint to the crown, the torso from there to the hip joint, the
forearm from the elbow to the middle of the grip, and the shin from the knee to the ankle. Count the
hand's mass with the forearm's, and the foot's with the shin's. Joint ranges are in whole degrees.
Each is 0 when you stand with your arms down, and an arm behind the back is negative. For a straddle,
add `max_spread_deg` to the ranges: how far each leg goes sideways from the midline, from 1 to 90.

**The bands' file** has each band's name, how many the crew owns, and its curve. Fold or loop a band
as you'll use it, pull it with a luggage scale, and note the distance between its ends and the
reading. The first reading is where it goes taut, with a pull of 0.

Torques are for both sides together, as seen from the side. A positive one holds the feet up. They're
estimates for a rigid figure with straight arms and a level torso, whose hands turn freely on the
bar. They leave out the sideways effort of holding a straddle.

Only the shoulder's torque orders the rungs, and a band on the legs can load them more than the goal
does. So the heading ends by naming any rungs where one hip or one knee carries over 5 N·m more than in
the goal, in either direction. The columns add up both legs, and may not show it.

## How sure it is

**Proved,** of every ladder before it's printed:
- Each pose keeps your shoulder, both hips, both knees and any spread within their ranges.
- No pose uses more of a band than the crew owns, or more bands than `--max-bands`.
- The computed shoulder torque rises with each rung, whatever their styles, and a rung is marked as
  a gap exactly when its jump is above the step.
- Apart from the tuck's and the goal's shapes, every rung has a style that you listed.
- Each rung is bent or spread as the goal is, as far as you can go, or by a multiple of the angle step
  between those, unless you named it. Except in a half-lay, its shins are as level as your knees allow.
- The last rung has no band, its legs are together, and its hips are as straight as their range
  allows. If both the hips and the knees can straighten, both are straight.
- With `--from-pose`, the first rung is exactly the pose that you named, with no band.
- With neither that nor `--from`, the first rung is the tuck with no band, unless the command has a
  reason to leave that out. That the reason is true, and where the ladder then starts, are only tested.
- If you're told what angle your shoulder needs, that angle is outside your range, and the pose
  balances there with no band.

**Proved, of the poses that the command finds.** It tries every shape on offer with every allowed choice
of bands, and searches for the leans that balance each. That it finds them all is only tested.
- A gap is only left where no pose lies between its two rungs.
- With `--from`, the first rung is the hardest pose that's no harder than that torque or the goal. If
  there's none, it's the easiest pose.
- Where poses below the goal share a style and a torque, the search only drops one for another that has
  fewer bands, or as many and the same hip angles. That the best ladder is then chosen is only tested.
- If it finds a pose for your goal, you get a ladder, unless it refuses the pose that you named.
- It only refuses that pose if it isn't a shape of a listed style within your ranges, if no lean is
  found that holds it, or if it's no easier than the goal. Which reason you're given is only tested.

**Checked on every run.** At its printed lean, each pose:
- balances within 2 mm, with the shoulders not behind the bar and a shoulder torque above 0
- keeps the center lines of the torso and each leg 5 cm from the bar's center. The figure has no
  thickness, so your own leg may still touch the bar
- has no band around spread knees or ankles
- keeps any bands 2 cm from the bar's center, unless they're tied within 5 cm of it
- has no band that crosses the center line from the hip joint to the crown
- has no band that is slack, or stretched past its last reading
- only has bands that together ease the shoulders, and don't lift the whole body.

It's proved that no rung skips these checks. If several leans are found that pass them and suit your
shoulder, it's also proved that the one furthest forward is used.

**Where the proofs stop:**
- They don't show that the torques or the physics are right. The checks are proved to match a second
  copy of the same formulas and limits, in src/rules.stet. That catches a slip in one copy, but not a
  formula that's wrong in both.
- They don't cover reading the files and options, or printing the table, the drawing and the messages.
- They show that the options, once read, are the ones used. That your measurements, the bands' file
  and the anchor's place are used as you gave them is only tested.
- They don't rule out a crash.

**Only tested.** A separate model, which uses virtual work, reads what the command prints for
generated bodies, band curves, rigs and options, and for each style and hold with each place for the
loop. Its bodies have segments of 30 to 50 cm, and its crews have two kinds of band. It checks:
- The physics behind the checks and the torques.
- That no pose was left out which would change the start, narrow a gap or give a rung's style and
  torque with fewer bands, and that no ladder has fewer rungs, bands and changes of style in total,
  or wins a tie by less swinging of the hips or more even jumps. It tries every tenth of a degree
  itself, and skips a case if a pose is so near a limit that rounding decides.
- Which named poses start a ladder, and which exit with 2.
- Which notices the heading has about the tuck and the bands, and each band's reason.
- Which rungs the heading names for a hip's or a knee's load, in the table and the drawing.
- That the shoulder's need is printed exactly when it's due, with the right numbers, and that a wider
  range doesn't give the pose at some other angle.
- Every number in the table and beside the figures, and each figure to within about two dots.

Other tests cover reading the files, the styles and the named pose, the ties between ladders, the
heading and its reasons, the summary and the exit codes. Nothing has been compared with a real athlete.
