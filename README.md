# Calisthenics Hold Ladder

This command plans small steps from a tucked bar hold to a straight one, for a front lever, a back
lever or a planche with straight arms. You give it your measurements and your crew's elastic bands.
It finds the lean that balances a stick figure of you in each pose, and works out the torque, or
turning effort, at each joint. It then prints a ladder of poses, in which each rung is harder on your
shoulders than the one before, and the last is your goal.

## An example

Run `stet build`, which writes the program to tmp/main. This command then plans a front lever for the
member and the bands in examples/. Its options make the ladder much coarser than usual, to keep it short.

    tmp/main examples/member.json --bands examples/bands.json --step 35 --angle-step 180 --max-bands 1

```
Front lever for 70.0 kg, in steps of up to 35.0 N·m
Torques are for both sides together. Lean is the arms' angle from the vertical.
Bands run to the hips from the bar.

║                     ⢠⣶⡆                ║ Shoulder 272.3 N·m (+28.8)
║                       ⠑⢄               ║ Elbow 143.7, hip 83.1, knee 21.7
║                         ⠱⡀             ║ Lean 40.4°, shoulder at 49.6°
║                          ⠈⠢⡀           ║ Hips at 0°, knees at 0°
║                            ⠑⢄     ⣀⣀⡀  ║ Bands: none
║                    ⣀⣀⣀⣀⣀⣀⣀⣀⣀⣀⣱⣀ ⢀⠎⠁ ⠈⢢ ║
║ ⠉⠉⠉⠉⠉⠉⠉⠉⠉⠉⠉⠉⠉⠉⠉⠉⠉⠉⠉⠉⠉⠉⠉⠉⠉⠉⠉⠉⠉⠉⠉⠉⠙⣄  ⢀⡼ ║
║                                  ⠈⠙⠒⠉  ║
║                                        ║
╠═══════════ Rung 4, the goal ═══════════╣
║                     ⢠⣶⡆                ║ Shoulder 243.5 N·m (+38.4)
║                      ⠅⠑⢄               ║ Elbow 128.9, hip 83.1, knee 21.7
║                     ⠨   ⠱⡀             ║ Lean 40.4°, shoulder at 49.6°
║                     ⠌    ⠈⠢⡀           ║ Hips at 0°, knees at 0°
║                     ⠅      ⠑⢄     ⣀⣀⡀  ║ Bands: 1×red
║                    ⣨⣀⣀⣀⣀⣀⣀⣀⣀⣀⣱⣀ ⢀⠎⠁ ⠈⢢ ║ Pull 5.9 kg at 50 cm
║ ⠉⠉⠉⠉⠉⠉⠉⠉⠉⠉⠉⠉⠉⠉⠉⠉⠉⠉⠉⠉⠉⠉⠉⠉⠉⠉⠉⠉⠉⠉⠉⠉⠙⣄  ⢀⡼ ║
║                                  ⠈⠙⠒⠉  ║
║                                        ║
╠════════════════ Rung 3 ════════════════╣
╎            GAP of 38.4 N·m             ╎
║                     ⢠⣶⡆                ║ Shoulder 205.1 N·m (+33.7)
║                      ⠅⠑⢄               ║ Elbow 109.1, hip 83.1, knee 21.7
║                     ⠨   ⠱⡀             ║ Lean 40.4°, shoulder at 49.6°
║                     ⠌    ⠈⠢⡀           ║ Hips at 0°, knees at 0°
║                     ⠅      ⠑⢄     ⣀⣀⡀  ║ Bands: 1×purple
║                    ⣨⣀⣀⣀⣀⣀⣀⣀⣀⣀⣱⣀ ⢀⠎⠁ ⠈⢢ ║ Pull 13.7 kg at 50 cm
║ ⠉⠉⠉⠉⠉⠉⠉⠉⠉⠉⠉⠉⠉⠉⠉⠉⠉⠉⠉⠉⠉⠉⠉⠉⠉⠉⠉⠉⠉⠉⠉⠉⠙⣄  ⢀⡼ ║
║                                  ⠈⠙⠒⠉  ║
║                                        ║
╠════════════════ Rung 2 ════════════════╣
║                     ⢠⣶⡆                ║ Shoulder 171.4 N·m
║                       ⢇                ║ Elbow 90.4, hip -17.7, knee 21.7
║                       ⠈⢆               ║ Lean 24.1°, shoulder at 65.9°
║             ⠐⠒⠒⠒⠒⠒⠒⠒⠒⡲⠂⠘⡄              ║ Hips at 130°, knees at 130°
║                    ⢀⠜   ⠘⡆             ║ Bands: none
║                   ⡔⠁     ⠘⡄    ⣀⡀      ║
║                 ⣠⣊⣀⣀⣀⣀⣀⣀⣀⣀⣸⡀ ⢠⠋ ⠈⠑⡄    ║
║                 ⠉⠉⠉⠉⠉⠉⠉⠉⠉⠉⠉⠉⠉⢱⡀  ⢀⡇    ║
║                               ⠙⠒⠒⠉     ║
╠════════════════ Rung 1 ════════════════╣

4 rungs, 1 gap above 35.0 N·m. A smaller --angle-step or more bands may help.
```

The heading says how to rig the bands, and warns of any tuck or band that had to be left out. Read the
ladder from the bottom up. Each picture shows you from the side, and stands on the line that names its
rung. The blob is the bar, and the dotted line is a band.

The caption begins with the torque at your shoulders, in newton-meters (N·m), and how much it has risen
since the rung below. Next come the torques at your other joints. The lean is your arms' angle from the
vertical, and the other angles say how far each joint is bent. The caption ends with the bands to use,
how hard they pull and how long they're stretched. So rung 2 is the straight hold with the purple band,
and it takes 33.7 N·m more than the tuck.

A gap marks a jump above the step that you chose, which is 35 N·m here. It's only left where no pose
was found to fill it.

Add `--table` to the same command to get one line for each rung, with the easiest first:

```
Front lever for 70.0 kg, in steps of up to 35.0 N·m
Torques are for both sides together. Lean is the arms' angle from the vertical.
Bands run to the hips from the bar.

Rung  Hip°  Knee°  Lean°  Shoulder   Jump       Elbow    Hip  Knee  Bands
   1   130    130   24.1     171.4      -        90.4  -17.7  21.7  none
   2     0      0   40.4     205.1  +33.7       109.1   83.1  21.7  1×purple
   3     0      0   40.4     243.5  +38.4  GAP  128.9   83.1  21.7  1×red
   4     0      0   40.4     272.3  +28.8       143.7   83.1  21.7  none

4 rungs, 1 gap above 35.0 N·m. A smaller --angle-step or more bands may help.
```

The columns with a degree sign are angles. The other numbers after them are torques, and `Jump` is the
rise in the shoulders' torque.

### What the torques leave out

Torques are for both sides together, as seen from the side. A positive one holds the feet up. They're
estimates for a rigid figure with straight arms and a level torso, whose hands turn freely on the
bar. They leave out the sideways effort of holding a straddle.

Only the shoulder's torque orders the rungs, and a band on the legs can load them more than the goal
does. So the heading ends by naming any rungs where one hip or one knee carries over 5 N·m more than in
the goal, in either direction. The columns add up both legs, and may not show it.

## Planning your own ladder

Copy the two files in examples/, and put in your own numbers. Only the member's file is required.

**The member's file** has lengths (5 to 100 cm) and masses (0.1 to 200 kg, for one arm or one leg).
Measure the head from the shoulder joint to the crown, the torso from there to the hip joint, the
forearm from the elbow to the middle of the grip, and the shin from the knee to the ankle. Count the
hand's mass with the forearm's, and the foot's with the shin's. Joint ranges are in whole degrees.
Each is 0 when you stand with your arms down, and an arm behind the back is negative. For a straddle,
add `max_spread_deg` to the ranges: how far each leg goes sideways from the midline, from 1 to 90.

**The bands' file** has each band's name, how many the crew owns, and its curve. Fold or loop a band
as you'll use it, pull it with a luggage scale, and note the distance between its ends and the
reading. The first reading is where it goes taut, with a pull of 0.

### Options

| Option | What it does |
|-|-|
| `--hold` | It chooses the goal, which is `front-lever`, `back-lever` or `planche`. The default is a front lever. |
| `--legs` | It lists the styles to use, with commas between, and each rung then names its style. The default is `together`. |
| `--step` | A jump in shoulder torque is marked as a gap if it's larger than this. The default is 10 N·m. |
| `--from` | The ladder starts at the hardest pose that needs no more than this torque, and not at the tuck. |
| `--from-pose` | The ladder starts at the pose that you name, with no band, and not at the tuck. |
| `--angle-step` | This is how far apart the poses' hip angles, half-lay knee angles and spreads are. The default is 15°. |
| `--bands` | It names the bands' file. Without it, no pose has a band. |
| `--max-bands` | No pose uses more bands than this at once. The default is 2. |
| `--loop` | It says whether bands hold you at the `hips`, `knees` or `ankles`. The default is the hips. |
| `--anchor-up` | Bands are tied this many cm above the bar. The default is 0, or 120 for a planche. |
| `--anchor-ahead` | Bands are tied this many cm from the bar, toward your head. The default is 0. |
| `--table` | It prints the table in place of the drawing. |

Every combination of bands is tried, so a high `--max-bands` with many kinds of band is slow. All 24
bands of 12 kinds take about half a minute, and a minute with every style.

### Leg styles

| Style | What the legs do |
|-|-|
| `together` | Both legs open from the tuck to the goal. The tuck and the goal are on offer whatever you list. |
| `one-leg` | One leg is as in the goal, and the other opens from the tuck. The angles shown are the bent leg's, and a loop at the knees or ankles holds the other. |
| `half-lay` | The hips are as in the goal, and both knees are bent further. |
| `straddle` | The legs are as in the goal, but spread sideways. This needs `max_spread_deg` in your file, and only takes bands with the loop at the hips. |

### Starting from the pose that you can hold today

Give `--from-pose STYLE:ANGLE` in place of `--from`, as in `--from-pose together:80`. You can't give both.
The angle is both hips' for `together`, the bent leg's hip for `one-leg`, both knees' for `half-lay`,
and the spread for `straddle`. It's in whole degrees from 1 to 180, and needn't be a multiple of the
angle step. The style has to be one of `--legs`, unless you name the tuck or the goal. If the pose is
outside your ranges, can't be held or is no easier than the goal, it says so and exits with 2.

### When a pose or a ladder is refused

If your shoulder's range rules out the goal, the pose that you named or the tuck with no band, it says
what angle you'd need. A pose whose band would touch the bar is left out, unless the band is tied at
the bar. So is one whose band would cross the center line from your hip joint to your crown. Arms and
legs don't count, so a band may still be drawn across them.

The command exits with 1 if the goal can't be held, 2 for a mistake in a file or an option, and 3 if the
output couldn't be written. A reader that stops early, as `head` does, ends it quietly with 141.

## What is proved, and what is only tested

`stet prove` checks the proofs, and `stet test --scripts` runs the tests.

**These are proved** of every ladder before it's printed:
- Each pose keeps your shoulder, both hips, both knees and any spread within their ranges.
- No pose uses more of a band than the crew owns, or more bands than `--max-bands`.
- The computed shoulder torque rises with each rung, whatever their styles, and a rung is marked as
  a gap exactly when its jump is above the step.
- Apart from the tuck's and the goal's shapes, every rung has a style that you listed.
- Each rung is bent or spread as the goal is, as far as you can go, or by a multiple of the angle step
  between those, unless you named it. Except in a half-lay, its shins are as level as your knees allow.
- The last rung has no band, its legs are together, and its hips are as straight as their range
  allows. If both the hips and the knees can straighten, both are straight.
- With `--from-pose`, the first rung is exactly the pose that you named, with no band.
- With neither that nor `--from`, the first rung is the tuck with no band, unless the command has a
  reason to leave that out. That the reason is true, and where the ladder then starts, are only tested.
- If you're told what angle your shoulder needs, that angle is outside your range, and the pose
  balances there with no band.

**These are proved of the poses that the command finds.** It tries every shape on offer with every allowed choice
of bands, and searches for the leans that balance each. That it finds them all is only tested.
- A gap is only left where no pose lies between its two rungs.
- With `--from`, the first rung is the hardest pose that's no harder than that torque or the goal. If
  there's none, it's the easiest pose.
- Where poses below the goal share a style and a torque, the search only drops one for another that has
  fewer bands, or as many and the same hip angles. That the best ladder is then chosen is only tested.
- If it finds a pose for your goal, you get a ladder, unless it refuses the pose that you named.
- It only refuses that pose if it isn't a shape of a listed style within your ranges, if no lean is
  found that holds it, or if it's no easier than the goal. Which reason you're given is only tested.

**These are checked on every run.** At its printed lean, each pose:
- balances within 2 mm, with the shoulders not behind the bar and a shoulder torque above 0
- keeps the center lines of the torso and each leg 5 cm from the bar's center. The figure has no
  thickness, so your own leg may still touch the bar
- has no band around spread knees or ankles
- keeps any bands 2 cm from the bar's center, unless they're tied within 5 cm of it
- has no band that crosses the center line from the hip joint to the crown
- has no band that is slack, or stretched past its last reading
- only has bands that together ease the shoulders, and don't lift the whole body.

It's proved that no rung skips these checks. If several leans are found that pass them and suit your
shoulder, it's also proved that the one furthest forward is used.

**The proofs stop short in four ways:**
- They don't show that the torques or the physics are right. The checks are proved to match a second
  copy of the same formulas and limits, in src/rules.stet. That catches a slip in one copy, but not a
  formula that's wrong in both.
- They don't cover reading the files and options, or printing the table, the drawing and the messages.
- They show that the options, once read, are the ones used. That your measurements, the bands' file
  and the anchor's place are used as you gave them is only tested.
- They don't rule out a crash.

**The rest is only tested.** A separate model in src/model/, which uses virtual work, reads what the
command prints for generated bodies, band curves, rigs and options, and for each style and hold with
each place for the loop. Its bodies have segments of 30 to 50 cm, and its crews have two kinds of
band. It checks:
- The physics behind the checks and the torques.
- That no pose was left out which would change the start, narrow a gap or give a rung's style and
  torque with fewer bands, and that no ladder has fewer rungs, bands and changes of style in total,
  or wins a tie by less swinging of the hips or more even jumps. It tries every tenth of a degree
  itself, and skips a case if a pose is so near a limit that rounding decides.
- Which named poses start a ladder, and which exit with 2.
- Which notices the heading has about the tuck and the bands, and each band's reason.
- Which rungs the heading names for a hip's or a knee's load, in the table and the drawing.
- That the shoulder's need is printed exactly when it's due, with the right numbers, and that a wider
  range doesn't give the pose at some other angle.
- Every number in the table and beside the figures, and each figure to within about two dots.

Other tests cover reading the files, the styles and the named pose, the ties between ladders, the
heading and its reasons, the summary and the exit codes. Nothing has been compared with a real athlete.
