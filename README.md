# Calisthenics Hold Ladder

A command that plans small steps from a tucked bar hold to a straight one: a front lever, a back
lever or a planche. It solves for the lean that balances a stick figure of you, with or without
bands, works out the joint torques, and draws a ladder of poses that rise in shoulder torque.

```
║                     ⢠⣶⡆                ║ Shoulder 210.9 N·m (+9.1)
║                       ⠣⡀               ║ Elbow 111.1, hip 21.7, knee 21.7
║        ⠈⠉⠉⠉⠉⠉⠉⠉⠉⠉⡇     ⠱⡀              ║ Lean 30.2°, shoulder at 59.8°
║                  ⡇      ⠑⡄             ║ Hips at 90°, knees at 90°
║                  ⡇       ⠘⡄            ║ Bands: none
║                  ⡇        ⠈⢆   ⢀⠤⠤⢄    ║
║                  ⣧⣤⣤⣤⣤⣤⣤⣤⣤⣤⣬⣦⣀⣰⠃   ⢳   ║
║                               ⠈⢦⣀⢀⣠⠎   ║
║                                  ⠉     ║
╠════════════════ Rung 6 ════════════════╣
║                     ⢠⣶⡆                ║ Shoulder 201.8 N·m (+6.8)
║                     ⢀⠂⠣⡀               ║ Elbow 106.4, hip 21.7, knee 21.7
║        ⠈⠉⠉⠉⠉⠉⠉⠉⠉⠉⡇  ⡂  ⠱⡀              ║ Lean 30.2°, shoulder at 59.8°
║                  ⡇ ⡐    ⠑⡄             ║ Hips at 90°, knees at 90°
║                  ⡇⢀⠂     ⠘⡄            ║ Bands: 1×yellow
║                  ⡇⡂       ⠈⢆   ⢀⠤⠤⢄    ║ Pull 1.9 kg at 58 cm
║                  ⣷⣤⣤⣤⣤⣤⣤⣤⣤⣤⣬⣦⣀⣰⠃   ⢳   ║
║                               ⠈⢦⣀⢀⣠⠎   ║
║                                  ⠉     ║
╠════════════════ Rung 5 ════════════════╣
```

The ladder is read from the bottom up. The blob is the bar, and the dotted line is a band.

## Running it

Build it with `stet build`, which writes tmp/main. Then copy the two files in examples/, and put in
your own numbers.

    tmp/main examples/member.json
    tmp/main examples/member.json --bands examples/bands.json
    tmp/main examples/member.json --bands examples/bands.json --hold planche --from 150 --table
    tmp/main examples/member.json --hold back-lever --step 5 --angle-step 4

| Option | Default | Meaning |
|-|-|-|
| `--hold` | `front-lever` | or `back-lever` or `planche` |
| `--step` | 10 | A larger jump in shoulder torque, in N·m, is marked as a gap. |
| `--from` | the tuck | Start at the hardest pose that needs no more than this torque. |
| `--angle-step` | 15 | The degrees between one hip angle and the next. |
| `--bands` | none | The crew's bands. |
| `--max-bands` | 2 | The most bands in one pose. Every combination is tried, so a high number with many kinds of band is slow. |
| `--loop` | `hips` | Where bands hold the body, or `knees` or `ankles`. |
| `--anchor-up`, `--anchor-ahead` | on the bar, or 120 up for a planche | Where bands are tied, in cm above the bar and toward the head. |
| `--table` | | Print a table in place of the drawing. |

It exits with 1 if the goal can't be held, 2 for a mistake in a file or an option, and 3 if the
output couldn't be written. A reader that stops early, as `head` does, ends it quietly with 141.

**The member's file** has lengths (5 to 100 cm) and masses (0.1 to 200 kg, for one arm or one leg).
Measure the head from the shoulder joint to the crown, the torso from there to the hip joint, the
forearm from the elbow to the middle of the grip, and the shin from the knee to the ankle. Count the
hand's mass with the forearm's, and the foot's with the shin's. Joint ranges are in whole degrees.
Each is 0 when you stand with your arms down, and an arm behind the back is negative.

**The bands' file** has each band's name, how many the crew owns, and its curve. Fold or loop a band
as you'll use it, pull it with a luggage scale, and note the distance between its ends and the
reading. The first reading is where it goes taut, with a pull of 0.

Torques are for both sides together. A positive one holds the feet up. They're estimates for a rigid
figure with straight arms and a level torso, whose hands turn freely on the bar.

## How sure it is

**Proved,** of every ladder that the planner returns:
- Each pose keeps the shoulder, hip and knee within their ranges.
- No pose uses more of a band than the crew owns.
- The computed shoulder torque rises with each rung, and a rung is marked as a gap exactly when its
  jump is above the step.
- The last rung has no band, and its hips are as straight as their range allows.

**Checked on every run,** with a proof that no rung skips the check: each pose balances within 2 mm
at its printed lean, and stretches no band past its last reading.

**Only tested:**
- The physics behind those checks and the torques, against sums worked by hand and a separate model
  that uses virtual work, on generated bodies and rigs.
- That a ladder is found when the goal can be held, that it starts at the right pose, and that no
  shape on offer, with any allowed bands, would narrow a gap.
- Reading the files, and that the table and the drawing show what was planned.
