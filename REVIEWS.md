# Reviews

## 2027-01-08, of 3e7f00c
I found one small bug, in a tie between ladders. No pose broke a rule that must always hold.

**What I tried**
- About 12,700 random bodies, ranges, bands, rigs, styles and starts, and 648 sets of options on the
  example files, against a model written for this review. It compared exit codes, notices, rung 1, leans,
  torques, gaps, the ladder's cost and the captions' shoulder torques. They differed in 16 ties (see the
  bug), and once where the model's coarser search missed a lean that the program rightly found.
- The edges and odd spellings of `--from-pose`, `--from` and `--step`, and options given twice.
- Files that were empty, cut short, doubled, linked, piped, in UTF-16, or had a byte order mark or a
  repeated field, and odd names for files and bands. Nothing panicked.

### Bug: a tie doesn't always go to the least swinging of the hips

    tmp/main examples/member.json --bands examples/bands.json --hold planche --angle-step 10 --step 5 --table

- **It printed** rungs 10 to 12 with the hips at 50°, 70° and 10°. Rung 11 is 208.9 N·m, with 2×yellow.
- **Rung 11 should be** the hips at 20° with 1×yellow + 1×red, which is also 208.9 N·m. That ladder has as
  many rungs and bands and the same jumps, but each hip swings 40° over those rungs, and not 80°.
  NOTES.md gives a tie to the least swinging. It only drops a pose for another of the same style and
  torque that has *fewer* bands, and these both have two.
- To see that pose, set yellow's `owned` to 1 and add `--from 208.9`.

### For the owner to decide
These follow the written rules, but could hurt a member. Each starts from the example files.
1. **Should an easy rung be allowed to load other joints more than the goal does?** Only the shoulder is
   ranked. With the bands and `--loop ankles --from 30`, rung 1 has -55.3 N·m on straight knees, and rung 2
   has -128.4 at the hips. The goal has 21.7 and 83.1. The numbers are printed, with no warning.
2. **Is 5 cm from the bar enough?** It's measured from the middle of the limb to the middle of the bar.
   With an upper arm and a forearm of 26 cm each and a thigh of 45 cm, rung 2 puts the middle of the knee
   5.5 cm from the bar's, where a real knee would touch it.
3. **Should the output say that a straddle's sideways effort is left out?** Only README.md warns of it. With
   `max_spread_deg` at 90 and `--legs straddle --from-pose straddle:90`, rung 1 shows 0.0 at the hips and
   knees, though both legs are held out level, as in the goal.
4. **Should names that look alike count as one band?** `м'яка` and `мʼяка` are both accepted, as are `XL`
   with a Latin and a Cyrillic X. If that's one band entered twice, a rung can ask for it twice.
5. **Should a long search say so first?** With 12 kinds of band, two of each, and `--max-bands 24`, a
   ladder took 21 s, a planche 52 s, every style 74 s and `--angle-step 1` 278 s, with no output until the
   end. With `--max-bands 3`, a planche in every style at `--angle-step 1` took 2 s.

## 2027-01-08, a second review, of 611a9b1
I found no new bug. The tie above is still open, and it depends on the order of the bands' file: with the
three bands listed in reverse, the same command gives the right rung 11.

**What I tried,** mostly where the first review didn't look
- 8,000 random cases against a new model, half of them with extreme bodies and bands (5 or 100 cm, 0.1 or
  200 kg, readings 0.001 cm apart). For their 44,071 rungs it checked the elbow, hip and knee torques, the
  bands' pull and length, the dots of each figure, and the table against the drawing. It also looked for
  missed leans, and for poses that would narrow a gap. Nothing differed, and nothing panicked.
- Those ladders again with the bands in reverse order. Five had more swinging one way, as in the tie above.
- Anchors every 10 cm around the bar, for each hold and loop (5,850 runs). Every rung kept the rules.
- `--from-pose` at 1,149 rungs of other ladders. Each gave exactly the rest of its ladder.
- 1,000 of one band (2 s), curves of 100,000 readings (5 s), and 10,000 kinds, one at a time (20 s).
- The edges of `--max-bands`, `--angle-step` and the anchor, odd numbers in the member's file, swapped
  files, folders, a file replaced during a run, and output that was closed or had no room.

### For the owner to decide
These follow the written rules too, and are numbered on from those above. Each uses the example files.

6. **Should a band be allowed to pass through the body?** It's only kept clear of the bar. With the bands
   and `--hold planche --loop knees --from 120`, rung 2's bands are drawn through the middle of the torso,
   to knees tucked under it. Real ones would have to go around it, which changes their length and pull.
7. **Should a one-leg pose show each leg's torques?** They're added up, and a band can give them opposite
   signs. With the bands and `--legs one-leg --loop ankles --from 150`, rung 1 shows -16.5 N·m at the
   knees, which looks lighter than the goal's 21.7. But the looped knee has about -27, against 11 in the goal.
8. **Should a band have some stretch to spare?** In 6's ladder, rung 1 stretches purple to 109.9 cm, and its
   last reading is at 110. One degree less of lean takes it past that, and there's no warning.
9. **Should the notice say that a band is slack?** A band that goes taut at 104 cm, as a common loop does
   unfolded, gets "the bands wouldn't ease the shoulders" for a front lever. That doesn't tell the crew
   that it's just too long, and could be folded or tied higher.
10. **Should the summary leave out advice that can't work?** `--legs straddle --angle-step 1` has a gap of
    71.2 N·m above the tuck, and still suggests a smaller `--angle-step`. It doesn't suggest more styles,
    which would narrow that gap.
