# Notes

## Open questions about the spec
- **Which holds?** The spec names none. The program knows the straight-arm front lever, back lever
  and planche, with both legs together. It has no straddle or one-leg shapes.
- **What is the tolerance?** The spec gives none. A pose balances if moving the body's weight 2 mm
  would cancel the moment that's left about the bar.
- **Where is a band tied?** The spec doesn't say. By default it runs from the bar to the hips, or
  for a planche from 120 cm above the bar. Options move both ends.
- **Where does the ladder start?** At the tuck with no band, unless the member asks for another
  torque.

## Rules that must always hold
1. Every pose that I'm shown balances, at the lean that's printed.
2. No pose takes my shoulder, hip or knee outside the range that I entered.
3. Each rung is harder on my shoulders than the one before, and the last is my goal, with no band.
4. Every jump above my step is marked as a gap, and no other jump is.
5. No pose needs more of a band than the crew owns.
6. No band is stretched further than we measured it.
