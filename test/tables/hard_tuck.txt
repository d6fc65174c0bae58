Front lever for 70.0 kg, in steps of up to 10.0 N·m
Torques are for both sides together. Lean is the arms' angle from the vertical.
With no band, the tightest tuck is left out: it's no easier than the goal.
Rungs where a hip or a knee carries over 5 N·m more than in the goal: 1, 2.

Rung      Legs  Hip°  Knee°  Lean°  Shoulder  Jump    Elbow   Hip   Knee  Bands
   1  half-lay     0    140   33.9     233.9     -    123.3  44.8  -16.6  none
   2  half-lay     0    120   34.8     239.7  +5.8    126.5  50.5  -10.9  none
   3  half-lay     0    105   35.7     244.9  +5.2    129.2  55.8   -5.6  none
   4  together     0     90   36.6     250.6  +5.7    132.3  61.4    0.0  none

4 rungs, no gaps.
