Front lever for 70.0 kg, in steps of up to 10.0 N·m
Torques are for both sides together. Lean is the arms' angle from the vertical.

Rung      Legs  Hip°  Knee°  Lean°  Shoulder  Jump    Elbow   Hip  Knee  Bands
   1   one-leg    90     90   35.1     241.6     -    127.5  52.4  21.7  none
   2   one-leg    75     75   36.5     249.5  +7.9    131.5  60.4  21.7  none
   3   one-leg    60     60   37.7     256.9  +7.4    135.6  67.8  21.7  none
   4   one-leg    45     45   38.8     263.3  +6.4    139.0  74.1  21.7  none
   5  together     0      0   40.4     272.3  +9.0    143.7  83.1  21.7  none

5 rungs, no gaps.
