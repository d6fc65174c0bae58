Front lever for 70.0 kg, in steps of up to 10.0 N·m
Torques are for both sides together. Lean is the arms' angle from the vertical.
Bands run to the ankles from the bar.
Rungs where a hip or a knee carries over 5 N·m more than in the goal: 1, 2, 3, 4.

Rung      Legs  Hip°  Knee°  Lean°  Shoulder  Jump    Elbow   Hip   Knee  Bands
   1   one-leg    15     15   40.3     149.5     -     80.2   5.7  -16.5  1×yellow + 1×red
   2   one-leg    60     60   37.7     156.7  +7.2     84.0   4.9   -9.7  1×red
   3   one-leg    45     45   38.8     164.6  +7.9     88.1  12.2   -9.3  1×red
   4   one-leg    30     30   39.7     170.7  +6.1     91.2  17.8   -8.9  1×red
   5   one-leg   105    105   33.8     179.0  +8.3     95.1  10.2    4.6  2×yellow
   6   one-leg    90     90   35.1     187.8  +8.8     99.8  18.7    4.8  2×yellow
   7   one-leg    75     75   36.5     196.7  +8.9    104.3  27.2    5.1  2×yellow
   8   one-leg   105    105   33.8     206.3  +9.6    109.2  27.3   13.1  1×yellow
   9   one-leg    90     90   35.1     214.7  +8.4    113.6  35.5   13.3  1×yellow
  10   one-leg   130    130   31.9     221.8  +7.1    117.0  32.7   21.7  none
  11   one-leg   120    120   32.6     226.2  +4.4    119.3  37.1   21.7  none
  12   one-leg   105    105   33.8     233.6  +7.4    123.3  44.5   21.7  none
  13   one-leg    90     90   35.1     241.6  +8.0    127.5  52.4   21.7  none
  14   one-leg    75     75   36.5     249.5  +7.9    131.5  60.4   21.7  none
  15   one-leg    60     60   37.7     256.9  +7.4    135.6  67.8   21.7  none
  16   one-leg    45     45   38.8     263.3  +6.4    139.0  74.1   21.7  none
  17  together     0      0   40.4     272.3  +9.0    143.7  83.1   21.7  none

17 rungs, no gaps.
