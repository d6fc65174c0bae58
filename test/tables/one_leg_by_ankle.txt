Front lever for 70.0 kg, in steps of up to 10.0 N·m
Torques are for both sides together. Lean is the arms' angle from the vertical.
Bands run to the ankles from the bar.

Rung      Legs  Hip°  Knee°  Lean°  Shoulder  Jump    Elbow    Hip  Knee  Bands
   1  together   130    130   24.1     171.4     -     90.4  -17.7  21.7  none
   2   one-leg   105    105   33.8     179.0  +7.6     95.1   10.2   4.6  2×yellow
   3   one-leg    90     90   35.1     187.8  +8.8     99.8   18.7   4.8  2×yellow
   4   one-leg    75     75   36.5     196.7  +8.9    104.3   27.2   5.1  2×yellow
   5   one-leg   105    105   33.8     206.3  +9.6    109.2   27.3  13.1  1×yellow
   6   one-leg    90     90   35.1     214.7  +8.4    113.6   35.5  13.3  1×yellow
   7   one-leg   130    130   31.9     221.8  +7.1    117.0   32.7  21.7  none
   8   one-leg   120    120   32.6     226.2  +4.4    119.3   37.1  21.7  none
   9   one-leg   105    105   33.8     233.6  +7.4    123.3   44.5  21.7  none
  10   one-leg    90     90   35.1     241.6  +8.0    127.5   52.4  21.7  none
  11   one-leg    75     75   36.5     249.5  +7.9    131.5   60.4  21.7  none
  12   one-leg    60     60   37.7     256.9  +7.4    135.6   67.8  21.7  none
  13   one-leg    45     45   38.8     263.3  +6.4    139.0   74.1  21.7  none
  14  together     0      0   40.4     272.3  +9.0    143.7   83.1  21.7  none

14 rungs, no gaps.
