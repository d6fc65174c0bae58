Planche for 70.0 kg, in steps of up to 10.0 N·m
Torques are for both sides together. Lean is the arms' angle from the vertical.
Bands run to the hips from 120 cm above the bar.

Rung      Legs  Hip°  Knee°  Lean°  Shoulder   Jump    Elbow    Hip   Knee  Bands
   1  together   130    130   24.1     171.4      -     90.4  -17.7   21.7  none
   2  together   120    120   25.4     180.2   +8.8     95.1   -9.0   21.7  none
   3  half-lay     0    140   28.5     189.2   +9.0     99.8   44.8  -16.6  1×red
   4  half-lay     0    105   30.8     199.2  +10.0    105.1   55.8   -5.6  1×red
   5  half-lay     0     75   33.2     209.2  +10.0    110.5   67.0    5.6  1×red
   6  half-lay     0     45   35.3     217.7   +8.5    115.1   76.8   15.4  1×red
   7   one-leg   120    120   32.6     226.2   +8.5    119.3   37.1   21.7  none
   8   one-leg   105    105   33.8     233.6   +7.4    123.3   44.5   21.7  none
   9   one-leg    90     90   35.1     241.6   +8.0    127.5   52.4   21.7  none
  10   one-leg    75     75   36.5     249.5   +7.9    131.5   60.4   21.7  none
  11   one-leg    60     60   37.7     256.9   +7.4    135.6   67.8   21.7  none
  12   one-leg    45     45   38.8     263.3   +6.4    139.0   74.1   21.7  none
  13  together     0      0   40.4     272.3   +9.0    143.7   83.1   21.7  none

13 rungs, no gaps.
