Front lever for 70.0 kg, in steps of up to 10.0 N·m
Torques are for both sides together. Lean is the arms' angle from the vertical.
Bands run to the hips from 5 cm above the bar.

Rung  Hip°  Knee°  Lean°  Shoulder   Jump    Elbow    Hip  Knee  Bands
   1   130    130   24.1     171.4      -     90.4  -17.7  21.7  none
   2   120    120   25.4     180.2   +8.8     95.1   -9.0  21.7  none
   3    90     90   30.1     190.2  +10.0    100.4   21.7  21.7  2×yellow
   4   105    105   27.7     195.0   +4.8    102.8    5.8  21.7  none
   5    90     90   30.1     200.6   +5.6    105.9   21.7  21.7  1×yellow
   6    75     75   32.6     206.9   +6.3    109.4   37.6  21.7  2×yellow
   7    75     75   32.7     216.9  +10.0    114.4   37.6  21.7  1×yellow
   8    75     75   32.7     226.8   +9.9    119.6   37.6  21.7  none
   9    60     60   35.1     232.1   +5.3    122.5   52.4  21.7  1×yellow
  10    60     60   35.1     241.6   +9.5    127.5   52.4  21.7  none
  11    45     45   37.3     245.2   +3.6    129.3   65.1  21.7  1×yellow
  12    45     45   37.3     254.3   +9.1    134.1   65.1  21.7  none
  13    30     30   39.0     264.1   +9.8    139.2   74.9  21.7  none
  14     0      0   40.4     272.3   +8.2    143.7   83.1  21.7  none

14 rungs, no gaps.
