Front lever for 70.0 kg, in steps of up to 10.0 N·m
Torques are for both sides together. Lean is the arms' angle from the vertical.
Bands run to the hips from 20 cm above the bar.

Rung  Hip°  Knee°  Lean°  Shoulder   Jump       Elbow    Hip  Knee  Bands
   1   130    130   24.1     171.4      -        90.4  -17.7  21.7  none
   2   120    120   25.4     180.2   +8.8        95.1   -9.0  21.7  none
   3    60     60   34.4     188.4   +8.2       100.0   52.4  21.7  1×red
   4   105    105   27.7     195.0   +6.6       102.8    5.8  21.7  none
   5    45     45   36.7     202.7   +7.7       107.4   65.1  21.7  1×red
   6    90     90   30.2     210.9   +8.2       111.1   21.7  21.7  none
   7    15     15   39.6     220.7   +9.8       116.8   81.0  21.7  1×red
   8    45     45   37.0     228.6   +7.9       120.8   65.1  21.7  2×yellow
   9    30     30   38.7     239.0  +10.4  GAP  126.3   74.9  21.7  2×yellow
  10    15     15   39.8     245.5   +6.5       129.8   81.0  21.7  2×yellow
  11    45     45   37.3     254.3   +8.8       134.1   65.1  21.7  none
  12    30     30   39.0     264.1   +9.8       139.2   74.9  21.7  none
  13     0      0   40.4     272.3   +8.2       143.7   83.1  21.7  none

13 rungs, 1 gap above 10.0 N·m. A smaller --angle-step or more bands may help.
