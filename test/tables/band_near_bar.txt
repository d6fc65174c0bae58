Front lever for 70.0 kg, in steps of up to 7.0 N·m
Torques are for both sides together. Lean is the arms' angle from the vertical.
Bands run to the knees from 20 cm above the bar.

Rung  Hip°  Knee°  Lean°  Shoulder  Jump       Elbow    Hip  Knee  Bands
   1   130    130   24.1     171.4     -        90.4  -17.7  21.7  none
   2     0      0   37.6     175.2  +3.8        93.4   38.7  21.7  1×red
   3   120    120   25.4     180.2  +5.0        95.1   -9.0  21.7  none
   4   105    105   27.5     187.2  +7.0        98.9    5.7  21.7  1×purple
   5   105    105   27.6     191.8  +4.6       101.3    5.8  21.7  1×red
   6    75     75   31.8     196.1  +4.3       103.8   22.9  21.7  1×yellow + 1×red
   7    75     75   32.0     202.9  +6.8       107.3   26.2  21.7  1×red
   8    90     90   30.1     209.3  +6.4       110.4   21.2  21.7  1×yellow
   9    75     75   32.4     215.4  +6.1       113.7   32.2  21.7  2×yellow
  10    75     75   32.5     221.2  +5.8       116.8   34.9  21.7  1×yellow
  11    75     75   32.7     226.8  +5.6       119.6   37.6  21.7  none
  12    60     60   34.8     230.0  +3.2       121.4   46.2  21.7  1×yellow
  13    45     45   36.8     239.2  +9.2  GAP  126.3   56.8  21.7  1×yellow
  14    60     60   35.1     241.6  +2.4       127.5   52.4  21.7  none
  15    15     15   39.4     248.4  +6.8       131.2   70.1  21.7  1×yellow
  16    45     45   37.3     254.3  +5.9       134.1   65.1  21.7  none
  17    30     30   39.0     264.1  +9.8  GAP  139.2   74.9  21.7  none
  18    15     15   40.1     270.2  +6.1       142.4   81.0  21.7  none
  19     0      0   40.4     272.3  +2.1       143.7   83.1  21.7  none

19 rungs, 2 gaps above 7.0 N·m. A smaller --angle-step or more bands may help.
