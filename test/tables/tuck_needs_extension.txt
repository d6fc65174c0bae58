Back lever for 70.0 kg, in steps of up to 10.0 N·m
Torques are for both sides together. Lean is the arms' angle from the vertical.
With no band, the tightest tuck is left out: the lean that balances it is outside the shoulder's range (it needs -65.9°, and the range is -60° to 180°).

Rung  Hip°  Knee°  Lean°  Shoulder   Jump       Elbow   Hip  Knee  Bands
   1    90     90   30.2     210.9      -       111.1  21.7  21.7  none
   2    75     75   32.7     226.8  +15.9  GAP  119.6  37.6  21.7  none
   3    60     60   35.1     241.6  +14.8  GAP  127.5  52.4  21.7  none
   4    45     45   37.3     254.3  +12.7  GAP  134.1  65.1  21.7  none
   5    30     30   39.0     264.1   +9.8       139.2  74.9  21.7  none
   6     0      0   40.4     272.3   +8.2       143.7  83.1  21.7  none

6 rungs, 3 gaps above 10.0 N·m. A smaller --angle-step or more bands may help.
