Front lever for 70.0 kg, in steps of up to 10.0 N·m
Torques are for both sides together. Lean is the arms' angle from the vertical.
With no band, the tightest tuck is left out: the lean that balances it is outside the shoulder's range (it needs 65.9°, and the range is -60° to 60°).

Rung  Hip°  Knee°  Lean°  Shoulder   Jump       Elbow   Hip  Knee  Bands
   1    90     90   30.2     210.9      -       111.1  21.7  21.7  none
   2    60     60   35.1     241.6  +30.7  GAP  127.5  52.4  21.7  none
   3    30     30   39.0     264.1  +22.5  GAP  139.2  74.9  21.7  none
   4     0      0   40.4     272.3   +8.2       143.7  83.1  21.7  none

4 rungs, 2 gaps above 10.0 N·m. A smaller --angle-step or more bands may help.
