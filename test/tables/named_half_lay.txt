Front lever for 70.0 kg, in steps of up to 10.0 N·m
Torques are for both sides together. Lean is the arms' angle from the vertical.

Rung      Legs  Hip°  Knee°  Lean°  Shoulder   Jump       Elbow   Hip  Knee  Bands
   1  half-lay     0    110   35.4     243.1      -       128.2  54.0  -7.4  none
   2  half-lay     0     90   36.6     250.6   +7.5       132.3  61.4   0.0  none
   3  half-lay     0     60   38.5     261.4  +10.8  GAP  137.9  72.3  10.9  none
   4  half-lay     0     30   39.9     269.4   +8.0       142.1  80.2  18.8  none
   5  together     0      0   40.4     272.3   +2.9       143.7  83.1  21.7  none

5 rungs, 1 gap above 10.0 N·m. A smaller --angle-step or more bands may help.
