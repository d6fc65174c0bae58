Front lever for 70.0 kg, in steps of up to 10.0 N·m
Torques are for both sides together. Lean is the arms' angle from the vertical.
Bands run to the ankles from the bar.

Rung          Legs  Hip°  Knee°  Lean°  Shoulder   Jump       Elbow   Hip  Knee  Bands
   1      together     0      0   40.4     175.7      -        93.9  22.5  -8.6  1×red
   2      together     0      0   40.4     222.3  +46.6  GAP  118.0  51.8   6.0  2×yellow
   3  straddle 50°     0      0   35.3     242.6  +20.3  GAP  128.0  53.4  14.0  none
   4  straddle 45°     0      0   36.2     247.9   +5.3       130.8  58.8  15.4  none
   5  straddle 30°     0      0   38.5     261.1  +13.2  GAP  137.7  72.0  18.8  none
   6  straddle 15°     0      0   39.9     269.5   +8.4       142.2  80.3  21.0  none
   7      together     0      0   40.4     272.3   +2.8       143.7  83.1  21.7  none

7 rungs, 3 gaps above 10.0 N·m. A smaller --angle-step or more bands may help.
