Front lever for 70.0 kg, in steps of up to 20.0 N·m
Torques are for both sides together. Lean is the arms' angle from the vertical.

Rung          Legs  Hip°  Knee°  Lean°  Shoulder   Jump       Elbow    Hip  Knee  Bands
   1      together   130    130   24.1     171.4      -        90.4  -17.7  21.7  none
   2  straddle 50°     0      0   35.3     242.6  +71.2  GAP  128.0   53.4  14.0  none
   3  straddle 35°     0      0   37.8     257.3  +14.7       135.7   68.1  17.8  none
   4      together     0      0   40.4     272.3  +15.0       143.7   83.1  21.7  none

4 rungs, 1 gap above 20.0 N·m. More bands or more styles in --legs may help.
