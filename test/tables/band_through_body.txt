Planche for 70.0 kg, in steps of up to 10.0 N·m
Torques are for both sides together. Lean is the arms' angle from the vertical.
The band "yellow" suits no shape when one is used alone: a band would pass through the body.

Rung  Hip°  Knee°  Lean°  Shoulder   Jump       Elbow    Hip  Knee  Bands
   1   130    130   24.1     171.4      -        90.4  -17.7  21.7  none
   2   120    120   25.4     180.2   +8.8        95.1   -9.0  21.7  none
   3   105    105   27.7     195.0  +14.8  GAP  102.8    5.8  21.7  none
   4   100    100   28.5     200.2   +5.2       105.6   11.1  21.7  none

4 rungs, 1 gap above 10.0 N·m. A smaller --angle-step or more bands may help.
