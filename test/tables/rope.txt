Front lever for 70.0 kg, in steps of up to 10.0 N·m
Torques are for both sides together. Lean is the arms' angle from the vertical.
The band "green" suits no shape when one is used alone: no lean balances it.

Rung  Hip°  Knee°  Lean°  Shoulder    Jump       Elbow    Hip  Knee  Bands
   1   130    130   24.1     171.4       -        90.4  -17.7  21.7  none
   2     0      0   40.4     272.3  +100.9  GAP  143.7   83.1  21.7  none

2 rungs, 1 gap above 10.0 N·m. A smaller --angle-step or more bands may help.
