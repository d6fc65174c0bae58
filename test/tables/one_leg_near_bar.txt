Front lever for 70.0 kg, in steps of up to 10.0 N·m
Torques are for both sides together. Lean is the arms' angle from the vertical.

Rung      Legs  Hip°  Knee°  Lean°  Shoulder   Jump       Elbow    Hip  Knee  Bands
   1  together   130    130   27.4     165.9      -        86.4  -23.3  21.7  none
   2   one-leg   130    130   38.3     223.4  +57.5  GAP  116.3   34.2  21.7  none
   3   one-leg    90     90   43.0     245.9  +22.5  GAP  128.0   56.7  21.7  none
   4   one-leg    75     75   45.0     254.9   +9.0       132.7   65.8  21.7  none
   5   one-leg    60     60   46.9     263.4   +8.5       137.2   74.2  21.7  none
   6   one-leg    45     45   48.6     270.6   +7.2       141.0   81.4  21.7  none
   7   one-leg    30     30   50.0     276.2   +5.6       143.8   87.0  21.7  none
   8  together     0      0   51.1     280.9   +4.7       146.4   91.7  21.7  none

8 rungs, 2 gaps above 10.0 N·m. A smaller --angle-step or more bands may help.
