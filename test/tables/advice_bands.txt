Front lever for 70.0 kg, in steps of up to 20.0 N·m
Torques are for both sides together. Lean is the arms' angle from the vertical.
Bands run to the ankles from the bar.

Rung      Legs  Hip°  Knee°  Lean°  Shoulder   Jump       Elbow    Hip  Knee  Bands
   1  together   130    130   24.1      98.3      -        52.7  -59.4  -4.9  1×purple
   2  together   130    130   24.1     171.4  +73.1  GAP   90.4  -17.7  21.7  none
   3  together   112    112   26.6     187.9  +16.5        99.0   -1.3  21.7  none
   4  together    96     96   29.1     204.5  +16.6       108.0   15.3  21.7  none
   5  together    80     80   31.9     221.5  +17.0       116.7   32.4  21.7  none
   6  together    63     63   34.7     238.8  +17.3       125.8   49.6  21.7  none
   7  together    43     43   37.5     255.8  +17.0       135.0   66.6  21.7  none
   8  together     0      0   40.4     272.3  +16.5       143.7   83.1  21.7  none

8 rungs, 1 gap above 20.0 N·m. More bands may help.
