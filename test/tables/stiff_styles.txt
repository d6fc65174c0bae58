Front lever for 70.0 kg, in steps of up to 5.0 N·m
Torques are for both sides together. Lean is the arms' angle from the vertical.

Rung          Legs  Hip°  Knee°  Lean°  Shoulder   Jump       Elbow    Hip  Knee  Bands
   1      together   130    100   23.7     168.5      -        88.8  -20.7  18.8  none
   2  straddle 40°    20     20   36.6     250.0  +81.5  GAP  131.7   60.8  16.6  none
   3      half-lay    20    100   36.7     250.6   +0.6       132.1   61.5   3.8  none
   4      half-lay    20     80   37.9     257.7   +7.1  GAP  135.9   68.6  10.9  none
   5      half-lay    20     60   38.9     263.5   +5.8  GAP  138.9   74.3  16.6  none
   6      half-lay    20     40   39.5     267.3   +3.8       141.1   78.1  20.4  none
   7      together    20     20   39.8     268.6   +1.3       141.6   79.4  21.7  none

7 rungs, 3 gaps above 5.0 N·m. A smaller --angle-step or more bands may help.
