Front lever for 70.0 kg, in steps of up to 10.0 N·m
Torques are for both sides together. Lean is the arms' angle from the vertical.

Rung      Legs  Hip°  Knee°  Lean°  Shoulder  Jump    Elbow   Hip  Knee  Bands
   1  together    20     20   39.8     268.6     -    141.6  79.4  21.7  none

1 rung, no gaps.
