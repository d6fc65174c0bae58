Planche for 70.0 kg, in steps of up to 10.0 N·m
Torques are for both sides together. Lean is the arms' angle from the vertical.

Rung          Legs  Hip°  Knee°  Lean°  Shoulder  Jump    Elbow   Hip  Knee  Bands
   1  straddle 48°     0      0   35.7     244.8     -    129.0  55.6  14.5  none
   2      half-lay     0     90   36.6     250.6  +5.8    132.3  61.4   0.0  none
   3      half-lay     0     75   37.6     256.2  +5.6    135.1  67.0   5.6  none
   4      half-lay     0     45   39.3     265.9  +9.7    140.3  76.8  15.4  none
   5      together     0      0   40.4     272.3  +6.4    143.7  83.1  21.7  none

5 rungs, no gaps.
