Planche for 70.0 kg, in steps of up to 20.0 N·m
Torques are for both sides together. Lean is the arms' angle from the vertical.
Bands run to the hips from 120 cm above the bar.

Rung  Hip°  Knee°  Lean°  Shoulder   Jump    Elbow    Hip  Knee  Bands
   1   130    130   24.1     171.4      -     90.4  -17.7  21.7  none
   2   120    120   25.4     180.2   +8.8     95.1   -9.0  21.7  none
   3    90     90   28.9     199.7  +19.5    105.2   21.7  21.7  1×yellow
   4    90     90   30.2     210.9  +11.2    111.1   21.7  21.7  none
   5    60     60   34.1     229.7  +18.8    121.2   52.4  21.7  1×yellow
   6    60     60   35.1     241.6  +11.9    127.5   52.4  21.7  none
   7     0      0   39.7     259.5  +17.9    136.9   83.1  21.7  1×yellow
   8     0      0   40.4     272.3  +12.8    143.7   83.1  21.7  none

8 rungs, no gaps.
