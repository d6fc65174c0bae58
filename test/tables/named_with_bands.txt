Front lever for 70.0 kg, in steps of up to 10.0 N·m
Torques are for both sides together. Lean is the arms' angle from the vertical.
Bands run to the hips from the bar.

Rung  Hip°  Knee°  Lean°  Shoulder  Jump    Elbow   Hip  Knee  Bands
   1    97     97   29.0     203.4     -    107.2  14.2  21.7  none
   2    90     90   30.2     210.9  +7.5    111.1  21.7  21.7  none
   3    75     75   32.7     218.1  +7.2    115.1  37.6  21.7  1×yellow
   4    75     75   32.7     226.8  +8.7    119.6  37.6  21.7  none
   5    60     60   35.1     233.3  +6.5    123.2  52.4  21.7  1×yellow
   6    60     60   35.1     241.6  +8.3    127.5  52.4  21.7  none
   7    45     45   37.3     246.4  +4.8    130.0  65.1  21.7  1×yellow
   8    45     45   37.3     254.3  +7.9    134.1  65.1  21.7  none
   9    30     30   39.0     264.1  +9.8    139.2  74.9  21.7  none
  10     0      0   40.4     272.3  +8.2    143.7  83.1  21.7  none

10 rungs, no gaps.
