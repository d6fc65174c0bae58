Planche for 70.0 kg, in steps of up to 10.0 N·m
Torques are for both sides together. Lean is the arms' angle from the vertical.
Bands run to the knees from 120 cm above the bar.
The band "purple" suits no shape when one is used alone: it only balances with the shoulders behind the bar.
No pose is as easy as 120.0 N·m, so the ladder starts at the easiest.

Rung  Hip°  Knee°  Lean°  Shoulder  Jump    Elbow    Hip  Knee  Bands
   1    60     60   17.3     151.0     -     79.4   51.0  21.7  1×yellow + 1×red
   2    45     45   15.9     158.1  +7.1     82.8   51.3  21.7  1×yellow + 1×red
   3    60     60   22.0     165.1  +7.0     87.1   48.1  21.7  1×red
   4   130    130   24.1     171.4  +6.3     90.4  -17.7  21.7  none
   5   120    120   25.4     180.2  +8.8     95.1   -9.0  21.7  none
   6     0      0   20.5     190.0  +9.8     99.8   45.5  21.7  1×red
   7    60     60   29.1     198.1  +8.1    104.7   47.7  21.7  2×yellow
   8    45     45   30.0     207.7  +9.6    109.6   54.8  21.7  2×yellow
   9    90     90   30.2     210.9  +3.2    111.1   21.7  21.7  none
  10    60     60   32.3     218.9  +8.0    115.6   49.5  21.7  1×yellow
  11    75     75   32.7     226.8  +7.9    119.6   37.6  21.7  none
  12    45     45   33.8     229.9  +3.1    121.4   59.3  21.7  1×yellow
  13    30     30   35.0     238.9  +9.0    126.1   66.7  21.7  1×yellow
  14    15     15   35.8     245.2  +6.3    129.4   71.1  21.7  1×yellow
  15    45     45   37.3     254.3  +9.1    134.1   65.1  21.7  none
  16    30     30   39.0     264.1  +9.8    139.2   74.9  21.7  none
  17     0      0   40.4     272.3  +8.2    143.7   83.1  21.7  none

17 rungs, no gaps.
