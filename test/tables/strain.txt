Front lever for 70.0 kg, in steps of up to 10.0 N·m
Torques are for both sides together. Lean is the arms' angle from the vertical.
Bands run to the ankles from the bar.
Rungs where a hip or a knee carries over 5 N·m more than in the goal: 1, 2, 3, 4.

Rung  Hip°  Knee°  Lean°  Shoulder   Jump       Elbow     Hip   Knee  Bands
   1     0      0   40.4      27.0      -        17.2   -70.8  -55.3  1×yellow + 1×purple
   2    75     75   32.7      31.8   +4.8        19.1  -128.4   -2.7  1×red + 1×purple
   3    90     90   30.2      43.2  +11.4  GAP   24.6  -118.4   -1.6  1×red + 1×purple
   4     0      0   40.4      52.0   +8.8        30.1   -55.2  -47.4  1×purple
   5   120    120   25.4      58.6   +6.6        32.4   -90.3  -12.2  1×red + 1×purple
   6   130    130   24.1      66.9   +8.3        36.5   -77.2  -16.2  1×red + 1×purple
   7    75     75   32.7      76.6   +9.7        42.2   -90.2    2.9  1×yellow + 1×purple
   8    45     45   37.3      83.9   +7.3        46.2   -70.7   -7.4  1×purple
   9    75     75   32.7      91.6   +7.7        49.9   -77.5    4.8  1×purple
  10   130    130   24.1      98.3   +6.7        52.7   -59.4   -4.9  1×purple
  11   130    130   24.1     132.2  +33.9  GAP   70.2   -40.1    7.5  1×yellow + 1×red
  12   130    130   24.1     140.1   +7.9        74.2   -35.6   10.3  1×red
  13   120    120   25.4     143.7   +3.6        76.3   -33.4   11.5  1×red
  14   105    105   27.7     151.7   +8.0        80.4   -27.8   13.6  1×red
  15    90     90   30.2     159.8   +8.1        84.8   -21.0   14.6  1×red
  16   130    130   24.1     163.6   +3.8        86.4   -22.2   18.9  1×yellow
  17   130    130   24.1     171.4   +7.8        90.4   -17.7   21.7  none
  18   120    120   25.4     180.2   +8.8        95.1    -9.0   21.7  none
  19    90     90   30.2     185.3   +5.1        97.9     0.4   18.2  2×yellow
  20   105    105   27.7     195.0   +9.7       102.8     5.8   21.7  none
  21    90     90   30.2     198.1   +3.1       104.5    11.1   19.9  1×yellow
  22    60     60   35.1     207.2   +9.1       109.8    23.7   16.9  2×yellow
  23    45     45   37.3     216.2   +9.0       114.4    34.7   15.2  2×yellow
  24    60     60   35.1     224.4   +8.2       118.6    38.1   19.3  1×yellow
  25    75     75   32.7     226.8   +2.4       119.6    37.6   21.7  none
  26    45     45   37.3     235.2   +8.4       124.2    49.9   18.5  1×yellow
  27    60     60   35.1     241.6   +6.4       127.5    52.4   21.7  none
  28    15     15   40.1     247.2   +5.6       130.5    65.2   15.7  1×yellow
  29    45     45   37.3     254.3   +7.1       134.1    65.1   21.7  none
  30    30     30   39.0     264.1   +9.8       139.2    74.9   21.7  none
  31     0      0   40.4     272.3   +8.2       143.7    83.1   21.7  none

31 rungs, 2 gaps above 10.0 N·m. A smaller --angle-step or more bands may help.
