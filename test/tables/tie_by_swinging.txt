Planche for 70.0 kg, in steps of up to 5.0 N·m
Torques are for both sides together. Lean is the arms' angle from the vertical.
Bands run to the hips from 120 cm above the bar.

Rung  Hip°  Knee°  Lean°  Shoulder  Jump       Elbow    Hip  Knee  Bands
   1   130    130   24.1     171.4     -        90.4  -17.7  21.7  none
   2     0      0   26.8     172.2  +0.8        91.0   83.1  21.7  1×purple
   3    70     70   26.1     177.2  +5.0        93.6   42.7  21.7  1×yellow + 1×red
   4   120    120   25.4     180.2  +3.0        95.1   -9.0  21.7  none
   5    60     60   28.3     185.8  +5.6  GAP   98.1   52.4  21.7  1×yellow + 1×red
   6   110    110   26.9     189.9  +4.1       100.1    0.7  21.7  none
   7    50     50   30.3     193.4  +3.5       102.2   61.2  21.7  1×yellow + 1×red
   8    60     60   30.1     196.1  +2.7       103.5   52.4  21.7  1×red
   9   100    100   28.5     200.2  +4.1       105.6   11.1  21.7  none
  10    50     50   31.9     204.0  +3.8       107.8   61.2  21.7  1×red
  11    20     20   34.5     208.9  +4.9       110.5   79.4  21.7  1×yellow + 1×red
  12    10     10   35.2     211.2  +2.3       111.7   82.2  21.7  1×yellow + 1×red
  13    30     30   34.9     216.1  +4.9       114.2   74.9  21.7  1×red
  14    70     70   32.4     220.2  +4.1       116.2   42.7  21.7  1×yellow
  15    80     80   31.9     221.5  +1.3       116.7   32.4  21.7  none
  16    50     50   34.6     226.5  +5.0       119.4   61.2  21.7  2×yellow
  17    60     60   34.1     229.7  +3.2       121.2   52.4  21.7  1×yellow
  18    40     40   36.0     233.6  +3.9       123.3   68.8  21.7  2×yellow
  19    50     50   35.6     238.3  +4.7       125.8   61.2  21.7  1×yellow
  20    60     60   35.1     241.6  +3.3       127.5   52.4  21.7  none
  21    40     40   37.0     245.6  +4.0       129.6   68.8  21.7  1×yellow
  22    50     50   36.6     250.4  +4.8       132.1   61.2  21.7  none
  23    30     30   38.1     251.6  +1.2       132.9   74.9  21.7  1×yellow
  24    20     20   39.0     256.0  +4.4       135.0   79.4  21.7  1×yellow
  25     0      0   39.7     259.5  +3.5       136.9   83.1  21.7  1×yellow
  26    30     30   39.0     264.1  +4.6       139.2   74.9  21.7  none
  27    20     20   39.8     268.6  +4.5       141.6   79.4  21.7  none
  28     0      0   40.4     272.3  +3.7       143.7   83.1  21.7  none

28 rungs, 1 gap above 5.0 N·m. A smaller --angle-step or more bands may help.
