Back lever for 70.0 kg, in steps of up to 30.0 N·m
Torques are for both sides together. Lean is the arms' angle from the vertical.
Bands run to the hips from 30 cm ahead of the bar.
With no band, the tightest tuck is left out: the lean that balances it is outside the shoulder's range (it needs -65.9°, and the range is -60° to 180°).
No pose is as easy as 0.0 N·m, so the ladder starts at the easiest.

Rung  Hip°  Knee°  Lean°  Shoulder   Jump    Elbow    Hip  Knee  Bands
   1   130    130   36.0      43.0      -     25.2  -17.7  21.7  1×yellow + 1×red + 1×purple
   2   130    130   33.8      66.3  +23.3     36.8  -17.7  21.7  2×yellow + 1×purple
   3   130    130   32.2      83.0  +16.7     45.3  -17.7  21.7  1×purple
   4    90     90   40.8     102.8  +19.8     56.3   21.7  21.7  1×red + 1×purple
   5    90     90   37.9     131.0  +28.2     70.6   21.7  21.7  1×purple
   6    45     45   47.9     157.6  +26.6     84.8   65.1  21.7  1×yellow + 1×red + 1×purple
   7    45     45   44.6     185.6  +28.0     99.2   65.1  21.7  1×purple
   8    90     90   30.2     210.9  +25.3    111.1   21.7  21.7  none
   9    45     45   39.0     237.2  +26.3    125.5   65.1  21.7  2×yellow
  10    45     45   37.3     254.3  +17.1    134.1   65.1  21.7  none
  11     0      0   40.4     272.3  +18.0    143.7   83.1  21.7  none

11 rungs, no gaps.
