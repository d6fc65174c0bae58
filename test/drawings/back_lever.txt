Back lever for 70.0 kg, in steps of up to 70.0 N·m
Torques are for both sides together. Lean is the arms' angle from the vertical.
Bands run to the knees from the bar.
With no band, the tightest tuck is left out: the lean that balances it is outside the shoulder's range (it needs -65.9°, and the range is -60° to 180°).

║                     ⢠⣶⡆                ║ Shoulder 272.3 N·m (+64.8)
║                      ⠉⠑⢄               ║ Elbow 143.7, hip 83.1, knee 21.7
║                         ⠱⡀             ║ Lean 40.4°, shoulder at -49.6°
║                          ⠈⠢⡀           ║ Hips at 0°, knees at 0°
║                            ⠑⢄     ⣀⣀⡀  ║ Bands: none
║                              ⠱⡀ ⢀⠞⠁ ⠉⢦ ║
║ ⠉⠉⠉⠉⠉⠉⠉⠉⠉⠉⠉⠉⠉⠉⠉⠉⠉⠉⠉⠛⠛⠛⠛⠛⠛⠛⠛⠛⠛⠛⠛⠉⠙⣄   ⡼ ║
║                                  ⠈⠑⠒⠋  ║
╠═══════════ Rung 3, the goal ═══════════╣
║                     ⢠⣶⡆                ║ Shoulder 207.5 N·m (+81.8)
║                    ⠠⠈⠉⠑⢄               ║ Elbow 110.3, hip 53.5, knee 21.7
║                 ⢀⠐⠈     ⠱⡀             ║ Lean 40.4°, shoulder at -49.6°
║               ⢀⠐         ⠈⠢⡀           ║ Hips at 0°, knees at 0°
║             ⢀⠐             ⠑⢄     ⣀⣀⡀  ║ Bands: 1×red
║           ⠠⠈                 ⠱⡀ ⢀⠞⠁ ⠉⢦ ║ Pull 10.3 kg at 72 cm
║ ⠉⠉⠉⠉⠉⠉⠉⠉⠉⠉⠉⠉⠉⠉⠉⠉⠉⠉⠉⠛⠛⠛⠛⠛⠛⠛⠛⠛⠛⠛⠛⠉⠙⣄   ⡼ ║
║                                  ⠈⠑⠒⠋  ║
╠════════════════ Rung 2 ════════════════╣
╎            GAP of 81.8 N·m             ╎
║                     ⢠⣶⡆                ║ Shoulder 125.7 N·m
║                    ⠠⠈⠉⠑⢄               ║ Elbow 68.1, hip 16.1, knee 21.7
║                 ⢀⠐⠈     ⠱⡀             ║ Lean 40.4°, shoulder at -49.6°
║               ⢀⠐         ⠈⠢⡀           ║ Hips at 0°, knees at 0°
║             ⢀⠐             ⠑⢄     ⣀⣀⡀  ║ Bands: 1×purple
║           ⠠⠈                 ⠱⡀ ⢀⠞⠁ ⠉⢦ ║ Pull 23.4 kg at 72 cm
║ ⠉⠉⠉⠉⠉⠉⠉⠉⠉⠉⠉⠉⠉⠉⠉⠉⠉⠉⠉⠛⠛⠛⠛⠛⠛⠛⠛⠛⠛⠛⠛⠉⠙⣄   ⡼ ║
║                                  ⠈⠑⠒⠋  ║
╠════════════════ Rung 1 ════════════════╣

3 rungs, 1 gap above 70.0 N·m. A smaller --angle-step or more bands may help.
