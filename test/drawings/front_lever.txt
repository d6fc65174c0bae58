Front lever for 70.0 kg, in steps of up to 35.0 N·m
Torques are for both sides together. Lean is the arms' angle from the vertical.
Bands run to the hips from the bar.

║                     ⢠⣶⡆                ║ Shoulder 272.3 N·m (+28.8)
║                       ⠑⢄               ║ Elbow 143.7, hip 83.1, knee 21.7
║                         ⠱⡀             ║ Lean 40.4°, shoulder at 49.6°
║                          ⠈⠢⡀           ║ Hips at 0°, knees at 0°
║                            ⠑⢄     ⣀⣀⡀  ║ Bands: none
║                    ⣀⣀⣀⣀⣀⣀⣀⣀⣀⣀⣱⣀ ⢀⠎⠁ ⠈⢢ ║
║ ⠉⠉⠉⠉⠉⠉⠉⠉⠉⠉⠉⠉⠉⠉⠉⠉⠉⠉⠉⠉⠉⠉⠉⠉⠉⠉⠉⠉⠉⠉⠉⠉⠙⣄  ⢀⡼ ║
║                                  ⠈⠙⠒⠉  ║
║                                        ║
╠═══════════ Rung 4, the goal ═══════════╣
║                     ⢠⣶⡆                ║ Shoulder 243.5 N·m (+38.4)
║                      ⠅⠑⢄               ║ Elbow 128.9, hip 83.1, knee 21.7
║                     ⠨   ⠱⡀             ║ Lean 40.4°, shoulder at 49.6°
║                     ⠌    ⠈⠢⡀           ║ Hips at 0°, knees at 0°
║                     ⠅      ⠑⢄     ⣀⣀⡀  ║ Bands: 1×red
║                    ⣨⣀⣀⣀⣀⣀⣀⣀⣀⣀⣱⣀ ⢀⠎⠁ ⠈⢢ ║ Pull 5.9 kg at 50 cm
║ ⠉⠉⠉⠉⠉⠉⠉⠉⠉⠉⠉⠉⠉⠉⠉⠉⠉⠉⠉⠉⠉⠉⠉⠉⠉⠉⠉⠉⠉⠉⠉⠉⠙⣄  ⢀⡼ ║
║                                  ⠈⠙⠒⠉  ║
║                                        ║
╠════════════════ Rung 3 ════════════════╣
╎            GAP of 38.4 N·m             ╎
║                     ⢠⣶⡆                ║ Shoulder 205.1 N·m (+33.7)
║                      ⠅⠑⢄               ║ Elbow 109.1, hip 83.1, knee 21.7
║                     ⠨   ⠱⡀             ║ Lean 40.4°, shoulder at 49.6°
║                     ⠌    ⠈⠢⡀           ║ Hips at 0°, knees at 0°
║                     ⠅      ⠑⢄     ⣀⣀⡀  ║ Bands: 1×purple
║                    ⣨⣀⣀⣀⣀⣀⣀⣀⣀⣀⣱⣀ ⢀⠎⠁ ⠈⢢ ║ Pull 13.7 kg at 50 cm
║ ⠉⠉⠉⠉⠉⠉⠉⠉⠉⠉⠉⠉⠉⠉⠉⠉⠉⠉⠉⠉⠉⠉⠉⠉⠉⠉⠉⠉⠉⠉⠉⠉⠙⣄  ⢀⡼ ║
║                                  ⠈⠙⠒⠉  ║
║                                        ║
╠════════════════ Rung 2 ════════════════╣
║                     ⢠⣶⡆                ║ Shoulder 171.4 N·m
║                       ⢇                ║ Elbow 90.4, hip -17.7, knee 21.7
║                       ⠈⢆               ║ Lean 24.1°, shoulder at 65.9°
║             ⠐⠒⠒⠒⠒⠒⠒⠒⠒⡲⠂⠘⡄              ║ Hips at 130°, knees at 130°
║                    ⢀⠜   ⠘⡆             ║ Bands: none
║                   ⡔⠁     ⠘⡄    ⣀⡀      ║
║                 ⣠⣊⣀⣀⣀⣀⣀⣀⣀⣀⣸⡀ ⢠⠋ ⠈⠑⡄    ║
║                 ⠉⠉⠉⠉⠉⠉⠉⠉⠉⠉⠉⠉⠉⢱⡀  ⢀⡇    ║
║                               ⠙⠒⠒⠉     ║
╠════════════════ Rung 1 ════════════════╣

4 rungs, 1 gap above 35.0 N·m. A smaller --angle-step or more bands may help.
