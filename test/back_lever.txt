Back lever for 70.0 kg, in steps of up to 70.0 N·m
Torques are for both sides together. Lean is the arms' angle from the vertical.
Bands run to the knees from the bar.
With no band, the tightest tuck is left out: the lean that balances it is outside the shoulder's range (it needs -65.9°, and the range is -60° to 180°).

║                     ⢰⣶⡆                ║ Shoulder 272.3 N·m (+61.4)
║                       ⠑⢄               ║ Elbow 143.7, hip 83.1, knee 21.7
║                        ⠈⠢⡀             ║ Lean 40.4°, shoulder at -49.6°
║                          ⠈⢆            ║ Hips at 0°, knees at 0°
║                            ⠑⢤    ⢀⣀⣀⡀  ║ Bands: none
║ ⢀⣀⣀⣀⣀⣀⣀⣀⣀⣀⣀⣀⣀⣀⣀⣀⣀⣀⣀⣀⣀⣀⣀⣀⣀⣀⣀⣀⣀⣑⣄⣀⣰⠃  ⠘⡆ ║
║                    ⠉⠉⠉⠉⠉⠉⠉⠉⠉⠉⠉⠉ ⠸⣄  ⣠⠇ ║
║                                   ⠉⠉   ║
║                                        ║
║                                        ║
║                                        ║
║                                        ║
╠═══════════ Rung 4, the goal ═══════════╣
║                     ⢰⣶⡆                ║ Shoulder 210.9 N·m (+61.1)
║                       ⢣                ║ Elbow 111.1, hip 21.7, knee 21.7
║                        ⠣⡀              ║ Lean 30.2°, shoulder at -59.8°
║                         ⠱⡀             ║ Hips at 90°, knees at 90°
║                          ⠑⢆            ║ Bands: none
║                           ⠈⢆   ⡠⠔⠦⢄    ║
║                  ⣤⣤⣤⣤⣤⣤⣤⣤⣤⣤⣬⣦⠤⢼    ⡇   ║
║                  ⡇            ⠘⠦⣀⣀⠴⠃   ║
║                  ⡇                     ║
║                  ⡇                     ║
║                  ⡇                     ║
║         ⠒⠒⠒⠒⠒⠒⠒⠒⠒⠃                     ║
╠════════════════ Rung 3 ════════════════╣
║                     ⢰⣶⡆                ║ Shoulder 149.8 N·m (+24.1)
║                      ⡂⢣                ║ Elbow 79.6, hip 33.5, knee 21.7
║                     ⢐  ⠣⡀              ║ Lean 30.2°, shoulder at -59.8°
║                     ⡂   ⠱⡀             ║ Hips at 90°, knees at 90°
║                    ⢀⠂    ⠑⢆            ║ Bands: 1×red
║                    ⢐      ⠈⢆   ⡠⠔⠦⢄    ║ Pull 14.8 kg at 100 cm
║                  ⣤⣤⣦⣤⣤⣤⣤⣤⣤⣤⣬⣦⠤⢼    ⡇   ║
║                  ⡇⢐           ⠘⠦⣀⣀⠴⠃   ║
║                  ⡇⡐                    ║
║                  ⣇⠂                    ║
║                  ⣗                     ║
║         ⠒⠒⠒⠒⠒⠒⠒⠒⠒⠃                     ║
╠════════════════ Rung 2 ════════════════╣
║                     ⢰⣶⡆                ║ Shoulder 125.7 N·m
║                    ⡀⠂ ⠑⢄               ║ Elbow 68.1, hip 16.1, knee 21.7
║                  ⠄⠁    ⠈⠢⡀             ║ Lean 40.4°, shoulder at -49.6°
║                ⠄⠁        ⠈⢆            ║ Hips at 0°, knees at 0°
║              ⠄⠁            ⠑⢤    ⢀⣀⣀⡀  ║ Bands: 1×purple
║ ⢀⣀⣀⣀⣀⣀⣀⣀⣀⣀⣀⣂⣁⣀⣀⣀⣀⣀⣀⣀⣀⣀⣀⣀⣀⣀⣀⣀⣀⣑⣄⣀⣰⠃  ⠘⡆ ║ Pull 23.4 kg at 72 cm
║                    ⠉⠉⠉⠉⠉⠉⠉⠉⠉⠉⠉⠉ ⠸⣄  ⣠⠇ ║
║                                   ⠉⠉   ║
║                                        ║
║                                        ║
║                                        ║
║                                        ║
╠════════════════ Rung 1 ════════════════╣

4 rungs, no gaps.
