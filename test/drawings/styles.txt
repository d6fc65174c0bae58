Front lever for 70.0 kg, in steps of up to 8.0 N·m
Torques are for both sides together. Lean is the arms' angle from the vertical.

║                      ⢠⣤                ║ Shoulder 272.3 N·m (+21.7)
║                      ⠘⠛⢢               ║ Elbow 143.7, hip 83.1, knee 21.7
║                         ⠑⢄             ║ Lean 40.4°, shoulder at 49.6°
║                           ⠣⡀           ║ Legs: together
║                            ⠈⠢⡀         ║ Hips at 0°, knees at 0°
║                     ⣀⣀⣀⣀⣀⣀⣀⣀⣀⣑⣄⡀ ⡴⠋⠉⠙⢦ ║ Bands: none
║  ⠈⠉⠉⠉⠉⠉⠉⠉⠉⠉⠉⠉⠉⠉⠉⠉⠉⠉⠉⠉⠉⠉⠉⠉⠉⠉⠉⠉⠉⠉⠉⠉⢇   ⡸ ║
║                                   ⠑⠒⠋  ║
║                                        ║
║                                        ║
║                                        ║
║                                        ║
╠═══════════ Rung 6, the goal ═══════════╣
╎            GAP of 21.7 N·m             ╎
║                      ⢠⣤                ║ Shoulder 250.6 N·m (+8.0)
║                      ⠘⠛⢆               ║ Elbow 132.3, hip 61.4, knee 0.0
║                         ⠣⡀             ║ Lean 36.6°, shoulder at 53.4°
║                          ⠘⢄            ║ Legs: half-lay
║                            ⠣⡀          ║ Hips at 0°, knees at 90°
║                             ⠘⢄  ⢠⠖⠒⠒⢆  ║ Bands: none
║           ⡖⠒⠒⠒⠒⠒⠒⠒⠒⠚⠛⠛⠛⠛⠛⠛⠛⠛⠛⠛⠓⠒⣏   ⢨⠆ ║
║           ⡇                     ⠈⠲⠤⠴⠋  ║
║           ⡇                            ║
║           ⡇                            ║
║           ⡇                            ║
║           ⠁                            ║
╠════════════════ Rung 5 ════════════════╣
║                      ⢠⣤                ║ Shoulder 242.6 N·m (+1.0)
║                      ⠘⠛⢄               ║ Elbow 128.0, hip 53.4, knee 14.0
║                        ⠈⠢⡀             ║ Lean 35.3°, shoulder at 54.7°
║                          ⠑⡄            ║ Legs: straddle 50°
║                           ⠈⢆           ║ Hips at 0°, knees at 0°
║                             ⠣⡀  ⢠⠖⠒⠢⡀  ║ Bands: none
║        ⠤⠤⠤⠤⠤⠤⠤⠤⠤⠤⠤⠤⠶⠶⠶⠶⠶⠶⠶⠶⠶⠶⠷⠦⠤⡇   ⢸  ║
║                                 ⠙⠦⠤⠴⠋  ║
║                                        ║
║                                        ║
║                                        ║
║                                        ║
╠════════════════ Rung 4 ════════════════╣
║                      ⢠⣤                ║ Shoulder 241.6 N·m (+7.7)
║           ⣀⣀⣀⣀⣀⣀⣀⣀⣀⡀ ⠘⠛⢄               ║ Elbow 127.5, hip 52.4, knee 21.7
║                    ⡇   ⠈⠢⡀             ║ Lean 35.1°, shoulder at 54.9°
║                    ⡇     ⠑⡄            ║ Legs: one-leg
║                    ⡇      ⠈⢆           ║ Bent hip at 90°, knee at 90°
║                    ⡇        ⠣⡀  ⢠⠔⠒⠢⡀  ║ Bands: none
║ ⠠⠤⠤⠤⠤⠤⠤⠤⠤⠤⠤⠤⠤⠤⠤⠤⠤⠤⠤⠷⠶⠶⠶⠶⠶⠶⠶⠶⠶⠷⠦⠤⡇   ⢸  ║
║                                 ⠙⠦⠤⠴⠋  ║
║                                        ║
║                                        ║
║                                        ║
║                                        ║
╠════════════════ Rung 3 ════════════════╣
║                      ⢠⣤                ║ Shoulder 233.9 N·m (+12.1)
║                      ⠘⠛⢄               ║ Elbow 123.3, hip 44.8, knee -16.6
║                        ⠈⢢              ║ Lean 33.9°, shoulder at 56.1°
║                          ⠱⡀            ║ Legs: half-lay
║                           ⠘⢄           ║ Hips at 0°, knees at 140°
║                            ⠈⢢   ⣠⠴⠲⢤⡀  ║ Bands: none
║          ⠠⡤⠤⠤⠤⠤⠤⠤⠤⠤⠶⠶⠶⠶⠶⠶⠶⠶⠶⠶⠷⠤⢴⠁   ⣣  ║
║           ⠈⠑⢄                   ⠳⢄⣠⠴⠃  ║
║              ⠉⢢⡀                       ║
║                ⠈⠢                      ║
║                                        ║
║                                        ║
╠════════════════ Rung 2 ════════════════╣
╎            GAP of 12.1 N·m             ╎
║                      ⢠⣤                ║ Shoulder 221.8 N·m
║                      ⠘⠛⡄               ║ Elbow 117.0, hip 32.7, knee 21.7
║                        ⠈⢆              ║ Lean 31.9°, shoulder at 58.1°
║                ⠉⠉⠉⠉⠉⠉⠉⠉⡩⠋⢢             ║ Legs: one-leg
║                      ⢀⠜   ⠣⡀           ║ Bent hip at 130°, knee at 130°
║                     ⡰⠁     ⠱⡀   ⣠⠤⠤⣀   ║ Bands: none
║ ⣀⣀⣀⣀⣀⣀⣀⣀⣀⣀⣀⣀⣀⣀⣀⣀⣀⣀⣠⣮⣤⣤⣤⣤⣤⣤⣤⣤⣼⣄⣀⣼⠁  ⠘⡄  ║
║                                ⠘⢤⣀⣀⠼⠁  ║
║                                        ║
║                                        ║
║                                        ║
║                                        ║
╠════════════════ Rung 1 ════════════════╣

6 rungs, 2 gaps above 8.0 N·m. A smaller --angle-step or more bands may help.
