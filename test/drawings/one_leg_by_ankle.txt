Front lever for 70.0 kg, in steps of up to 40.0 N·m
Torques are for both sides together. Lean is the arms' angle from the vertical.
Bands run to the ankles from the bar.

║                      ⢰⣶                ║ Shoulder 272.3 N·m (+30.7)
║                      ⠈⠉⢢               ║ Elbow 143.7, hip 83.1, knee 21.7
║                         ⠑⢄             ║ Lean 40.4°, shoulder at 49.6°
║                           ⠣⡀           ║ Legs: together
║                            ⠈⠢⡀    ⣀⣀⣀  ║ Hips at 0°, knees at 0°
║                     ⣀⣀⣀⣀⣀⣀⣀⣀⣀⣑⣄⡀ ⡞⠁ ⠈⢣ ║ Bands: none
║  ⠈⠉⠉⠉⠉⠉⠉⠉⠉⠉⠉⠉⠉⠉⠉⠉⠉⠉⠉⠉⠉⠉⠉⠉⠉⠉⠉⠉⠉⠉⠉⠉⢧⡀ ⢀⡜ ║
║                                   ⠉⠉⠉  ║
║                                        ║
╠═══════════ Rung 6, the goal ═══════════╣
║                      ⢰⣶                ║ Shoulder 241.6 N·m (+19.8)
║           ⣀⣀⣀⣀⣀⣀⣀⣀⣀⡀ ⠈⠙⢄               ║ Elbow 127.5, hip 52.4, knee 21.7
║                    ⡇   ⠈⠢⡄             ║ Lean 35.1°, shoulder at 54.9°
║                    ⡇     ⠈⢆            ║ Legs: one-leg
║                    ⡇       ⠣⡀          ║ Bent hip at 90°, knee at 90°
║                    ⡇        ⠑⡄  ⣠⠒⠙⠲⣄  ║ Bands: none
║ ⠐⠒⠒⠒⠒⠒⠒⠒⠒⠒⠒⠒⠒⠒⠒⠒⠒⠒⠒⠛⠛⠛⠛⠛⠛⠛⠛⠛⠛⠛⠓⠒⡇   ⣸  ║
║                                 ⠈⠲⠤⠖⠁  ║
║                                        ║
╠════════════════ Rung 5 ════════════════╣
║                      ⢰⣶                ║ Shoulder 221.8 N·m (+27.9)
║                      ⠈⠙⡄               ║ Elbow 117.0, hip 32.7, knee 21.7
║                        ⠈⢢              ║ Lean 31.9°, shoulder at 58.1°
║                ⠉⠉⠉⠉⠉⠉⠉⠉⡩⠋⠱⡀            ║ Legs: one-leg
║                      ⡠⠚   ⠑⡄           ║ Bent hip at 130°, knee at 130°
║                    ⢀⠜      ⠘⢄  ⢀⡤⠖⠢⢄   ║ Bands: none
║ ⠤⠤⠤⠤⠤⠤⠤⠤⠤⠤⠤⠤⠤⠤⠤⠤⠤⠤⠴⠷⠶⠶⠶⠶⠶⠶⠶⠶⠾⠦⠤⢜   ⢈⡆  ║
║                                ⠈⠦⣄⠤⠞   ║
║                                        ║
╠════════════════ Rung 4 ════════════════╣
║                      ⢰⣶                ║ Shoulder 193.9 N·m (+22.5)
║                  ⢀⠠⠐⠈⠈⠙⡄               ║ Elbow 102.6, hip 15.1, knee 12.9
║              ⢀⠠⠐⠈      ⠈⢢              ║ Lean 31.9°, shoulder at 58.1°
║            ⡠⠐  ⠉⠉⠉⠉⠉⠉⠉⠉⡩⠋⠱⡀            ║ Legs: one-leg
║        ⡀⠄⠂⠁          ⡠⠚   ⠑⡄           ║ Bent hip at 130°, knee at 130°
║    ⡀⠄⠂⠁            ⢀⠜      ⠘⢄  ⢀⡤⠖⠢⢄   ║ Bands: 1×yellow
║ ⠤⠦⠥⠤⠤⠤⠤⠤⠤⠤⠤⠤⠤⠤⠤⠤⠤⠤⠴⠷⠶⠶⠶⠶⠶⠶⠶⠶⠾⠦⠤⢜   ⢈⡆  ║ Pull 4.5 kg at 117 cm
║                                ⠈⠦⣄⠤⠞   ║
║                                        ║
╠════════════════ Rung 3 ════════════════╣
║                      ⢰⣶                ║ Shoulder 171.4 N·m (+31.3)
║                      ⠈⠹⡀               ║ Elbow 90.4, hip -17.7, knee 21.7
║                        ⠱⡀              ║ Lean 24.1°, shoulder at 65.9°
║              ⠠⠤⠤⠤⠤⠤⠤⠤⠤⡤ ⢱              ║ Legs: together
║                     ⢠⠊   ⢣             ║ Hips at 130°, knees at 130°
║                   ⢀⠔⠁     ⢣    ⣀⣀⡀     ║ Bands: none
║                 ⢀⣠⣊⣀⣀⣀⣀⣀⣀⣀⣈⣆ ⢠⠎  ⠙⡆    ║
║                 ⠈⠉⠉⠉⠉⠉⠉⠉⠉⠉⠉⠉⠉⠙⣆  ⣀⠇    ║
║                               ⠈⠉⠉⠁     ║
╠════════════════ Rung 2 ════════════════╣
║                      ⢰⣶                ║ Shoulder 140.1 N·m
║                    ⠄⠂⠉⠹⡀               ║ Elbow 74.2, hip -35.6, knee 10.3
║                ⢀⠠⠐⠁    ⠱⡀              ║ Lean 24.1°, shoulder at 65.9°
║              ⠠⠬⠤⠤⠤⠤⠤⠤⠤⡤ ⢱              ║ Legs: together
║                     ⢠⠊   ⢣             ║ Hips at 130°, knees at 130°
║                   ⢀⠔⠁     ⢣    ⣀⣀⡀     ║ Bands: 1×red
║                 ⢀⣠⣊⣀⣀⣀⣀⣀⣀⣀⣈⣆ ⢠⠎  ⠙⡆    ║ Pull 5.0 kg at 48 cm
║                 ⠈⠉⠉⠉⠉⠉⠉⠉⠉⠉⠉⠉⠉⠙⣆  ⣀⠇    ║
║                               ⠈⠉⠉⠁     ║
╠════════════════ Rung 1 ════════════════╣

6 rungs, no gaps.
