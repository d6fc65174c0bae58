Planche for 70.0 kg, in steps of up to 70.0 N·m
Torques are for both sides together. Lean is the arms' angle from the vertical.
Bands run to the ankles from 100 cm above and 60 cm behind the bar.

║                                        ║ Shoulder 272.3 N·m (+22.1)
║                                        ║ Elbow 143.7, hip 83.1, knee 21.7
║                                  ⡰⠊⠉⠑⢦ ║ Lean 40.4°, shoulder at 49.6°
║    ⠉⠉⠉⠉⠉⠉⠉⠉⠉⠉⠉⠉⠉⠉⠉⠉⠉⠉⠛⠛⠛⠛⠛⠛⠛⠛⠛⡻⠋⠉⢧   ⡸ ║ Hips at 0°, knees at 0°
║                             ⡠⠊    ⠉⠒⠋  ║ Bands: none
║                           ⢀⠔⠁          ║
║                          ⡰⠁            ║
║                       ⣀⣠⠊              ║
║                       ⠻⠟               ║
╠═══════════ Rung 5, the goal ═══════════╣
║      ⢀⠐                                ║ Shoulder 250.2 N·m (+55.3)
║     ⡀⠂                           ⢀⣀⣀⡀  ║ Elbow 131.9, hip 69.2, knee 14.8
║   ⢀⣐⣀⣀⣀⣀⣀⣀⣀⣀⣀⣀⣀⣀⣀⣀⣀⣀⣀⣀⣀⣀⣀⣀⣀⣀⣀⣀⣀⣀⣰⠁  ⠹⡀ ║ Lean 36.5°, shoulder at 53.5°
║                     ⠉⠉⠉⠉⠉⠉⠉⠉⠉⡹⠉ ⠸⣄⡀⣀⡼⠁ ║ Hips at 0°, knees at 0°
║                            ⢀⠜     ⠈⠁   ║ Bands: 1×yellow
║                           ⡠⠃           ║ Pull 2.1 kg at 62 cm
║                         ⢀⠜             ║
║                       ⣀⣠⠃              ║
║                       ⠻⠟               ║
╠════════════════ Rung 4 ════════════════╣
║    ⡀⠄⠁                                 ║ Shoulder 194.9 N·m (+43.4)
║  ⡀⠂                           ⡔⠉⠉⠑⡆    ║ Elbow 102.5, hip 34.5, knee -2.6
║ ⠉⠉⠉⠉⠉⠉⠉⠉⠉⠉⠉⠉⠉⠉⠉⠉⠉⠙⠛⠛⠛⠛⠛⠛⠛⠛⠛⢻⠋⠉⣇  ⢀⡞    ║ Lean 23.6°, shoulder at 66.4°
║                           ⢠⠃  ⠈⠙⠒⠉     ║ Hips at 0°, knees at 0°
║                          ⢀⠇            ║ Bands: 1×red
║                         ⢀⠎             ║ Pull 9.2 kg at 66 cm
║                         ⡎              ║
║                       ⣀⣜               ║
║                       ⠻⠟               ║
╠════════════════ Rung 3 ════════════════╣
║            ⠈⠄                          ║ Shoulder 151.5 N·m (+54.5)
║             ⠡                ⢀⡞⠉⠉⠳⡄    ║ Elbow 80.0, hip -24.0, knee 10.2
║             ⠈⠄   ⠘⢟⠛⠛⠛⠛⠛⠛⠛⠛⡻⠋⠙⣄  ⢠⠇    ║ Lean 22.7°, shoulder at 67.3°
║              ⠡     ⠑⡄     ⢰⠁  ⠈⠉⠉⠁     ║ Hips at 130°, knees at 130°
║              ⠨      ⠈⠢⡀  ⢠⠃            ║ Bands: 1×yellow
║               ⠓⠒⠒⠒⠒⠒⠒⠒⠓⠂⢀⠎             ║ Pull 2.8 kg at 76 cm
║                        ⢀⠎              ║
║                       ⣀⣜               ║
║                       ⠻⠟               ║
╠════════════════ Rung 2 ════════════════╣
║            ⢐                  ⣀⣀⡀      ║ Shoulder 97.0 N·m
║            ⠐⡀   ⢀⣀⣀⣀⣀⣀⣀⣀⣀⣀⣀⣀⣠⠎  ⠙⡆     ║ Elbow 51.4, hip -39.8, knee -22.4
║             ⢂   ⠈⠫⡉⠉⠉⠉⠉⠉⠉⠉⡝ ⠈⢦⡀⢀⡠⠃     ║ Lean 17.9°, shoulder at 72.1°
║             ⢐     ⠘⢄     ⢠⠃   ⠈⠉       ║ Hips at 130°, knees at 130°
║              ⡂      ⠑⡄   ⡎             ║ Bands: 1×red
║              ⠒⠒⠒⠒⠒⠒⠒⠒⠚⠂ ⡸              ║ Pull 10.7 kg at 73 cm
║                        ⢠⠃              ║
║                       ⣀⣎               ║
║                       ⠻⠟               ║
╠════════════════ Rung 1 ════════════════╣

5 rungs, no gaps.
