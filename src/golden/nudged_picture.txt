╭──────────────────────────────────────────────────────────╮ Attempt 1
│          ⠈⠙⢶⡀   ⢀⣠⣾⠟⠁       ⢀⣤ ⣠⡴ ⢀⣠⠔⠚⢉⡤⠞⠁        ⣠⠴⠒⠊⢉⡥⠞│
│            ⣼⠁ ⣠⣔⡵⠛⠶⣦⣄⡀   ⢀⣤⣾⢟⣵⡿⠋⣠⠖⠋⣠⠴⠊⠁       ⢀⡤⠞⠉ ⣀⠴⠊⠁  │ Pen error
│           ⢰⣇⡴⢪⡵⠋    ⢉⣛⡶⡲⢞⣷⣿⣳⠟⣅⡴⠋⡡⠔⠉    ⣀    ⣠⠼⠉⢀⡠⠒⠉      │  rms    13.176 mm
│     ⢠⠖⠊⠙⠒⢦⣈⢁⣼⠏   ⢀⣠⠾⣫⡽⢋⣰⡿⣯⠞⣡⡴⣣⠔⠉   ⣀⣤⡶⢟⣩⠴⠆⣠⠾⠃⣠⠖⣩⠖⠋⠉⣉⣹⣀   │  worst  31.432 mm
│    ⢰⠃    ⢀⣽⠿⣅  ⢀⣴⢟⡥⡾⠋⣡⡾⣫⡞⢁⣼⡯⠊⠁ ⢀⡠⢔⡿⣿⠵⠚⠁ ⢀⣼⠋⡠⠚  ⠓⠒⠋⣩⡿⠛⠁⣠⣴⠾│
│    ⡇    ⣠⡞⠁ ⠈⠳⣶⣿⡵⠝⠊⢀⡼⢋⡾⠋⣠⡿⠁ ⢀⡠⠖⣩⣾⠟⠋    ⢀⣾⢣⡞    ⣀⣴⠟⣁⣤⠶⠛⢉⡠⠖│ rms by attempt
│   ⢰⠁  ⢠⡾⠋     ⠉⠁  ⣰⠟⢡⣟⡵⠋⣿⣁⡤⠚⠉ ⠘⠋       ⣾⠃⣼⡄⣀⡤⠔⠋⠙⢛⣽⠟⠉⡠⠖⠉  │  10┤⠉
│    ⢧⡠⠖⠋          ⠘⠋ ⠈⠁  ⣀⣤⠆            ⠙⠒⠚⠉⠁  ⢀⡴⠏⢁⠴⠊     │    │
│                      ⢀⣤⠾⠋              ⣠⣴⡶⠖  ⣰⠟⣁⠖⠉       │    │
│                  ⠠⣤⣠⡴⠋⠁   ⢀⡠⢖⣿⢃⣠⢖⣿⠃ ⣠⠶⠛⠋⠁  ⢀⡞⣡⠜⠁         │   1┤
│                  ⣠⠾⠋⢛⣶⣤⣄⡤⠚⠁⣴⣾⠕⠉⣠⠟⣡⡴⠋⠁     ⣠⠫⠞⠁           │    │
│               ⢀⣠⡾⢉⡠⠖⠉⣠⣼⠋⠉⣹⡾⠋⠉⣩⣿⣵⡟⠁     ⢀⣀⡀⠓              │    │
│             ⣠⢖⣽⡫⠞⠁ ⠠⣺⡟⠁⢠⡶⠋ ⢀⡾⢋⡞⠁  ⣀⡠⣴⡶⠟⣋⡭⠔⡶⢀⡤⠒⠒⠙⠒⠲⢤⡀     │ 0.1┤
│         ⢀⣠⠴⠋⣡⡿⠋  ⣠⣦⡾⠋⢀⣴⠏ ⢀⣴⢟⡴⠋⢀⡠⠔⣫⡵⣛⡥⠒⠉⠁   ⣯⡀      ⣷     │    │
│       ⠒⠋⠉ ⢀⣼⠏  ⢀⣜⣵⠛ ⣴⡿⠁ ⣠⡞⣱⢟⡥⠖⠉⣴⡿⠟⠋⠁        ⠉⠓⠦⠤⣄⡀⣴⠃     │    │
│⣴⠒⠒⠒⠒⠒⠒⠢⠤⠤⣤⣿⡃   ⠾⠟⠁⢀⣾⠏ ⢀⣴⠟⠘⠛⠉                   ⢀⡠⠟⠙⠃     │0.01┤
│⠈⠙⠒⠤⠤⠄      ⠉⠉⠓⠒⠤⢄⣀⠈⠁  ⠈⠁                    ⢀⡤⠖⠋         │    └──────────────
│                   ⠉⠑⠒⠦⢤⣀⡀              ⣀⣠⠤⠖⠋⠁            │     1           25
│                         ⠈⠉⠑⠒⠒⠒⠤⠤⠤⠤⠒⠒⠒⠉⠉                  │
╰──────────────────────────────────────────────────────────╯
