╭──────────────────────────────────────────────────────────╮ Attempt 4
│                   ⣀⣴⠖                          ⣀⣤⠄       │
│                ⢀⣤⡾⠛⠁          ⢀⣠⠴⠒⠒⢦        ⣠⣴⠝⠋         │ Pen error
│        ⠐⠦⣄  ⢀⡠⣺⠗⠛⢦⡀        ⢀⡴⠚⠁    ⡼      ⣠⡾⠋            │  rms     4.605 mm
│         ⢀⡿⢠⢴⡿⠋⠁ ⢀⣈⡻⢷⣄  ⣀⣴⣾⡟⠉     ⣠⠞⠁    ⢠⣼⣃⡤⢤⣀           │  worst   9.531 mm
│         ⣾⣾⡵⠋  ⢀⣴⠟⢱⠇ ⣙⣿⣿⣿⠟⠁   ⢀⡠⠖⠋     ⢀⠞⣽⠇⢿  ⠘⡆   ⣠⢂⣀⡤⠤⢤⡄│
│    ⣀⣀  ⣠⡾⠋  ⢀⣰⡟⠁⢠⣏⠤⣪⣾⣿⣿⠏ ⢀⣠⠴⠊⣁⡤⠖⢚⣋⣉⣭⠿⢤⢯⣤⡟ ⠈⠓⠦⠤⡧⢤⣤⢴⠿⣭⡄⢀⡴⠋ │ rms by attempt
│    ⡇⠈⣩⡿⢯⣀  ⢠⡾⠃⢀⡰⠛⢁⣼⡟⣽⣋⣿⠴⠚⠉⢠⣶⠯⣗⡶⠝⠛⠉⠁ ⢀⣼⠚⢸⡇    ⢰⡷⠛⢠⣯⡾⡫⠔⠉   │  10┤⠒⡄
│    ⠧⠾⠋  ⠈⠓⢶⣏⣠⡶⠋ ⢠⡿⠋ ⠈⠁⠻⢤⣠⠤⠴⠒⠉⠁       ⢈⣧⢻⡇  ⢀⡼⠋⢀⣴⡿⠝⠉      │    │ ⠑⠄
│           ⠈⠁                           ⠈⠓⠒⣺⠟⢠⡾⢟⡟         │    │
│                     ⢀⡀                   ⣰⠏  ⢀⠞          │   1┤
│                  ⢀⣠⣾⠝⠁            ⢀⣀⡀   ⢠⡏  ⣠⠋           │    │
│                ⢀⡴⣫⠞⢹⡅         ⢀⡤⠖⠋⠁⠈⢹   ⢸ ⣀⠔⠁            │    │
│               ⣴⡫⠞⠁ ⢲⣿⡄⢀⡠⠖⣂⣀⣀⣠⠞⠉⢀⣀⣠⠤⠖⠋   ⠈⠉⠁              │ 0.1┤
│             ⣠⡾⠋   ⣀⣠⠭⢟⣛⣯⠿⣯⣽⠾⣟⡿⠍⠉ ⣀⣀⡀                     │    │
│          ⣠⠴⣾⠏⣀⡤⣶⠞⣫⣿⢿⣮⠟⢋⡴⣿⣯⡵⠞⢩⡶⢒⣋⣉⣁⣀⣉⣙⣆⣀ ⣠⠖⠊⠉⠉⠉⠓⠢⡄        │    │
│        ⣠⡾⢥⣾⠿⠯⣥⣫⡴⠛⣽⠷⠋⠁⢠⣯⡼⠛⠛⠒⠊⠉⠉⠉⠉⠉⠉⠉⠉⠩⠤⠤⠟⠈⠉⠉⠉⠓⣦ ⢀⡟        │0.01┤
│       ⢠⠏ ⠈⠁  ⠉⠁⠈⠉⠒⠢⠤⣀⡀                       ⢀⡴⠋         │    └──────────────
│      ⢀⡏              ⠉⠑⠲⠤⣀⡀              ⢀⣀⡴⠚⠁           │     1           25
│      ⡼                    ⠉⠑⠒⠤⠤⣀⣀⣀⣀⣀⣀⡤⠤⠖⠚⠉               │
╰──────────────────────────────────────────────────────────╯
gain 0.5  lead 100ms  smoothing 0.2ms  slack 0.05  noise 0
