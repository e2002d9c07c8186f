╭──────────────────────────────────────────────────────────╮ Attempt 1
│                   ⣠⠶⠋               ⣀⣀            ⣀⣠⢤⡄   │
│      ⠒⠦⣄⡀      ⢀⣴⠟⠁         ⢀⣀  ⣀⡴⠒⢉⡡⠞       ⢀⣠⠴⠚⠉⣠⠴⠋    │ Pen error
│         ⢹⡆   ⡠⣺⣟⠁       ⣠⡶⣟⣴⠟⢁⡤⠞⢁⡤⠖⠉       ⣠⠖⠋ ⣠⠴⠊⠁      │  rms    10.107 mm
│         ⣸⠃⢀⡴⣪⠾⠁⠉⠛⠶⣤⣀⣀⣀⢔⣿⣿⣷⡟⢡⠶⠋⡠⠔⠉       ⢀⣠⠞⠁⣠⠴⠋⠁         │  worst  24.035 mm
│         ⣿⠔⢩⡾⠋   ⢀⣤⠶⣯⠞⣩⣿⣿⡟⢁⡟⢋⠔⠋   ⣀⣤⠾⣃⣤ ⣠⡞⠁⡠⢚⡵⠚⠋⢉⣩⣇   ⣀⣤⡤⢤│
│   ⡴⠋⠉⠉⠙⢶⣄⣴⠏   ⢀⣴⢟⣡⡞⢡⣾⢟⡿⢃⣴⡯⠞⠁  ⣀⢴⡾⣟⠵⠊⠁⢀⣼⠋⡰⠊ ⠛⠒⠒⣉⣽⠟⢁⣠⣴⠟⢋⡥⠞⠉│ rms by attempt
│  ⣸⠁    ⣠⡿⠳⣄⡀ ⣴⢟⣱⡫⠊⣴⡟⣵⠏⢠⡾⠋  ⣀⠴⣪⣿⠿⠊⠁  ⢀⣾⢡⠞    ⣀⡾⢋⣠⣴⠛⠉⡠⠞⠉   │  10┤⠒
│  ⡇    ⣴⠟  ⠈⢙⣾⠷⠛⠉⢀⣾⢋⡾⢃⣴⡿⠁⢀⡤⠞⢡⡾⠛⠁     ⣼⠇⣿ ⢀⣀⠴⠋⠛⢺⡽⠋⢀⠔⠋      │    │
│  ⡇  ⣠⡾⠁    ⠈⠁  ⢀⡾⠁⠾⠕⠁⠘⠷⠚⠉           ⢿⡬⠿⠒⠉  ⢠⡼⠋⣠⠜⠁        │    │
│  ⠳⠤⠞⠋          ⠈     ⣠⡴⠋             ⣀⣤⡄  ⣴⠏⣠⠚           │   1┤
│                    ⣴⠟⠋    ⣀⣀ ⢀⣠⡄  ⣠⣴⠿⠛⠉ ⢀⡼⢁⠞             │    │
│                ⠐⢶⣴⣟⠁   ⣀⠴⢋⣽⣣⠔⣫⡾⢁⣠⠞⠋    ⢠⢞⠔⠁              │    │
│                ⣰⠞⠁⣉⠿⢶⡦⣞⣁⣠⡾⠯⣅⣴⣫⣴⠋      ⢀⡏⠈                │ 0.1┤
│             ⢀⣴⡿⣁⠔⠋⢀⣴⡿⠁⢀⣾⠋ ⣠⡾⣫⠟⠁   ⣀⣤⡶⠖⣂⣤ ⣠⠤⠴⠒⠤⢄⡀         │    │
│           ⣠⠖⣿⡯⠚⠁ ⢐⣿⠟ ⣰⡟⠁⢀⡼⢋⡞⠁ ⣀⠤⣺⠿⣋⡥⠒⠉ ⠁⡞⠁     ⢹⡄        │    │
│       ⣀⣠⠶⠋⢁⡾⠋  ⢠⣮⡾⠃⢠⣾⠋ ⣠⡿⣵⠏⣀⠴⢋⣵⣿⠕⠊⠁     ⠙⠲⠤⣄⣀ ⢀⡾         │0.01┤
│      ⠉⠁  ⣠⡿⠁  ⣰⣵⠟ ⣰⡿⠁ ⣴⢟⣾⡧⠚⠁ ⠛⠋             ⠈⡩⠟⠒         │    └──────────────
│⣍⡉⠉⠉⠉⠉⠉⠒⠒⠲⠿⢥⣀⣀ ⠛⠁ ⣼⠟  ⣼⠋⠈⠉                 ⣀⡴⠊⠁           │     1           25
│ ⠉⠙⠒⠒        ⠈⠉⠑⠒⠦⢄⣀⡀                  ⣀⣠⠔⠋⠁              │
╰──────────────────────────────────────────────────────────╯
