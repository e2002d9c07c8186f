╭──────────────────────────────────────────────────────────╮ Attempt 1
│                   ⣠⠶⠋               ⣀⣀            ⣀⣠⢤⡄   │
│      ⠒⠦⣄⡀      ⢀⣴⠟⠁         ⢀⣀  ⣀⡴⠒⢉⡡⠞       ⢀⣠⠴⠚⠉⣠⠴⠋    │ Pen error
│         ⢹⡄   ⡠⣲⣟⠁       ⣠⡶⣟⣴⠟⢁⡤⠞⢁⡤⠖⠉       ⣠⠖⠋ ⣠⠴⠊⠁      │  rms    10.106 mm
│         ⣸⠃⢀⡤⣪⠾⠁⠉⠛⠶⣤⣀⣀⣀⢔⣿⣿⣷⡟⢡⠶⠋⡠⠔⠉       ⢀⣠⠞⠁⣠⠴⠋⠁         │  worst  24.035 mm
│         ⣯⠔⢩⡾⠋   ⢀⣤⠶⣯⠞⣩⣿⣿⡟⢁⡟⢋⠔⠋   ⣀⣤⠾⣃⣤ ⣠⡞⠁⡠⢚⡵⠚⠋⢉⣩⣇   ⣀⣤⡤⢤│
│   ⡴⠊⠉⠉⠙⢶⣄⣴⠏   ⢀⣴⢟⣡⡞⢡⣾⢟⡿⢃⣴⡯⠞⠁  ⣀⢴⡾⣟⠵⠊⠁⢀⣼⠋⡰⠊ ⠛⠒⠒⣉⣽⠟⢁⣠⣴⠟⢋⡥⠞⠉│ rms by attempt
│  ⣸⠁    ⣠⡿⠳⣄⡀ ⣴⢟⣱⡫⠊⣴⡟⣵⠏⢠⡾⠋  ⣀⠴⣪⣿⠿⠊⠁  ⢀⣾⢡⠞    ⣀⡾⢋⣠⣴⠛⠉⡠⠞⠉   │  10┤⠒
│  ⡇    ⣴⠟  ⠈⢙⣾⠷⠛⠉⢀⣾⢋⡾⢃⣴⡿⠁⢀⡤⠞⢡⡾⠛⠁     ⣼⠇⣿ ⢀⣀⠴⠋⠛⢺⡽⠋⢀⠔⠋      │    │
│  ⡇  ⣠⡾⠁    ⠈⠁  ⢀⡾⠁⠾⠕⠁⠘⠷⠚⠉           ⢿⡬⠿⠒⠉  ⢠⡼⠋⣠⠜⠁        │    │
│  ⠳⠤⠞⠋          ⠈     ⣠⡴⠋             ⣀⣤⡄  ⣴⠏⣠⠚           │   1┤
│                    ⣴⠟⠋    ⣀⣀ ⢀⣠⡄  ⣠⣴⠿⠛⠉ ⢀⡼⢁⠞             │    │
│                ⠐⢶⣴⣟⠁   ⣀⠴⢋⣽⣣⠔⣫⡾⢁⣠⠞⠋    ⢠⢞⠔⠁              │    │
│                ⣰⠞⠁⣉⠿⢶⡦⣞⣁⣠⡾⠯⣅⣴⣫⣴⠋      ⢀⡏⠈                │ 0.1┤
│             ⢀⣴⡿⣁⠔⠋⢀⣴⡿⠁⢀⣾⠋ ⣠⡾⣫⠟⠁   ⣀⣤⡶⠖⣂⣤ ⣠⠤⠴⠒⠤⢄⡀         │    │
│           ⣠⠖⣿⡯⠚⠁ ⢐⣿⠟ ⣰⡟⠁⢀⡼⢋⡞⠁ ⣀⠤⣺⠿⣋⡥⠒⠉ ⠁⡞⠁     ⢹⡄        │    │
│       ⣀⣠⠶⠋⢁⡾⠋  ⢠⣮⡾⠃⢠⣾⠋ ⣠⡿⣵⠏⣀⠴⢋⣵⣿⠕⠊⠁     ⠙⠲⠤⣄⣀ ⢀⡾         │0.01┤
│      ⠉⠁  ⣠⡿⠁  ⣰⣵⠟ ⣰⡿⠁ ⣴⢟⣾⡧⠚⠁ ⠛⠋             ⠈⡩⠟⠒         │    └──────────────
│⣍⡉⠉⠉⠉⠉⠉⠒⠒⠲⠿⢥⣀⣀ ⠛⠁ ⣼⠟  ⣼⠋⠈⠉                 ⣀⡴⠊⠁           │     1           25
│ ⠉⠙⠒⠒        ⠈⠉⠑⠒⠦⢄⣀⡀                  ⣀⣠⠔⠋⠁              │
╰──────────────────────────────────────────────────────────╯
gain 11/6  lead 0ms  smoothing 12.8ms  slack 0.02  noise 0.003
╭──────────────────────────────────────────────────────────╮ Attempt 2
│        ⢸ ⣠⣴⡿⣿⡇ ⠙⠻⢶⣤⡀    ⢀⣀⣤⣶⠿⠛⠋⠁      ⢀⣀⣤⣴⣾⣿⣿⠭⠽⠿⠶⠖⢛⣁⣠⠤⠬⠟⣻│
│     ⠑⠲⠤⢄⣷⣿⠟ ⣿⡇    ⠉⠻⣶⣄⣤⣶⠿⠛⠙⠒⠒⠒⠒⠒⠒⠒⣒⣶⣾⡿⠟⠋⠽⠛⠉ ⢀⣠⡤⠖⠚⠋⠉   ⢀⡔⠁│ Pen error
│       ⣠⣿⡿⠙⠲⢤⣿⡧⣀   ⣠⣴⣿⡟⢿⣦⣀     ⣀⣤⠶⣿⣿⠟⠉   ⢀⣠⣶⠾⠟⠓⠂     ⢀⣀⣤⣤⠶│  rms    26.448 mm
│      ⣴⣿⠟⠁  ⢸⣿⡟⠺⣿⣶⣿⣟⣻⣧⡤⠤⠽⢿⣷⣄⣠⣴⠞⠋⣡⣾⠟⢇  ⣀⣴⠞⠋⠁     ⢀⣀⣤⣶⡾⠛⠋⠁  │  worst  73.704 mm
│     ⣼⣿⠟    ⢸⣿⡷⣻⡿⠟⠻⣿⣷⣄⡀  ⣠⣽⢿⣿⡄ ⣴⡿⠁⢀⣬⣷⡟⠋      ⣀⣴⣶⠿⠛⠉⣁⣠⣤⡤⠶⠶⠒│
│    ⣼⣿⠏   ⢀⣴⢾⣿⡾⠋  ⢰⠃⠙⢻⣿⣶⣾⣋⣠ ⠙⣿⣾⣟⣥⢾⣿⠟⠁⠙⢦⡀ ⢀⣤⣶⣾⢟⣫⣤⡶⠾⠛⠋⠉     │ rms by attempt
│   ⢰⣿⡿⠤⠤⢤⣴⠿⢧⣼⣿⠶⠾⠭⢭⣿⠭⢭⣿⠿⠏⠓⠒⠦⢤⣀⣸⣿⣿⣵⠟⠁  ⣀⡤⠿⣯⣷⣿⣿⡿⠟⠋⠁          │ 100┤
│  ⢀⣿⡿ ⢠⣴⠟⢁⣴⠟⢹⣿   ⢸⣧⣶⠟⠁  ⢀⣠⣴⠿⠋⢹⣿⡿⣅⣀⡤⠔⠉⠁⣤⣾⣿⢿⡏⠁             ⡜│    │
│  ⢸⣿⢃⣼⠟⠁⢀⣾⢳⠋⢹⣿⡓⠶⣄⣼⡟⠁ ⢀⣤⣾⣿⡯⠖⠉⠁⣼⢿⠔⠊⠉⠓⢤⣀⣼⡿⠻⡉⠓⢻⣦⣄ ⠤⠤⠤⣀⢤⣀⣀⡀ ⢠⠊ │    │ ⡇
│  ⣿⣿⠟⠁ ⢠⡿⠁⠈⠆⢸⣿⡇⣰⡿⢻⣷⣦⣞⠋ ⠉⠁   ⣼⠏ ⠑⢄⡀⢀⣴⣿⢿⣄⡤⠼⠳⣞⣹⣿⡏⠉⠳⣀⡾⠃  ⣹⡗⠁  │  10┤⠒⠁
│ ⣰⣿⡇  ⢠⡿     ⣿⣷⡟⢁⣼⣿⡍⠛⢷⣦⡀   ⣼⡏ ⣠⠄ ⣠⣾⣿⠛⠉⠈⠢  ⣨⣽⣟⣥⠶⠛⠉⢀⣠⡤⠞⠋    │    │
│⣾⠟⣿⡇ ⢠⡿⠁     ⣿⣏⣴⢿⡀⢻⣧⢀⡠⣽⢿⣦⡀⢰⣿⡤⢚⣩⣗⢻⣿⡿⣁⣀⡀⣀⣠⣶⢿⠿⣛⣉⣠⡤⠶⠚⠋⠁       │    │
│⠛⢳⣿⡇ ⣼⠁     ⣼⣿⣿  ⠉⠻⢿⣿⣾⣄⡀⢙⣿⣿⡯⢺⡋⢁⣴⣿⢏⣀⣤⡶⠿⣛⠽⠋⠉⠉⠉ ⣀⣠⠴⠚⠁        │   1┤
│  ⠸⡿⣴⡇     ⣰⡟⣹⣿    ⢀⡟⢿⣿⡛⠝⠋⢻⣿⣷⣿⣿⣽⣿⡟⢋⣡⠖⠊⠁  ⢀⣤⠶⠚⠉  ⢀⣀⣀⣀⣀⡤⠤   │    │
│   ⢻⡸⡟⣦⡆ ⢀⣾⠋⠉⠁⢿⡆  ⡰⣾⠁ ⠙⢿⣷⣄⣼⣿⣿⣿⣿⣿⠴⠛⠛⠶⢤⣀⣤⠶⢻⣭⣤⣤⠖⠒⠋⠉⠉         │    │
│    ⠈⠈⣀⠻⣦⡿⠁   ⠈⢧⢀⡾⠁⣿⢀⣠⣴⣾⣿⡿⠿⠥⠦⣽⣿⣧⠤⠤⢶⣚⡯⠝⠛⠛⠯⣄⡀⠈⠉⠒⠦⣄⡀         │ 0.1┤
│      ⢈⣽⠟⠳⣤⠤⠤⠤⠴⠞⠋⢀⣤⣿⣯⣷⡿⠻⠧⢤⣀⡤⠤⢴⡿⠯⠒⠊⠉       ⠉⠑⠲⠤⣀ ⠉⠙⠲⢄⡀     │    └──────────────
│     ⢀⣾⠟⠁ ⠙⢧⡀ ⢀⣠⡾⣫⣵⣿⣟⠉       ⢸                 ⠉⠓⠢⢄⣀⠈⠓⢄⡀  │     1           25
│    ⢠⣾⠏     ⣹⣴⢟⣥⣾⡿⠋⠸⣿⡄     ⢀⣠⠾⠁                     ⠉⠓⠢⠽⠂ │
╰──────────────────────────────────────────────────────────╯
gain 11/6  lead 0ms  smoothing 12.8ms  slack 0.02  noise 0.003
