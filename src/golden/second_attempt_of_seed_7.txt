╭──────────────────────────────────────────────────────────╮ Attempt 2
│                   ⢀⣠⠆                             ⢀⣀     │
│       ⢤⣀       ⢀⣠⠖⠉             ⢀⡤⠖⣫⠟         ⣀⠴⠒⠉⣉⠜     │ Pen error
│        ⠈⣿    ⣠⣶⣛⣁       ⣠⡄ ⣠⡤⢀⡠⠞⣁⡤⠚⠁       ⣠⠖⠋⠁⢀⡤⠚⠁      │  rms     7.983 mm
│        ⢠⡟ ⣠⢔⡽⠋ ⠉⠻⢶⣄ ⢀⣀⣴⣿⣋⣠⡾⢏⡴⢋⡠⠚⠁        ⣠⠞⠁⢀⡤⠚⠁         │  worst  19.198 mm
│        ⠸⠗⢋⡴⠏⠁   ⢀⣠⣭⣩⢟⡵⢋⢴⣿⢟⣽⣋⠔⠋   ⣀⣴⠆   ⢀⡴⠃⣠⠔⣩⠞⠋⣻     ⣀⣀⣤ │
│    ⣀⠤⢤⣀⡀⣠⠟⠁    ⣴⢟⣵⠋⣡⢟⠕⣣⠞⣡⡿⠋⠁  ⣠⢴⡿⢋⡡⠖⠋⠁⢠⡾⣡⠊⠁ ⠙⠒⣶⣫⡿⠃⣠⡴⢟⡭⠞⠁ │ rms by attempt
│  ⢀⡞   ⢠⡿⠛⠦⣄⡀ ⣠⣾⡵⠊⢀⣴⠿⢁⡾⢋⣴⠏  ⢀⡴⣪⣿⡯⠚⠉   ⢀⣿⠟⠁  ⢀⣠⣾⣟⣥⣶⠟⣡⠖⠉    │  10┤⠒⡄
│  ⢸  ⢀⣴⠏    ⠉⠹⠟⠉ ⢠⡿⠋⢠⣿⠕⢹⡟⣀⡤⠞⠁⠸⠛⠁      ⣸⡏ ⢀⡠⠖⠋⠈⢉⡴⢋⡵⠊⠁      │    │
│  ⠸⣄⡤⠟⠁          ⠛  ⠈⠁ ⠈⠉⠁            ⠘⠓⠋⠉   ⣴⢋⡵⠊         │    │
│                      ⣠⡤              ⣀⡀   ⢠⣾⡵⠉           │   1┤
│                   ⢀⣴⠟⠋           ⢀⡠⢖⣫⠟⠁  ⣰⣯⠊             │    │
│                 ⢠⣴⣟⠁    ⣀⣴⡆ ⣠⣴⠆⣠⢴⡫⠖⠉    ⣰⡟⠁              │    │
│               ⢀⣴⠋⠁⠙⣳⣦⣄⣠⣚⣵⣋⣤⣮⣿⢃⣼⠕⠋       ⠉                │ 0.1┤
│             ⣀⣴⠟⠁⣠⠔⢋⣽⠗⠋⣠⣟⠕⢋⡴⢋⡴⠋    ⢀⣠⠴⠂    ⢀⣀⣀⡀           │    │
│          ⢀⡤⢚⣵⢃⠴⠋ ⣠⡾⠃⢠⣾⠟⠁⣠⣞⣵⠟   ⣠⣴⠞⢋⡠⠴⠊⠉ ⢠⡞⠉  ⠉⢳⡄         │    │
│       ⣀⡴⠞⠉⢠⣾⠟⠁ ⢀⣼⠏ ⣰⠟⠁ ⣼⢟⣿⠋⢀⡠⢖⣿⣟⠥⠚⠉      ⠙⠒⠦⢤⣀⡼⠁         │0.01┤
│ ⢀⡤⠤⠤⠤⠬⠥⢤⣀⣰⡟⠁  ⠰⠟⠁ ⣴⠏ ⢀⡾⠃⠸⠧⠖⠋ ⠈⠉⠁           ⢀⡠⠞⠉          │    └──────────────
│ ⠈⢧⡀       ⠈⠉⠑⠒⠦⠤⣀⣈⠁  ⠈⠁                 ⢀⡤⠖⠋             │     1           25
│   ⠉⠒              ⠉⠑⠒⠤⠤⣀⣀⡀         ⣀⣠⠤⠖⠊⠁                │
╰──────────────────────────────────────────────────────────╯
