 100┤
    │          ⢠
    │          ⢸
  10┤⢢         ⢸
    │⢸         ⢸
    │⢸⡀        ⢸
   1┤ ⢧        ⢸
    │  ⢳⣀      ⢸
    │   ⠉⠦⣤⣀   ⢸
 0.1┤      ⠛⠻⠷⠷⠿
    └──────────────
     1          400
