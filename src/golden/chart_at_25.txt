  10┤⠒⡄
    │ ⠈⠢⡀
    │   ⠈⠑⠒⠤⠤⣀⣀⡀
   1┤          ⠈⠉⠑⠒
    │
    │
 0.1┤
    │
    │
0.01┤
    └──────────────
     1           25
