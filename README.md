# copperplate

A wobbly automaton teaches itself to write, by iterative learning control, while you watch. Its
first attempt is a scrawl, about 10 mm off. This is its 300th:

```text
╭──────────────────────────────────────────────────────────╮ Attempt 300
│                 ⢀⣀                                       │
│               ⢠⠖⢋⠞              ⡰⠊⡽           ⢀⡴⢋⡟       │ Pen error
│        ⣠⠖⠃  ⢀⡼⣫⠖⠉     ⢀⡀  ⣀   ⣠⠞⣡⠞⠁          ⣴⠏⡠⠋        │  rms     0.098 mm
│       ⡾⠁  ⣀⣴⠟⠋    ⠶  ⣠⠟⠁ ⣴⠏ ⢀⣴⣫⠚⠁          ⢠⣾⡥⠊          │  worst   0.477 mm
│       ⠉⠉⠉⢩⡾⠁    ⣤  ⢈⣽⠋⠉⢩⡿⠉⠉⣡⡾⠋  ⣀⡤⡄       ⣰⠿⢋⡤ ⢀⣤  ⢠⡄    │
│        ⢀⡴⠏    ⣠⡾⠃ ⣠⡿⠁⢀⣴⠟ ⢀⣴⠏  ⣠⣞⡵⠚⢁⡄    ⣠⡾⠋⢀⡼⠥⢶⡿⠁⢀⣴⠋ ⣠   │ rms by attempt
│   ⡴⠒⠒⣲⣴⠛⠁  ⢀⡠⣺⠟⣀⡴⢪⡟⣀⡴⣿⠋⣠⢴⡿⠃⣀⡤⣾⠏⢁⡤⠖⠁  ⣠⠴⢫⡟⢁⡠⠊ ⣰⠏⣀⢴⡿⣃⠔⠋⠁   │  10┤⢢
│   ⠓⠒⠋⠁⠈⠛⠒⠒⠚⠉ ⠉⠉⠁ ⠉⠉⠁ ⠉⠉⠁⠈⠉⠉  ⠈⠉⠁    ⠈⠁ ⠈⠋⠉   ⠉⠉⣡⡟⠋⠁      │    │⢸
│                                             ⣀⢴⡿⠋         │    │⢸
│                    ⣀⣀              ⣀⡀     ⣠⠞⣡⠟⠁          │   1┤ ⢇
│                  ⣠⠞⢡⠏            ⣠⠋⡱⠃    ⣜⣡⠞⠃            │    │  ⢣⡀
│                ⢀⡼⢃⠔⠁   ⢀⡤  ⢠⡄  ⢠⠞⣡⠞⠁                     │    │   ⠈⠦⢄
│               ⣠⢟⠕⠁ ⠚⠃⣀⣠⣟⣁⣀⣰⣟⣀ ⣴⡯⠞⠁                       │ 0.1┤      ⠓⠑⠤⠢⠄
│             ⢀⣴⠟⠁ ⣰⠆ ⢀⣼⠋ ⢀⣼⠃ ⢠⡾⠋⠁ ⣠⠶⣲                     │    │
│           ⢀⣴⡿⠁ ⣠⡾⠋⢀⣠⡿⠁⢀⣴⡟⠁⢀⣴⠟  ⣠⣾⠵⠊⣁⠤    ⢠⠖⠋⠉⠙⢲⡀         │    │
│        ⢀⡤⠚⢡⣟⣠⠴⢪⣿⣁⠴⢫⣟⣠⠴⢻⣟⣠⠖⣽⣋⣠⠴⢺⣏⣠⠴⠚⠁     ⠛⠤⠴⠂ ⣼⠁         │0.01┤
│           ⠈⠉   ⣉⣀⣀⣀⣉⣀⣀⠈⠁  ⠈⠁               ⣀⡴⠚⠁          │    └──────────────
│     ⣀⣠⠤⠔⠒⠒⠋⠉⠉⠉⠉       ⠉⠉⠉⠉⠉⠉⠑⠒⠒⠒⠒⠒⠒⠒⠒⠒⠒⠒⠒⠉⠉              │     1          400
│     ⠁                                                    │
╰──────────────────────────────────────────────────────────╯
```

## Running it
It needs a terminal whose font has braille, and draws larger in a larger window.

    stet build -o tmp/copperplate
    tmp/copperplate                                      # 300 attempts, in half a minute
    tmp/copperplate --pause 0s                           # the same, in about a second
    tmp/copperplate -n 20 --seed 7 --save tmp/my.table
    tmp/copperplate -n 80 --load tmp/my.table            # attempts 21 to 100

Ctrl-C stops the lesson, and `--save` still saves it. The exit code is 1 for a table that's refused
or can't be read or saved, 2 for a wrong option, and 3 if output was lost.

## How it works
Two arms meet at the pen, and a third joint presses the nib to swell the downstrokes. Each joint is
a lagging motor, a gear with slack, and a spring that rings at 4 to 5 Hz (src/joint.stet). A stroke,
which is one attempt at the whole phrase, is 50,000 ticks, or ten seconds of the automaton's time.

The firmware (src/firmware.stet) plays its table with no feedback, records the goal less each
sensor's reading, and afterward corrects the table, in whole numbers:

    table[t] = clamp(smooth_lightly(table[t] + smooth(error)[t + 48 ms] / 6))

The error on the screen is the pen's true distance from the copybook's, which the firmware never
sees. This is where its rms settles, over a few thousand attempts:

| The machine has | Floor |
|-|-|
| slack and noise | 0.09 mm |
| only noise | 0.07 mm |
| only slack | 0.05 mm |
| neither | 0.01 mm |

## What's proved
- Whatever the sensors read, the firmware's commands stay within the motors' limits, and its
  arithmetic never overflows. A stroke sends exactly the table's commands, in order.
- Nothing is allocated during a stroke, by the firmware or the simulation, or during a correction.
- The bytes that are saved decode to the same table, seed and history, and a resumed lesson starts
  with those. That it then goes on exactly as an uninterrupted one would is only tested.
- If any one byte of a good table file is changed, the file is refused. No bytes can crash the code
  that decodes it.

The compiler also checks that the firmware uses no port but the arms, and doesn't call the
simulation of the machine or its joints.

## What's only tested
- The error falls, and settles at a floor that slack and noise set. slow/long_lesson.sh follows it
  for 20,000 attempts.
- The physics, the filters, the display, the options and the speed.
- A file that's cut short or extended is refused. Damage to several bytes is left to a CRC-32, which
  misses about one case in four billion, and even then a command past the limits is refused.
- A crash or a failing disk during a save leaves the old table or the new one.

That the simulated pen's place is finite, and the sensors within their range, is checked at run time.
