# copperplate

This program lets a student of control watch a clumsy machine learn to write. It simulates an
automaton whose pen arms have springy joints, slack gears and noisy sensors. The automaton writes
the same phrase again and again in your terminal, and its scrawl turns into copperplate.

It learns by **iterative learning control**, which is a way to improve at a task that repeats. The
machine doesn't steer while it writes. It plays a stored list of motor commands, and records how far
it strayed. Afterward it adds a share of that error to the commands, so that the next attempt starts
out already correcting for the last one's mistakes.

This page uses a few words in a sense of its own:
- An **attempt**, or a stroke, writes the whole phrase once. A **lesson** is a series of attempts.
- A **tick** is one step of the automaton's time, which is 0.2 ms. An attempt has 50,000 of them.
- The **table** is the stored list of commands, with one for each motor at each tick. It's all that
  the automaton learns.
- The **firmware** is the automaton's own program, which plays the table and corrects it.
- The **error** is the pen's distance from where the **copybook**, the perfect phrase, has it. Each
  attempt is marked by its root mean square (rms) error, and by its worst.
- The **floor** is the level at which the error stops falling, because of the slack and the noise.

The first attempt is about 10 mm off. This is the 300th:

```text
╭──────────────────────────────────────────────────────────╮ Attempt 300
│                 ⢀⣀                                       │
│               ⢠⠖⢋⠞              ⡰⠊⡽           ⢀⡴⢋⡟       │ Pen error
│        ⣠⠖⠃  ⢀⡼⣫⠖⠉     ⢀⡀  ⣀   ⣠⠞⣡⠞⠁          ⣴⠏⡠⠋        │  rms     0.098 mm
│       ⡾⠁  ⣀⣴⠟⠋    ⠶  ⣠⠟⠁ ⣴⠏ ⢀⣴⣫⠚⠁          ⢠⣾⡥⠊          │  worst   0.477 mm
│       ⠉⠉⠉⢩⡾⠁    ⣤  ⢈⣽⠋⠉⢩⡿⠉⠉⣡⡾⠋  ⣀⡤⡄       ⣰⠿⢋⡤ ⢀⣤  ⢠⡄    │
│        ⢀⡴⠏    ⣠⡾⠃ ⣠⡿⠁⢀⣴⠟ ⢀⣴⠏  ⣠⣞⡵⠚⢁⡄    ⣠⡾⠋⢀⡼⠥⢶⡿⠁⢀⣴⠋ ⣠   │ rms by attempt
│   ⡴⠒⠒⣲⣴⠛⠁  ⢀⡠⣺⠟⣀⡴⢪⡟⣀⡴⣿⠋⣠⢴⡿⠃⣀⡤⣾⠏⢁⡤⠖⠁  ⣠⠴⢫⡟⢁⡠⠊ ⣰⠏⣀⢴⡿⣃⠔⠋⠁   │  10┤⢢
│   ⠓⠒⠋⠁⠈⠛⠒⠒⠚⠉ ⠉⠉⠁ ⠉⠉⠁ ⠉⠉⠁⠈⠉⠉  ⠈⠉⠁    ⠈⠁ ⠈⠋⠉   ⠉⠉⣡⡟⠋⠁      │    │⢸
│                                             ⣀⢴⡿⠋         │    │⢸⡀
│                    ⣀⣀              ⣀⡀     ⣠⠞⣡⠟⠁          │   1┤ ⢧
│                  ⣠⠞⢡⠏            ⣠⠋⡱⠃    ⣜⣡⠞⠃            │    │  ⢳⣀
│                ⢀⡼⢃⠔⠁   ⢀⡤  ⢠⡄  ⢠⠞⣡⠞⠁                     │    │   ⠉⠦⣤⣀
│               ⣠⢟⠕⠁ ⠚⠃⣀⣠⣟⣁⣀⣰⣟⣀ ⣴⡯⠞⠁                       │ 0.1┤      ⠛⠻⠷⠷⠷
│             ⢀⣴⠟⠁ ⣰⠆ ⢀⣼⠋ ⢀⣼⠃ ⢠⡾⠋⠁ ⣠⠶⣲                     │    │
│           ⢀⣴⡿⠁ ⣠⡾⠋⢀⣠⡿⠁⢀⣴⡟⠁⢀⣴⠟  ⣠⣾⠵⠊⣁⠤    ⢠⠖⠋⠉⠙⢲⡀         │    │
│        ⢀⡤⠚⢡⣟⣠⠴⢪⣿⣁⠴⢫⣟⣠⠴⢻⣟⣠⠖⣽⣋⣠⠴⢺⣏⣠⠴⠚⠁     ⠛⠤⠴⠂ ⣼⠁         │0.01┤
│           ⠈⠉   ⣉⣀⣀⣀⣉⣀⣀⠈⠁  ⠈⠁               ⣀⡴⠚⠁          │    └──────────────
│     ⣀⣠⠤⠔⠒⠒⠋⠉⠉⠉⠉       ⠉⠉⠉⠉⠉⠉⠑⠒⠒⠒⠒⠒⠒⠒⠒⠒⠒⠒⠒⠉⠉              │     1          400
│     ⠁                                                    │
╰──────────────────────────────────────────────────────────╯
```

The chart leaves no attempt out. Where several share a column of dots, it covers all their heights,
so even one bad attempt in a long lesson shows.

## Running it
You need Stet to build the program, and a terminal whose font has braille. From the top of this
project, build it and watch a lesson of 300 attempts, which takes half a minute:

    stet build -o tmp/copperplate
    tmp/copperplate

It draws larger in a larger window. With `--pause 0s`, the same lesson takes a second or two. Ctrl-C
stops it early, and `--help` lists all the options.

To get figures that you can plot, add `--csv`. It makes no pauses, and prints a line in place of
each picture, as the attempt ends. Here `-n` asks for just three attempts:

    tmp/copperplate --csv -n 3

```csv
attempt,rms_mm,worst_mm
1,10.106,24.035
2,7.985,19.248
3,6.407,15.453
```

`--save` writes the table to a file when the lesson stops, even if Ctrl-C stopped it, and replaces
whatever the file held. `--load` resumes the lesson, which then goes on exactly as if it had never
stopped. `--seed` chooses the sensors' noise, so the same seed gives the same lesson. The second of
these commands makes attempts 21 to 100:

    tmp/copperplate -n 20 --seed 7 --save tmp/my.table
    tmp/copperplate -n 80 --load tmp/my.table

## Tuning the lesson
A lesson has five settings. The first three decide how the firmware learns, and the last two decide
how clumsy the machine is.

| Option | Meaning | Allowed | Default |
|-|-|-|-|
| `--gain` | the share of the smoothed error that's added | 0 to 2 | 1/6 |
| `--lead` | how far ahead that error is taken | 0s to 200ms | 48ms |
| `--smoothing` | the time constant for smoothing it | 0.2ms (none) to 100ms | 12.8ms |
| `--slack` | each gear's slack to either side, in radians | 0 to 0.1 | 0.02 |
| `--noise` | each sensor's standard deviation, in radians | 0 to 0.05 | 0.003 |

A gain is a decimal of up to three places, or a fraction of whole numbers up to 1000. Times are
whole ticks of 0.2ms, and slack and noise have up to six places. Only the defaults are promised to
settle. An unstable lesson plays to its end, and a sensor that's pushed past 1.2 radians reads its
limit. Each picture ends with its settings, unless they're all the defaults.

`--gain 0` doesn't freeze a table. Whatever the gain, each correction also smooths the table
lightly, so that tremors can't build up. With no gain, nothing puts back what that rubs away, so a
settled lesson fades from 0.10 mm to 1.08 in 3,000 attempts.

A table file holds its settings, and a resumed lesson keeps each one that isn't given again. You can
give it a new gain, lead or smoothing, which first acts in the correction after the next attempt,
and is the one that's saved. Its seed, slack and noise can't change.

## Nudging the table
`--nudge RADIANS` disturbs a new or a resumed lesson. Once, before the run's first attempt, it adds
that angle to the left shoulder's command at every tick. The angle is from -0.5 to 0.5, with up to
six places, and a positive one swings the elbow outward. A command that would pass the motor's limit
of 1 radian stops there, so a large nudge is cut short wherever the shoulder is already far over.

A nudge isn't a setting. `--save` saves whatever remains of it in the table, and a resumed lesson is
nudged again only if `--nudge` is given again.

## Four experiments
**A higher gain learns faster, but doesn't settle.**

    tmp/copperplate --csv > tmp/usual.csv
    tmp/copperplate --csv --gain 0.35 > tmp/eager.csv

Plot both on a log scale. The eager lesson is under 1 mm by attempt 17, where the usual one takes
28. But it also copies more of each attempt's noise into its table, so its last hundred attempts
average 0.15 mm, against 0.10. It only levels off there, and then creeps up (see "Longer lessons").

**Without the lead, learning goes unstable.**

    tmp/copperplate -n 50 --lead 0s

The error falls for four attempts, to 8.753 mm, and then grows. It passes 20 mm at attempt 14, where
the chart changes its scale, and is 79.578 mm at the end. The arms answer late, so near the pitch
that they ring at, a correction that's made on time pushes the wrong way. A good start doesn't show
that a learning rule is stable.

**Lowering the gain near the floor averages the noise away.**

    tmp/copperplate --csv --noise 0.02 --save tmp/noisy.table > tmp/noisy.csv
    tmp/copperplate --csv --load tmp/noisy.table > tmp/kept.csv
    tmp/copperplate --csv --load tmp/noisy.table --gain 1/50 > tmp/lowered.csv

With noisy sensors the error stalls at 0.55 mm, and 300 more attempts leave it at 0.56. From the
same table, a gain of 1/50 brings it down to 0.25. Those are averages of the last hundred attempts.
So the floor isn't the machine's alone: learn quickly at first, and gently at the end.

**A higher gain wins the writing back sooner.**

    tmp/copperplate --csv --save tmp/settled.table > tmp/settled.csv
    tmp/copperplate --csv -n 200 --load tmp/settled.table --nudge 0.05 > tmp/gentle.csv
    tmp/copperplate --csv -n 200 --load tmp/settled.table --nudge 0.05 --gain 1/2 > tmp/brisk.csv

The nudge takes the error from 0.098 mm to 4.291 in both. Each correction then removes about the
gain's share of it, so the next attempt is 3.575 mm off with the usual 1/6, and 2.142 with 1/2. The
gentle lesson is back under 0.25 mm at attempt 318, and the brisk one at 306. But the brisk one
levels off higher: its last hundred attempts average 0.21 mm, against 0.09. Then it too creeps up.

## Longer lessons
A lesson of 20,000 attempts takes about two minutes. Each figure here averages a hundred attempts.

**The higher gains level off, and then creep up.**

    tmp/copperplate --csv -n 20000 --gain 0.35 > tmp/eager_long.csv
    tmp/copperplate --csv --save tmp/settled.table > tmp/settled.csv
    tmp/copperplate --csv -n 20000 --load tmp/settled.table --nudge 0.05 --gain 1/2 > tmp/brisk_long.csv

At 0.35, the error is still 0.15 mm after 5,000 attempts, but it's 0.34 after 20,000, and with
`-n 60000` it reaches 1.13. At 1/2, it's 0.74 after 5,000 and 1.50 after 20,000. The usual gain
stays at about 0.1 mm. So even a long level stretch doesn't show that a learning rule is stable.

## How it works
Two arms meet at the pen, and a third joint presses the nib to swell the downstrokes. Each joint is
a lagging motor, a gear with slack, and a spring that rings at 4 to 5 Hz (src/joint.stet). An
attempt takes ten seconds of the automaton's time.

The firmware (src/firmware.stet) plays its table with no feedback, records the goal less each
sensor's reading, and afterward corrects the table, in whole numbers:

    table[t] = clamp(smooth_lightly(table[t] + gain * smooth(error)[t + lead]))

The error on the screen is the pen's true distance from the copybook's, which the firmware never
sees. This is where its rms settles with the default tuning, over a few thousand attempts:

| The machine has | Floor |
|-|-|
| slack and noise | 0.09 mm |
| only noise | 0.07 mm |
| only slack | 0.05 mm |
| neither | 0.01 mm |

## Limits
### Stopping a lesson
Ctrl-C (SIGINT), SIGTERM and SIGHUP stop the lesson, and `--save` still saves it. The last attempt
that's printed is whole, and is the last one saved. So the output of a stopped lesson and of its
resumption has every attempt exactly once.

- A reader that's behind gets three seconds after the save to make room for that last attempt. If it
  doesn't, it counts as stalled, and the attempt is saved but may be missing or cut short, as when
  output is lost.
- The save usually takes an instant, but a terminal that has stopped reading can hold it up for two
  seconds. Left alone, the lesson is then saved, and the program ends about five seconds after the
  signal. That's its limit, so a disk that needs longer to save loses the lesson.
- A second Ctrl-C or SIGINT, 200 ms or more after the first signal, forces the stop. It ends the
  program at once, and loses the lesson if it hasn't been saved yet.
- A lesson is saved once, when it stops, so SIGKILL, SIGQUIT or a power cut loses all of that run.

### Saving a table
- `--save` replaces whatever its file held, even a longer lesson or something that isn't a table.
- A `--save` path that can't be used is refused before the first attempt, and missing folders aren't
  made.
- What can't be foreseen, such as a full disk, is reported when the lesson stops, and the lesson is
  lost. That also goes for a few odd places, such as a link to a file in /sys, or to someone else's
  file in a sticky folder.
- The path is tried with a hidden file beside it, which is removed at once. Only a kill in that
  instant leaves it, and the next save removes it.

### Loading a table
- A lesson can be resumed only with its own seed, slack and noise. Another value is refused, with
  exit code 2.
- A damaged file is refused. A lesson has no longest length, so the file may first be read into
  memory as far as the size that it claims.
- Tables from earlier versions load with the default settings. They're saved again in today's
  format, which those versions refuse.
- A table suits only the automaton that learned it. So its file has a fingerprint, which is a
  checksum of a two-attempt lesson that's run as the program is built. If you change the physics,
  the lettering or the learning's code in a way that shows in those two attempts, the fingerprint
  changes by itself, and older tables are refused, with no way to override that. A change that shows
  only later, or only with other settings than the defaults, leaves it as it was.
- A file in the first format has no fingerprint. It's taken to be the first automaton's, which is
  still today's.

### Exit codes
The exit code is 1 for a table that's refused or can't be read or saved, 2 for a wrong option, and 3
if output was lost. After a signal it's the signal's, such as 130, even if the save then failed,
which is reported on stderr.

## What's proved
These proofs begin once the options have been read, and don't cover what's shown. Reading the
options, the pictures and `--csv` are only tested.

**The motors.** Whatever the sensors read, and with any gain, lead and smoothing that's allowed, the
firmware's commands stay within the motors' limits, its arithmetic never overflows, and a correction
can't crash. A stroke sends exactly the table's commands, in order. The gain's share of an error is
exact, rounded toward zero. That the rest of a correction follows the formula above is only tested.

**The firmware sees only its sensors.** A stroke records the goal less each reading, and changes
nothing else. An attempt changes the firmware only by one stroke and one correction, and nothing
changes the lesson between a run's attempts. So neither the pen's true path nor the error on the
screen can steer the learning. That the readings are what a noisy sensor would give is only tested.

**A resumed lesson matches an uninterrupted one.** With any settings, and after any number of
attempts and nudges, a lesson that's saved and then resumed is exactly as it was, and an attempt
depends on nothing but the lesson.
- A new lesson starts from the beginning, with the seed and the settings that were asked for, and
  the defaults for the rest.
- `--load` starts the lesson that its file holds, and changes only a gain, a lead or a smoothing
  that was given. Any nudge comes after that.
- A table that this version saved, and that can be read, is refused only if it's since been changed,
  or if another seed, slack or noise is asked for. One with another seed, slack, noise or
  fingerprint is always refused.
- `--save` writes the lesson as its last attempt left it, to the file that was named. That's tried
  even if the output failed. If the run made no attempt, it's the lesson as its nudge left it.
- Saving at a signal, and resuming in a later build, are only tested.

**A nudge acts once.** A run nudges its lesson just once, before any attempt or save. At every tick,
the left shoulder's command moves by the whole angle, or stops at the motor's limit. The other
joints' commands, the copybook, the seed, the settings and the earlier errors stay as they were, and
a nudge of 0 changes nothing. That the angle is 0 when none is given, and that it's rightly turned
from radians into the motor's units, are only tested.

**The `--save` path is tried first, and the table is saved only when the lesson stops.**
- The path is tried after any table has been loaded, and no attempt is made or shown until it has
  passed. If it fails, the exit code is 1 and nothing is saved. Which paths pass is only tested.
- The path is tried by starting a save that's never finished. Something that isn't a plain file,
  such as a device, may get an empty write instead. That the trial leaves your file as it was, and
  no other file behind, is only tested.
- The table is saved at most once, after the lesson has stopped, and no attempt follows that.

**A damaged table file is refused.**
- That's proved if any one byte of a good file is changed, and if a file that this version saved is
  cut short anywhere, or has anything added to its end.
- Loading may stop reading early, but it accepts or refuses a file just as if it had read it all, so
  long as the file doesn't change meanwhile.
- After a refusal, no attempt is made and nothing is saved.
- No bytes can crash the code that decodes a file.

The compiler also checks that nothing is allocated during a stroke, by the firmware or the
simulation, or during a correction. In both, the firmware can reach nothing outside itself but the
arms' motors and sensors, and it never calls the simulation directly.

## What's only tested
- With the defaults, the error falls, and settles at a floor that slack and noise set. That it stays
  there is tested in two ways. Without slack or noise, a tremor in the table has to fade in one
  attempt, in each joint and at each of 108 pitches up to 2,500 Hz. With them,
  test/error_stays_low.sh follows a lesson for 6,000 attempts, and slow/error_stays_low.sh for
  20,000.
- No allowed settings crash the simulation or the display. That's tried at the ends of the ranges,
  and with generated settings.
- A new gain, lead or smoothing first acts after the next attempt.
- The commands above run as they're shown, and give those figures (test/first_lesson.sh,
  test/experiments.sh, and for the longer lessons, slow/longer_experiments.sh).
- A table from an earlier build resumes exactly. The fingerprint would miss a change that doesn't
  show in two attempts, so a test also holds a 300-attempt lesson to the first version's result.
- Every attempt has a dot in the chart, in its column and at its height. Generated lessons, at many
  sizes of chart, are compared dot for dot with a slow model.
- A lesson that a signal stops prints just the attempts that it saves, and one whose reader has
  stalled is still saved. That's tried with files, pipes and terminals (test/signals.py), and so is
  a second SIGINT.
- The physics, the filters, the marking, the display, `--csv`, the options and the speed are only
  tested.
- A file in the first format, which has no size, is refused if it's cut short or extended.
  A good one loads, however long its lesson was.
- Loading a table with a long tail reads about twice the size that the table gives, at most.
- Damage to several bytes is left to a CRC-32, which misses about one case in four billion, and even
  then a command past the limits, or a setting that isn't allowed, is refused.
- An unusable `--save` path is refused, and a usable one isn't. Permissions are tested on a
  simulated disk, and devices, pipes and links on the real system too (test/save_path.sh).
- A crash or a failing disk during a save leaves the old table or the new one.

## What's checked at run time
As it runs, the program checks that the phrase itself is within the motors' limits, that the
simulated pen's place is finite, that each sensor's angle is a number, and that a gain that was read
is in lowest terms.

## Finding your way in the code
src/main.stet runs a lesson from start to finish, and the other modules in src/ each do one part:

| Job | Modules |
|-|-|
| Reading the options | command_line, setting_text, settings, tuning |
| Starting or loading a lesson, and making its attempts | starting, lesson |
| Learning | firmware, hardware |
| Simulating the machine | automaton, joint, linkage, pen |
| Shaping the phrase | copybook, lettering |
| Drawing and printing | output, display, page, chart, canvas |
| Saving a table and reading it back | table_file, first_format, save_path |

A module's tests are beside it, and those in src/end_to_end/ run the whole command on a simulated
machine. The scripts in test/ try the built program. `stet prove --thorough` proves the claims, and
`stet test --thorough --scripts` runs all those tests. The scripts in slow/ take minutes, so they're
run by hand, with the built program's path. NOTES.md has the rules that a change has to keep.
