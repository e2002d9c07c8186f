# Reviews

## 2027-01-06, at commit 8977774

### Bug: the chart can leave out a nudge and the whole recovery from it
This is README.md's fourth experiment, with pictures in place of `--csv`:

    tmp/main --csv --save tmp/settled.table > /dev/null
    tmp/main --pause 0s -n 200 --load tmp/settled.table --gain 1/2 --nudge 0.05 > tmp/nudged.txt
    tmp/main --pause 0s -n 200 --load tmp/settled.table --gain 1/2 > tmp/plain.txt

**The right answer.** The nudged lesson's chart, "rms by attempt", rises to about 4 mm after attempt
300 and falls back, since attempts 301 to 303 are 4.291, 2.142 and 1.083 mm off. The ticket's purpose
is to "nudge the table and watch it recover", and NOTES.md says that a resumed lesson's chart is
whole. A narrow chart can't give each attempt a dot, but it shouldn't hide a fortyfold rise, and
nothing tells the student that it may.

**What it did.** In all 200 pictures, the nudged lesson's chart is the same as the plain one's, dot
for dot. This is the chart at attempt 330. The figures above it, and `--csv`, are right.

```text
  10┤⢢
    │⢸
    │⢸
   1┤ ⢇
    │  ⢣⡀
    │   ⠈⠦⢄    ⢀⠄
 0.1┤      ⠓⠑⠤⠢⠜
    │
    │
0.01┤
    └──────────────
     1          400
```

- With the default gain, the chart shows nothing of the nudge until attempt 311, when the error is
  down to 0.703 mm. At attempt 500 it has no rise at all.
- With `--gain 1/2 --nudge -0.3`, attempt 301 is 26.240 mm off, the lesson's worst. The chart changes
  to its 100 mm scale for that, but at attempt 500 it shows no such peak.
- A terminal of 200 by 60 leaves the peak out too.

### For the owner to decide
- **Should a student be told when a nudge is cut short?** NOTES.md asks this too. On the settled
  table with `--gain 0`, a nudge of 0.2 and then one of -0.2 leave 0.105 mm, but 0.5 and then -0.5
  leave 2.479 mm, with 24.829 at worst. Nothing is said.
- **Should a failed save show in the exit code after a signal?** `--save /dev/full` and SIGINT give
  130, as a good save does, so a script can't tell by it that the lesson is lost. README.md says so.
- **Should the last odd `--save` paths be refused at once?** With a link to a read-only file in /sys,
  the lesson plays to its end and is then lost, with exit code 1. README.md says so.
- **Should a second SIGINT wait for the save?** While the terminal is stopped by Ctrl-S, two SIGINTs
  sent from another process, half a second apart, end the lesson unsaved and with no message. That's
  the library's way of stopping, and README.md doesn't give it. One SIGINT saves the lesson, and so
  does typing Ctrl-C twice.

### What else was tried, with no bug found
- Options at their edges, oddly spelled, missing and repeated.
- 120 mixes of extreme settings and nudges. None crashed, and each resumed to the same pictures and
  bytes as an uninterrupted lesson. A settled lesson recovers from ±0.1, ±0.2 and ±0.5.
- 100,000 attempts with seed 3, which end at 0.090 mm. 300 attempts take 1.4 to 2 seconds.
- Tables from three earlier builds (77b91a1, afaa428 and 8538f63), in both formats. Each resumes
  exactly. With no nudge or one of 0, the saved bytes are the same as before there were nudges.
- 162 files that were cut, changed, extended or doubled, all refused, and 500 with a random byte and
  a mended checksum, with no crash. A 300 MB file that claims to be larger takes 300 MB of memory to
  refuse, which the owner has allowed.
- Loading and saving through a link, piping a table from one run into the next, twelve lessons
  saving to one file at once, and a file replaced or a folder moved during a lesson.
- SIGINT and SIGTERM with a full pipe or a stalled terminal, a closed pipe or terminal, and nohup.
- Terminals from 1 by 1 to 500 by 200, and TERM and the variables for color.

Not tried: permissions as another user, and a change of physics that the fingerprint would miss.

## 2027-01-06, a second review, at commit 799cf69

No new bug was found. The chart's bug above is still open, and it doesn't take a nudge to see it.

### The chart's bug again: a spell of unstable learning is drawn far too low

    tmp/main --csv -n 3000 --save tmp/long.table > /dev/null
    tmp/main --csv -n 25 --load tmp/long.table --save tmp/long.table --gain 2
    tmp/main --csv -n 300 --load tmp/long.table --save tmp/long.table --gain 1/6
    tmp/main -n 1 --load tmp/long.table

**The right answer.** The chart rises nearly to its 100 mm mark, since attempt 3026 is 81.811 mm off.

**What it did.** The rise ends at the 1 mm mark, so the first attempt's 10 mm looks like the worst.

### For the owner to decide
- **Should README.md say that its two higher gains don't really settle?** Its first and fourth
  experiments say that gains of 0.35 and 1/2 "settle higher". Their figures are right for the runs
  shown, and only the defaults are promised to settle. But a student who raises `-n` sees both creep
  up to about seven times that floor. These are averages of the last hundred attempts, in mm:

  | Options | As in README.md | `-n 5000` | `-n 20000` | `-n 60000` |
  |-|-|-|-|-|
  | the defaults | 0.10 | | 0.10 | 0.09 |
  | `--gain 0.35` | 0.15 | 0.15 | 0.34 | 1.13 |
  | `--load tmp/settled.table --nudge 0.05 --gain 1/2` | 0.21 | 0.74 | 1.50 | |

  A new lesson at 1/2 does the same with no nudge.
- **Should `--gain 0` leave the table alone?** A student may use it to stop the learning, but the
  settled table then forgets: it averages 0.14 mm after 300 more attempts, 0.40 after 1,000 and 1.08
  after 3,000. That follows from README.md's formula, but it isn't said in words.
- **Is a two-attempt fingerprint enough?** README.md gives this gap. A scratch build with its end
  stops at 1.0 radians, not 1.1, loads this build's tables with no warning. With the table of
  `-n 50 --lead 0s`, its attempt 51 is 74.741 mm off, where this build's is 79.512.

### What else was tried, with no bug found
- A separate model in Python of the nudge, the joints, the correction and the marking, with no slack
  or noise. In five mixes of tuning and nudge, including the ends of each range, all 150,000 saved
  commands and both printed errors match exactly.
- 64 seeds, including 0 and the largest. All differ, and average 0.099 to 0.113 mm by attempt 300.
  README.md's four floors hold to within 0.01 mm over 3,000 attempts.
- Tables that unstable tunings had wrecked, resumed with the defaults. Each is back near 0.1 mm
  within 3,000 attempts. After five of the largest nudges in a row, either way, 600 are enough.
- 800 runs that load and save one file, with SIGINT, SIGTERM, SIGHUP or SIGKILL at a random moment.
  The file always held the old table or the new one, and no hidden file outlasted a later save.
- A terminal that's resized throughout a lesson, a signal to a lesson that stays suspended for six
  seconds, a closed stdin, stdout and stderr, a nonblocking pipe, and a pause of 292 years.
- Limits on file size and open files. A save that hits the size limit leaves the old table.
- Paths: names that aren't UTF-8 or have 255 bytes, a hard link, `..` after a link, /dev/shm,
  /dev/fd, and the file that stdin or stdout is. Each was saved properly, or refused at once.

Not tried: permissions as another user.
