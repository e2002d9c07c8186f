# Reviews

## 2027-01-06, at commit 8977774

### Bug: the chart can leave out a nudge and the whole recovery from it
This is README.md's fourth experiment, with pictures in place of `--csv`:

    tmp/main --csv --save tmp/settled.table > /dev/null
    tmp/main --pause 0s -n 200 --load tmp/settled.table --gain 1/2 --nudge 0.05 > tmp/nudged.txt
    tmp/main --pause 0s -n 200 --load tmp/settled.table --gain 1/2 > tmp/plain.txt

**The right answer.** The nudged lesson's chart, "rms by attempt", rises to about 4 mm after attempt
300 and falls back, since attempts 301 to 303 are 4.291, 2.142 and 1.083 mm off. The ticket's purpose
is to "nudge the table and watch it recover", and NOTES.md says that a resumed lesson's chart is
whole. A narrow chart can't give each attempt a dot, but it shouldn't hide a fortyfold rise, and
nothing tells the student that it may.

**What it did.** In all 200 pictures, the nudged lesson's chart is the same as the plain one's, dot
for dot. This is the chart at attempt 330. The figures above it, and `--csv`, are right.

```text
  10┤⢢
    │⢸
    │⢸
   1┤ ⢇
    │  ⢣⡀
    │   ⠈⠦⢄    ⢀⠄
 0.1┤      ⠓⠑⠤⠢⠜
    │
    │
0.01┤
    └──────────────
     1          400
```

- With the default gain, the chart shows nothing of the nudge until attempt 311, when the error is
  down to 0.703 mm. At attempt 500 it has no rise at all.
- With `--gain 1/2 --nudge -0.3`, attempt 301 is 26.240 mm off, the lesson's worst. The chart changes
  to its 100 mm scale for that, but at attempt 500 it shows no such peak.
- A terminal of 200 by 60 leaves the peak out too.

### For the owner to decide
- **Should a student be told when a nudge is cut short?** NOTES.md asks this too. On the settled
  table with `--gain 0`, a nudge of 0.2 and then one of -0.2 leave 0.105 mm, but 0.5 and then -0.5
  leave 2.479 mm, with 24.829 at worst. Nothing is said.
- **Should a failed save show in the exit code after a signal?** `--save /dev/full` and SIGINT give
  130, as a good save does, so a script can't tell by it that the lesson is lost. README.md says so.
- **Should the last odd `--save` paths be refused at once?** With a link to a read-only file in /sys,
  the lesson plays to its end and is then lost, with exit code 1. README.md says so.
- **Should a second SIGINT wait for the save?** While the terminal is stopped by Ctrl-S, two SIGINTs
  sent from another process, half a second apart, end the lesson unsaved and with no message. That's
  the library's way of stopping, and README.md doesn't give it. One SIGINT saves the lesson, and so
  does typing Ctrl-C twice.

### What else was tried, with no bug found
- Options at their edges, oddly spelled, missing and repeated.
- 120 mixes of extreme settings and nudges. None crashed, and each resumed to the same pictures and
  bytes as an uninterrupted lesson. A settled lesson recovers from ±0.1, ±0.2 and ±0.5.
- 100,000 attempts with seed 3, which end at 0.090 mm. 300 attempts take 1.4 to 2 seconds.
- Tables from three earlier builds (77b91a1, afaa428 and 8538f63), in both formats. Each resumes
  exactly. With no nudge or one of 0, the saved bytes are the same as before there were nudges.
- 162 files that were cut, changed, extended or doubled, all refused, and 500 with a random byte and
  a mended checksum, with no crash. A 300 MB file that claims to be larger takes 300 MB of memory to
  refuse, which the owner has allowed.
- Loading and saving through a link, piping a table from one run into the next, twelve lessons
  saving to one file at once, and a file replaced or a folder moved during a lesson.
- SIGINT and SIGTERM with a full pipe or a stalled terminal, a closed pipe or terminal, and nohup.
- Terminals from 1 by 1 to 500 by 200, and TERM and the variables for color.

Not tried: permissions as another user, and a change of physics that the fingerprint would miss.
