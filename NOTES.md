# Notes

## Open questions
- How long may a reader take nothing before it counts as stalled? It gets three seconds after the
  save, so that the program ends about five seconds after a signal at most. One that's slower than
  that, with a full pipe, misses the last attempt.

## Rules that always hold
1. The motors are never commanded past their limits, whatever the sensors say.
2. The firmware learns from its sensors alone, and never sees where the pen really is.
3. With the default settings, the scrawl turns into copperplate and stays that way: the error
   settles near a floor that slack and noise set.
4. A saved table reloads exactly, so a resumed lesson matches an uninterrupted one with that seed.
5. A damaged table file is refused.
6. Nothing is allocated during a stroke, and a few hundred attempts take seconds.
7. If a lesson's `--save` path is plainly unusable, the user is told before any attempt is made.
8. The file at the `--save` path changes only when the lesson stops, and then it holds that lesson's
   table.
9. A lesson's settings travel with its table: resumed with none changed, it matches an uninterrupted
   one.
10. No allowed settings crash the program or command a motor past its limits, however unstable the
    learning.
11. With the default settings, a lesson learns and looks exactly as it did before there were any,
    but for the chart's dots.
12. A nudge acts once: a nudged lesson that's saved and then resumed matches one that ran on
    uninterrupted.
13. With no nudge, or a nudge of 0, a lesson learns, looks and is saved exactly as it was before
    there were nudges, but for the chart's dots.
14. Every attempt so far has a dot in the chart, in its column and at its height.
15. While its output is being read, a lesson that's stopped by a signal and resumed prints every
    attempt exactly once. A signal still stops and saves a lesson whose reader has stalled.

## Other rules
- A pipe or a file gets every attempt in turn, as plain text laid out for 80 by 24. A terminal shows
  each in place of the last, and one that's smaller than 46 by 14 shows the top left corner. A
  terminal whose TERM is dumb or isn't set is treated as a pipe.
- When any setting isn't its default, a picture ends with a line of all five. That takes one more
  row, so the smallest whole picture is then 46 by 15, and a narrow terminal cuts the line short.
- The error counts only the moments when the copybook's pen is down, and leaves out the nib's depth.
- The chart runs from 10 mm down to 0.01, or from 100 down to 0.1 once any attempt has had an rms
  over 20.000 mm, even before the lesson was resumed. An error that's off the scale is drawn at its
  edge.
- The chart's columns of dots end at evenly spaced attempts, rounded down, from the axis's first to
  its last. Each stands for its own end and every attempt since the previous column's, and is drawn
  as soon as one of those has been made. It's the shortest unbroken run of dots that covers the
  heights of those made so far, and comes within one dot of the previous column's last attempt.
- A gain, a slack or a noise is written in plain digits, with no sign or exponent. `.5` and `1.` are
  decimals. Places are counted as they're written, so 0.5000 isn't a gain, and nor is 1500/1000.
- A nudge may have one minus sign, as in `-.5` or `-0`, but no plus sign.
- A nudge that's cut short at a motor's limit gives no warning.
- If a nudged lesson stops before its first attempt, as when its terminal is lost, the table that's
  saved has the whole nudge. So it too is resumed without `--nudge`.
- A time that isn't whole ticks is refused, however near it is, and is never rounded.
- `--csv` prints its heading together with the first attempt's line. So if the output is lost at
  once, the table has one attempt, as it does without `--csv`.
- An unusable `--save` path is refused with exit code 1, a "can't save" line and no output. That's
  a path whose folder is missing, that goes through a plain file, that is a folder or ends in a
  slash, a named pipe, a name that's too long, or a place where the user may not save. Missing
  folders aren't made.
- A wrong option is reported first, then anything wrong with `--load`, its seed, its slack or its
  noise, in that order, and then the `--save` path.
- Trying the path leaves no trace, and refuses none that a table could be saved to, such as the
  `--load` file, a link (even to a file that isn't there yet) or the null device.
- A failure that can't be foreseen, such as a disk that fills or a folder that's removed, is
  reported when the lesson stops, with exit code 1. A disk that can't even take an empty file is
  reported at once.
- The table is saved once, when the lesson stops: at its end, at SIGINT, SIGTERM or SIGHUP, or when
  the output fails. A closed pipe ends it quietly, with 141. A second SIGINT forces the stop, and
  waits for neither the save nor the reader.
- After a signal, the table is saved first, and then whatever is left of the last attempt is
  printed. If that save fails, nothing more is printed but the reason.
- `--save` replaces whatever its file held. If two lessons save to one file, the later save wins.
- Resuming with another seed, slack or noise than the table's is refused, with exit code 2. Another
  gain, lead or smoothing first acts in the correction after the next attempt, and is the one saved.
- A table from before there were settings loads with the defaults. A file with a setting that no
  option could give is damaged.
- A table that another automaton learned is refused, with exit code 1, and nothing overrides that.
  The fingerprint that tells automata apart covers two attempts, with the default settings.
- A table file holds every earlier attempt's error too, so a resumed lesson's chart is whole.
- A table file in the first format, with no size or fingerprint, counts as the first automaton's,
  which is still today's, so it loads. It's saved again in the new format, which the first version
  can't read.
- Loading stops soon after the size that a file gives, so a table that's followed by endless bytes
  is refused. In the first format, the size is worked out from the number of attempts that it gives.
- A lesson has no longest length, so a damaged file may be read as far as the size that it claims.
