# Notes

## Rules that always hold
1. The motors are never commanded past their limits, whatever the sensors say. No allowed settings
   change that or crash the program, however unstable the learning.
2. The firmware learns from its sensors alone, and never sees where the pen really is.
3. With the default settings, the scrawl turns into copperplate and stays that way: the error
   settles near a floor that slack and noise set.
4. A saved table reloads exactly, with its seed and its settings, and a nudge acts only once. So a
   lesson that's resumed with nothing changed matches one that ran on uninterrupted.
5. A damaged table file is refused.
6. Nothing is allocated during a stroke, and a few hundred attempts take seconds.
7. If a lesson's `--save` path is plainly unusable, the user is told before any attempt is made.
8. The file at the `--save` path changes only when the lesson stops, and then it holds that lesson's
   table.
9. Every attempt so far has a dot in the chart, in its column and at its height.
10. While its output is being read, a lesson that's stopped by a signal and resumed prints every
    attempt exactly once. A signal still stops and saves a lesson whose reader has stalled.

## Other rules
These are the rules that neither SPEC.md nor README.md gives.

### Options
- A gain, a slack or a noise is written in plain digits, with no sign or exponent. `.5` and `1.` are
  decimals. Places are counted as they're written, so 0.5000 isn't a gain, and nor is 1500/1000.
- A nudge may have one minus sign, as in `-.5` or `-0`, but no plus sign.
- A nudge that's cut short at a motor's limit gives no warning.
- A time that isn't whole ticks is refused, however near it is, and is never rounded.
- A wrong option is reported first, then anything wrong with `--load`, its seed, its slack or its
  noise, in that order, and then the `--save` path.

### Output
- A pipe or a file gets every attempt in turn, as plain text laid out for 80 by 24. A terminal shows
  each in place of the last, and one that's smaller than 46 by 14 shows the top left corner. A
  terminal whose TERM is dumb or isn't set is treated as a pipe.
- A picture's line of settings has all five. It takes one more row, so the smallest whole picture is
  then 46 by 15, and a narrow terminal cuts the line short.
- The error counts only the moments when the copybook's pen is down, and leaves out the nib's depth.
- `--csv` prints its heading together with the first attempt's line. So if the output is lost at
  once, the table has one attempt, as it does without `--csv`.
- A closed pipe ends the lesson quietly, with exit code 141.

### The chart
- A resumed lesson's chart is whole, since a table file holds every earlier attempt's error too.
- The chart runs from 10 mm down to 0.01, or from 100 down to 0.1 once any attempt has had an rms
  over 20.000 mm, even before the lesson was resumed. An error that's off the scale is drawn at its
  edge.
- The chart's columns of dots end at evenly spaced attempts, rounded down, from the axis's first to
  its last. Each stands for its own end and every attempt since the previous column's, and is drawn
  as soon as one of those has been made. It's the shortest unbroken run of dots that covers the
  heights of those made so far, and comes within one dot of the previous column's last attempt.

### Saving and loading
- An unusable `--save` path gets a "can't save" line and no output. That's a path whose folder is
  missing, that goes through a plain file, that is a folder or ends in a slash, a named pipe, a name
  that's too long, a place where the user may not save, or a disk that can't even take an empty
  file.
- The `--load` file, a link (even to a file that isn't there yet) and the null device are usable.
- If the save fails after a signal, nothing more is printed but the reason.
- If two lessons save to one file, the later save wins.
- A file in the first format gives no size, so how far to read it is worked out from the number of
  attempts that it gives.
