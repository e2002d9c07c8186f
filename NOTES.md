# Notes

## Open questions
None.

## Rules that always hold
1. The motors are never commanded past their limits, whatever the sensors say.
2. The firmware learns from its sensors alone, and never sees where the pen really is.
3. The scrawl turns into copperplate and stays that way: the error settles near a floor that slack
   and noise set.
4. A saved table reloads exactly, so a resumed lesson matches an uninterrupted one with that seed.
5. A damaged table file is refused.
6. Nothing is allocated during a stroke, and a few hundred attempts take seconds.
7. If a lesson's `--save` path is plainly unusable, the user is told before any attempt is made.
8. The file at the `--save` path changes only when the lesson stops, and then it holds that lesson's
   table.

## Other rules
- A pipe or a file gets every attempt in turn, as plain text laid out for 80 by 24. A terminal shows
  each in place of the last, and one that's smaller than 46 by 14 shows the top left corner. A
  terminal whose TERM is dumb or isn't set is treated as a pipe.
- The error counts only the moments when the copybook's pen is down, and leaves out the nib's depth.
- An error that's off the chart's scale is drawn at its edge.
- An unusable `--save` path is refused with exit code 1, a "can't save" line and no output. That's
  a path whose folder is missing, that goes through a plain file, that is a folder or ends in a
  slash, a named pipe, a name that's too long, or a place where the user may not save. Missing
  folders aren't made.
- A wrong option is reported first, then anything wrong with `--load` or its seed, and then the
  `--save` path.
- Trying the path leaves no trace, and refuses none that a table could be saved to, such as the
  `--load` file, a link (even to a file that isn't there yet) or the null device.
- A failure that can't be foreseen, such as a disk that fills or a folder that's removed, is
  reported when the lesson stops, with exit code 1. A disk that can't even take an empty file is
  reported at once.
- The table is saved once, when the lesson stops: at its end, at SIGINT, SIGTERM or SIGHUP, or when
  the output fails. A closed pipe ends it quietly, with 141.
- `--save` replaces whatever its file held. If two lessons save to one file, the later save wins.
- Resuming with another seed than the table's is refused, with exit code 2.
- A table that another automaton learned is refused, with exit code 1, and nothing overrides that.
  The fingerprint that tells automata apart covers two attempts.
- A table file holds every earlier attempt's error too, so a resumed lesson's chart is whole.
- A table file in the first format, with no size or fingerprint, counts as the first automaton's,
  which is still today's, so it loads. It's saved again in the new format, which the first version
  can't read.
- Loading stops soon after the size that a file gives, so a table that's followed by endless bytes
  is refused. In the first format, the size is worked out from the number of attempts that it gives.
- A lesson has no longest length, so a damaged file may be read as far as the size that it claims.
