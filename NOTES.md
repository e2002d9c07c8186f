# Notes

## Open questions
- The spec doesn't say what happens when a saved lesson is resumed with another seed. The table file
  holds its seed, and a different `--seed` is refused, since the result would match neither lesson.
- Nor does it say what happens to a table from a version with other physics, lettering or tuning.
  That's refused too, with exit code 1, and there's no option to load it anyway.
- Two such tables aren't noticed, and go on as if they were this automaton's: one whose version
  differs only after the second attempt, and one in the first format from an edited first version.
  Should the fingerprint cover a longer lesson, which slows the build, and the first format be
  refused?
- A `--save` path that can't be written is found only when the lesson stops, and the lesson is lost.
  Should it be tried before the first attempt?
- `--save` replaces whatever the file held, even a longer lesson or a file that isn't a table. If
  two lessons save to one file, the later save wins. Should it refuse a file that it didn't load?
- A lesson is saved only once, so SIGKILL, SIGQUIT or a power cut loses all of that run. Should it
  be saved as it goes?
- The spec sets no longest lesson. So if a file's size or number of attempts is damaged, and it also
  has a huge tail, as much as it claims is read into memory before it's refused. Should there be a
  cap?

## Rules that always hold
1. The motors are never commanded past their limits, whatever the sensors say.
2. The firmware learns from its sensors alone, and never sees where the pen really is.
3. The scrawl turns into copperplate and stays that way: the error settles near a floor that slack
   and noise set.
4. A saved table reloads exactly, so a resumed lesson matches an uninterrupted one with that seed.
5. A damaged table file is refused.
6. Nothing is allocated during a stroke, and a few hundred attempts take seconds.

## Other rules
- A pipe or a file gets every attempt in turn, as plain text laid out for 80 by 24. A terminal shows
  each in place of the last, and one that's smaller than 46 by 14 shows the top left corner. A
  terminal whose TERM is dumb or isn't set is treated as a pipe.
- The error counts only the moments when the copybook's pen is down, and leaves out the nib's depth.
- An error that's off the chart's scale is drawn at its edge.
- The table is saved once, when the lesson stops: at its end, at SIGINT, SIGTERM or SIGHUP, or when
  the output fails. A closed pipe ends it quietly, with 141.
- A table file holds every earlier attempt's error too, so a resumed lesson's chart is whole.
- A table file in the first format, with no size or fingerprint, counts as the first automaton's,
  which is still today's. It's saved again in the new format, which the first version can't read.
- Loading stops soon after the size that a file gives, so a table that's followed by endless bytes
  is refused. In the first format, the size is worked out from the number of attempts that it gives.
