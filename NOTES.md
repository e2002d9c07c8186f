# Notes

## Open questions
- The spec doesn't say what happens when a saved lesson is resumed with another seed. The table file
  holds its seed, and a different `--seed` is refused, since the result would match neither lesson.

## Rules that always hold
1. The motors are never commanded past their limits, whatever the sensors say.
2. The firmware learns from its sensors alone, and never sees where the pen really is.
3. The scrawl turns into copperplate and stays that way: the error settles near a floor that slack
   and noise set.
4. A saved table reloads exactly, so a resumed lesson matches an uninterrupted one with that seed.
5. A damaged table file is refused.
6. Nothing is allocated during a stroke, and a few hundred attempts take seconds.
