usage: copperplate [options]
Watch a wobbly automaton teach itself to write copperplate.
  -n, --attempts N  how many more attempts to make (300 by default)
  --seed N          chooses the noise (1 by default, or the loaded lesson's)
  --pause TIME      how long to show each attempt; 0s turns pauses off (100ms by default)
  --load PATH       resume the lesson in this table file
  --save PATH       save the table to this file when the lesson stops
  --csv             print only each attempt's figures, with no pauses (off by default)
  --nudge RADIANS   first add this, once, to the left shoulder's commands (-0.5 to 0.5)
  --gain SHARE      the share of the error that's added (1/6 by default, or the lesson's)
  --lead TIME       how far ahead that error is taken (48ms by default, or the lesson's)
  --smoothing TIME  the time constant for smoothing it (12.8ms by default, or the lesson's)
  --slack RADIANS   each gear's slack to either side (0.02 by default, or the lesson's)
  --noise RADIANS   each sensor's standard deviation (0.003 by default, or the lesson's)
  -h, --help
