// Reads the options, and refuses any that isn't allowed.
import cli
import ./lesson { Nudge }
import ./setting_text
import ./settings { Choices }

type Count = Int where it >= 1, "must be at least 1"

// Watch a wobbly automaton teach itself to write copperplate.
pub data Options {
  attempts: Count = 300,    // how many more attempts to make
  seed: u64?,               // chooses the noise (1 by default, or the loaded lesson's)
  pause: Duration = 100ms,  // how long to show each attempt; 0s turns pauses off
  load: cli.File?,          // resume the lesson in this table file
  save: cli.File?,          // save the table to this file when the lesson stops
  csv: Bool,                // print only each attempt's figures, with no pauses (off by default)
  nudge: Text?,             // first add this, once, to the left shoulder's commands (-0.5 to 0.5)

  gain: Text?,       // the share of the error that's added (1/6 by default, or the lesson's)
  lead: Text?,       // how far ahead that error is taken (48ms by default, or the lesson's)
  smoothing: Text?,  // the time constant for smoothing it (12.8ms by default, or the lesson's)
  slack: Text?,      // each gear's slack to either side (0.02 by default, or the lesson's)
  noise: Text?,      // each sensor's standard deviation (0.003 by default, or the lesson's)
}

Options is cli.Cli {
  attempts as "-n --attempts N", seed as "--seed N", pause as "--pause TIME"
  gain as "--gain SHARE", lead as "--lead TIME", smoothing as "--smoothing TIME"
  slack as "--slack RADIANS", noise as "--noise RADIANS", nudge as "--nudge RADIANS"
}

// These options are parsed as text and then read here, so that any wrong value gets a line that
// says all that's allowed.
table Ranged | allowed: LogLine {
  gain       | "0 to 2, with up to three places or as a fraction of whole numbers up to 1000"
  lead       | "0s to 200ms, in whole ticks of 0.2ms"
  smoothing  | "0.2ms to 100ms, in whole ticks of 0.2ms"
  slack      | "0 to 0.1, with up to six places"
  noise      | "0 to 0.05, with up to six places"
  nudge      | "-0.5 to 0.5, with up to six places"
}

fn Ranged.refusal(self) -> cli.Error { cli.invalid("copperplate", "--{@name} must be {@allowed}") }

// Returns the options, with the settings and the nudge that they give.
pub fn read() -> (Options, Choices, Nudge) fails cli.Error {
  // The parser itself refuses a nudge that's missing or looks like an option, such as --0.1, but
  // doesn't say what's allowed.
  options = cli.read<Options>("copperplate") catch e {
    fail if e.name.unquoted() == "--nudge" { Ranged.nudge.refusal() } else { e }
  }

  choices = Choices {
    gain: value_of(:gain, options.gain, setting_text.read_gain),
    lead: value_of(:lead, options.lead, setting_text.read_lead),
    smoothing: value_of(:smoothing, options.smoothing, setting_text.read_smoothing),
    slack: value_of(:slack, options.slack, setting_text.read_slack),
    noise: value_of(:noise, options.noise, setting_text.read_noise),
  }

  nudge = value_of(:nudge, options.nudge, setting_text.read_nudge) else 0
  (options, choices, nudge)
}

// Returns none if the option wasn't given.
fn value_of<T>(option: Ranged, given: Text?, parse: fn(Str) -> T?) -> T? fails cli.Error {
  value = parse(try given) else fail option.refusal()
  value
}
