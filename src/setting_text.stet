// Settings and nudges as a student writes and sees them. Each reader returns none for what isn't
// allowed.
import cli
import decimal
import ./hardware { ticks_per_second }
import ./lesson { Nudge }
import ./settings { Noise, Radians, Settings, Slack }
import ./tuning { Gain, Lead, Smoothing }

const tick = 1s / ticks_per_second

pub fn read_gain(text: Str) -> Gain? {
  (above, some(below)) = text.cut('/') else return Gain.of_thousandths(try read_decimal(text, 3))
  Gain.of_fraction(try above.parse_digits(10), try below.parse_digits(10))
}

pub fn read_lead(text: Str) -> Lead? { Lead.of(try read_ticks(text)) }
pub fn read_smoothing(text: Str) -> Smoothing? { Smoothing.of(try read_ticks(text)) }
pub fn read_slack(text: Str) -> Slack? { Slack.of(Radians.units(try read_decimal(text, 6))) }
pub fn read_noise(text: Str) -> Noise? { Noise.of(Radians.units(try read_decimal(text, 6))) }

pub fn read_nudge(text: Str) -> Nudge? {
  size = try read_decimal(text.strip_prefix("-") else text, 6)
  Nudge.of(Radians.units(if text.starts_with("-") { -size } else { size }))
}

// Reads plain digits with up to this many places, and counts in units of the last place.
fn read_decimal(text: Str, places: Size) -> Int? {
  if not text.bytes.all(byte => byte is '0'..='9' | '.') { return none }
  if text.cut('.').1 is some(fraction) and fraction.size > places { return none }
  decimal.read(text, places)
}

data TimeOption is cli.Cli { time: Duration }

// This is the parser that reads --pause. `time.parse_duration` would round 48.0001ms to a tick.
fn read_ticks(text: Str) -> Int? {
  option = cli.parse<TimeOption>("copperplate", ["--time={text}"]) catch _ { return none }
  ticks = option.time / tick
  if tick * ticks == option.time { ticks } else { none }
}

// The last line of a picture.
pub fn line(shown: Settings) -> Text {
  [
    "gain {of_gain(shown.tuning.gain)}",
    "lead {of_ticks(shown.tuning.lead)}",
    "smoothing {of_ticks(shown.tuning.smoothing)}",
    "slack {of_radians(shown.flaws.slack)}",
    "noise {of_radians(shown.flaws.noise)}",
  ].join("  ")
}

fn of_gain(gain: Gain) -> Text {
  if 1000 % gain.denominator != 0 { return "{gain.numerator}/{gain.denominator}" }
  decimal.text(1000 * gain.numerator / gain.denominator, 3).without_trailing_zeros()
}

fn of_ticks(ticks: Int) -> Text {
  "{decimal.text((tick * ticks).micros(), 3).without_trailing_zeros()}ms"
}

pub fn of_radians(angle: Radians) -> Text { angle.text().without_trailing_zeros() }
