import ./settings { Flaws }
import ./tuning { Tuning }

fn gain_shown(text: Str) -> Text? { of_gain(try read_gain(text)) }

test "a gain is shown as a decimal if three places give it, and otherwise in lowest terms" {
  for (given, shown) in [
    ("0", "0"),
    ("0/7", "0"),
    ("2.000", "2"),
    ("1000/500", "2"),
    ("1.", "1"),
    (".5", "0.5"),
    ("0.350", "0.35"),
    ("1.999", "1.999"),
    ("1/1000", "0.001"),
    ("1/8", "0.125"),
    ("1/16", "1/16"),
    ("22/12", "11/6"),
    ("1000/999", "1000/999"),
  ] {
    expect gain_shown(given) == shown
  }
}

test "equal values are the same setting" {
  expect read_gain("0.5") == Gain { numerator: 1, denominator: 2 }
  expect read_gain("2/4") == read_gain("0.5")
  expect read_gain("100/600") == Tuning {}.gain
  expect read_lead(each("48ms", "0.048s", "48000us", "48.0000ms", "PT0.048S")) == Tuning {}.lead
  expect read_smoothing("12.8ms") == Tuning {}.smoothing
  expect read_slack("0.020000") == Flaws {}.slack and read_noise(".003") == Flaws {}.noise
}

test "every fraction of whole numbers up to 1000 is a gain, unless it's over 2" {
  for denominator in 1..=1000 {
    for numerator in 0..=1000 {
      gain = read_gain("{numerator}/{denominator}")
      expect (gain is none) == (numerator > 2 * denominator)
      if gain is some(read) {
        expect read.numerator * denominator == numerator * read.denominator
      }
    }
  }
}

test "so is every decimal of three places from 0 to 2" {
  for thousandths in 0..=2000 {
    gain = read_gain("{thousandths / 1000}.{(thousandths % 1000).zero_pad(3)}")
    expect gain is some(read) and read.numerator * 1000 == thousandths * read.denominator
  }
}

test "anything else isn't a gain" {
  for text in [
    "", ".", "/", "half", "2.001", "3", "201/100", "-1", "-0", "+1", "1e-1", "0.1234", "0.5000",
    "1..", " 1", "0,5", "1/0", "0/0", "1/", "/2", "1/2/3", "0.5/2", "1/-2", "1/1001", "1500/1000",
    "99999999999999999999", "9223372036854775", "1/99999999999999999999",
  ] {
    expect read_gain(text) is none
  }
}

test "a time is whole ticks within its range, and is never rounded" {
  expect ["0", "0s", "0.2ms", "200ms", "200.2ms"].map(read_lead) == [0, 0, 1, 1000, none]
  expect ["0s", "0.2ms", "100ms", "100.2ms"].map(read_smoothing) == [none, 1, 500, none]
  for text in ["", "48", "soon", "48.1ms", "48.0001ms", "48000001ns", "-0.2ms", "-0.1ms", "1000y"] {
    expect read_lead(text) is none and read_smoothing(text) is none
  }
}

test "slack and noise have up to six places, within their ranges" {
  expect ["0", "0.000001", "0.1", "0.100001"].map(read_slack) == [0.0, 0.000001, 0.1, none]
  expect ["0", "0.05", "0.050001"].map(read_noise) == [0.0, 0.05, none]
  for text in ["", "some", "-0.01", "0.0000001", "0.0100000", "1e-2", "1/100", "9223372036854"] {
    expect read_slack(text) is none and read_noise(text) is none
  }
}

test "a nudge is written as a slack is, but may start with a minus sign" {
  expect ["0", "-0", "0.05", "-0.075001", ".5", "-.5", "-0.000001"].map(read_nudge)
    == [0.0, 0.0, 0.05, -0.075001, 0.5, -0.5, -0.000001]
  sign = each("", "-")
  for text in [
    "", ".", "some", "0.500001", "1", "0.0000001", "0.0500000", "+0.1", "--0.1", "0.1-", "0.-1",
    " 0.1", "1e-2", "1/20", "9223372036854", "9223372036854.775808",
  ] {
    expect read_nudge(sign + text) is none
  }
}

test "any nudge reads back as it was" (angle: Nudge) { expect read_nudge(angle.text()) == angle }

test "the line has no needless zeros" {
  tuning = Tuning { gain: Gain { numerator: 7, denominator: 20 }, lead: 0 }
  expect line(Settings { tuning, flaws: Flaws { noise: 0.0 } })
    == "gain 0.35  lead 0ms  smoothing 12.8ms  slack 0.02  noise 0"
  expect line(Settings { tuning: Tuning { lead: 1000, smoothing: 1 }, flaws: Flaws { slack: 0.1 } })
    == "gain 1/6  lead 200ms  smoothing 0.2ms  slack 0.1  noise 0.003"
}

test "any line fits 80 columns, and its values read back as they were" (shown: Settings) {
  expect line(shown).size < 80
  words = line(shown).words().list()
  expect read_gain(words[1]) == shown.tuning.gain
  expect read_lead(words[3]) == shown.tuning.lead
  expect read_smoothing(words[5]) == shown.tuning.smoothing
  expect read_slack(words[7]) == shown.flaws.slack and read_noise(words[9]) == shown.flaws.noise
}

test "no text crashes a reader" (text: Text) {
  _ = (read_gain(text), read_lead(text), read_smoothing(text), read_slack(text), read_noise(text))
  _ = read_nudge(text)
}
