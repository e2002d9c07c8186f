import ./hardware { Readings }
import ./tuning { Lead }

// Arms whose sensors are stuck, whatever the motors do.
type StuckArms { readings: Readings, played: List<Commands> = [] }

StuckArms is Arms {
  fn tick(edit self, commands: Commands) -> Readings {
    @played.push(commands)
    @readings
  }
}

fn steady(commands: Commands) -> Table { List.filled(stroke_ticks, commands) }

test "it plays the table in order, and records the goal less each reading" {
  table: Table = List.filled_by(stroke_ticks, tick => [i32(tick), i32(-tick), 7])
  var firmware = Firmware(steady([10, 20, 30])), arms = StuckArms { readings: [1, 25, -3] }
  firmware.load(table)
  with Arms = edit arms { firmware.play() }
  expect arms.played == table
  expect firmware.errors.all(errors => errors == [9, -5, 33])
}

test "an error is added to the table earlier, smoothed, and scaled by the gain" {
  var firmware = Firmware(steady([0, 0, 0]))
  for tick in 19_990..=20_010 { firmware.errors[tick][1] = 600_000 }
  firmware.learn(Tuning {})

  change = firmware.table.map(commands => Int(commands[1]))
  middle = 20_000 - 240
  expect change.max() == change[middle]
  expect change[middle] < 20_000 and change[middle - 100] > 3000
  expect (change[middle - 100] - change[middle + 100]).abs() <= 2
  expect (change.sum() - 21 * 100_000).abs() < 1000
  expect firmware.table.all(commands => commands[0] == 0 and commands[2] == 0)
}

test "a steady table with no error stays as it is" (commands: Commands) {
  var firmware = Firmware(steady(commands))
  firmware.learn(Tuning {})
  expect firmware.table == steady(commands)
}

test "jammed arms drive the commands to the motors' limits and no further" {
  var firmware = Firmware(steady([0, 0, 0]))
  for _ in 0..8 {
    with Arms = StuckArms { readings: [-sensor_limit, sensor_limit, 0] } { firmware.play() }
    firmware.learn(Tuning {})
  }

  expect firmware.table == steady([1_000_000, -1_000_000, 0])

  // Nothing has wound up, so the first error the other way brings them back.
  with Arms = StuckArms { readings: [600, -600, 0] } { firmware.play() }
  firmware.learn(Tuning {})
  expect firmware.table == steady([999_900, -999_900, 0])
}

// The same filter in floats, for one joint.
fn plain_smooth(signal: [Int], ticks: F64) -> List<F64> {
  var values = signal.map(value => F64(value)), level = F64(signal[0])
  for _ in 0..2 {
    for edit value in values {
      level += (value - level) / ticks
      value = level
    }

    values.reverse()
  }

  values
}

test "smoothing matches a plain version, apart from rounding" (
  signal: List<[Error; joint_count]>,
  ticks: Smoothing,
) {
  if signal.is_empty() { return }
  var smoothed = copy signal
  smooth<max_error>(edit smoothed, ticks)
  for joint in 0..joint_count {
    expected = plain_smooth(signal.map(errors => Int(errors[joint])), F64(ticks))
    for tick, errors in smoothed { expect (F64(errors[joint]) - expected[tick]).abs() < 4.0 }
  }
}

test "the share of an error is rounded toward zero, even at the largest gain" {
  expect share_of(11, Gain { numerator: 1, denominator: 6 }) == 1
  expect share_of(-11, Gain { numerator: 1, denominator: 6 }) == -1
  expect share_of(-11, Gain { numerator: 11, denominator: 6 }) == -20
  expect share_of(max_error, Gain { numerator: 0, denominator: 1 }) == 0
  expect share_of(-max_error, Gain { numerator: 1999, denominator: 1000 }) == -4_397_800
}

// The table after one correction of an error that's zero but for a short pulse.
fn answer_to_a_pulse(tuning: Tuning) -> List<Int> {
  var firmware = Firmware(steady([0, 0, 0]))
  for tick in 19_990..=20_010 { firmware.errors[tick][1] = 400_000 }
  firmware.learn(tuning)
  firmware.table.map(commands => Int(commands[1]))
}

test "the gain sets a correction's size, the lead its time, and the smoothing its width" {
  lead: Lead = each(0, 1, 1000)
  gain = Gain { numerator: 2, denominator: 1 }
  sharp = answer_to_a_pulse(Tuning { gain, lead, smoothing: 1 })
  wide = answer_to_a_pulse(Tuning { gain, lead, smoothing: 500 })
  middle = 20_000 - lead
  expect sharp.max() == sharp[middle] and sharp[middle] > 799_000 and sharp[middle + 100] == 0
  expect wide.max() == wide[middle] and wide[middle] < 17_000 and wide[middle + 500] > 5000

  // Each pass of a filter ends with a remainder that's less than its time constant.
  expect 0 <= 21 * 800_000 - sharp.sum() < 2 * 2
  expect 0 <= 21 * 800_000 - wide.sum() < 2 * 2 * 500
}

test "a correction that's past the limits is smoothed before it's cut back" {
  var firmware = Firmware(steady([0, 0, 0]))
  firmware.errors[20_000][0] = max_error
  firmware.learn(Tuning { gain: Gain { numerator: 2, denominator: 1 }, lead: 0, smoothing: 1 })

  // The light smoothing leaves a third of the 4,400,000, and a sixth of it to either side.
  expect firmware.table[19_999..20_002].map(commands => commands[0] / 10)
    == [73_333, 100_000, 73_333]
}

test "a nudge stops at the motor's limit, at just the ticks where it would pass it" {
  sign: i32 = each(1, -1)
  var firmware = Firmware(steady([0, 7, -7]))
  for tick, command in [-1_000_000, 499_999, 500_000, 500_001, 1_000_000] {
    firmware.table[tick][0] = sign * i32(command)
  }

  firmware.nudge(sign * 500_000)
  expect firmware.table[..5].map(commands => sign * commands[0])
    == [-500_000, 999_999, 1_000_000, 1_000_000, 1_000_000]
  expect firmware.table[5..].all(commands => commands == [sign * 500_000, 7, -7])
}
