import ./hardware { Readings }

// Arms whose sensors are stuck, whatever the motors do.
type StuckArms { readings: Readings, played: List<Commands> = [] }

StuckArms is Arms {
  fn tick(edit self, commands: Commands) -> Readings {
    @played.push(commands)
    @readings
  }
}

fn steady(commands: Commands) -> Table { List.filled(stroke_ticks, commands) }

test "it plays the table in order, and records the goal less each reading" {
  table: Table = List.filled_by(stroke_ticks, tick => [i32(tick), i32(-tick), 7])
  var firmware = Firmware(steady([10, 20, 30])), arms = StuckArms { readings: [1, 25, -3] }
  firmware.load(table)
  with Arms = edit arms { firmware.play() }
  expect arms.played == table
  expect firmware.errors.all(errors => errors == [9, -5, 33])
}

test "an error is added to the table earlier, smoothed, and scaled by the gain" {
  var firmware = Firmware(steady([0, 0, 0]))
  for tick in 19_990..=20_010 { firmware.errors[tick][1] = 600_000 }
  firmware.learn()

  change = firmware.table.map(commands => Int(commands[1]))
  middle = 20_000 - 240
  expect change.max() == change[middle]
  expect change[middle] < 20_000 and change[middle - 100] > 3000
  expect (change[middle - 100] - change[middle + 100]).abs() <= 2
  expect (change.sum() - 21 * 100_000).abs() < 1000
  expect firmware.table.all(commands => commands[0] == 0 and commands[2] == 0)
}

test "a steady table with no error stays as it is" (commands: Commands) {
  var firmware = Firmware(steady(commands))
  firmware.learn()
  expect firmware.table == steady(commands)
}

test "jammed arms drive the commands to the motors' limits and no further" {
  var firmware = Firmware(steady([0, 0, 0]))
  for _ in 0..8 {
    with Arms = StuckArms { readings: [-sensor_limit, sensor_limit, 0] } { firmware.play() }
    firmware.learn()
  }

  expect firmware.table == steady([1_000_000, -1_000_000, 0])

  // Nothing has wound up, so the first error the other way brings them back.
  with Arms = StuckArms { readings: [600, -600, 0] } { firmware.play() }
  firmware.learn()
  expect firmware.table == steady([999_900, -999_900, 0])
}

// The same filter in floats, for one joint.
fn plain_smooth(signal: [Int], ticks: F64) -> List<F64> {
  var values = signal.map(value => F64(value)), level = F64(signal[0])
  for _ in 0..2 {
    for edit value in values {
      level += (value - level) / ticks
      value = level
    }

    values.reverse()
  }

  values
}

test "smoothing matches a plain version, apart from rounding" (signal: List<[Error; joint_count]>) {
  if signal.is_empty() { return }
  var smoothed = copy signal
  smooth<error_smoothing_ticks>(edit smoothed)
  for joint in 0..joint_count {
    expected = plain_smooth(signal.map(errors => Int(errors[joint])), F64(error_smoothing_ticks))
    for tick, errors in smoothed { expect (F64(errors[joint]) - expected[tick]).abs() < 4.0 }
  }
}
