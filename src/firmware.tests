import ./hardware { Reading, Readings }

// Arms whose sensors are stuck, whatever the motors do.
type StuckArms { readings: Readings, played: List<Commands> = [] }

StuckArms is Arms {
  fn tick(edit self, commands: Commands) -> Readings {
    @played.push(commands)
    @readings
  }
}

fn steady(commands: Commands) -> Table { List.filled(stroke_ticks, commands) }

test "it plays the table in order, and records the goal less each reading" {
  table: Table = List.filled_by(stroke_ticks, tick => [i32(tick), i32(-tick), 7])
  var firmware = Firmware(steady([10, 20, 30]), table), arms = StuckArms { readings: [1, 25, -3] }
  with Arms = edit arms { firmware.play() }
  expect arms.played == table
  expect firmware.errors.all(errors => errors == [9, -5, 33])
}
