import ./hardware { Command, motor_limit }

// Holds the commands for a whole stroke, and returns the readings.
fn hold(edit machine: Automaton, commands: Commands) -> List<Readings> {
  with Arms = edit machine { List.filled_by(stroke_ticks, _ => Arms.tick(commands)) }
}

test "a flawless machine ends up where it's told, and its sensors say so" {
  var machine = Automaton(Flaws { slack: 0.0, noise: 0.0 }, random.new(1))
  last = hold(edit machine, [100_000, -200_000, 300_000])[stroke_ticks - 1]
  for at, wanted in [100_000, -200_000, 300_000] { expect (Int(last[at]) - wanted).abs() <= 1 }
  expect machine.path[0].distance_to(Pen {}) < 0.001
  expect machine.path[4999].distance_to(linkage.pen_at([0.1, -0.2, 0.3])) < 0.001
}

test "noise is slight and unbiased, and is in the sensors and not the pen" {
  var machine = Automaton(Flaws { slack: 0.0 }, random.new(1))
  sensor = each(0..joint_count)
  errors = hold(edit machine, [0, 0, 0]).map(readings => Int(readings[sensor]))
  deviation = F64(errors.sum(error => error * error) / errors.size).sqrt()
  expect 2700.0 < deviation < 3300.0
  expect (errors.sum() / errors.size).abs() < 400
  expect machine.path.all(at => at.distance_to(Pen {}) < 1e-9)
}

test "shaking the arms as hard as the motors can breaks nothing" (
  half_period: u16,
  seed: u64,
  flaws: Flaws,
) {
  var machine = Automaton(flaws, random.new(seed))
  with Arms = edit machine {
    for tick in 0..5000 {
      command: Command = if tick / (Int(half_period) + 1) % 2 == 0 {
        motor_limit
      } else {
        -motor_limit
      }

      _ = Arms.tick([command; joint_count])
    }
  }

  expect machine.path.all(at => at.x.is_finite() and at.y.is_finite())
}

test "the worst default noise at an end stop is within the sensor's range" {
  worst = linkage.end_stop + F64(Flaws {}.noise) * noise_kick / noise_decay
  expect worst * counts_per_radian < F64(sensor_limit)
}

test "a sensor that's pushed past its range reads its limit" {
  expect [-1.3, -1.2, -1.1875, 1.1875, 1.2, 1.3].map(sense)
    == [-1_200_000, -1_200_000, -1_187_500, 1_187_500, 1_200_000, 1_200_000]

  var machine = Automaton(Flaws { slack: 0.1, noise: 0.05 }, random.new(1))
  readings = hold(edit machine, [motor_limit, -motor_limit, 0])
  expect readings.map(all => all[0]).max() == 1_200_000
  expect readings.map(all => all[1]).min() == -1_200_000
}
