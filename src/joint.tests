// Holds a command for five seconds, and returns the angle after each tick.
fn step_response(slack: F64, command: F64) -> List<F64> {
  var joint = Joint(4.0, slack, 0.0), angles = List<F64>()
  for _ in 0..5 * ticks_per_second {
    joint.tick(command)
    angles.push(joint.angle)
  }

  angles
}

test "the arm overshoots as a damped spring does, and settles at its command" {
  angles = step_response(0.0, 0.1)
  peak = angles.find_max_by(angle => angle) else panic("there are angles")

  // In theory it's 49% after 128 ms. The motor's lag makes it a little smaller and later.
  expect 0.145 < angles[peak] < 0.149
  expect 0.128 < F64(peak) * tick_seconds < 0.145
  expect angles[angles.size - 1].is_near(0.1, 1e-6)
}

test "a command within the slack doesn't move the arm, and a larger one does" {
  expect step_response(0.01, each(0.009, -0.009)).all(angle => angle == 0.0)
  expect step_response(0.01, 0.02).any(angle => angle > 0.01)
}

test "an arm that overshoots too far hits its stop" {
  expect step_response(0.0, 1.0).max() == end_stop
  expect step_response(0.0, -1.0).min() == -end_stop
}
