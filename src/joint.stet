// The physics of one joint. A servo motor turns a gear that has some slack, the gear winds a
// spring, and the spring swings the arm.
import math { tau }
import ./hardware { ticks_per_second }
import ./linkage { end_stop }

const tick_seconds = 1.0 / F64(ticks_per_second)

// The motor closes the gap to its command with this time constant.
const motor_lag_seconds = 0.012

// At this share of critical damping, each swing is about half as large as the one before.
const damping_ratio = 0.22

// Angles are in radians, and speeds in radians a second.
pub type Joint {
  stiffness: F64,
  damping: F64,
  slack: F64,
  motor: F64 = 0.0,
  speed: F64 = 0.0,
  pub readonly angle: F64,
}

// The arm rings at `hertz`, and can move by `slack` to either side of the motor without winding the
// spring. It starts still, at `angle`.
pub fn Joint.new(hertz: F64, slack: F64, angle: F64) -> Joint {
  natural = tau * hertz
  Joint { stiffness: natural * natural, damping: 2.0 * damping_ratio * natural, slack, angle }
}

// Updating the speed before the angle (semi-implicit Euler) keeps the spring from gaining energy.
pub fn Joint.tick(edit self, command: F64) {
  @motor += (command - @motor) * (tick_seconds / motor_lag_seconds)
  gap = @motor - @angle
  twist = gap - min(max(gap, -@slack), @slack)
  @speed += (@stiffness * twist - @damping * @speed) * tick_seconds
  @angle += @speed * tick_seconds
  if @angle.abs() > end_stop {
    @angle = end_stop.copysign(@angle)
    @speed = 0.0
  }
}
