// All that the firmware knows of the machine that it runs on.

pub const ticks_per_second = 5000

// A stroke is one attempt at the whole phrase.
pub const stroke_ticks = 50_000

// The left shoulder, the right shoulder and the nib's lever, in that order.
pub const joint_count = 3
pub const left_shoulder = 0

// Angles are whole microradians from a joint's rest.
pub const counts_per_radian = 1_000_000.0
pub const motor_limit = 1_000_000
pub const sensor_limit = 1_200_000

// An angle for a motor to turn to.
pub type Command = i32 where -motor_limit <= it <= motor_limit

// An angle that a sensor measured, on the arm itself.
pub type Reading = i32 where -sensor_limit <= it <= sensor_limit

pub type Commands = [Command; joint_count]
pub type Readings = [Reading; joint_count]

pub port Arms {
  // Drives the motors for one tick, and then reads the sensors.
  tick(commands: Commands) -> Readings
}
