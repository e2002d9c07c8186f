// The automaton's firmware. It works in whole numbers, and its only view of the world is the Arms
// port, so it imports nothing of the simulation.
import ./hardware { Arms, Commands, joint_count, motor_limit, sensor_limit, stroke_ticks }

// An angle for each joint at each tick of the stroke.
pub type Table = List<Commands> where it.size == stroke_ticks

const max_error = motor_limit + sensor_limit

// How far a sensor fell short of the goal.
type Error = i32 where -max_error <= it <= max_error
type Errors = List<[Error; joint_count]> where it.size == stroke_ticks

// The goal is what the sensors should read, and the table is what the motors are told.
pub type Firmware { goal: Table, pub readonly table: Table, errors: Errors }

pub fn Firmware.new(take goal: Table, take table: Table) -> Firmware {
  Firmware { goal, table, errors: List.filled(stroke_ticks, [0; joint_count]) }
}

// Plays the table with no feedback, and records how far each joint strayed.
pub fn Firmware.play(edit self) uses Arms {
  for tick in 0..stroke_ticks {
    readings = Arms.tick(@table[tick])
    for joint in 0..joint_count { @errors[tick][joint] = @goal[tick][joint] - readings[joint] }
  }
}
