// The automaton's firmware. It works in whole numbers, and its only view of the world is the Arms
// port, so it imports nothing of the simulation.

// Every number here is proved to fit the range of its type, whatever the sensors read.
must only panic explicitly

import ./hardware { Arms, Command, Commands, joint_count, motor_limit, sensor_limit, stroke_ticks }

// An angle for each joint at each tick of the stroke.
pub type Table = List<Commands> where it.size == stroke_ticks

// The tuning. Each attempt adds a sixth of its error, so the scrawl is seen to fade.
const gain_divisor = 6

// The arms answer a command late, so each command learns from the error 48 ms after it. With much
// less lead they ring louder at each attempt, and with much more they grow a fast tremor.
const lead_ticks = 240

// The time constant for smoothing the error, which keeps the sensors' noise out of the table.
const error_smoothing_ticks = 64

// The table is smoothed too, very lightly. No one lead suits every frequency, so without this the
// tremors that the arms can hardly follow would build up over thousands of attempts.
const table_smoothing_ticks = 2

const max_error = motor_limit + sensor_limit

// How far a sensor fell short of the goal.
type Error = i32 where -max_error <= it <= max_error
type Errors = List<[Error; joint_count]> where it.size == stroke_ticks

// The goal is what the sensors should read, and the table is what the motors are told.
pub type Firmware { pub readonly goal: Table, pub readonly table: Table, errors: Errors }

// The first table is the goal itself, which would be right if the arms were rigid.
pub fn Firmware.new(goal: Table) -> Firmware {
  Firmware { goal, table: goal, errors: List.filled(stroke_ticks, [0; joint_count]) }
}

pub fn Firmware.load(edit self, take table: Table) { @table = table }

// Whether it's just as if it had been given this goal, and had then loaded its table.
pub spec fn Firmware.has_only_its_table(self, goal: Table) -> Bool {
  self == Firmware { goal, table: @table, errors: List.filled(stroke_ticks, [0; joint_count]) }
}

// Plays the table with no feedback, and records how far each joint strayed.
pub fn Firmware.play(edit self) uses Arms {
  claim Arms.tick.calls.size == stroke_ticks
  claim before Arms.tick(commands) { commands == (old @table)[Arms.tick.calls.size] }
  claim @goal == old @goal and @table == old @table
  claim every tick in 0..stroke_ticks {
    Arms.tick.calls[tick].result is some(readings) and every joint in 0..joint_count {
      @errors[tick][joint] == @goal[tick][joint] - readings[joint]
    }
  }

  for tick in 0..stroke_ticks {
    readings = Arms.tick(@table[tick])
    for joint in 0..joint_count { @errors[tick][joint] = @goal[tick][joint] - readings[joint] }
  }
}

// Corrects the table by the errors of the stroke just played, and uses those up as scratch space.
// It wipes that afterward, so that the table is all that the firmware remembers.
pub fn Firmware.learn(edit self) uses nothing {
  claim @has_only_its_table(old @goal)
  claim never allocates
  claim never panics

  smooth<error_smoothing_ticks>(edit @errors)
  for tick in 0..stroke_ticks {
    ahead = @errors[min(tick + lead_ticks, stroke_ticks - 1)]
    for joint in 0..joint_count {
      @errors[tick][joint] = @table[tick][joint] + ahead[joint] / gain_divisor
    }
  }

  smooth<table_smoothing_ticks>(edit @errors)
  for tick in 0..stroke_ticks {
    for joint in 0..joint_count { @table[tick][joint] = within_limits(@errors[tick][joint]) }
  }

  @errors.fill([0; joint_count])
}

// It's the stored command that saturates, so an error that a motor can't cure doesn't wind up.
fn within_limits(wanted: i32) -> Command {
  claim if -motor_limit <= wanted <= motor_limit { result == wanted }

  wanted.clamp(-motor_limit, motor_limit)
}

// A low-pass filter with a time constant of n ticks. It runs forward and then backward, so that
// the two delays cancel.
fn smooth<n>(edit signal: [[Error; joint_count]]) {
  require not signal.is_empty()

  first = signal[0]
  var filters = [LowPass<n>(first[0]), LowPass<n>(first[1]), LowPass<n>(first[2])]
  for tick in 0..signal.size {
    for joint in 0..joint_count {
      signal[tick][joint] = filters[joint].next(signal[tick][joint])
    }
  }

  for tick in reverse 0..signal.size {
    for joint in 0..joint_count {
      signal[tick][joint] = filters[joint].next(signal[tick][joint])
    }
  }
}

// Keeping n times the output carries each remainder forward, so small inputs aren't rounded away.
type LowPass<n> { total: Int } where -n * max_error <= total <= n * max_error

fn LowPass.new<n>(level: Error) -> LowPass<n> { LowPass { total: n * Int(level) } }

fn LowPass.next<n>(edit self, input: Error) -> Error {
  @total += input - @total / n
  Error(@total / n)
}
