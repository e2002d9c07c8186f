// The automaton's firmware. It works in whole numbers, and its only view of the world is the Arms
// port, so it imports nothing of the simulation.

// Every number here is proved to fit the range of its type, whatever the sensors read.
must only panic explicitly

import ./hardware { Arms, Command, Commands }
import ./hardware { joint_count, left_shoulder, motor_limit, sensor_limit, stroke_ticks }
import ./tuning { Gain, Smoothing, Tuning }

// An angle for each joint at each tick of the stroke.
pub type Table = List<Commands> where it.size == stroke_ticks

// Whatever the tuning, the table is smoothed very lightly. No one lead suits every frequency, so
// without this the tremors that the arms can hardly follow would build up over thousands of
// attempts.
const table_smoothing_ticks = 2

const max_error = motor_limit + sensor_limit
const max_wanted = motor_limit + 2 * max_error

type Within<limit> = i32 where -limit <= it <= limit

// How far a sensor fell short of the goal.
type Error = Within<max_error>
type Errors = List<[Error; joint_count]> where it.size == stroke_ticks

// The corrected commands, before they're brought within the motors' limits.
type Wanted = List<[Within<max_wanted>; joint_count]> where it.size == stroke_ticks

// The goal is what the sensors should read, and the table is what the motors are told.
pub type Firmware {
  pub readonly goal: Table,
  pub readonly table: Table,
  errors: Errors,
  wanted: Wanted,
}

// The first table is the goal itself, which would be right if the arms were rigid.
pub fn Firmware.new(goal: Table) -> Firmware {
  Firmware {
    goal,
    table: goal,
    errors: List.filled(stroke_ticks, [0; joint_count]),
    wanted: List.filled(stroke_ticks, [0; joint_count]),
  }
}

pub fn Firmware.load(edit self, take table: Table) { @table = table }

// Adds an angle to the left shoulder's command at every tick, as far as the motor's limits allow.
pub fn Firmware.nudge(edit self, angle: Command) {
  claim identical(self, Firmware { ..old self, table: @table })
  claim is_nudged(@table, old @table, angle)

  for tick in 0..stroke_ticks {
    @table[tick][left_shoulder] = within_limits(@table[tick][left_shoulder] + angle)
  }
}

// At every tick, the left shoulder has moved by the whole angle or has stopped at the limit that it
// would have passed, and the other joints haven't moved.
pub spec fn is_nudged(now: Table, before: Table, angle: Int) -> Bool {
  every tick in 0..stroke_ticks {
    now[tick][0] == max(-motor_limit, min(before[tick][0] + angle, motor_limit))
      and now[tick][1] == before[tick][1]
      and now[tick][2] == before[tick][2]
  }
}

// Whether it's just as if it had been given this goal, and had then loaded its table.
pub spec fn Firmware.has_only_its_table(self, goal: Table) -> Bool {
  self == Firmware {
    goal,
    table: @table,
    errors: List.filled(stroke_ticks, [0; joint_count]),
    wanted: List.filled(stroke_ticks, [0; joint_count]),
  }
}

// Plays the table with no feedback, and records how far each joint strayed.
pub fn Firmware.play(edit self) uses Arms {
  claim Arms.tick.calls.size == stroke_ticks
  claim before Arms.tick(commands) { commands == (old @table)[Arms.tick.calls.size] }
  claim @goal == old @goal and @table == old @table
  claim every tick in 0..stroke_ticks {
    Arms.tick.calls[tick].result is some(readings) and every joint in 0..joint_count {
      @errors[tick][joint] == @goal[tick][joint] - readings[joint]
    }
  }

  for tick in 0..stroke_ticks {
    readings = Arms.tick(@table[tick])
    for joint in 0..joint_count { @errors[tick][joint] = @goal[tick][joint] - readings[joint] }
  }
}

// Corrects the table by the errors of the stroke just played. It wipes those and its scratch space
// afterward, so that the table is all that the firmware remembers.
pub fn Firmware.learn(edit self, tuning: Tuning) uses nothing {
  claim @has_only_its_table(old @goal)
  claim never allocates
  claim never panics

  // These do the same, but the first is compiled to divide by constants, which is much quicker.
  if tuning == Tuning {} { @correct(Tuning {}) } else { @correct(tuning) }
  @errors.fill([0; joint_count])
  @wanted.fill([0; joint_count])
}

inline fn Firmware.correct(edit self, tuning: Tuning) {
  smooth<max_error>(edit @errors, tuning.smoothing)
  for tick in 0..stroke_ticks {
    ahead = @errors[min(tick + tuning.lead, stroke_ticks - 1)]
    for joint in 0..joint_count {
      @wanted[tick][joint] = @table[tick][joint] + share_of(ahead[joint], tuning.gain)
    }
  }

  smooth<max_wanted>(edit @wanted, table_smoothing_ticks)
  for tick in 0..stroke_ticks {
    for joint in 0..joint_count { @table[tick][joint] = within_limits(@wanted[tick][joint]) }
  }
}

fn share_of(error: Error, gain: Gain) -> Within<2 * max_error> {
  // It's the exact share, rounded toward zero.
  claim {
    dropped = Int(error) * gain.numerator - Int(result) * gain.denominator
    if error >= 0 { 0 <= dropped < gain.denominator } else { -gain.denominator < dropped <= 0 }
  }

  Within<2 * max_error>(Int(error) * gain.numerator / gain.denominator)
}

// It's the stored command that saturates, so an error that a motor can't cure doesn't wind up.
fn within_limits(wanted: i32) -> Command {
  claim if -motor_limit <= wanted <= motor_limit { result == wanted }

  wanted.clamp(-motor_limit, motor_limit)
}

// A low-pass filter with a time constant of n ticks. It runs forward and then backward, so that
// the two delays cancel.
inline fn smooth<limit>(edit signal: [[Within<limit>; joint_count]], n: Smoothing) {
  require not signal.is_empty()

  first = signal[0]
  var filters = [
    LowPass<limit>(n, first[0]),
    LowPass<limit>(n, first[1]),
    LowPass<limit>(n, first[2]),
  ]
  for tick in 0..signal.size {
    for joint in 0..joint_count {
      signal[tick][joint] = filters[joint].next(signal[tick][joint])
    }
  }

  for tick in reverse 0..signal.size {
    for joint in 0..joint_count {
      signal[tick][joint] = filters[joint].next(signal[tick][joint])
    }
  }
}

// Keeping n times the output carries each remainder forward, so small inputs aren't rounded away.
type LowPass<limit> { n: Smoothing, total: Int } where -n * limit <= total <= n * limit

fn LowPass.new<limit>(n: Smoothing, level: Within<limit>) -> LowPass<limit> {
  LowPass { n, total: n * Int(level) }
}

fn LowPass.next<limit>(edit self, input: Within<limit>) -> Within<limit> {
  @total += input - @total / @n
  Within<limit>(@total / @n)
}
