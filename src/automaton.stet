// The simulated machine, for the length of one stroke. Only this side knows where the pen truly is.
import random { Rng }
import ./hardware { Arms, Commands, Reading, Readings }
import ./hardware { counts_per_radian, joint_count, sensor_limit, stroke_ticks }
import ./joint { Joint }
import ./linkage
import ./pen { Pen }
import ./settings { Flaws }

// The pen's place is noted once in this many ticks, in which it moves about a millimeter at most.
pub const ticks_per_sample = 10

// The joints ring at about the pace of the writing, and out of step, which makes the scrawl.
const ringing_hertz = [4.8, 4.2, 5.2]

// A sensor's noise wanders, and forgets this share of itself at each tick. Noise that was new at
// every tick would all but vanish in the firmware's smoothing.
const noise_decay = 0.02

// Scales the kick at each tick, whose variance is 1/6, so that the noise's comes to 1.
const noise_kick = (6.0 * noise_decay * (2.0 - noise_decay)).sqrt()

pub type Automaton {
  joints: [Joint; joint_count],
  noise: F64,
  wander: [F64; joint_count] = [0.0; joint_count],
  rng: Rng,
  ticks: Size = 0,
  path: List<Pen>,
}

// Returns a machine at rest, with each arm somewhere in its slack.
pub fn Automaton.new(flaws: Flaws, take rng: Rng) -> Automaton {
  joints = [
    resting_joint(ringing_hertz[0], F64(flaws.slack), edit rng),
    resting_joint(ringing_hertz[1], F64(flaws.slack), edit rng),
    resting_joint(ringing_hertz[2], F64(flaws.slack), edit rng),
  ]

  path = List.filled(stroke_ticks / ticks_per_sample, Pen {})
  Automaton { joints, noise: F64(flaws.noise), rng, path }
}

fn resting_joint(hertz: F64, slack: F64, edit rng: Rng) -> Joint {
  Joint(hertz, slack, slack * (2.0 * rng.float() - 1.0))
}

pub fn Automaton.into_path(take self) -> List<Pen> { take @path }

pub Automaton is Arms {
  fn tick(edit self, commands: Commands) -> Readings {
    var readings: Readings = [0; joint_count]
    for at in 0..joint_count {
      @joints[at].tick(F64(commands[at]) * (1.0 / counts_per_radian))
      @wander[at] += noise_kick * triangular(@rng.next()) - noise_decay * @wander[at]
      readings[at] = sense(@joints[at].angle + @noise * @wander[at])
    }

    if @ticks % ticks_per_sample == 0 {
      angles = [@joints[0].angle, @joints[1].angle, @joints[2].angle]
      @path[@ticks / ticks_per_sample] = linkage.pen_at(angles)
    }

    @ticks += 1
    readings
  }
}

// Turns random bits into a number between -1 and 1 that's likeliest to be near 0.
fn triangular(bits: u64) -> F64 {
  F64(Int(bits >> 32) - Int(bits & 0xffff_ffff)) / F64(1 << 32)
}

// The end stops keep an arm within its sensor's range, but loud noise can push the sensor past it.
fn sense(angle: F64) -> Reading {
  counts = angle * counts_per_radian
  if counts.to_int(-sensor_limit, sensor_limit) is some(reading) { return Reading(reading) }
  if counts.is_nan() { panic("an angle is a number") }
  if counts > 0.0 { sensor_limit } else { -sensor_limit }
}
