// What a student can set for a lesson. These types hold just the values that are allowed.
import ./tuning { Gain, Lead, Smoothing, Tuning }

// A hundredth of a radian moves the pen by about a millimeter.
pub type Radians = Decimal(6)
pub type Slack = Radians where 0 <= it <= 0.1
pub type Noise = Radians where 0 <= it <= 0.05

// Each gear's slack to either side, and the standard deviation of each sensor's noise.
pub data Flaws { slack: Slack = 0.02, noise: Noise = 0.003 }

// The tuning is the firmware's, and the flaws are the machine's.
pub data Settings { tuning: Tuning = Tuning {}, flaws: Flaws = Flaws {} }

// The settings that a command line gives.
pub data Choices { gain: Gain?, lead: Lead?, smoothing: Smoothing?, slack: Slack?, noise: Noise? }

// Keeps each setting that wasn't chosen.
pub fn Settings.changed_by(self, choices: Choices) -> Settings {
  Settings {
    tuning: Tuning {
      gain: choices.gain else @tuning.gain,
      lead: choices.lead else @tuning.lead,
      smoothing: choices.smoothing else @tuning.smoothing,
    },
    flaws: Flaws { slack: choices.slack else @flaws.slack, noise: choices.noise else @flaws.noise },
  }
}
