// How the firmware learns. These types hold just the values that a student may choose.

// A fraction from 0 to 2, in lowest terms so that equal gains are equal values. Its numerator is
// over 1000 only if it's a decimal of up to three places.
pub data Gain { numerator: Numerator, denominator: Denominator }
  where numerator <= 2 * denominator,
    numerator.gcd(denominator) == 1,
    numerator <= 1000 or 1000 % denominator == 0

type Numerator = Int where 0 <= it <= 2000
type Denominator = Int where 1 <= it <= 1000

// These return none for what isn't a gain.
pub fn Gain.of_fraction(numerator: Int, denominator: Int) -> Gain? {
  if numerator > 1000 { none } else { reduced(numerator, try Denominator.of(denominator)) }
}

pub fn Gain.of_thousandths(thousandths: Int) -> Gain? { reduced(thousandths, 1000) }

fn reduced(numerator: Int, denominator: Denominator) -> Gain? {
  if not 0 <= numerator <= 2 * denominator { return none }
  common = numerator.gcd(denominator)
  Gain { numerator: numerator / common, denominator: denominator / common }
}

// These are in ticks: up to 200 ms, and from no smoothing to 100 ms.
pub type Lead = Int where 0 <= it <= 1000
pub type Smoothing = Int where 1 <= it <= 500

pub data Tuning {
  // The share of its error that each attempt adds. At a sixth, the scrawl is seen to fade.
  gain: Gain = Gain { numerator: 1, denominator: 6 },

  // The arms answer a command late, so each command learns from the error 48 ms after it. With much
  // less lead they ring louder at each attempt, and with much more they grow a fast tremor.
  lead: Lead = 240,

  // The time constant for smoothing the error, which keeps the sensors' noise out of the table.
  smoothing: Smoothing = 64,
}
