// The automaton's geometry. Two arms turn on shoulders below the paper, and their forearms meet at
// the pen. A short lever lowers the nib.
//
//             pen
//            /   \
//     elbow o     o elbow
//            \   /
//             o o  shoulders
import ./pen { Pen }

// The angles of the left shoulder, the right shoulder and the nib's lever, in radians from their
// rest. A positive angle swings an elbow outward, or lowers the nib.
pub type Angles = [F64; 3]

// Each joint has a hard stop this far to either side. The elbows can't meet within that range, so
// any such angles put the pen in exactly one place.
pub const end_stop = 1.1

// These are in millimeters.
const shoulder_x = 25.0
const shoulder_y = -130.0
const upper_arm = 90.0
const forearm = 130.0
const nib_lever = 5.0

const rest_heading = heading_to(0.0, 0.0)

// The pen has to be over the paper.
pub fn angles_for(at: Pen) -> Angles {
  [
    heading_to(at.x, at.y) - rest_heading,
    heading_to(-at.x, at.y) - rest_heading,
    at.depth / nib_lever,
  ]
}

pub fn pen_at(angles: Angles) -> Pen {
  (left_x, left_y) = left_elbow(angles[0])
  (mirrored_x, right_y) = left_elbow(angles[1])
  right_x = -mirrored_x

  // The pen is straight out from the middle of the line between the elbows.
  (across, up) = (right_x - left_x, right_y - left_y)
  out = (forearm * forearm / (across * across + up * up) - 0.25).sqrt()
  Pen {
    x: (left_x + right_x) / 2.0 - out * up,
    y: (left_y + right_y) / 2.0 + out * across,
    depth: angles[2] * nib_lever,
  }
}

// Where the left upper arm points when the pen is at (x, y). The right arm is its mirror image.
fn heading_to(x: F64, y: F64) -> F64 {
  (across, up) = (x + shoulder_x, y - shoulder_y)
  reach = across.hypot(up)
  cosine = (upper_arm * upper_arm + reach * reach - forearm * forearm) / (2.0 * upper_arm * reach)
  up.atan2(across) + cosine.acos()
}

fn left_elbow(angle: F64) -> (F64, F64) {
  heading = rest_heading + angle
  (upper_arm * heading.cos() - shoulder_x, upper_arm * heading.sin() + shoulder_y)
}
