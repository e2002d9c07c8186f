// The pen and the paper, in millimeters.

pub const paper_width = 120.0
pub const paper_height = 80.0

// How far the nib is lowered from its rest when it meets the paper, when it writes a hairline, and
// when its tines are spread for the fullest swell.
pub const touch_depth = 0.5
pub const hairline_depth = 1.0
pub const swell_depth = 2.0

const swell_width = 1.1

// x and y are measured from the middle of the paper, where the pen rests between attempts.
pub data Pen { x: F64 = 0.0, y: F64 = 0.0, depth: F64 = 0.0 }

pub fn Pen.is_down(self) -> Bool { @depth >= touch_depth }

// A hairline counts as having no width.
pub fn Pen.line_width(self) -> F64 {
  max(@depth - hairline_depth, 0.0) / (swell_depth - hairline_depth) * swell_width
}

// The distance across the paper, whatever the depths.
pub fn Pen.distance_to(self, other: Pen) -> F64 {
  ((@x - other.x).powi(2) + (@y - other.y).powi(2)).sqrt()
}

// Returns the pen when it has gone this share of the way to `other`.
pub fn Pen.toward(self, other: Pen, share: F64) -> Pen {
  Pen {
    x: @x + share * (other.x - @x),
    y: @y + share * (other.y - @y),
    depth: @depth + share * (other.depth - @depth),
  }
}
