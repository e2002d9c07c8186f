import ./pen { paper_height, paper_width }

// Spreads the values of a byte from -1 to 1.
fn share(step: u8) -> F64 { F64(step) / 127.5 - 1.0 }

test "at rest the pen is lifted over the middle of the paper" {
  expect angles_for(Pen {}) == [0.0, 0.0, 0.0]
  expect pen_at([0.0, 0.0, 0.0]).distance_to(Pen {}) < 1e-9
}

test "the arms reach every part of the paper" (across: u8, up: u8, down: u8) {
  wanted = Pen {
    x: share(across) * paper_width / 2.0,
    y: share(up) * paper_height / 2.0,
    depth: share(down) + 1.0,
  }

  angles = angles_for(wanted)
  expect angles.all(angle => angle.abs() < end_stop)
  expect pen_at(angles).distance_to(wanted) < 1e-9
  expect pen_at(angles).depth.is_near(wanted.depth, 1e-9)
}

test "the linkage holds together anywhere between its stops" {
  for left in 0..=255 by 5 {
    for right in 0..=255 by 5 {
      at = pen_at([share(u8(left)) * end_stop, share(u8(right)) * end_stop, 0.0])
      (x, y) = left_elbow(share(u8(left)) * end_stop)
      expect x < 0.0
      expect at.distance_to(Pen { x, y }).is_near(forearm, 1e-9)
    }
  }
}
