import ./pen { hairline_depth, swell_depth }

// At this size a dot is a millimeter, and the middle of the paper is where four cells meet.
fn middle(at: Pen) -> Text { draw([at], 60, 20).row_text(9).trim() }

test "a lifted pen leaves no ink, a light one a hairline, and a pressed one a swell" {
  expect middle(Pen { x: 0.5, y: 0.5 }) == ""
  expect middle(Pen { x: 0.5, y: 0.5, depth: hairline_depth }) == "⡀"
  expect middle(Pen { x: 0.5, y: 0.5, depth: swell_depth }) == "⢀⣀"
}

test "ink that misses the paper isn't drawn" {
  sheet = draw(
    [Pen { x: -70.0, depth: swell_depth }, Pen {}, Pen { y: 50.0, depth: swell_depth }],
    60,
    20,
  )
  for row in 0..20 { expect sheet.row_text(row).is_blank() }
}

test "a fast pen leaves an unbroken line, unless it's lifted on the way" {
  left = Pen { x: 0.5, y: 0.5, depth: hairline_depth }
  right = Pen { ..left, x: 7.5 }
  expect draw([left, right], 60, 20).row_text(9).trim() == "⣀⣀⣀⣀"
  expect draw([left, Pen {}, right], 60, 20).row_text(9).trim() == "⡀  ⢀"
}
