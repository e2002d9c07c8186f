// Draws the ink that a pen leaves on the paper.
import ./canvas { Canvas }
import ./pen { Pen, paper_height, paper_width }

// Scales the paper to fit the canvas. The pens have to be less than a dot apart to make a line.
pub fn draw(pens: [Pen], columns: Size, rows: Size) -> Canvas {
  var sheet = Canvas(columns, rows)
  width = F64(sheet.width())
  height = F64(sheet.height())
  scale = min(width / paper_width, height / paper_height)
  for at in pens {
    if not at.is_down() { continue }
    x = width / 2.0 + at.x * scale
    y = height / 2.0 - at.y * scale

    // The tines spread sideways, so a swell is a short run of dots.
    spread = at.line_width() * scale / 2.0
    for column in dot_at(x - spread)..=dot_at(x + spread) { sheet.dot(column, dot_at(y)) }
  }

  sheet
}

fn dot_at(position: F64) -> Int {
  position.floor().to_int() else panic("a pen's place is finite")
}
