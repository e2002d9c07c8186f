// Draws the ink that a pen leaves on the paper.
import ./canvas { Canvas }
import ./pen { Pen, paper_height, paper_width }

// Scales the paper to fit the canvas, and joins each place where the pen is down to the next.
pub fn draw(pens: [Pen], columns: Size, rows: Size) -> Canvas {
  var sheet = Canvas(columns, rows)
  scale = min(F64(sheet.width()) / paper_width, F64(sheet.height()) / paper_height)
  for sample, from in pens {
    if not from.is_down() { continue }
    to = if pens.get(sample + 1) is some(next) and next.is_down() { next } else { from }
    steps = dot_at(from.distance_to(to) * scale) + 1
    for step in 0..steps {
      ink(edit sheet, from.toward(to, F64(step) / F64(steps)), scale)
    }
  }

  sheet
}

// The tines spread sideways, so a swell is a short run of dots.
fn ink(edit sheet: Canvas, at: Pen, scale: F64) {
  x = F64(sheet.width()) / 2.0 + at.x * scale
  y = F64(sheet.height()) / 2.0 - at.y * scale
  spread = at.line_width() * scale / 2.0
  for column in dot_at(x - spread)..=dot_at(x + spread) { sheet.dot(column, dot_at(y)) }
}

fn dot_at(position: F64) -> Int {
  position.floor().to_int() else panic("a pen's place is finite")
}
