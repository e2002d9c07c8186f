// The phrase "Little by little", as the points that a writing master's hand steers by. The pen
// passes near each point and not through it, so a sharp turn takes the same point twice.

// A place in millimeters, with y upward. Shade is 0 for a hairline and 1 for the fullest swell.
pub data Point { x: F64, y: F64, shade: F64 }

// What the pen writes without being lifted.
pub type Line = List<Point>

// Letters are designed upright, as (x, y, shade) from their place on the baseline. Small letters
// are 10 mm tall.
type Shape = List<(F64, F64, F64)>

// The body joins the next letter's. The mark is a dot or a crossbar, added after the word.
data Letter { width: F64, body: Shape, mark: Shape = [] }

// Copperplate leans at 55 degrees to the baseline, and this is the cotangent of that.
const slant = 0.7

const lead_in = Letter { width: 3.0, body: [(-1.0, 0.0, 0.0), (2.0, 2.5, 0.0)] }
const lead_out = Letter { width: 2.0, body: [(2.0, 6.0, 0.0)] }

const capital_l = Letter {
  width: 22.0,
  body: [
    (1.0, 21.0, 0.0),
    (-2.0, 17.0, 0.4),
    (0.0, 11.5, 0.2),
    (8.0, 12.0, 0.0),
    (15.0, 18.0, 0.0),
    (17.0, 26.0, 0.0),
    (12.5, 27.5, 0.0),
    (10.5, 18.0, 1.0),
    (10.5, 7.0, 1.0),
    (8.0, -0.5, 0.2),
    (1.0, -1.5, 0.0),
    (-1.5, 2.5, 0.0),
    (3.5, 4.5, 0.0),
    (11.0, -0.5, 0.5),
    (18.0, -2.0, 0.1),
    (22.0, 2.5, 0.0),
  ],
}

const b = Letter {
  width: 12.0,
  body: [
    (2.5, 9.0, 0.0),
    (6.5, 18.0, 0.0),
    (7.0, 25.5, 0.0),
    (2.5, 26.5, 0.0),
    (2.0, 16.0, 0.7),
    (2.0, 6.0, 1.0),
    (2.0, -0.5, 0.7),
    (6.0, -1.0, 0.0),
    (8.5, 4.0, 0.0),
    (8.0, 11.0, 0.0),
    (6.5, 10.5, 0.5),
    (8.0, 6.0, 0.0),
    (12.5, 6.0, 0.0),
  ],
}

const e = Letter {
  width: 9.0,
  body: [
    (3.5, 5.0, 0.0),
    (7.5, 8.0, 0.0),
    (6.0, 11.8, 0.0),
    (1.8, 9.0, 0.7),
    (1.5, 2.0, 1.0),
    (4.5, -1.3, 0.1),
    (9.0, 2.0, 0.0),
  ],
}

const i = Letter {
  width: 8.0,
  body: [
    (2.0, 10.5, 0.0),
    (2.0, 10.5, 0.8),
    (2.0, 5.0, 1.0),
    (2.0, -0.5, 0.7),
    (5.5, -0.8, 0.0),
    (8.5, 3.5, 0.0),
  ],
  mark: [(2.0, 16.0, 1.0), (2.0, 15.0, 1.0)],
}

const l = Letter {
  width: 9.0,
  body: [
    (2.5, 9.0, 0.0),
    (6.5, 18.0, 0.0),
    (7.0, 25.5, 0.0),
    (2.5, 26.5, 0.0),
    (2.0, 16.0, 0.7),
    (2.0, 6.0, 1.0),
    (2.0, -0.5, 0.7),
    (5.5, -0.8, 0.0),
    (9.0, 2.5, 0.0),
  ],
}

const t = Letter {
  width: 8.0,
  body: [
    (1.5, 9.0, 0.0),
    (2.0, 18.5, 0.0),
    (2.0, 18.5, 0.8),
    (2.0, 7.0, 1.0),
    (2.0, -0.5, 0.7),
    (5.5, -0.8, 0.0),
    (8.5, 3.0, 0.0),
  ],
  mark: [(-1.5, 13.0, 0.0), (6.0, 13.0, 0.0)],
}

const y = Letter {
  width: 14.0,
  body: [
    (2.0, 10.5, 0.0),
    (2.0, 10.5, 0.8),
    (2.0, 5.0, 1.0),
    (2.0, -0.5, 0.7),
    (5.5, -0.8, 0.0),
    (8.5, 4.0, 0.0),
    (9.5, 10.5, 0.0),
    (9.5, 10.5, 0.8),
    (9.5, 0.0, 1.0),
    (9.5, -10.0, 0.7),
    (8.0, -17.0, 0.0),
    (3.5, -15.5, 0.0),
    (5.0, -7.0, 0.0),
    (12.0, 0.0, 0.0),
  ],
}

const flourish = Letter {
  width: 0.0,
  body: [
    (77.0, 2.0, 0.0),
    (70.0, 1.0, 0.0),
    (69.0, 7.0, 0.0),
    (78.0, 8.0, 0.0),
    (84.0, 1.0, 0.8),
    (79.0, -6.5, 0.0),
    (60.0, -7.0, 0.0),
    (40.0, -4.5, 0.0),
    (20.0, -4.0, 0.0),
    (6.0, -6.0, 0.0),
    (0.0, -9.0, 0.0),
  ],
}

// Returns the lines in the order that they're written, measured from the middle of the paper.
pub fn phrase() -> List<Line> {
  word([capital_l, i, t, t, l, e, lead_out], -55.0, 10.0)
    + word([lead_in, b, y, lead_out], 19.0, 10.0)
    + word([lead_in, l, i, t, t, l, e, lead_out], -42.0, -27.0)
    + word([flourish], -44.0, -27.0)
}

fn word(letters: [Letter], left: F64, baseline: F64) -> List<Line> {
  var joined = Line(), marks = List<Line>(), at = left
  for letter in letters {
    joined.append(place(letter.body, at, baseline))
    if not letter.mark.is_empty() { marks.push(place(letter.mark, at, baseline)) }
    at += letter.width
  }

  [joined] + marks
}

fn place(shape: Shape, left: F64, baseline: F64) -> Line {
  shape.map(((across, up, shade)) => Point {
    x: left + across + slant * up,
    y: baseline + up,
    shade,
  })
}
