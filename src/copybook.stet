// Turns the lettering into a motion: where a perfect pen is at each moment of writing the phrase.
import ./lettering { Line, Point }
import ./pen { Pen, hairline_depth, swell_depth }

// The most that the lifted pen travels from one waypoint to the next, in millimeters.
const travel_step = 14.0

// How many waypoints the pen rests for, before and after it writes.
const rest_steps = 5

// Returns the pen at `count` evenly spaced moments. It starts and ends at rest.
pub fn motion(count: Size) -> List<Pen> {
  points = waypoints(lettering.phrase())
  spans = points.size - 3
  List.filled_by(count, moment => {
    first = moment * spans / count
    spline(points[first..first + 4], F64(moment * spans % count) / F64(count))
  })
}

// The pen takes the same time from each waypoint to the next, so like a hand it slows down where
// they crowd together in a tight turn.
fn waypoints(lines: [Line]) -> List<Pen> {
  var points = List.filled(rest_steps, Pen {})
  for line in lines {
    written = line.map(pressed)
    first = written[0]
    last = written[written.size - 1]
    travel(edit points, Pen { ..first, depth: 0.0 })
    points.extend([first] + written + [last, Pen { ..last, depth: 0.0 }])
  }

  travel(edit points, Pen {})
  points.grow_by(rest_steps, Pen {})
  points
}

fn pressed(point: Point) -> Pen {
  depth = hairline_depth + point.shade * (swell_depth - hairline_depth)
  Pen { x: point.x, y: point.y, depth }
}

// Carries the lifted pen from the last waypoint to `to`, speeding up and slowing down gently.
fn travel(edit points: List<Pen>, to: Pen) {
  from = points[points.size - 1]
  steps = 2 + ((from.distance_to(to) / travel_step).to_int() else panic("the lettering is finite"))
  for step in 1..=steps {
    time = F64(step) / F64(steps)
    points.push(from.toward(to, time * time * (3.0 - 2.0 * time)))
  }
}

// A uniform cubic B-spline. Its acceleration never jumps, so a springy arm can learn to follow it.
fn spline(points: [Pen], time: F64) -> Pen {
  require points.size == 4

  left = 1.0 - time
  weights = [
    left * left * left / 6.0,
    2.0 / 3.0 - time * time * (1.0 - time / 2.0),
    2.0 / 3.0 - left * left * (1.0 - left / 2.0),
    time * time * time / 6.0,
  ]

  var sum = Pen {}
  for at, weight in weights {
    sum.x += weight * points[at].x
    sum.y += weight * points[at].y
    sum.depth += weight * points[at].depth
  }

  sum
}
