// Plots each attempt's error on a log scale, so that both the fall and the floor can be seen.
import ./canvas { Canvas, cell_height }

// The labels are a decade apart, in millimeters, and the first is at `top_micrometers`.
data Scale { labels: [Str; label_count], top_micrometers: F64 }

const usual_scale = Scale { labels: ["10", "1", "0.1", "0.01"], top_micrometers: 10_000.0 }
const unstable_scale = Scale { labels: ["100", "10", "1", "0.1"], top_micrometers: 100_000.0 }
const unstable_micrometers = 20_000
const label_count = 4
const label_columns = 4

// The axis of attempts doubles from this whenever it's full.
const first_span = 25

pub const min_rows = label_count + 2
pub const min_columns = label_columns + 12

// Returns at most `rows` lines. The errors are in micrometers.
pub fn draw(errors: [u32], columns: Size, rows: Size) -> List<Text> {
  require columns >= min_columns, rows >= min_rows

  scale = if errors.any(error => error > unstable_micrometers) {
    unstable_scale
  } else {
    usual_scale
  }

  decade_rows = (rows - 3) / (label_count - 1)
  var plot = Canvas(columns - label_columns - 1, decade_rows * (label_count - 1) + 1)
  var span = first_span
  while span < errors.size { span *= 2 }

  // Each column of dots covers the attempts since the previous column's last, and is joined to that
  // one. If there are more columns than attempts, neighbors may end at the same attempt.
  var previous_last = -1
  for x in 0..plot.width() {
    last = x * (span - 1) / (plot.width() - 1)
    first = min(previous_last + 1, last)
    made = errors[min(first, errors.size)..min(last + 1, errors.size)]
    (some(least), some(most)) = (made.min(), made.max()) else break

    var top = height_of(most, scale, decade_rows, plot.height())
    var bottom = height_of(least, scale, decade_rows, plot.height())
    if errors.get(previous_last) is some(error) {
      joined = height_of(error, scale, decade_rows, plot.height())
      top = min(top, joined + 1)
      bottom = max(bottom, joined - 1)
    }

    for y in top..=bottom { plot.dot(x, y) }
    previous_last = last
  }

  var lines = List.filled_by(plot.rows, row => {
    (label, axis) = if row % decade_rows == 0 {
      (scale.labels[row / decade_rows], "┤")
    } else {
      ("", "│")
    }

    "{label.pad_start(label_columns)}{axis}{plot.row_text(row)}"
  })

  margin = " ".repeat(label_columns)
  lines.push("{margin}└{"─".repeat(plot.columns)}")
  lines.push("{margin} 1{"{span}".pad_start(plot.columns - 1)}")
  lines
}

// A label's value is in the middle of its row. An error that's off the scale is drawn at its edge.
fn height_of(micrometers: u32, scale: Scale, decade_rows: Int, height: Int) -> Int {
  decades = (scale.top_micrometers / F64(micrometers)).log10()
  (decades * F64(decade_rows * cell_height) + F64(cell_height) / 2.0).to_int_clamped(0, height - 1)
}
