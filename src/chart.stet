// Plots each attempt's error on a log scale, so that both the fall and the floor can be seen.
import ./canvas { Canvas, cell_height }

// The labels are a decade apart, in millimeters, and the first is at `top_micrometers`.
data Scale { labels: [Str; label_count], top_micrometers: F64 }

const usual_scale = Scale { labels: ["10", "1", "0.1", "0.01"], top_micrometers: 10_000.0 }
const unstable_scale = Scale { labels: ["100", "10", "1", "0.1"], top_micrometers: 100_000.0 }
const unstable_micrometers = 20_000
const label_count = 4
const label_columns = 4

// The axis of attempts doubles from this whenever it's full.
const first_span = 25

pub const min_rows = label_count + 2
pub const min_columns = label_columns + 12

// The upright axis: a scale, with this many rows of text from each label to the next.
data ErrorAxis { scale: Scale, decade_rows: Int }

// Returns at most `rows` lines. The errors are in micrometers.
pub fn draw(errors: [u32], columns: Size, rows: Size) -> List<Text> {
  require columns >= min_columns, rows >= min_rows

  // The last label takes one row, and the axis of attempts takes two.
  axis = ErrorAxis { scale: scale_for(errors), decade_rows: (rows - 3) / (label_count - 1) }
  span = span_for(errors.size)
  with_labels(plot_of(errors, axis, span, columns - label_columns - 1), axis, span)
}

fn scale_for(errors: [u32]) -> Scale {
  if errors.any(error => error > unstable_micrometers) { unstable_scale } else { usual_scale }
}

// Returns how many attempts the chart has room for.
fn span_for(attempts: Size) -> Int {
  var span = first_span
  while span < attempts { span *= 2 }
  span
}

fn ErrorAxis.rows(self) -> Int { @decade_rows * (label_count - 1) + 1 }

// This counts down from the top, as a canvas does, so a larger error gives a smaller number. A
// label's value is in the middle of its row. An error that's off the scale is drawn at its edge.
fn ErrorAxis.dots_from_top(self, micrometers: u32) -> Int {
  decades = (@scale.top_micrometers / F64(micrometers)).log10()
  dots = decades * F64(@decade_rows * cell_height) + F64(cell_height) / 2.0
  dots.to_int_clamped(0, @rows() * cell_height - 1)
}

// Each column of dots covers the attempts since the previous column's last, and is joined to that
// one. If there are more columns than attempts, neighbors may end at the same attempt.
fn plot_of(errors: [u32], axis: ErrorAxis, span: Int, columns: Size) -> Canvas {
  var plot = Canvas(columns, axis.rows()), previous_last: Int? = none
  for x in 0..plot.width() {
    last = x * (span - 1) / (plot.width() - 1)
    first = if previous_last is some(previous) { min(previous + 1, last) } else { 0 }
    made = errors[min(first, errors.size)..min(last + 1, errors.size)]
    (some(least), some(most)) = (made.min(), made.max()) else break

    var top = axis.dots_from_top(most), bottom = axis.dots_from_top(least)
    if previous_last is some(previous) {
      joined = axis.dots_from_top(errors[previous])
      top = min(top, joined + 1)
      bottom = max(bottom, joined - 1)
    }

    for y in top..=bottom { plot.dot(x, y) }
    previous_last = last
  }

  plot
}

fn with_labels(plot: Canvas, axis: ErrorAxis, span: Int) -> List<Text> {
  var lines = List.filled_by(plot.rows, row => {
    (label, edge) = if row % axis.decade_rows == 0 {
      (axis.scale.labels[row / axis.decade_rows], "┤")
    } else {
      ("", "│")
    }

    "{label.pad_start(label_columns)}{edge}{plot.row_text(row)}"
  })

  margin = " ".repeat(label_columns)
  lines.push("{margin}└{"─".repeat(plot.columns)}")
  lines.push("{margin} 1{"{span}".pad_start(plot.columns - 1)}")
  lines
}
