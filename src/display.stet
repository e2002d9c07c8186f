// Lays out an attempt beside its error, or gives just its figures.
import ./canvas { cell_height, cell_width }
import ./chart
import ./lesson { Attempt }
import ./page
import ./pen { paper_height, paper_width }
import ./setting_text
import ./settings { Settings }

// The size of a terminal, in characters.
pub data Window { columns: Int = 80, rows: Int = 24 }

const panel_columns = 19
const figure_rows = 7
const min_paper_columns = 24
const min_paper_rows = figure_rows + chart.min_rows - 2

// Returns lines that leave the window's last row and column free, so that it never scrolls or
// wraps. A window that's too small for them gets their top left corner. `history` has each
// attempt's error in micrometers, up to and including this one's.
pub fn frame(attempt: Attempt, history: [u32], settings: Settings, window: Window) -> List<Text> {
  footer: List<Text> = if settings == Settings {} { [] } else { [setting_text.line(settings)] }
  paper = framed_paper(attempt, window.columns - 1 - panel_columns, window.rows - 1 - footer.size)
  panel = figures(attempt, history) + chart.draw(history, panel_columns, paper.size - figure_rows)
  picture = List.filled_by(paper.size, row => {
    if row < panel.size { "{paper[row]}{panel[row]}" } else { paper[row] }
  })

  (picture + footer).first_items(max(window.rows - 1, 1))
    .map(line => crop(line.trim_end(), max(window.columns - 1, 1)))
}

// Draws the largest paper that fits in the space with its border, keeping its proportions.
fn framed_paper(attempt: Attempt, columns: Int, rows: Int) -> List<Text> {
  rows_per_column = paper_height / F64(cell_height) / (paper_width / F64(cell_width))
  most_columns = (F64(rows - 2) / rows_per_column).round().to_int_clamped()
  inner_columns = max(min(columns - 2, most_columns), min_paper_columns)
  inner_rows = (F64(inner_columns) * rows_per_column).round().to_int_clamped(min_paper_rows)

  sheet = page.draw(attempt.path, inner_columns, inner_rows)
  edge = "─".repeat(inner_columns)
  var lines: List<Text> = ["╭{edge}╮"]
  for row in 0..inner_rows { lines.push("│{sheet.row_text(row)}│") }
  lines.push("╰{edge}╯")
  lines
}

fn figures(attempt: Attempt, history: [u32]) -> List<Text> {
  [
    " Attempt {history.size}",
    "",
    " Pen error",
    figure("rms", attempt.rms_error),
    figure("worst", attempt.worst_error),
    "",
    " rms by attempt",
  ]
}

fn figure(label: Str, millimeters: F64) -> Text {
  "  {label.pad_end(6)}{digits_of(millimeters).pad_start(7)} mm"
}

pub const csv_heading = "attempt,rms_mm,worst_mm\n"

pub fn csv_line(attempt: Attempt, number: Size) -> Text {
  "{number},{digits_of(attempt.rms_error)},{digits_of(attempt.worst_error)}\n"
}

fn digits_of(millimeters: F64) -> Text { millimeters.to_fixed(3) }

fn crop(line: Str, columns: Size) -> Text {
  var kept = ""
  for char in line.char_list().first_items(columns) { kept.push_char(char) }
  kept
}

// Returns what makes a terminal show these lines in place of the last ones. It overwrites them
// without clearing first, which would flicker, and leaves the cursor visible below.
pub fn redraw(lines: [Text]) -> Text {
  (hide_cursor, go_home, show_cursor) = ("\u{1b}[?25l", "\u{1b}[H", "\u{1b}[?25h")
  (clear_right, clear_below) = ("\u{1b}[K", "\u{1b}[J")
  body = lines.map(line => "{line}{clear_right}\n").join("")
  "{hide_cursor}{go_home}{body}{clear_below}{show_cursor}"
}
