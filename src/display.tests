import ./pen { Pen }
import ./settings { Flaws }

fn sample() -> Attempt {
  Attempt { path: [Pen { depth: 1.0 }], rms_error: 0.25, worst_error: 12.5 }
}

test "the paper is beside its error" {
  lines = frame(sample(), [9000, 250], Settings {}, Window {})
  expect lines.size == 21
  expect lines[0] == "╭{"─".repeat(58)}╮ Attempt 2"
  expect lines[3].ends_with("│  rms     0.250 mm")
  expect lines[4].ends_with("│  worst  12.500 mm")
  expect lines[figure_rows].contains("│  10┤⠤")
  expect lines[10].contains(" ⠄ ")
}

test "a frame fits any window" (columns: u8, rows: u8, chosen: Settings) {
  window = Window { columns: Int(columns) + 2, rows: Int(rows) + 2 }
  lines = frame(sample(), [250], each(Settings {}, chosen), window)
  expect 0 < lines.size < window.rows
  expect lines.all(line => line.char_count() < window.columns)
}

test "nothing is cut off in a window of 46 by 14 or more" (wider: u8, taller: u8) {
  lines =
    frame(sample(), [250], Settings {}, Window { columns: 46 + Int(wider), rows: 14 + Int(taller) })
  expect lines[3].ends_with("mm") and lines[lines.size - 1].starts_with("╰")
  expect lines.any(line => line.ends_with(" 25"))
}

const quiet = Settings { flaws: Flaws { noise: 0.0 } }
const quiet_line = "gain 1/6  lead 48ms  smoothing 12.8ms  slack 0.02  noise 0"

test "settings that aren't the defaults add a last line, and change nothing else at 80 by 24" {
  expect frame(sample(), [250], quiet, Window {})
    == frame(sample(), [250], Settings {}, Window {}) + [quiet_line]
}

test "the paper makes room for that line in a window of 46 by 15 or more" (wider: u8, taller: u8) {
  window = Window { columns: 46 + Int(wider), rows: 15 + Int(taller) }
  lines = frame(sample(), [250], quiet, window)
  expect lines[lines.size - 2].starts_with("╰") and lines.any(line => line.ends_with(" 25"))
  expect lines.last() == quiet_line.first_bytes(window.columns - 1)
}
