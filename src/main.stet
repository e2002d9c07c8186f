import cli
import io
import tasks
import terminal
import ./display { Window }
import ./lesson { Lesson }

type Count = Int where it >= 1, "must be at least 1"

// Watch a wobbly automaton teach itself to write copperplate.
data Options {
  attempts: Count = 200,    // how many attempts to make
  seed: u64 = 1,            // chooses the noise and the slack's starting places
  pause: Duration = 100ms,  // how long to show each attempt; 0s turns pauses off
}

Options is cli.Cli {
  attempts as "-n --attempts N", seed as "--seed N", pause as "--pause TIME"
}

// Returns none unless the output is a terminal that can redraw.
fn terminal_window() -> Window? {
  if terminal.palette(:output) is :plain { return none }
  match Terminal.size(:output) {
    :ok(columns, rows) => Window { columns, rows }
    :unknown => Window {}
  }
}

// A terminal shows each attempt in place of the last, and a pipe gets them one after another.
fn show_next_attempt(edit practice: Lesson) {
  attempt = practice.attempt()
  if terminal_window() is some(window) {
    io.write_stdout(display.redraw(display.frame(attempt, practice.history, window)))
  } else {
    io.write_stdout(display.frame(attempt, practice.history, Window {}).join("\n") + "\n")
  }
}

fn teach(edit practice: Lesson, options: Options) {
  // What was on the screen is scrolled away, so that it isn't lost.
  if terminal_window() is some(window) { io.write_stdout("\n".repeat(window.rows)) }
  for done in 0..options.attempts {
    if done > 0 and tasks.sleep(options.pause) is not :woke { return }
    show_next_attempt(edit practice)
  }
}

fn main() -> u8 {
  options = cli.read<Options>("copperplate") catch e { return cli.report(e) }
  var practice = Lesson(options.seed)
  teach(edit practice, options) catch e { return io.report(3, "copperplate: output was lost: {e}") }
  0
}
