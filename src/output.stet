// Prints a lesson's attempts, and finishes printing the last one if a signal cuts it short.
import io
import tasks
import terminal
import ./display { Window }
import ./lesson { Attempt, Lesson }

// After a signal, text that has begun to go out gets the first of these waits to finish. Then the
// table is saved, and whatever is still unprinted gets the second.
const wait_before_save = 2s
const wait_after_save = 3s

// The program is ended this long after a signal. A stalled reader can use all of it, so the save
// has to come between the two waits, and not after them.
pub const signal_grace = wait_before_save + wait_after_save

// What a shell reports for a program that a closed pipe ended.
const closed_pipe_code = 141

type Style =
  | figures   // a line for each attempt, for --csv
  | pictures  // one after another, for a pipe or a file
  | screen    // each picture in place of the last, for a terminal that can redraw

type State = printing | interrupted(unprinted: List<u8>) | lost(exit_code: u8)

pub type Printer { style: Style, pub readonly pause: Duration, state: State = :printing }

// Chooses the style for the whole lesson.
pub fn Printer.open(is_csv: Bool, pause: Duration) -> Printer {
  if is_csv { return Printer { style: :figures, pause: 0s } }
  if terminal.palette(:output) is :plain { return Printer { style: :pictures, pause } }

  // What was on the screen is scrolled away, so that it isn't lost.
  io.write_stdout("\n".repeat(terminal_window().rows)) catch e {
    return Printer { style: :screen, pause, state: :lost(report_lost(e)) }
  }

  Printer { style: :screen, pause }
}

// Whether a signal or a failure has ended the output, so that the lesson should stop.
pub fn Printer.has_stopped(self) -> Bool { @state is not :printing }

// Prints the attempt that the lesson has just made. A failure is reported at once.
pub fn Printer.print(edit self, attempt: Attempt, practice: Lesson, is_first: Bool) {
  history = practice.history
  settings = practice.settings
  text = match @style {
    // The heading goes with the first line. If it went ahead and was lost, the lesson would stop an
    // attempt sooner than it does with pictures, and save another table.
    :figures => {
      heading = if is_first { display.csv_heading } else { "" }
      heading + display.csv_line(attempt, history.size)
    }
    :pictures => display.frame(attempt, history, settings, Window {}).join("\n") + "\n"
    :screen => display.redraw(display.frame(attempt, history, settings, terminal_window()))
  }

  @state = write(text)
}

// Prints whatever a signal left unprinted, and returns the exit code that the output calls for.
pub fn Printer.finish(self) -> u8 {
  match @state {
    :printing => 0
    :lost(exit_code) => exit_code
    :interrupted(unprinted) => {
      tasks.uncanceled(wait_after_save, () => io.write_stdout(unprinted)) catch e {
        return report_lost(e)
      }

      0
    }
  }
}

// Writes as `io.write_stdout` does, but after a signal it says what's left, so that no byte need be
// lost or printed twice.
fn write(text: Str) -> State {
  match Stdout.write_unbuffered(text, more_ms: wait_before_save.ms()) {
    :done => :printing
    :canceled | :timed_out => :interrupted(text.bytes)
    :torn(written) => :interrupted(text.bytes[written..])
    :failed(reason) => :lost(report_lost(io.error("standard output", reason)))
    :malformed => :lost(report_lost(io.error("standard output", :other)))
  }
}

fn report_lost(error: io.Error) -> u8 {
  match error.reason {
    :canceled => 0  // The program is about to end by its signal.
    :closed => closed_pipe_code
    else => io.report(3, "copperplate: output was lost: {error}")
  }
}

// This is asked for each picture, since the window may have been resized.
fn terminal_window() -> Window {
  match Terminal.size(:output) {
    :ok(columns, rows) => Window { columns, rows }
    :unknown => Window {}
  }
}
