import cli
import io
import sockets
import tasks
import terminal
import ./automaton
import ./command_line { Options }
import ./display { Window }
import ./lesson { Lesson, Nudge, OtherAutomaton }
import ./save_path
import ./settings { Choices }
import ./starting { OtherMachine, start }
import ./table_file { Damage }

// What a shell reports for a program that a closed pipe ended.
const closed_pipe_code = 141

// There's no way round the rules on `run`, and only an attempt can run the simulation.
claim never uses files except [run]
claim never uses Lesson.attempt except [run]
claim never uses automaton.Automaton.new except [Lesson.attempt]

fn save(file: Path, practice: Lesson) {
  claim before io.save(to, contents, _) {
    to == file and contents == table_file.encode(practice.progress())
  }

  claim if succeeds { io.save returned _ }
  claim never uses files except [io.save]

  io.save(file, table_file.encode(practice.progress()))
}

fn report_unsaved(error: io.Error) -> u8 { io.report(1, "copperplate: can't save {error}") }

fn report_lost_output(error: io.Error) -> u8 {
  match error.reason {
    :canceled => 0  // The program is about to end by its signal.
    :closed => closed_pipe_code
    else => io.report(3, "copperplate: output was lost: {error}")
  }
}

// Returns none unless the output is a terminal that can redraw.
fn terminal_window() -> Window? {
  if terminal.palette(:output) is :plain { return none }
  match Terminal.size(:output) {
    :ok(columns, rows) => Window { columns, rows }
    :unknown => Window {}
  }
}

// What a signal kept from being printed.
data Unprinted { rest: List<u8> }

// Prints as `io.write_stdout` does, but after a signal it says what's left, so that no byte need be
// lost or printed twice. Text that has begun to go out first gets two seconds to finish.
fn print_attempt(text: Str) fails Unprinted | io.Error {
  match Stdout.write_unbuffered(text, more_ms: 2000) {
    :done => {}
    :canceled | :timed_out => fail Unprinted { rest: text.bytes }
    :torn(written) => fail Unprinted { rest: text.bytes[written..] }
    :failed(reason) => fail io.error("standard output", reason)
    :malformed => fail io.error("standard output", :other)
  }
}

// A terminal shows each attempt in place of the last, and a pipe gets them one after another.
fn show_next_attempt(edit practice: Lesson) {
  attempt = practice.attempt()
  if terminal_window() is some(window) {
    print_attempt(
      display.redraw(display.frame(attempt, practice.history, practice.settings, window))
    )
  } else {
    print_attempt(
      display.frame(attempt, practice.history, practice.settings, Window {}).join("\n") + "\n"
    )
  }
}

// The heading goes with the first line. If it went ahead and was lost, the lesson would stop an
// attempt sooner than it does with pictures, and save another table.
fn list_next_attempt(edit practice: Lesson, is_first: Bool) {
  attempt = practice.attempt()
  heading = if is_first { display.csv_heading } else { "" }
  print_attempt(heading + display.csv_line(attempt, practice.history.size))
}

fn teach(edit practice: Lesson, options: Options) {
  // What was on the screen is scrolled away, so that it isn't lost.
  if not options.csv and terminal_window() is some(window) {
    io.write_stdout("\n".repeat(window.rows))
  }

  // Even a pause of no time notices a signal.
  pause = if options.csv { 0s } else { options.pause }
  for done in 0..options.attempts {
    invariant if Lesson.attempt called {
      last Lesson.attempt(left) returned _ and identical(practice, left)
    } else {
      identical(practice, old practice)
    }

    if done > 0 and tasks.sleep(pause) is not :woke { return }
    if options.csv {
      list_next_attempt(edit practice, is_first: done == 0)
    } else {
      show_next_attempt(edit practice)
    }
  }
}

// The lesson as the last attempt left it, or before any attempt, as the nudge left it.
spec fn is_untouched(practice: Lesson) -> Bool {
  if Lesson.attempt called {
    last Lesson.attempt(left) returned _ and identical(practice, left)
  } else {
    last Lesson.nudge(nudged, _) returned _ and identical(practice, nudged)
  }
}

fn run(options: Options, choices: Choices, nudge: Nudge) -> u8 {
  // Only the nudge and the attempts change the lesson, so it can't be steered by its marks, as by
  // undoing a bad attempt.
  claim start.calls.size == 1
  claim before start(given, chosen) { given == options and chosen == choices }
  claim before Lesson.attempt(practice) { is_untouched(practice) }

  // It's nudged just once, by the angle that was asked for, before any attempt or save.
  claim Lesson.nudge.calls.size <= 1
  claim before Lesson.nudge(practice, angle) {
    last start returned first and identical(practice, first) and angle == nudge
  }

  claim before Lesson.attempt(_) { Lesson.nudge returned _ }
  claim before save(_, _) { Lesson.nudge returned _ }

  // What's saved is that lesson. If none could start, as with a damaged table, nothing is saved.
  claim before save(_, practice) { is_untouched(practice) }
  claim never uses files except [start, save_path.check, save]

  // It goes to the file that was asked for, and a save is tried even if the output failed.
  claim before save(to, _) { options.save is some(file) and to == file.path() }
  claim if options.save is not none and result == 0 { save returned _ }
  claim if options.save is not none {
    after start returned _ { save_path.check called }
  }

  claim after save_path.check returned _ { save called }

  // The path is tried after the lesson has started, and nothing is played or shown until it passes.
  claim before save_path.check(tried) {
    start returned _ and options.save is some(file) and tried == file.path()
  }

  claim before Lesson.attempt(_) { options.save is none or save_path.check returned _ }
  claim before io.write_stdout(_) { options.save is none or save_path.check returned _ }
  claim before print_attempt(_) { options.save is none or save_path.check returned _ }
  claim if save_path.check failed _ { result == 1 and save never called }

  // The lesson is saved once, and only when it has stopped.
  claim save.calls.size <= 1
  claim before save(_, _) { teach returned _ or teach failed _ }
  claim before Lesson.attempt(_) { save never called }

  var practice = start(options, choices) catch e {
    return match e {
      io.Error(error) => io.report(1, "copperplate: can't load {error}")
      Damage(damage) => io.report(1, "copperplate: refused the table: {damage.message}")
      OtherAutomaton(_) => io.report(
        1,
        "copperplate: refused the table: it's from a version whose automaton is different",
      )
      OtherMachine(other) => io.report(2, "copperplate: {other}")
    }
  }

  // A signal doesn't cut this short, so a lesson that's stopped at once is still saved.
  if options.save is some(file) {
    as_cleanup(() => save_path.check(file.path())) catch e { return report_unsaved(e) }
  }

  practice.nudge(nudge)

  // What was learned is saved even if the lesson is interrupted, or couldn't be shown.
  var exit_code: u8 = 0, unprinted = List<u8>()
  teach(edit practice, options) catch e {
    match e {
      Unprinted(left) => unprinted = left.rest
      io.Error(error) => exit_code = report_lost_output(error)
    }
  }

  if options.save is some(file) {
    as_cleanup(() => save(file.path(), practice)) catch e { return report_unsaved(e) }
  }

  // The last attempt is in the table, so a resumed lesson won't print it. This follows the save so
  // that a reader who has stalled can't put the lesson at risk.
  if not unprinted.is_empty() {
    tasks.uncanceled(3s, () => io.write_stdout(unprinted)) catch e { return report_lost_output(e) }
  }

  exit_code
}

fn main() -> u8 {
  (options, choices, nudge) = command_line.read() catch e { return cli.report(e) }
  (exit_code, received) =
    sockets.until_signal([:int, :term, :hup], 5s, () => run(options, choices, nudge))
  if received is some(signal) { Signals.exit_with_signal(signal) }
  exit_code
}
