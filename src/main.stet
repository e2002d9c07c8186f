// Runs a lesson from its options to its save.
import cli
import io
import sockets
import tasks
import ./automaton
import ./command_line { Options }
import ./lesson { Lesson, Nudge, OtherAutomaton }
import ./output { Printer }
import ./save_path
import ./settings { Choices }
import ./starting { OtherMachine, start }
import ./table_file { Damage }

// There's no way round the rules on `run`, and only an attempt can run the simulation.
claim never uses files except [run]
claim never uses Lesson.attempt except [run]
claim never uses automaton.Automaton.new except [Lesson.attempt]

fn main() -> u8 {
  (options, choices, nudge) = command_line.read() catch e { return cli.report(e) }
  (exit_code, received) = sockets.until_signal(
    [:int, :term, :hup],
    output.signal_grace,
    () => run(options, choices, nudge),
  )
  if received is some(signal) { Signals.exit_with_signal(signal) }
  exit_code
}

fn run(options: Options, choices: Choices, nudge: Nudge) -> u8 {
  // Only the nudge and the attempts change the lesson, so it can't be steered by its marks, as by
  // undoing a bad attempt.
  claim start.calls.size == 1
  claim before start(given, chosen) { given == options and chosen == choices }
  claim before Lesson.attempt(practice) { is_untouched(practice) }

  // It's nudged just once, by the angle that was asked for, before any attempt or save.
  claim Lesson.nudge.calls.size <= 1
  claim before Lesson.nudge(practice, angle) {
    last start returned first and identical(practice, first) and angle == nudge
  }

  claim before Lesson.attempt(_) { Lesson.nudge returned _ }
  claim before save(_, _) { Lesson.nudge returned _ }

  // What's saved is that lesson. If none could start, as with a damaged table, nothing is saved.
  claim before save(_, practice) { is_untouched(practice) }
  claim never uses files except [start, save_path.check, save]

  // It goes to the file that was asked for, and a save is tried even if the output failed.
  claim before save(to, _) { options.save is some(file) and to == file.path() }
  claim if options.save is not none and result == 0 { save returned _ }
  claim if options.save is not none {
    after start returned _ { save_path.check called }
  }

  claim after save_path.check returned _ { save called }

  // The path is tried after the lesson has started, and nothing is played or shown until it passes.
  claim before save_path.check(tried) {
    start returned _ and options.save is some(file) and tried == file.path()
  }

  claim before Lesson.attempt(_) { options.save is none or save_path.check returned _ }
  claim before io.write_stdout(_) { options.save is none or save_path.check returned _ }
  claim before output.write(_) { options.save is none or save_path.check returned _ }
  claim if save_path.check failed _ { result == 1 and save never called }

  // The lesson is saved once, and only when it has stopped.
  claim save.calls.size <= 1
  claim before save(_, _) { teach returned _ }
  claim before Lesson.attempt(_) { save never called }

  var practice = start(options, choices) catch e {
    return match e {
      io.Error(error) => io.report(1, "copperplate: can't load {error}")
      Damage(damage) => io.report(1, "copperplate: refused the table: {damage.message}")
      OtherAutomaton(_) => io.report(
        1,
        "copperplate: refused the table: it's from a version whose automaton is different",
      )
      OtherMachine(other) => io.report(2, "copperplate: {other}")
    }
  }

  // A signal doesn't cut this short, so a lesson that's stopped at once is still saved.
  if options.save is some(file) {
    as_cleanup(() => save_path.check(file.path())) catch e { return report_unsaved(e) }
  }

  practice.nudge(nudge)

  // What was learned is saved even if the lesson is interrupted, or couldn't be shown.
  var printer = Printer.open(options.csv, options.pause)
  teach(edit practice, options.attempts, edit printer)
  if options.save is some(file) {
    as_cleanup(() => save(file.path(), practice)) catch e { return report_unsaved(e) }
  }

  // This follows the save, so that a reader who has stalled can't put the lesson at risk.
  printer.finish()
}

// The lesson as the last attempt left it, or before any attempt, as the nudge left it.
spec fn is_untouched(practice: Lesson) -> Bool {
  if Lesson.attempt called {
    last Lesson.attempt(left) returned _ and identical(practice, left)
  } else {
    last Lesson.nudge(nudged, _) returned _ and identical(practice, nudged)
  }
}

fn teach(edit practice: Lesson, attempts: Int, edit printer: Printer) {
  for done in 0..attempts {
    invariant if Lesson.attempt called {
      last Lesson.attempt(left) returned _ and identical(practice, left)
    } else {
      identical(practice, old practice)
    }

    if printer.has_stopped() { return }

    // Even a pause of no time notices a signal.
    if done > 0 and tasks.sleep(printer.pause) is not :woke { return }
    attempt = practice.attempt()
    printer.print(attempt, practice, is_first: done == 0)
  }
}

fn save(file: Path, practice: Lesson) {
  claim before io.save(to, contents, _) {
    to == file and contents == table_file.encode(practice.progress())
  }

  claim if succeeds { io.save returned _ }
  claim never uses files except [io.save]

  io.save(file, table_file.encode(practice.progress()))
}

fn report_unsaved(error: io.Error) -> u8 { io.report(1, "copperplate: can't save {error}") }
