// Starts the lesson that the options ask for: a new one, or the one that a table file holds.
import io
import system
import ./command_line { Options }
import ./lesson { Lesson, OtherAutomaton }
import ./setting_text
import ./settings { Choices, Noise, Settings, Slack }
import ./table_file { Damage, Progress }

const default_seed = 1

// What belongs to the machine can't change when a lesson is resumed. Each case has the table's
// value.
pub type OtherMachine = seed(u64) | slack(Slack) | noise(Noise)

OtherMachine is Shown {
  fn text(self) -> LogLine {
    match self {
      :seed(saved) => "that lesson's seed is {saved}"
      :slack(saved) => "that lesson's slack is {setting_text.of_radians(saved)}"
      :noise(saved) => "that lesson's noise is {setting_text.of_radians(saved)}"
    }
  }
}

pub fn start(options: Options, choices: Choices) -> Lesson {
  // A lesson that's loaded is the one in the file, so a file that can't be decoded starts none.
  claim never uses files except [files.read]
  claim every contents: List<u8> {
    if succeeds and options.load is some(file) and io.holds(file.path().display(), contents) {
      saved = table_file.decode(contents)
      identical(result, Lesson.resume(Progress { ..saved, settings: result.settings }))
    }
  }

  // It keeps each setting that wasn't given again, and its machine is the same whatever was given.
  claim every contents: List<u8> {
    if succeeds and options.load is some(file) and io.holds(file.path().display(), contents) {
      saved = table_file.decode(contents).settings
      follows(result.settings, choices, saved) and result.settings.flaws == saved.flaws
    }
  }

  // It has the seed that was asked for. One that isn't loaded starts from the beginning, with the
  // default for each setting that wasn't given.
  claim if succeeds and options.seed is some(given) { result.progress().seed == given }
  claim if options.load is none {
    succeeds
      and identical(result, Lesson(options.seed else default_seed, result.settings))
      and follows(result.settings, choices, Settings {})
  }

  // A table is refused only for a reason that's true of it.
  claim every contents: List<u8> {
    if options.load is some(file) and io.holds(file.path().display(), contents) {
      if fails Damage(_) {
        table_file.decode(contents) fails _
      } else if fails OtherAutomaton(_) {
        Lesson.resume(table_file.decode(contents)) fails _
      } else if fails OtherMachine(other) {
        saved = table_file.decode(contents)
        match other {
          :seed(seed) => seed == saved.seed and options.seed is some(given) and given != seed
          :slack(slack) =>
            slack == saved.settings.flaws.slack and choices.slack is some(given) and given != slack
          :noise(noise) =>
            noise == saved.settings.flaws.noise and choices.noise is some(given) and given != noise
        }
      }
    }
  }

  if options.load is some(file) { return load(file.path(), options.seed, choices) }
  Lesson(options.seed else default_seed, Settings {}.changed_by(choices))
}

// Each setting is the one that was chosen, or if none was, the one from before.
spec fn follows(now: Settings, choices: Choices, before: Settings) -> Bool {
  now.tuning.gain == (choices.gain else before.tuning.gain)
    and now.tuning.lead == (choices.lead else before.tuning.lead)
    and now.tuning.smoothing == (choices.smoothing else before.tuning.smoothing)
    and now.flaws.slack == (choices.slack else before.flaws.slack)
    and now.flaws.noise == (choices.noise else before.flaws.noise)
}

fn load(file: Path, seed: u64?, choices: Choices) -> Lesson {
  var progress = read_table(file)
  if seed is some(given) and given != progress.seed { fail OtherMachine.seed(progress.seed) }
  flaws = progress.settings.flaws
  if choices.slack is some(given) and given != flaws.slack { fail OtherMachine.slack(flaws.slack) }
  if choices.noise is some(given) and given != flaws.noise { fail OtherMachine.noise(flaws.noise) }
  progress.settings = progress.settings.changed_by(choices)
  Lesson.resume(progress)
}

// Some other file may be huge or endless, and so may a damaged table, so this reads in pieces that
// double, and stops once it has seen enough to refuse the file.
fn read_table(file: Path) -> Progress fails io.Error | Damage {
  // It judges all of the file, just as `decode` would, so long as that doesn't change meanwhile.
  claim never uses files except [files.read]
  claim every contents: List<u8> {
    if succeeds and io.holds(file.display(), contents) { table_file.decode(contents) == result }
  }

  claim every contents: List<u8> {
    if fails Damage and io.holds(file.display(), contents) { table_file.decode(contents) fails _ }
  }

  var reader = io.reader(file), wanted: Size = table_file.header_size
  while reader.fill(wanted) >= wanted and not table_file.is_hopeless(reader.buffered()) {
    invariant reader.name == file.display() and reader.end == system.no_limit
    invariant reader.position() == 0 and wanted >= table_file.header_size

    wanted = 2 * reader.buffered().size
  }

  table_file.decode(reader.buffered())
}
