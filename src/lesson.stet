// Puts the firmware in the automaton, and marks each attempt against the copybook.
import crc
import random
import ./automaton { Automaton, ticks_per_sample }
import ./copybook
import ./firmware { Firmware, Table, is_nudged }
import ./hardware { Arms, Command, Commands, counts_per_radian, stroke_ticks }
import ./linkage
import ./pen { Pen }
import ./settings { Radians, Settings }
import ./table_file { Progress }

// Where the pen went, and how many millimeters that was from where it should have been. Moments
// when the copybook's pen is lifted aren't marked.
pub data Attempt { path: List<Pen>, rms_error: F64, worst_error: F64 }

// The history has each attempt's rms error, in micrometers.
pub type Lesson {
  seed: u64,
  pub readonly settings: Settings,
  model: List<Pen>,
  firmware: Firmware,
  pub readonly history: List<u32> = [],
}

pub fn Lesson.new(seed: u64, settings: Settings = Settings {}) -> Lesson {
  model = copybook.motion(stroke_ticks)
  goal: Table = model.map(commands_for)
  Lesson { seed, settings, model, firmware: Firmware(goal) }
}

// A table suits only the automaton that learned it, so its file says which that was. This is a
// checksum of a short lesson, worked out as the program is built, so it changes by itself with the
// physics, the noise, the lettering, the learning or the marking, if the change shows that early
// with the default settings.
const fingerprint: u32 = checksum_after(2)

fn checksum_after(attempts: Size) -> u32 {
  var lesson = Lesson(1), learned = List<u8>()
  for _ in 0..attempts { _ = lesson.attempt() }
  for error in lesson.history { learned.put_le32(error) }
  for commands in lesson.firmware.table {
    for command in commands { learned.put_le32(u32.wrap(command)) }
  }

  crc.crc32(0, learned)
}

pub data OtherAutomaton {}

pub fn Lesson.resume(take progress: Progress) -> Lesson fails OtherAutomaton {
  claim fails == (old progress.fingerprint != fingerprint)
  claim if succeeds { result.progress() == old progress }

  if progress.fingerprint != fingerprint { fail OtherAutomaton {} }
  var lesson = Lesson(progress.seed, progress.settings)
  lesson.history = take progress.history
  lesson.firmware.load(take progress.table)
  lesson
}

pub fn Lesson.progress(self) -> Progress {
  Progress {
    seed: @seed,
    history: @history,
    table: @firmware.table,
    fingerprint,
    settings: @settings,
  }
}

fn commands_for(at: Pen) -> Commands {
  angles = linkage.angles_for(at)
  [to_command(angles[0]), to_command(angles[1]), to_command(angles[2])]
}

fn to_command(angle: F64) -> Command {
  counts = (angle * counts_per_radian).round().to_int() else panic("the arms reach the phrase")
  Command.of(counts) else panic("the phrase is within the motors' limits")
}

// An angle to disturb the left shoulder by. A positive one swings the elbow outward.
pub type Nudge = Radians where -0.5 <= it <= 0.5

// The lesson keeps no record of this but the table itself, so it can't act again on resuming. The
// units of Radians are microradians, which are the motors' counts too.
pub fn Lesson.nudge(edit self, angle: Nudge) {
  claim never panics
  claim is_nudged(@firmware.table, old @firmware.table, angle.units)

  // Only the table changes, and with an angle of 0, nothing does.
  claim identical(self, Lesson { ..old self, firmware: @firmware })
  claim @firmware.goal == old @firmware.goal
  claim if angle == 0 { identical(self, old self) }

  @firmware.nudge(Command(angle.units))
}

// Writes the phrase once, and learns from it. Each attempt has its own stream of random numbers, so
// only the table carries over from one to the next.
pub fn Lesson.attempt(edit self) -> Attempt uses nothing {
  // The pen's true place, and the marks that this attempt or any other got, change nothing in the
  // firmware. It plays once on the simulated arms and learns once, whatever they are.
  claim identical(@firmware, left_alone(old @firmware, old @settings, old @seed, old @history.size))

  // All that changes is what a table file holds.
  claim identical(self, Lesson { ..old self, firmware: @firmware, history: @history })
  claim @firmware.has_only_its_table(old @firmware.goal)
  claim @history.size == old @history.size + 1 and (old @history).is_prefix_of(@history)

  var machine = Automaton(@settings.flaws, random.stream(@seed, @history.size))
  stroke(edit @firmware, edit machine)
  @firmware.learn(@settings.tuning)
  marked = mark(machine.into_path(), @model)
  @history.push(to_micrometers(marked.rms_error))
  marked
}

fn to_micrometers(error: F64) -> u32 {
  u32((error * 1000.0).round().to_int() else panic("the end stops keep the pen's place finite"))
}

fn stroke(edit firmware: Firmware, edit machine: Automaton) {
  claim never allocates
  claim never frees

  with Arms = edit machine { firmware.play() }
}

fn mark(take path: List<Pen>, model: [Pen]) -> Attempt {
  var squares = 0.0, worst_error = 0.0, count = 0
  for sample, at in path {
    wanted = model[sample * ticks_per_sample]
    if not wanted.is_down() { continue }
    error = at.distance_to(wanted)
    squares += error * error
    worst_error = max(worst_error, error)
    count += 1
  }

  Attempt { path, rms_error: (squares / F64(count)).sqrt(), worst_error }
}

// Only a claim calls this. It's what the firmware becomes in an attempt that nobody watches.
fn left_alone(
  firmware: Firmware,
  settings: Settings,
  seed: u64,
  earlier_attempts: Size,
) -> Firmware {
  claim never uses Automaton.into_path

  var alone = copy firmware
  var machine = Automaton(settings.flaws, random.stream(seed, earlier_attempts))
  with Arms = edit machine { alone.play() }
  alone.learn(settings.tuning)
  alone
}

pub type Step = attempt | nudge(Nudge)

// Nothing calls this, which is a rule to be proved. With any settings, and after any attempts and
// nudges in any order, saving a lesson and resuming it gives the same lesson in every field. An
// attempt has nothing else to go by, so the two go on alike.
pub fn resumes_exactly(seed: u64, settings: Settings, steps: [Step]) -> ProofOnly<Bool> {
  claim succeeds and result

  var lesson = Lesson(seed, settings)
  spec first = lesson
  for step in steps {
    invariant identical(lesson, Lesson {
      ..first,
      firmware: lesson.firmware,
      history: lesson.history,
    })

    invariant lesson.firmware.has_only_its_table(first.firmware.goal)

    match step {
      :attempt => _ = lesson.attempt()
      :nudge(angle) => lesson.nudge(angle)
    }
  }

  saved = lesson.progress()
  reloaded = table_file.decode(table_file.encode(saved))
  prove reloaded == saved  // Stating this first keeps the proof quick.
  resumed = Lesson.resume(reloaded)
  proof_only(identical(resumed, lesson))
}
