import math { tau }
import ./hardware { joint_count, ticks_per_second }
import ./settings { Flaws }
import ./tuning { Gain, Tuning }

test "an attempt is marked only where the copybook's pen is down" {
  down = Pen { depth: 1.0 }
  model = [down, Pen {}, down].flat_map(at => List.filled(ticks_per_sample, at))
  marked = mark([Pen { x: 1.0 }, Pen { x: 50.0 }, Pen { y: -7.0 }], model)
  expect marked.rms_error == 5.0 and marked.worst_error == 7.0
}

test "the first attempt is a scrawl" {
  var lesson = Lesson(1)
  expect lesson.attempt().rms_error > 3.0
}

fn errors_of(seed: u64, flaws: Flaws, attempts: Size) -> List<F64> {
  var lesson = Lesson(seed, Settings { flaws })
  List.filled_by(attempts, _ => lesson.attempt().rms_error)
}

test "the scrawl turns into copperplate, nib and all" {
  set_time_limit(120s)
  var lesson = Lesson(each(1, 2)), last = lesson.attempt()
  for number in 2..=300 {
    next = lesson.attempt()
    if number <= 30 { expect next.rms_error < last.rms_error }
    if number >= 200 { expect next.rms_error < 0.2 }
    last = next
  }

  expect last.worst_error < 1.0
  for sample, at in last.path {
    expect (at.depth - lesson.model[sample * ticks_per_sample].depth).abs() < 0.25
  }
}

test "the floor is set by slack and noise, and not by the filters" {
  set_time_limit(480s)
  floor = [Flaws { slack: 0.0, noise: 0.0 }, Flaws { slack: 0.0 }, Flaws { noise: 0.0 }].map(
    flaws => errors_of(1, flaws, 300)[280..].sum() / 20.0
  )

  expect floor[0] < 0.025
  expect floor[1] > 2.0 * floor[0] and floor[2] > 2.0 * floor[0]
}

// Two seconds in the middle of a stroke, by when the arms have settled. They hold a whole number of
// cycles of any multiple of half a hertz.
fn size_of_tremor(table: Table, joint: Size) -> F64 {
  F64(table[25_000..35_000].sum(commands => Int(commands[joint]).pow(2))).sqrt()
}

// Tells the arms to keep still, but with a tremor in their table, and returns the share of it that
// each joint has left after one attempt.
fn tremor_left(hertz: F64) -> List<F64> {
  tremor: Table = List.filled_by(stroke_ticks, tick => {
    [to_command(0.3 * (tau * hertz * F64(tick) / F64(ticks_per_second)).cos()); joint_count]
  })

  var firmware = Firmware(List.filled(stroke_ticks, [0; joint_count]))
  var machine = Automaton(Flaws { slack: 0.0, noise: 0.0 }, random.new(1))
  firmware.load(tremor)
  stroke(edit firmware, edit machine)
  firmware.learn(Tuning {})
  List.filled_by(joint_count, at => size_of_tremor(firmware.table, at) / size_of_tremor(tremor, at))
}

// This is the condition for the learning to be stable. Without slack and noise an attempt is
// linear, so a tremor that grows at all grows without end, though it may take thousands of attempts
// to show. The pitches are closest where the arms can respond, and end at the highest there is.
test "a tremor of any pitch fades at each attempt, in every joint" {
  set_time_limit(120s)
  high_pitches = [60.0, 80.0, 120.0, 200.0, 400.0, 1000.0, F64(ticks_per_second) / 2.0]
  for hertz in List.filled_by(101, step => F64(step) / 2.0) + high_pitches {
    // The most that's left today is 0.9997, by the nib at 20.5 Hz.
    expect tremor_left(hertz).all(share => share < 0.9999)
  }
}

test "a seed repeats its lesson, and another seed doesn't" {
  expect errors_of(5, Flaws {}, 3) == errors_of(5, Flaws {}, 3)
  expect errors_of(5, Flaws {}, 3) != errors_of(6, Flaws {}, 3)
}

// If this fails, the tables that people have saved no longer resume as they would have. Where
// that's meant, see that the fingerprint has changed, so that they're refused, before you copy in
// the new numbers. A change may not show in its short lesson, and then that lesson needs another
// seed.
test "lessons go as they did when this fingerprint was new" {
  set_time_limit(120s)
  expect (fingerprint, checksum_after(300)) == (1_968_152_493, 960_295_395)
}

test "with any settings, a lesson that's saved and resumed goes on just as it would have" (
  seed: u64,
  settings: Settings,
) {
  var lesson = Lesson(seed, settings)
  _ = lesson.attempt()
  var resumed = Lesson.resume(table_file.decode(table_file.encode(lesson.progress())))
  expect resumed.attempt() == lesson.attempt() and resumed.progress() == lesson.progress()
}

test "the most unstable lessons play on, with the motors at their limits" {
  set_time_limit(120s)
  tuning = Tuning {
    gain: Gain { numerator: 2, denominator: 1 },
    lead: each(0, 1000),
    smoothing: each(1, 500),
  }

  flaws = each(Flaws { slack: 0.0, noise: 0.0 }, Flaws { slack: 0.1, noise: 0.05 })
  var lesson = Lesson(1, Settings { tuning, flaws })
  for _ in 0..20 { expect lesson.attempt().worst_error < 1000.0 }
  expect lesson.firmware.table.any(commands => commands.has(1_000_000) or commands.has(-1_000_000))
}

test "a nudge adds its angle to the left shoulder's commands, and changes nothing else" {
  var lesson = Lesson(7)
  _ = lesson.attempt()
  var expected = lesson.progress()
  for edit commands in expected.table { commands[0] += to_command(-0.075001) }
  lesson.nudge(-0.075001)
  expect lesson == Lesson.resume(expected)
}

test "any nudge acts once, whether the lesson is saved before its next attempt or after" (
  settings: Settings,
  angle: Nudge,
  is_saved_at_once: Bool,
) {
  var lesson = Lesson(1, settings)
  lesson.nudge(angle)
  if not is_saved_at_once { _ = lesson.attempt() }
  var resumed = Lesson.resume(table_file.decode(table_file.encode(lesson.progress())))
  expect resumed.attempt() == lesson.attempt() and resumed.progress() == lesson.progress()
}
