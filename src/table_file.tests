import ./earlier_versions { Version, with_checksum }
import ./hardware { Commands, motor_limit, stroke_ticks }

fn progress_with(seed: u64, history: [u32], commands: Commands) -> Progress {
  var table: Table = List.filled_by(stroke_ticks, tick => [i32(tick), 0, -1])
  for tick in 0..stroke_ticks by 7 { table[tick] = commands }
  Progress { seed, history, table }
}

test "progress reloads exactly" (seed: u64, history: List<u32>, commands: Commands) {
  progress = progress_with(seed, history, commands)
  expect decode(encode(progress)) == progress
}

test "the seal, checked against another program's CRC-32" {
  expect seal("abc")
    == concat(["copperplate table 2\n", u64(35).le_bytes(), "abc", u32(0x2e072d88).le_bytes()])
}

fn sealed_in_first_format() -> List<u8> {
  concat(["copperplate table\nabc", u32(0x781bd331).le_bytes()])
}

test "the first format is still read" { expect unseal(sealed_in_first_format()) == "abc" }

test "every flipped bit, every cut and any extra byte breaks the seal" {
  file = if each(true, false) { seal("some contents") } else { sealed_in_first_format() }
  for at in 0..file.size {
    expect unseal(file[..at]) fails _
    for bit in 0..8 {
      var flipped = copy file
      flipped[at] ^= u8(1) << bit
      expect unseal(flipped) fails _
    }
  }

  for extra in 0..=255 { expect unseal(file + [u8(extra)]) fails :bad_checksum }
}

test "a cut or an addition is refused even if the checksum happens to match" {
  file = seal("some contents")
  expect unseal(with_checksum(file[..file.size - checksum_size])) == "some contents"
  expect unseal(with_checksum(file[..file.size - checksum_size - 1])) fails :bad_size
  expect unseal(with_checksum(file)) fails :bad_size
}

fn expect_read_just_far_enough(progress: Progress, tail: u8) {
  for file in [encode(progress), Version.first.encode(progress)] {
    expect decode(file) == progress
    expect not is_hopeless(file) and not is_hopeless(file[..header_size])
    expect is_hopeless(file + List.filled(1 << 20, tail))
  }
}

test "reading goes to a table's end, and under a megabyte further" (
  seed: u64,
  history: List<u32>,
  commands: Commands,
  tail: u8,
) {
  expect_read_just_far_enough(progress_with(seed, history, commands), tail)
}

test "that holds for the widest table, and for a history of any length and width" {
  error: u32 = each(26, 256, u32.max_value())
  history = List.filled(each(0, 1, 23, 24, 256, 65_536, 2_000_000), error)
  table: Table = List.filled(stroke_ticks, [-motor_limit; 3])
  expect_read_just_far_enough(Progress { seed: u64.max_value(), history, table }, 0xff)
}

test "a small first error isn't taken for the number of attempts" {
  expect_read_just_far_enough(progress_with(0, [26], [0, 0, 0]), 0)
}

test "a file in the first format may be just so large, by the attempts that it gives" {
  (error, width) = each((26, 1), (256, 2), (65_536, 4))
  attempts = each(0, 23, 24, 70_000)
  good = Version.first.encode(progress_with(0, List.filled(attempts, u32(error)), [0, 0, 0]))
  var padded = copy good
  padded.grow_to(700_100 + width * attempts - checksum_size, 0)
  largest = with_checksum(padded)
  expect not is_hopeless(largest) and is_hopeless(largest + [0])
  expect decode(largest) fails :bad_contents
  expect decode(with_checksum(padded + [0])) fails :bad_size
}

// The same fields as Progress, with none of its rules.
data Forgery is Bytes { seed: u64 = 1, history: List<u32> = [], table: List<[i32; 3]> }

fn forged(ticks: Size, last: i32) -> List<u8> {
  var table = List.filled(ticks, [i32(0); 3])
  table[ticks - 1][2] = last
  seal(bytes.encode(Forgery { table }))
}

test "a good checksum doesn't let in a bad table" {
  expect decode(forged(stroke_ticks, motor_limit)).table[stroke_ticks - 1][2] == motor_limit
  expect decode(forged(stroke_ticks, motor_limit + 1)) fails :bad_contents
  expect decode(forged(stroke_ticks, -motor_limit - 1)) fails :bad_contents
  expect decode(forged(stroke_ticks - 1, 0)) fails :bad_contents
  expect decode(forged(stroke_ticks + 1, 0)) fails :bad_contents
}

test "nor does it let in junk" (junk: List<u8>) { expect decode(seal(junk)) fails :bad_contents }

test "any settings reload exactly" (settings: Settings) {
  progress = Progress { ..progress_with(1, [], [0, 0, 0]), settings }
  expect decode(encode(progress)) == progress
}

// The same fields as Settings, with none of its rules. A decimal is saved as its millionths.
data ForgedGain { numerator: Int = 1, denominator: Int = 6 }
data ForgedTuning { gain: ForgedGain = ForgedGain {}, lead: Int = 240, smoothing: Int = 64 }
data ForgedFlaws { slack: Int = 20_000, noise: Int = 3000 }
data ForgedSettings { tuning: ForgedTuning, flaws: ForgedFlaws }

data ForgedProgress is Bytes {
  seed: u64,
  history: List<u32>,
  table: Table,
  settings: ForgedSettings,
}

fn forged_with(
  tuning: ForgedTuning = ForgedTuning {},
  flaws: ForgedFlaws = ForgedFlaws {},
) -> List<u8> {
  table: Table = List.filled(stroke_ticks, [0; 3])
  settings = ForgedSettings { tuning, flaws }
  seal(bytes.encode(ForgedProgress { seed: 1, history: [], table, settings }))
}

test "a good checksum doesn't let in a setting that isn't allowed" {
  expect decode(forged_with()).settings == Settings {}
  for (numerator, denominator) in [
    (-1, 6),
    (1, 0),
    (0, 0),
    (1, -6),
    (3, 1),
    (1, 1001),
    (1001, 999),
    (2, 4),
    (0, 2),
  ] {
    expect decode(forged_with(ForgedTuning {
      gain: ForgedGain { numerator, denominator },
    })) fails :bad_contents
  }

  for lead in [-1, 1001] {
    expect decode(forged_with(ForgedTuning { lead })) fails :bad_contents
  }

  for smoothing in [0, 501] {
    expect decode(forged_with(ForgedTuning { smoothing })) fails :bad_contents
  }

  for slack in [-1, 100_001] {
    expect decode(forged_with(flaws: ForgedFlaws { slack })) fails :bad_contents
  }

  for noise in [-1, 50_001] {
    expect decode(forged_with(flaws: ForgedFlaws { noise })) fails :bad_contents
  }
}
