// The table file, which has all that a lesson needs to go on where it stopped:
//
//   the signature  a line of text that says what the file is
//   8 bytes        the size of the whole file, little-endian
//   the progress   in Stet's binary format, whose reader checks every range and size
//   4 bytes        the CRC-32 of all that comes before, little-endian
//
// The first format had another signature and no size. It's still read, but no longer written.

must only panic explicitly

import bytes { Bytes }
import crc
import ./firmware { Table }
import ./hardware { stroke_ticks }
import ./settings { Settings }

const signature = "copperplate table 2\n"
const first_signature = "copperplate table\n"
pub const header_size = signature.size + 8
const checksum_size = 4

// The most that a file in the first format takes, apart from its history. A tick is 14 bytes at
// most.
const first_room = 14 * stroke_ticks + 100

// The byte that starts a list of two-byte numbers, in Stet's binary format.
const packed_u16 = 233

// The history has each attempt's rms error, in micrometers.
pub data Progress {
  seed: u64,
  history: List<u32>,
  table: Table,

  // Says which automaton learned the table. A file that has none is from the first one.
  fingerprint: u32 = 1_968_152_493,

  // A file that has none is from before they could be chosen.
  settings: Settings = Settings {},
}

Progress is Bytes { is_saved = true }

pub table Damage | message: LogLine {
  not_a_table    | "it isn't a table file"
  bad_checksum   | "it's damaged, as its checksum doesn't match"
  bad_size       | "it's damaged, as it isn't the size that it was saved at"
  bad_contents   | "it doesn't hold a table that these motors can play"
}

pub fn encode(progress: Progress) -> List<u8> { seal(bytes.encode(progress)) }

pub fn decode(file: [u8]) -> Progress fails Damage {
  claim never panics

  bytes.try_decode<Progress>(unseal(file)) else fail :bad_contents
}

// Whether a file that starts like this is bound to be refused, so that the rest needn't be read.
pub fn is_hopeless(start: [u8]) -> Bool {
  require start.size >= header_size

  if start.starts_with(signature) { return start.size > start.load_le64(signature.size) }
  not start.starts_with(first_signature) or overruns_first_format(start)
}

// The first format gives no size, but its history comes first, after the record's 7-byte header,
// and says how many attempts it has. See `stet doc BYTES.binary`.
fn overruns_first_format(start: [u8]) -> Bool {
  if start.size <= first_room { return false }
  history_at = first_signature.size + 7
  var head = copy start[history_at..history_at + 6], at: Int = 0, width: Int = 1

  // A list of one-byte numbers starts with its count, plus 64. Any other gives its width first.
  if 64 <= head[0] < 96 {
    head[0] -= 64
  } else {
    width = if head[0] == packed_u16 { 2 } else { 4 }
    at = 1
  }

  attempts = bytes.try_decode_at<u32>(head, edit at) else 0
  start.size > first_room + width * Int(attempts)
}

fn seal(contents: [u8]) -> List<u8> {
  var file = copy signature.bytes
  file.put_le64(u64(header_size + contents.size + checksum_size))
  file.extend(contents)
  file.put_le32(crc.crc32(0, file))
  file
}

fn unseal(file: [u8]) -> [u8] fails Damage {
  has_size = file.starts_with(signature)
  if not has_size and not file.starts_with(first_signature) { fail :not_a_table }
  start = if has_size { header_size } else { first_signature.size }
  end = file.size - checksum_size
  if end < start or file.load_le32(end) != crc.crc32(0, file[..end]) { fail :bad_checksum }
  if has_size and file.load_le64(signature.size) != file.size { fail :bad_size }
  if not has_size and overruns_first_format(file) { fail :bad_size }
  file[start..end]
}

// Nothing calls the functions below. They state the file's rules, to be proved for every input.

pub fn reloads_exactly(progress: Progress) -> Bool {
  claim succeeds and result

  decode(encode(progress)) == progress
}

// Changing any one byte of a file that loads makes a file that doesn't.
pub fn refuses_a_changed_byte(file: [u8], at: Size, byte: u8) -> Bool {
  require at < file.size, byte != file[at]
  claim result

  _ = decode(file) catch _ { return true }
  var changed = copy file
  changed[at] = byte
  proof if at < file.size - checksum_size {
    crc.crc32_shows_change(0, file[..file.size - checksum_size], at, byte)
  }

  _ = decode(changed) catch _ { return true }
  false
}

// No file that was saved loads if it's cut short, wherever the cut falls.
pub fn refuses_a_cut(progress: Progress, kept: Size) -> Bool {
  claim result

  file = encode(progress)
  if kept >= file.size { return true }
  _ = decode(file[..kept]) catch _ { return true }
  false
}

// Nor if anything is added to its end, even bytes that make the checksum match.
pub fn refuses_an_addition(progress: Progress, added: [u8]) -> Bool {
  require not added.is_empty()
  claim result

  _ = decode(encode(progress) + added) catch _ { return true }
  false
}
