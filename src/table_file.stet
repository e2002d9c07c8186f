// The table file, which has all that a lesson needs to go on where it stopped:
//
//   the signature  a line of text that says what the file is
//   8 bytes        the size of the whole file, little-endian
//   the progress   in Stet's binary format, whose reader checks every range and size
//   4 bytes        the CRC-32 of all that comes before, little-endian
//
// An older format is still read. All that's different about it is in first_format.stet.

must only panic explicitly

import bytes { Bytes }
import crc
import ./firmware { Table }
import ./first_format
import ./settings { Settings }

const signature = "copperplate table 2\n"
pub const header_size = signature.size + 8
const checksum_size = 4

// The history has each attempt's rms error, in micrometers.
pub data Progress {
  seed: u64,
  history: List<u32>,
  table: Table,

  // Says which automaton learned the table. A file that has none is from the first one.
  fingerprint: u32 = 1_968_152_493,

  // A file that has none is from before they could be chosen.
  settings: Settings = Settings {},
}

Progress is Bytes { is_saved = true }

pub table Damage | message: LogLine {
  not_a_table    | "it isn't a table file"
  bad_checksum   | "it's damaged, as its checksum doesn't match"
  bad_size       | "it's damaged, as it isn't the size that it was saved at"
  bad_contents   | "it doesn't hold a table that these motors can play"
}

// What comes before the progress: how long that part is, and the sizes that it allows the file.
pub data Header { size: Size, min_file_size: u64, max_file_size: u64 }

pub fn encode(progress: Progress) -> List<u8> { seal(bytes.encode(progress)) }

pub fn decode(file: [u8]) -> Progress fails Damage {
  claim never panics

  bytes.try_decode<Progress>(unseal(file)) else fail :bad_contents
}

// Whether a file that starts like this is bound to be refused, so that the rest needn't be read.
pub fn is_hopeless(start: [u8]) -> Bool {
  require start.size >= header_size

  header = read_header(start) catch _ { return true }
  start.size > header.max_file_size
}

fn seal(contents: [u8]) -> List<u8> {
  var file = copy signature.bytes
  file.put_le64(u64(header_size + contents.size + checksum_size))
  file.extend(contents)
  file.put_le32(crc.crc32(0, file))
  file
}

fn unseal(file: [u8]) -> [u8] fails Damage {
  header = read_header(file)
  end = file.size - checksum_size
  if end < header.size or file.load_le32(end) != crc.crc32(0, file[..end]) { fail :bad_checksum }
  if not header.min_file_size <= file.size <= header.max_file_size { fail :bad_size }
  file[header.size..end]
}

fn read_header(start: [u8]) -> Header fails Damage {
  if not start.starts_with(signature) {
    return first_format.read_header(start) else fail :not_a_table
  }

  // A file that ends this soon has lost its checksum too.
  file_size = start.le64(signature.size) else fail :bad_checksum
  Header { size: header_size, min_file_size: file_size, max_file_size: file_size }
}

// Nothing calls the functions below. They state the file's rules, to be proved for every input.

pub fn reloads_exactly(progress: Progress) -> Bool {
  claim succeeds and result

  decode(encode(progress)) == progress
}

// Changing any one byte of a file that loads makes a file that doesn't.
pub fn refuses_a_changed_byte(file: [u8], at: Size, byte: u8) -> Bool {
  require at < file.size, byte != file[at]
  claim result

  _ = decode(file) catch _ { return true }
  var changed = copy file
  changed[at] = byte
  proof if at < file.size - checksum_size {
    crc.crc32_shows_change(0, file[..file.size - checksum_size], at, byte)
  }

  _ = decode(changed) catch _ { return true }
  false
}

// No file that was saved loads if it's cut short, wherever the cut falls.
pub fn refuses_a_cut(progress: Progress, kept: Size) -> Bool {
  claim result

  file = encode(progress)
  if kept >= file.size { return true }
  _ = decode(file[..kept]) catch _ { return true }
  false
}

// Nor if anything is added to its end, even bytes that make the checksum match.
pub fn refuses_an_addition(progress: Progress, added: [u8]) -> Bool {
  require not added.is_empty()
  claim result

  _ = decode(encode(progress) + added) catch _ { return true }
  false
}
