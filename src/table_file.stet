// The table file, which has all that a lesson needs to go on where it stopped:
//
//   the signature  a line of text that says what the file is
//   the progress   in Stet's binary format, whose reader checks every range and size
//   4 bytes        the CRC-32 of all that comes before, little-endian

must only panic explicitly

import bytes { Bytes }
import crc
import ./firmware { Table }

pub const signature = "copperplate table\n"
const checksum_size = 4

// The history has each attempt's rms error, in micrometers.
pub data Progress { seed: u64, history: List<u32>, table: Table }

Progress is Bytes { is_saved = true }

pub table Damage | message: LogLine {
  not_a_table    | "it isn't a table file"
  bad_checksum   | "it's damaged, as its checksum doesn't match"
  bad_contents   | "it doesn't hold a table that these motors can play"
}

pub fn encode(progress: Progress) -> List<u8> { seal(bytes.encode(progress)) }

pub fn decode(file: [u8]) -> Progress fails Damage {
  bytes.try_decode<Progress>(unseal(file)) else fail :bad_contents
}

pub fn check_signature(start: [u8]) fails Damage {
  if not start.starts_with(signature) { fail :not_a_table }
}

fn seal(contents: [u8]) -> List<u8> {
  var file = copy signature.bytes
  file.extend(contents)
  file.put_le32(crc.crc32(0, file))
  file
}

fn unseal(file: [u8]) -> [u8] fails Damage {
  check_signature(file)
  end = file.size - checksum_size
  if end < signature.size or file.load_le32(end) != crc.crc32(0, file[..end]) { fail :bad_checksum }
  file[signature.size..end]
}

// Nothing calls the functions below. They state the file's rules, to be proved for every input.

pub fn reloads_exactly(progress: Progress) -> Bool {
  claim succeeds and result

  decode(encode(progress)) == progress
}

// Changing any one byte of a file that loads makes a file that doesn't.
pub fn refuses_a_changed_byte(file: [u8], at: Size, byte: u8) -> Bool {
  require at < file.size, byte != file[at]
  claim result

  _ = decode(file) catch _ { return true }
  var changed = copy file
  changed[at] = byte
  proof if at < file.size - checksum_size {
    crc.crc32_shows_change(0, file[..file.size - checksum_size], at, byte)
  }

  _ = decode(changed) catch _ { return true }
  false
}
