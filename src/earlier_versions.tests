// Writes table files as earlier versions did. It spells their formats out, and shares no constant
// with the code that reads them.
import bytes { Bytes }
import crc
import ./firmware { Table }
import ./table_file { Progress }

pub type Version =
  | first            // in the first format, with no size or fingerprint
  | before_settings  // in today's format, with no settings

data FirstProgress is Bytes { seed: u64, history: List<u32>, table: Table }
data SecondProgress is Bytes { seed: u64, history: List<u32>, table: Table, fingerprint: u32 }

pub fn Version.encode(self, progress: Progress) -> List<u8> {
  Progress { seed, history, table, fingerprint, .. } = progress
  match self {
    :first => {
      contents = bytes.encode(FirstProgress { seed, history, table })
      with_checksum(concat(["copperplate table\n", contents]))
    }
    :before_settings => {
      contents = bytes.encode(SecondProgress { seed, history, table, fingerprint })
      with_checksum(concat(["copperplate table 2\n", u64(contents.size + 32).le_bytes(), contents]))
    }
  }
}

pub fn with_checksum(start: [u8]) -> List<u8> { concat([start, crc.crc32(0, start).le_bytes()]) }
