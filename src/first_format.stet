// The first format of the table file, which is still read but no longer written. It's laid out as
// today's is, but has another signature, and doesn't give its size. So the most that a file can
// take is worked out from its history, which is the only part that grows.
//
// That means looking into Stet's binary format. See `stet doc BYTES.binary`.

must only panic explicitly

import bytes
import ./hardware { joint_count, stroke_ticks }
import ./table_file { Header }

const signature = "copperplate table\n"

// The progress is a record of three fields, and the history is the first. Before it come a byte
// that says so, and two bytes for each field's name.
const history_at = signature.size + 1 + 3 * 2

// A list of one-byte numbers starts with its count, whose first byte has `list_of_bytes` added. A
// list of wider ones starts with a byte that gives their width, and then its count.
const list_of_bytes = 64
const list_of_bytes_end = list_of_bytes + 32
const list_of_u16 = 233

// That's a byte for the width, and five for the largest count.
const list_head_size = 1 + 5

// A tick is a list too: a byte for the width, one for the count, and up to four for each command.
const tick_room = 2 + 4 * joint_count

// This covers the signature, the names, the seed, the heads of the history and the table, and the
// checksum, which come to under 50 bytes. The rest is spare.
const other_room = 100

const room_without_history = tick_room * stroke_ticks + other_room

// Returns none if the file isn't in this format.
pub fn read_header(start: [u8]) -> Header? {
  if not start.starts_with(signature) { return none }
  Header { size: signature.size, min_file_size: 0, max_file_size: u64(max_file_size(start)) }
}

fn max_file_size(start: [u8]) -> Size {
  head = start.slice(history_at, history_at + list_head_size) else return room_without_history
  room_without_history + history_room(head)
}

// Returns how many bytes the history's numbers take, from the head of their list. A count that
// can't be read is damage, and earns the file no room.
fn history_room(head: [u8]) -> Int {
  require head.size == list_head_size

  var count = copy head, at: Int = 0, width: Int = 1
  if list_of_bytes <= head[0] < list_of_bytes_end {
    count[0] -= list_of_bytes
  } else {
    width = if head[0] == list_of_u16 { 2 } else { 4 }
    at = 1
  }

  attempts = bytes.try_decode_at<u32>(count, edit at) else 0
  width * Int(attempts)
}
