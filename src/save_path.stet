// Finds out whether `io.save` will be able to write a file, without changing it.

import io

// A trial save got as far as asking for the file's contents.
type ReadyToWrite {}

// Fails as a save would, if that can be foreseen. It begins a real save and abandons it, so the
// rules on links, names and permissions are the save's own.
pub fn check(file: Path) fails io.Error {
  io.save_with(file, _ => fail ReadyToWrite {}) catch e {
    match e {
      ReadyToWrite(_) => {}

      // This may be a path such as /dev/stdout, which only `io.save` can write.
      io.Error { reason: :invalid, .. } => {}

      // The trial's own error may have a remark added to its path.
      io.Error(error) => fail io.error(file, error.reason)
    }
  }
}
