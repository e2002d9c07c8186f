// Finds out whether `io.save` will be able to write a file, without changing it.

import file_details
import io
import system
import unix { Process }

const root_user = 0
const sticky_bit = 0o1000

// A trial save got as far as asking for the file's contents.
type ReadyToWrite {}

// Fails as a save would, if that can be foreseen. It begins a real save and abandons it, so the
// rules on links, names and permissions are the save's own.
pub fn check(file: Path) fails io.Error {
  // The only real save that it makes is of no bytes, to something that isn't a plain file.
  claim before io.save(to, contents, _) {
    to == file
      and contents.is_empty()
      and last io.stat(file) returned some(target)
      and target.kind is not :file
  }

  // The trial is never completed.
  claim io.save_with never returned _

  // Apart from that and the trial, it makes, writes, renames and removes nothing.
  claim before io.open_to_write(_, create, _) { not create }
  claim never uses files except [
    files.read,
    io.save_with,
    io.save,
    io.open_to_write,
    open_parent,
    FileControl.check_write_access_in,
  ]

  io.save_with(file, _ => fail ReadyToWrite {}) catch e {
    match e {
      ReadyToWrite(_) => check_owner(file)
      io.Error { reason: :invalid, .. } => check_without_trial(file)

      // The trial's own error may have a remark added to its path.
      io.Error(error) => fail io.error(file, error.reason)
    }
  }
}

// A trial stops short of the rename that ends a save. In a sticky folder, such as one that a class
// shares, only root and the owner of the file or of the folder may do that, whoever may write it.
fn check_owner(file: Path) fails io.Error {
  entry = file_details.metadata(file, follow: false) else return
  user = Process.user()
  if entry.kind is not :file or user == root_user or user == entry.user { return }
  folder = file_details.metadata_of(open_parent(file))
  if folder.mode & sticky_bit != 0 and user != folder.user { fail io.error(file, :denied) }
}

// A trial calls a path invalid if it's malformed, but also if it's in /dev or /sys, where
// `io.save` writes in place and may well succeed.
fn check_without_trial(file: Path) fails io.Error {
  target = io.stat(file) else return check_new_name(file)
  if target.kind is not :file {
    // A device, a pipe or a folder has no contents to lose, so saving no bytes is a safe test.
    io.save(file, [])
  } else if not is_link(file) {
    // A link, such as /dev/stdout, may lead to a file that's already open and needs no permission.
    _ = io.open_to_write(file, create: false, durable: false)
  }
}

// Nothing is at this path, so a save can work only by making a new file in /dev.
fn check_new_name(file: Path) fails io.Error {
  if spelling_fault(file.display()) is some(reason) { fail io.error(file, reason) }
  if is_link(file) {
    // The folder that it leads to isn't ours to open, so the link's text is all there is to go by.
    if spelling_fault(file_details.link_target(file)) is some(reason) {
      fail io.error(file, reason)
    }

    return
  }

  name = file.name() else fail io.error(file, :invalid)
  if FileControl.check_write_access_in(open_parent(file), name.bytes, false) is :failed(reason) {
    fail io.error(file, reason)
  }
}

// Returns why no file can be made at a path that's spelled like this, if the spelling shows that.
fn spelling_fault(path: [u8]) -> system.FsError? {
  if path.ends_with("/") or path.ends_with("/.") { return :invalid }

  // Not even root can add to /sys, though the folder's permissions allow it.
  if path.starts_with("/sys/") { return :denied }
  none
}

// Unlike `io.Folder`, this needs no more in the program's limits than the file itself.
fn open_parent(file: Path) -> system.OpenFile fails io.Error {
  match FileInfo.open_parent(file, :manage) {
    :ok(folder) => folder
    :failed(reason) => fail io.error(file, reason)
  }
}

fn is_link(file: Path) -> Bool {
  io.stat_no_follow(file) is some(entry) and entry.kind is :link
}
