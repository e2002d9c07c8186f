import file_details
import system { FakeDisk }
import unix { FakeProcess }

with Fs, Disk, FileInfo, FileControl = FakeDisk.new(), Process = FakeProcess.new()

fn make_places() {
  io.make_folders("folder")
  io.make_folders("locked")
  for name in ["file", "read_only", "locked/file", "/dev/printer", "/sys/setting"] {
    Fs.write_file(name, "earlier")
  }

  file_details.chmod("read_only", 0o444)
  file_details.chmod("locked", 0o555)
  file_details.make_pipe("pipe", 0o666)
  file_details.make_symlink("file", "to_file")
  file_details.make_symlink("folder/new", "to_new")
  file_details.make_symlink("folder", "to_folder")
  file_details.make_symlink("nofolder/new", "to_nowhere")
  file_details.make_symlink("/dev/null", "to_null")
  file_details.make_symlink("new/", "to_slash")
}

test "a path that passes can be saved to, and is left as it was until then" {
  make_places()
  file: Path = each(
    "new",
    "file",
    "to_file",
    "to_new",
    "to_folder/new",
    "/dev/null",
    "to_null",
    "/dev/printer",
    "/dev/new",
    "/sys/setting",
  )
  before = copy Fs.files
  check(file)
  expect Fs.files == before
  io.save(file, "table")
}

test "a path that can't be saved to is refused, for the reason that a save would give" {
  make_places()
  file: Path = each(
    "nofolder/new",
    "file/new",
    "folder",
    "pipe",
    "read_only",
    "locked/file",
    "locked/new",
    "to_folder",
    "to_nowhere",
    "folder/",
    "new/",
    "file/",
    "new/.",
    ".",
    "to_new/",
    "to_slash",
    "/dev/nofolder/new",
  )
  before = copy Fs.files
  check(file) catch refusal {
    expect Fs.files == before
    io.save(file, "table") catch failure {
      expect refusal == failure
      return
    }
  }

  panic("the check and the save should both have failed")
}

test "a name that's too long is refused, and the longest that fits isn't" {
  check("./{"n".repeat(255)}")
  expect check("./{"n".repeat(256)}") fails io.Error { reason: :invalid, .. }
}

test "a place in /dev or /sys that the user may not write is refused" {
  make_places()
  file_details.chmod("/dev", 0o555)
  file_details.chmod("/sys/setting", 0o444)
  expect check(each("/dev/new", "/sys/setting")) fails io.Error { reason: :denied, .. }
}

// The fake disk lets a save make this file, but Linux doesn't.
test "a new name in /sys is refused, even through a link" {
  make_places()
  file_details.make_symlink("/sys/new", "to_sys")
  expect check(each("/sys/new", "to_sys")) fails io.Error { reason: :denied, .. }
}

test "in a sticky folder, only root or an owner may replace a file that all may write" {
  (teacher, author, classmate) = (1000, 1001, 1002)
  is_sticky = each(true, false)
  Fs.write_file("class/t", "earlier")
  file_details.chmod("class/t", 0o666)
  file_details.chown("class/t", author, none)
  file_details.chmod("class", if is_sticky { 0o1775 } else { 0o775 })
  file_details.chown("class", teacher, none)

  user = each(0, teacher, author, classmate)
  Process.own_user = user
  check("class/new")
  if is_sticky and user == classmate {
    expect check("class/t") fails io.Error { reason: :denied, .. }
  } else {
    check("class/t")
  }
}
