import file_details
import system { FakeDisk }

with Fs, Disk, FileInfo, FileControl = FakeDisk.new()

fn make_places() {
  io.make_folders("folder")
  io.make_folders("locked")
  for name in ["file", "read_only", "locked/file"] { Fs.write_file(name, "earlier") }
  file_details.chmod("read_only", 0o444)
  file_details.chmod("locked", 0o555)
  file_details.make_pipe("pipe", 0o666)
  file_details.make_symlink("file", "to_file")
  file_details.make_symlink("folder/new", "to_new")
  file_details.make_symlink("folder", "to_folder")
  file_details.make_symlink("nofolder/new", "to_nowhere")
  file_details.make_symlink("/dev/null", "to_null")
}

test "a path that passes can be saved to, and is left as it was until then" {
  make_places()
  file: Path = each("new", "file", "to_file", "to_new", "to_folder/new", "/dev/null", "to_null")
  before = copy Fs.files
  check(file)
  expect Fs.files == before
  io.save(file, "table")
}

test "a path that can't be saved to is refused, for the reason that a save would give" {
  make_places()
  file: Path = each(
    "nofolder/new",
    "file/new",
    "folder",
    "pipe",
    "read_only",
    "locked/file",
    "locked/new",
    "to_folder",
    "to_nowhere",
  )
  before = copy Fs.files
  check(file) catch refusal {
    expect Fs.files == before
    io.save(file, "table") catch failure {
      expect refusal == failure
      return
    }
  }

  panic("the check and the save should both have failed")
}
