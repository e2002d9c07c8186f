// When and where the table is saved, and what happens if it can't be.
import server/scenarios {
  check_all_or_nothing, check_concurrent, main_host, run_command, start_command, write_file,
}
import /src/main { disk_contents, expect_no_lesson, saved, with_tool }

// A round trip alone would miss a change to the format, which would lose everyone's saved tables.
test "a table is saved just as the version that began to save settings saved it" with scenarios {
  with_tool(() => {
    _ = run_command("-n 2 --seed 9 --save t")
    file = saved("t")
    expect file.size == 690_864 and file.le32(file.size - 4) == 0xe87e_59e0
  })
}

test "Ctrl-C saves the lesson so far" with scenarios {
  with_tool(() => {
    process = start_command("--pause 1s --save stopped")
    expect process.wait_for_exit(1.5s) is none
    process.signal(:int)
    expect process.wait_for_exit(1m) == 130 and process.stderr() == ""
    _ = run_command("-n 2 --save whole")
    expect saved("stopped") == saved("whole")
  })
}

test "a reader that goes away ends the lesson quietly, and it's saved" with scenarios {
  with_tool(() => {
    process = start_command("--save t")
    process.close_output()
    expect process.wait_for_exit(1m) == 141 and process.stderr() == ""
    expect run_command("-n 1 --load t").exit_code == 0
  })
}

test "no file changes while a lesson runs, or if it's killed" with scenarios {
  path = each("earlier", "new")
  with_tool(() => {
    _ = run_command("-n 1 --save earlier")
    before = disk_contents()
    process = start_command("--pause 1s --save {path}")
    expect process.wait_for_exit(1.5s) is none and disk_contents() == before
    process.signal(:kill)
    expect process.wait_for_exit(1m) == 137 and disk_contents() == before
  })
}

test "an unusable --save path is refused before the first attempt" with scenarios {
  with_tool(() => {
    write_file("lessons/notes.txt", "Week 1\n")
    write_file("notes.txt", "Week 1\n")
    expect_no_lesson(
      "--save nofolder/my.table",
      1,
      `can't save "nofolder/my.table": no such file or folder`,
    )
    expect_no_lesson("-n 3 --pause 0s --save lessons", 1, `can't save "lessons": it's a folder`)
    expect_no_lesson(
      "-n 3 --pause 0s --save notes.txt/my.table",
      1,
      `can't save "notes.txt/my.table": it isn't a folder`,
    )
  })
}

test "a disk that fills meanwhile is reported when the lesson stops" with scenarios {
  with_tool(() => {
    _ = run_command("-n 1 --save t")
    before = disk_contents()
    process = start_command("-n 2 --pause 1s --save t")
    expect process.wait_for_exit(0.5s) is none
    main_host().edit_disk(disk => { disk.free_bytes = 0 })
    expect process.wait_for_exit(1m) == 1 and process.stdout().count("Attempt") == 2
    expect process.stderr() == "copperplate: can't save \"t\": the disk is full\n"
    expect disk_contents() == before
  })
}

test "whatever fails in a save, the file has the old table or the new one" with scenarios {
  set_time_limit(120s)
  with_tool(() => {
    _ = run_command("-n 1 --save t")
    check_all_or_nothing("-n 1 --seed 2 --save t")
  })
}

test "a save doesn't disturb another run that uses the same file" with scenarios {
  set_time_limit(120s)
  other = each("-n 1 --load t", "-n 1 --seed 3 --save t")
  with_tool(() => {
    _ = run_command("-n 1 --save t")
    check_concurrent("-n 1 --seed 2 --save t", other)
  })
}
