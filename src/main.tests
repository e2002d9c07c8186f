// These tests run the real main on a simulated machine.
import server/scenarios { CommandResult, run_command, start_command }
import server/scenarios {
  check_all_or_nothing, check_concurrent, main_host, read_file_bytes, write_file,
}
import ./hardware { motor_limit }

pub fn with_tool(scene: fn()) { scenarios.run(main, autostart: false, scene) }

pub fn saved(name: Str) -> List<u8> { read_file_bytes(name) else panic("the table was saved") }

// Runs a lesson whole, and then in two parts, which have to print and save just the same. It starts
// with `options`, and the second part is given `again`. The table is left in the file "whole".
pub fn expect_same_in_parts(options: Str, before: Int, after: Int, again: Str = "") {
  whole = run_command("-n {before + after} {options} --save whole")
  first = run_command("-n {before} {options} --save parts")
  rest = run_command("-n {after} --load parts --save parts {again}")
  expect whole.exit_code == 0 and first.exit_code == 0 and rest.exit_code == 0
  expect first.stdout + rest.stdout == whole.stdout
  expect saved("parts") == saved("whole")
}

// A round trip alone would miss a change to the format, which would lose everyone's saved tables.
test "a table is saved just as the version that began to save settings saved it" with scenarios {
  with_tool(() => {
    _ = run_command("-n 2 --seed 9 --save t")
    file = saved("t")
    expect file.size == 690_864 and file.le32(file.size - 4) == 0xe87e_59e0
  })
}

test "whatever fails in a save, the file has the old table or the new one" with scenarios {
  set_time_limit(120s)
  with_tool(() => {
    _ = run_command("-n 1 --save t")
    check_all_or_nothing("-n 1 --seed 2 --save t")
  })
}

test "a save doesn't disturb another run that uses the same file" with scenarios {
  set_time_limit(120s)
  other = each("-n 1 --load t", "-n 1 --seed 3 --save t")
  with_tool(() => {
    _ = run_command("-n 1 --save t")
    check_concurrent("-n 1 --seed 2 --save t", other)
  })
}

test "Ctrl-C saves the lesson so far" with scenarios {
  with_tool(() => {
    process = start_command("--pause 1s --save stopped")
    expect process.wait_for_exit(1.5s) is none
    process.signal(:int)
    expect process.wait_for_exit(1m) == 130 and process.stderr() == ""
    _ = run_command("-n 2 --save whole")
    expect saved("stopped") == saved("whole")
  })
}

test "a reader that goes away ends the lesson quietly, and it's saved" with scenarios {
  with_tool(() => {
    process = start_command("--save t")
    process.close_output()
    expect process.wait_for_exit(1m) == 141 and process.stderr() == ""
    expect run_command("-n 1 --load t").exit_code == 0
  })
}

// Every file on the machine with its contents, and every folder.
pub fn disk_contents() -> (Map<Text, List<u8>>, Map<Text, Bool>) {
  main_host().edit_disk(disk => (disk.files, disk.folders))
}

pub fn expect_no_lesson(command: Str, exit_code: Int, message: Str) {
  before = disk_contents()
  expect run_command(command) == CommandResult { exit_code, stderr: "copperplate: {message}\n" }
  expect disk_contents() == before
}

test "an unusable --save path is refused before the first attempt" with scenarios {
  with_tool(() => {
    write_file("lessons/notes.txt", "Week 1\n")
    write_file("notes.txt", "Week 1\n")
    expect_no_lesson(
      "--save nofolder/my.table",
      1,
      `can't save "nofolder/my.table": no such file or folder`,
    )
    expect_no_lesson("-n 3 --pause 0s --save lessons", 1, `can't save "lessons": it's a folder`)
    expect_no_lesson(
      "-n 3 --pause 0s --save notes.txt/my.table",
      1,
      `can't save "notes.txt/my.table": it isn't a folder`,
    )
  })
}

test "no file changes while a lesson runs, or if it's killed" with scenarios {
  path = each("earlier", "new")
  with_tool(() => {
    _ = run_command("-n 1 --save earlier")
    before = disk_contents()
    process = start_command("--pause 1s --save {path}")
    expect process.wait_for_exit(1.5s) is none and disk_contents() == before
    process.signal(:kill)
    expect process.wait_for_exit(1m) == 137 and disk_contents() == before
  })
}

test "a disk that fills meanwhile is reported when the lesson stops" with scenarios {
  with_tool(() => {
    _ = run_command("-n 1 --save t")
    before = disk_contents()
    process = start_command("-n 2 --pause 1s --save t")
    expect process.wait_for_exit(0.5s) is none
    main_host().edit_disk(disk => { disk.free_bytes = 0 })
    expect process.wait_for_exit(1m) == 1 and process.stdout().count("Attempt") == 2
    expect process.stderr() == "copperplate: can't save \"t\": the disk is full\n"
    expect disk_contents() == before
  })
}

pub const tuned = "--seed 7 --gain 0.35 --lead 80ms --smoothing 4ms --slack 0.01 --noise 0.01"

pub fn expect_csv(command: Str, lines: [Str]) {
  expect run_command("--csv {command}")
    == CommandResult { exit_code: 0, stdout: "attempt,rms_mm,worst_mm\n{lines.join("\n")}\n" }
}

test "a lesson recovers from a nudge, and is nudged again only if that's asked for" with scenarios {
  with_tool(() => {
    expect_csv("-n 20 --nudge 0 --save my.table", [
      "1,10.106,24.035", "2,7.985,19.248", "3,6.407,15.453", "4,5.215,12.456",
      "5,4.307,10.053", "6,3.613,8.231", "7,3.101,7.196", "8,2.735,6.794",
      "9,2.450,5.860", "10,2.256,5.204", "11,2.122,5.024", "12,1.993,4.343",
      "13,1.909,4.134", "14,1.832,3.952", "15,1.754,4.083", "16,1.657,3.682",
      "17,1.577,3.530", "18,1.497,3.465", "19,1.414,3.453", "20,1.351,3.366",
    ])
    expect_csv("-n 3 --load my.table --nudge 0.05 --save nudged.table", [
      "21,4.441,6.271", "22,3.749,5.514", "23,3.177,4.821",
    ])
    expect_csv("-n 2 --load nudged.table", ["24,2.699,4.262", "25,2.314,3.798"])
    expect_csv("-n 3 --load nudged.table --nudge -0.075001 --gain 1/2", [
      "24,4.177,5.906", "25,2.280,3.782", "26,1.448,3.078",
    ])
  })
}

const nudged_picture: Str = embed "golden/nudged_picture.txt"

test "a new lesson can be nudged, which adds no text to its picture" with scenarios {
  with_tool(() => {
    expect run_command("-n 1 --seed 7 --nudge -0.1")
      == CommandResult { exit_code: 0, stdout: nudged_picture }
  })
}

test "a nudged lesson that's resumed matches an uninterrupted one" with scenarios {
  from = each("--nudge 0.5", "--load t --nudge -.5")
  with_tool(() => {
    _ = run_command("-n 2 {tuned} --save t")
    expect_same_in_parts(from, before: 1, after: 2)
  })
}

test "a nudge of 0 changes nothing" with scenarios {
  from = each("--seed 9", "--load t")
  with_tool(() => {
    _ = run_command("-n 1 {tuned} --save t")
    expect run_command("-n 2 {from} --nudge 0 --save nudged")
      == run_command("-n 2 {from} --save plain")
    expect saved("nudged") == saved("plain")
  })
}

test "a lesson that stops before an attempt saves its nudge, up to the limit" with scenarios {
  with_tool(() => {
    process = start_command("--nudge 0.5 --save stopped", has_terminal: true)
    process.close_output()
    expect process.wait_for_exit(1m) == 141

    var expected = Lesson(1).progress()
    expect expected.table.any(commands => commands[0] + 500_000 > motor_limit)
    for edit commands in expected.table { commands[0] = min(commands[0] + 500_000, motor_limit) }
    expect table_file.decode(saved("stopped")) == expected
    expect run_command("-n 2 --load stopped") == run_command("-n 2 --nudge 0.5")
  })
}
