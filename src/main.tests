// These tests run the real main on a simulated machine.
import extra/tui
import server/scenarios { CommandResult, HostProcess, run_command, start_command }
import server/scenarios { main_host }
import server/scenarios { check_all_or_nothing, check_concurrent, read_file_bytes, write_file }
import ./earlier_versions { Version }
import ./firmware { Table }
import ./hardware { Command, motor_limit, stroke_ticks }
import ./settings { Flaws, Settings }
import ./table_file { Progress }
import ./tuning { Gain, Tuning }

fn with_tool(scene: fn()) { scenarios.run(main, autostart: false, scene) }

fn screen(process: HostProcess) -> Text {
  var pane = tui.Pane.new(80, 24, 0)
  _ = pane.push(process.terminal_output().bytes)
  pane.frame(0).text()
}

test "a pipe gets every attempt, as plain text" with scenarios {
  with_tool(() => {
    result = run_command("-n 3")
    expect result.exit_code == 0 and result.stderr == ""
    expect result.stdout.lines().filter_map(line => line.cut_text("Attempt ").1) == ["1", "2", "3"]
    expect not result.stdout.contains("\u{1b}")
  })
}

test "a terminal shows each attempt in place of the last" with scenarios {
  with_tool(() => {
    process = start_command("-n 3", has_terminal: true)
    expect process.wait_for_exit(1m) == 0
    expect screen(process).trim_end().lines().map(line => line.trim_end())
      == run_command("-n 3").stdout.lines().last_items(21)
  })
}

test "it pauses between attempts, unless pauses are off" with scenarios {
  with_tool(() => {
    paused = start_command("-n 3 --pause 1s")
    expect paused.wait_for_exit(1.5s) is none and paused.stdout().count("Attempt") == 2
    expect paused.wait_for_exit(1s) == 0
    expect start_command("-n 3 --pause 0s").wait_for_exit(50ms) == 0
  })
}

test "a wrong option is refused" with scenarios {
  with_tool(() => {
    result = run_command(each("-n 0", "-n many", "--seed -1", "--pause soon", "--speed 2"))
    expect result.exit_code == 2 and result.stdout == "" and result.stderr != ""
  })
}

fn saved(name: Str) -> List<u8> { read_file_bytes(name) else panic("the table was saved") }

// Runs a lesson whole, and then in two parts, which have to print and save just the same. It starts
// with `options`, and the second part is given `again`. The table is left in the file "whole".
fn expect_same_in_parts(options: Str, before: Int, after: Int, again: Str = "") {
  whole = run_command("-n {before + after} {options} --save whole")
  first = run_command("-n {before} {options} --save parts")
  rest = run_command("-n {after} --load parts --save parts {again}")
  expect whole.exit_code == 0 and first.exit_code == 0 and rest.exit_code == 0
  expect first.stdout + rest.stdout == whole.stdout
  expect saved("parts") == saved("whole")
}

test "a resumed lesson matches an uninterrupted one" with scenarios {
  before = each(1, 3)
  again = each("", "--seed 9")
  with_tool(() => expect_same_in_parts("--seed 9", before, after: 4 - before, again))
}

test "a lesson isn't resumed with another seed" with scenarios {
  with_tool(() => {
    _ = run_command("-n 1 --seed 9 --save t")
    expect run_command("--load t --seed 8")
      == CommandResult { exit_code: 2, stderr: "copperplate: that lesson's seed is 9\n" }
  })
}

fn expect_refused(file: [u8], reason: Str) {
  write_file("bad", file)
  expect run_command("--load bad --save bad")
    == CommandResult { exit_code: 1, stderr: "copperplate: refused the table: {reason}\n" }
  expect saved("bad") == file
}

test "a table that another automaton learned is refused, and left as it is" with scenarios {
  with_tool(() => {
    _ = run_command("-n 1 --save t")
    var progress = table_file.decode(saved("t"))
    progress.fingerprint ^= 1
    expect_refused(table_file.encode(progress), "it's from a version whose automaton is different")
  })
}

test "the wildest table that loads can be played, shown and saved" with scenarios {
  history: List<u32> = each([], [0, u32.max_value()])
  with_tool(() => {
    _ = run_command("-n 1 --save t")

    // It throws the arms from stop to stop, at about the pace that they ring.
    table: Table = List.filled_by(stroke_ticks, tick => {
      command: Command = if tick / 550 % 2 == 0 { motor_limit } else { -motor_limit }
      [command, command, command]
    })

    write_file("t", table_file.encode(Progress { ..table_file.decode(saved("t")), history, table }))
    result = run_command("-n 2 --load t --save t")
    expect result.exit_code == 0 and result.stderr == ""
    expect table_file.decode(saved("t")).history.size == history.size + 2
  })
}

// A round trip alone would miss a change to the format, which would lose everyone's saved tables.
test "a table is saved just as the version that began to save settings saved it" with scenarios {
  with_tool(() => {
    _ = run_command("-n 2 --seed 9 --save t")
    file = saved("t")
    expect file.size == 690_864 and file.le32(file.size - 4) == 0xe87e_59e0
  })
}

test "a table that an earlier version saved still resumes exactly" with scenarios {
  // The size and the checksum of the file that each version really wrote for this lesson.
  (version, size, checksum) =
    each((Version.first, 690_811, 0x3f33_da8a), (Version.before_settings, 690_828, 0xea57_5b0e))
  with_tool(() => {
    first = run_command("-n 2 --seed 9 --save t")
    file = version.encode(table_file.decode(saved("t")))
    expect file.size == size and file.le32(file.size - 4) == u32(checksum)

    write_file("old", file)
    rest = run_command("-n 2 --load old --save old")
    expect first.stdout + rest.stdout == run_command("-n 4 --seed 9 --save whole").stdout
    expect saved("old") == saved("whole")
  })
}

test "a first-version table with a long tail is refused without reading it all" with scenarios {
  with_tool(() => {
    _ = run_command("-n 2 --save t")
    file = Version.first.encode(table_file.decode(saved("t"))) + List.filled(4 << 20, u8(0))
    expect table_file.is_hopeless(file[..1 << 20])
    expect_refused(file, "it's damaged, as its checksum doesn't match")
  })
}

test "a damaged table is refused, and left as it is" with scenarios {
  with_tool(() => {
    _ = run_command("-n 1 --save t")
    var file = saved("t")
    expect_refused(file[..file.size - 1], "it's damaged, as its checksum doesn't match")
    expect_refused(file[..24], "it's damaged, as its checksum doesn't match")
    expect_refused(file + [0], "it's damaged, as its checksum doesn't match")
    expect_refused(file + file + file, "it's damaged, as its checksum doesn't match")
    file[file.size / 2] ^= 1
    expect_refused(file, "it's damaged, as its checksum doesn't match")
    expect_refused("", "it isn't a table file")
    expect_refused("Dear Sir,\n", "it isn't a table file")
  })
}

test "a table is refused if any byte of its signature or its size is wrong" with scenarios {
  with_tool(() => {
    _ = run_command("-n 1 --save t")
    for at in 0..table_file.header_size {
      var file = saved("t")
      file[at] ^= 0x80
      expect_refused(
        file,
        if at < 20 {
          "it isn't a table file"
        } else {
          "it's damaged, as its checksum doesn't match"
        },
      )
    }
  })
}

test "whatever fails in a save, the file has the old table or the new one" with scenarios {
  set_time_limit(120s)
  with_tool(() => {
    _ = run_command("-n 1 --save t")
    check_all_or_nothing("-n 1 --seed 2 --save t")
  })
}

test "a save doesn't disturb another run that uses the same file" with scenarios {
  set_time_limit(120s)
  other = each("-n 1 --load t", "-n 1 --seed 3 --save t")
  with_tool(() => {
    _ = run_command("-n 1 --save t")
    check_concurrent("-n 1 --seed 2 --save t", other)
  })
}

test "Ctrl-C saves the lesson so far" with scenarios {
  with_tool(() => {
    process = start_command("--pause 1s --save stopped")
    expect process.wait_for_exit(1.5s) is none
    process.signal(:int)
    expect process.wait_for_exit(1m) == 130 and process.stderr() == ""
    _ = run_command("-n 2 --save whole")
    expect saved("stopped") == saved("whole")
  })
}

test "a reader that goes away ends the lesson quietly, and it's saved" with scenarios {
  with_tool(() => {
    process = start_command("--save t")
    process.close_output()
    expect process.wait_for_exit(1m) == 141 and process.stderr() == ""
    expect run_command("-n 1 --load t").exit_code == 0
  })
}

// Every file on the machine with its contents, and every folder.
fn disk_contents() -> (Map<Text, List<u8>>, Map<Text, Bool>) {
  main_host().edit_disk(disk => (disk.files, disk.folders))
}

fn expect_no_lesson(command: Str, exit_code: Int, message: Str) {
  before = disk_contents()
  expect run_command(command) == CommandResult { exit_code, stderr: "copperplate: {message}\n" }
  expect disk_contents() == before
}

test "an unusable --save path is refused before the first attempt" with scenarios {
  with_tool(() => {
    write_file("lessons/notes.txt", "Week 1\n")
    write_file("notes.txt", "Week 1\n")
    expect_no_lesson(
      "--save nofolder/my.table",
      1,
      `can't save "nofolder/my.table": no such file or folder`,
    )
    expect_no_lesson("-n 3 --pause 0s --save lessons", 1, `can't save "lessons": it's a folder`)
    expect_no_lesson(
      "-n 3 --pause 0s --save notes.txt/my.table",
      1,
      `can't save "notes.txt/my.table": it isn't a folder`,
    )
  })
}

test "a wrong option, and then a wrong --load, are reported before --save" with scenarios {
  with_tool(() => {
    write_file("bad.table", "This is a note about the lesson, and no table.\n")
    expect run_command("-n 0 --load bad.table --save nofolder/my.table") == run_command("-n 0")
    expect_no_lesson(
      "-n 3 --pause 0s --load bad.table --save nofolder/my.table",
      1,
      "refused the table: it isn't a table file",
    )
    expect_no_lesson("--load t --save nofolder/t", 1, `can't load "t": no such file or folder`)
    _ = run_command("-n 1 --seed 9 --save t")
    expect_no_lesson("--load t --seed 8 --save nofolder/t", 2, "that lesson's seed is 9")
  })
}

const first_attempt_of_seed_7: Str = embed "golden/first_attempt_of_seed_7.txt"
const second_attempt_of_seed_7: Str = embed "golden/second_attempt_of_seed_7.txt"

test "lessons that are refused don't harm a table, which can still be resumed" with scenarios {
  with_tool(() => {
    expect run_command("-n 1 --seed 7 --pause 0s --save my.table")
      == CommandResult { exit_code: 0, stdout: first_attempt_of_seed_7 }
    expect disk_contents().0.keys() == ["my.table"]
    expect_no_lesson(
      "-n 5 --pause 0s --load my.table --save nofolder/my.table",
      1,
      `can't save "nofolder/my.table": no such file or folder`,
    )
    expect_no_lesson(
      "-n 5 --seed 8 --pause 0s --load my.table --save my.table",
      2,
      "that lesson's seed is 7",
    )
    expect run_command("-n 1 --pause 0s --load my.table --save my.table")
      == CommandResult { exit_code: 0, stdout: second_attempt_of_seed_7 }
    expect disk_contents().0.keys() == ["my.table"]
  })
}

test "no file changes while a lesson runs, or if it's killed" with scenarios {
  path = each("earlier", "new")
  with_tool(() => {
    _ = run_command("-n 1 --save earlier")
    before = disk_contents()
    process = start_command("--pause 1s --save {path}")
    expect process.wait_for_exit(1.5s) is none and disk_contents() == before
    process.signal(:kill)
    expect process.wait_for_exit(1m) == 137 and disk_contents() == before
  })
}

test "a disk that fills meanwhile is reported when the lesson stops" with scenarios {
  with_tool(() => {
    _ = run_command("-n 1 --save t")
    before = disk_contents()
    process = start_command("-n 2 --pause 1s --save t")
    expect process.wait_for_exit(0.5s) is none
    main_host().edit_disk(disk => { disk.free_bytes = 0 })
    expect process.wait_for_exit(1m) == 1 and process.stdout().count("Attempt") == 2
    expect process.stderr() == "copperplate: can't save \"t\": the disk is full\n"
    expect disk_contents() == before
  })
}

test "a wrong setting is refused first, with a line that says what's allowed" with scenarios {
  gain =
    "--gain must be 0 to 2, with up to three places or as a fraction of whole numbers up to 1000"
  lead = "--lead must be 0s to 200ms, in whole ticks of 0.2ms"
  with_tool(() => {
    for (given, rule) in [
      ("--gain 2.001", gain),
      ("--gain -1", gain),
      ("--gain=", gain),
      ("--lead 48.1ms", lead),
      ("--lead soon", lead),
      ("--smoothing 0s", "--smoothing must be 0.2ms to 100ms, in whole ticks of 0.2ms"),
      ("--slack 0.11", "--slack must be 0 to 0.1, with up to six places"),
      ("--noise 0.0000001", "--noise must be 0 to 0.05, with up to six places"),
    ] {
      expect_no_lesson("{given} --load missing --save nofolder/t", 2, "{rule} (see --help)")
    }
  })
}

test "--help gives each setting's default, and giving those changes nothing" with scenarios {
  with_tool(() => {
    help = run_command("--help").stdout.lines()
    var defaults = ""
    for name in ["--gain", "--lead", "--smoothing", "--slack", "--noise"] {
      line = help.first_where(line => line.trim().starts_with(name)) else panic("it's in the help")
      defaults.add(" {name} {line.cut('(').1?.cut_text(" by default").0 else "none"}")
    }

    expect defaults == " --gain 1/6 --lead 48ms --smoothing 12.8ms --slack 0.02 --noise 0.003"
    expect run_command("-n 2 --save given{defaults}") == run_command("-n 2 --save plain")
    expect saved("given") == saved("plain")
  })
}

const tuned = "--seed 7 --gain 0.35 --lead 80ms --smoothing 4ms --slack 0.01 --noise 0.01"

test "a lesson's settings travel with its table" with scenarios {
  again = each("", tuned, "--gain 7/20 --lead 0.08s --slack 0.010")
  with_tool(() => {
    expect_same_in_parts(tuned, before: 1, after: 2, again)
    expect table_file.decode(saved("whole")).settings == Settings {
      tuning: Tuning { gain: Gain { numerator: 7, denominator: 20 }, lead: 400, smoothing: 20 },
      flaws: Flaws { slack: 0.01, noise: 0.01 },
    }
  })
}

test "a new tuning first acts after the next attempt, and is the one saved" with scenarios {
  with_tool(() => {
    _ = run_command("-n 1 {tuned} --save t")
    _ = run_command("-n 2 --load t --save kept")
    kept = table_file.decode(saved("kept"))
    tuning = kept.settings.tuning
    for (option, expected) in [
      ("--gain 1/6", Tuning { ..tuning, gain: Tuning {}.gain }),
      ("--lead 0s", Tuning { ..tuning, lead: 0 }),
      ("--smoothing 100ms", Tuning { ..tuning, smoothing: 500 }),
    ] {
      _ = run_command("-n 2 --load t --save changed {option}")
      changed = table_file.decode(saved("changed"))
      expect changed.settings == Settings { ..kept.settings, tuning: expected }
      expect changed.history[..2] == kept.history[..2] and changed.history[2] != kept.history[2]
    }
  })
}

test "a lesson isn't resumed with another slack or noise" with scenarios {
  with_tool(() => {
    _ = run_command("-n 1 --slack 0.010 --noise 0 --save t")
    expect_no_lesson("--load t --slack 0.02 --save t", 2, "that lesson's slack is 0.01")
    expect_no_lesson("--load t --noise 0.003 --save nofolder/t", 2, "that lesson's noise is 0")
    expect_no_lesson("--load t --noise 0.003 --slack 0 --seed 2", 2, "that lesson's seed is 1")
  })
}

test "an older table in either format has the default settings, and can be retuned" with scenarios {
  version = each(Version.all)
  with_tool(() => {
    _ = run_command("-n 1 --save t")
    write_file("old", version.encode(table_file.decode(saved("t"))))
    expect_no_lesson("--load old --slack 0", 2, "that lesson's slack is 0.02")
    expect run_command("-n 2 --load old --gain 1 --noise 0.003 --save old")
      == run_command("-n 2 --load t --gain 1 --save t")
    expect saved("old") == saved("t")
  })
}

const unstable_pictures: Str = embed "golden/unstable_pictures.txt"

test "an unstable lesson shows its settings, and a chart with room for its error" with scenarios {
  with_tool(() => {
    command = "-n 2 --pause 0s --gain 22/12 --lead 0s"
    expect run_command(command) == CommandResult { exit_code: 0, stdout: unstable_pictures }
    process = start_command(command, has_terminal: true)
    expect process.wait_for_exit(1m) == 0
    expect screen(process).trim_end().lines().map(line => line.trim_end())
      == unstable_pictures.lines().last_items(22)
  })
}

test "a resumed lesson's chart stays high after it has been calmed" with scenarios {
  with_tool(() => {
    _ = run_command("-n 2 --gain 11/6 --lead 0s --save t")
    last =
      run_command("-n 30 --load t --gain 1/6 --lead 48ms --save t").stdout.lines().last_items(21)
    expect table_file.decode(saved("t")).history[31] < 20_000
    expect last[0].ends_with("Attempt 32") and last[7].contains(" 100┤")
  })
}

fn expect_csv(command: Str, lines: [Str]) {
  expect run_command("--csv {command}")
    == CommandResult { exit_code: 0, stdout: "attempt,rms_mm,worst_mm\n{lines.join("\n")}\n" }
}

test "--csv prints only figures, and makes no pauses, even on a terminal" with scenarios {
  with_tool(() => {
    lines: List<Str> = ["1,10.106,24.035", "2,7.985,19.248", "3,6.407,15.453"]
    expect_csv("-n 3 --pause 1h", lines)
    process = start_command("--csv -n 3 --pause 1h", has_terminal: true)
    expect process.wait_for_exit(50ms) == 0
    expect process.terminal_output().lines() == ["attempt,rms_mm,worst_mm"] + lines
  })
}

test "--csv numbers a resumed lesson on, and prints nothing for a refused one" with scenarios {
  with_tool(() => {
    expect_csv("-n 3 {tuned} --save my.table", [
      "1,9.409,22.996", "2,6.800,14.606", "3,4.748,9.931",
    ])
    expect_csv("-n 2 --load my.table", ["4,3.091,8.276", "5,2.238,6.074"])
    expect_csv("-n 2 --load my.table --gain 1/20 --slack 0.010", ["4,3.091,8.276", "5,2.916,7.908"])
    expect_no_lesson(
      "--csv -n 2 --load my.table --noise 0.003 --save nofolder/my.table",
      2,
      "that lesson's noise is 0.01",
    )
    expect_no_lesson(
      "--csv --lead 48.1ms",
      2,
      "--lead must be 0s to 200ms, in whole ticks of 0.2ms (see --help)",
    )
    expect_no_lesson(
      "--csv --save nofolder/t",
      1,
      `can't save "nofolder/t": no such file or folder`,
    )
  })
}

test "the wildest settings play to the end" with scenarios {
  with_tool(() => {
    expect_csv("-n 6 --gain 2 --lead 200ms --smoothing 0.2ms --slack 0.1 --noise 0.05", [
      "1,14.887,28.389", "2,46.920,99.574", "3,77.677,157.252", "4,95.007,174.434",
      "5,101.914,175.449", "6,103.669,178.672",
    ])
  })
}

test "the table is the same with or without --csv, even if the reader goes away" with scenarios {
  is_closed = each(false, true)
  with_tool(() => {
    for command in ["-n 2 {tuned} --save drawn", "-n 2 {tuned} --save listed --csv"] {
      process = start_command(command)
      if is_closed { process.close_output() }
      expect process.wait_for_exit(1m) == if is_closed { 141 } else { 0 }
    }

    expect saved("listed") == saved("drawn")
  })
}

test "a lesson recovers from a nudge, and is nudged again only if that's asked for" with scenarios {
  with_tool(() => {
    expect_csv("-n 20 --nudge 0 --save my.table", [
      "1,10.106,24.035", "2,7.985,19.248", "3,6.407,15.453", "4,5.215,12.456",
      "5,4.307,10.053", "6,3.613,8.231", "7,3.101,7.196", "8,2.735,6.794",
      "9,2.450,5.860", "10,2.256,5.204", "11,2.122,5.024", "12,1.993,4.343",
      "13,1.909,4.134", "14,1.832,3.952", "15,1.754,4.083", "16,1.657,3.682",
      "17,1.577,3.530", "18,1.497,3.465", "19,1.414,3.453", "20,1.351,3.366",
    ])
    expect_csv("-n 3 --load my.table --nudge 0.05 --save nudged.table", [
      "21,4.441,6.271", "22,3.749,5.514", "23,3.177,4.821",
    ])
    expect_csv("-n 2 --load nudged.table", ["24,2.699,4.262", "25,2.314,3.798"])
    expect_csv("-n 3 --load nudged.table --nudge -0.075001 --gain 1/2", [
      "24,4.177,5.906", "25,2.280,3.782", "26,1.448,3.078",
    ])
  })
}

const nudged_picture: Str = embed "golden/nudged_picture.txt"

test "a new lesson can be nudged, which adds no text to its picture" with scenarios {
  with_tool(() => {
    expect run_command("-n 1 --seed 7 --nudge -0.1")
      == CommandResult { exit_code: 0, stdout: nudged_picture }
  })
}

test "a wrong nudge is refused first, with a line that says what's allowed" with scenarios {
  with_tool(() => {
    for given in ["0.500001 --csv", "0.0000001", "-0.500001", "+0.1", "--0.1", "-x", "-", ""] {
      expect_no_lesson(
        "-n 1 --load missing --save nofolder/t --nudge {given}".trim(),
        2,
        "--nudge must be -0.5 to 0.5, with up to six places (see --help)",
      )
    }
  })
}

test "--help gives --nudge, and its range" with scenarios {
  with_tool(() => {
    help = run_command("--help").stdout.lines()
    expect help.any(line => line.contains("--nudge RADIANS") and line.contains("-0.5 to 0.5"))
  })
}

test "a nudged lesson that's resumed matches an uninterrupted one" with scenarios {
  from = each("--nudge 0.5", "--load t --nudge -.5")
  with_tool(() => {
    _ = run_command("-n 2 {tuned} --save t")
    expect_same_in_parts(from, before: 1, after: 2)
  })
}

test "a nudge of 0 changes nothing" with scenarios {
  from = each("--seed 9", "--load t")
  with_tool(() => {
    _ = run_command("-n 1 {tuned} --save t")
    expect run_command("-n 2 {from} --nudge 0 --save nudged")
      == run_command("-n 2 {from} --save plain")
    expect saved("nudged") == saved("plain")
  })
}

test "a lesson that stops before an attempt saves its nudge, up to the limit" with scenarios {
  with_tool(() => {
    process = start_command("--nudge 0.5 --save stopped", has_terminal: true)
    process.close_output()
    expect process.wait_for_exit(1m) == 141

    var expected = Lesson(1).progress()
    expect expected.table.any(commands => commands[0] + 500_000 > motor_limit)
    for edit commands in expected.table { commands[0] = min(commands[0] + 500_000, motor_limit) }
    expect table_file.decode(saved("stopped")) == expected
    expect run_command("-n 2 --load stopped") == run_command("-n 2 --nudge 0.5")
  })
}

const chart_at_25: Str = embed "golden/chart_at_25.txt"
const chart_at_26: Str = embed "golden/chart_at_26.txt"
const chart_at_nudge: Str = embed "golden/chart_at_nudge.txt"
const chart_after_nudge: Str = embed "golden/chart_after_nudge.txt"
const chart_at_largest_nudge: Str = embed "golden/chart_at_largest_nudge.txt"

// Runs a command, and compares the chart in each of its pictures.
fn expect_charts(command: Str, charts: [Str]) {
  result = run_command(command)
  expect result.exit_code == 0 and result.stderr == ""
  pictures = result.stdout.split_text("rms by attempt\n").list()
  drawn = pictures[1..].map(picture => picture.lines()[..12].map(beside_paper).join(""))
  expect drawn == charts.map(chart => "{chart}")
}

fn beside_paper(line: Str) -> Text {
  var rest = ""
  for char in line.char_list()[60..] { rest.push_char(char) }
  rest + "\n"
}

test "the chart shows a nudge at once, and keeps it after the recovery" with scenarios {
  set_time_limit(120s)
  with_tool(() => {
    _ = run_command("--csv -n 24 --save my.table")
    expect_charts("-n 2 --pause 0s --load my.table --save my.table", [chart_at_25, chart_at_26])
    _ = run_command("--csv -n 274 --load my.table --save settled.table")
    expect_charts("-n 1 --load settled.table --gain 1/2 --nudge 0.05 --save nudged.table", [
      chart_at_nudge,
    ])
    _ = run_command("--csv -n 28 --load nudged.table --save nudged.table")
    expect_charts("-n 1 --load nudged.table", [chart_after_nudge])
    expect_charts("-n 1 --load settled.table --nudge 0.5", [chart_at_largest_nudge])
  })
}

test "with a gain of 0, a settled lesson goes on with these figures" with scenarios {
  set_time_limit(120s)
  with_tool(() => {
    _ = run_command("--csv -n 300 --save settled.table")
    expect_csv("-n 5 --load settled.table --gain 0", [
      "301,0.106,0.560", "302,0.105,0.548", "303,0.102,0.455", "304,0.092,0.303", "305,0.092,0.303",
    ])
  })
}

const help_text: Str = embed "golden/help.txt"
const retuned_picture: Str = embed "golden/retuned_picture.txt"

test "--help lists every option" with scenarios {
  with_tool(() => {
    expect run_command("--help") == CommandResult { exit_code: 0, stdout: help_text }
  })
}

test "a table replaces what its file held, and resumes with the largest seed" with scenarios {
  with_tool(() => {
    write_file("notes.txt", "Week 1\n")
    expect_csv(
      "-n 3 --seed 18446744073709551615 --slack 0.05 --noise 0 --gain .5 --save notes.txt",
      ["1,12.022,26.332", "2,6.407,14.825", "3,5.188,11.473"],
    )
    expect run_command("-n 1 --load notes.txt --lead 0.1s --smoothing 0.2ms --save notes.txt")
      == CommandResult { exit_code: 0, stdout: retuned_picture }
    expect_no_lesson(
      "--csv -n 2 --load notes.txt --noise 0.003 --slack 0.02 --save notes.txt",
      2,
      "that lesson's slack is 0.05",
    )
    expect_csv("--attempts 2 --load notes.txt", ["5,3.497,7.901", "6,2.815,6.751"])
  })
}

test "a table that's missing is reported, and nothing is saved" with scenarios {
  with_tool(() => {
    expect_no_lesson(
      "--load missing.table --save my.table",
      1,
      `can't load "missing.table": no such file or folder`,
    )
  })
}

test "a signature with no table after it is refused, in either format" with scenarios {
  file =
    each("copperplate table 2\nabc", "copperplate table\nThe rest of this file was overwritten.\n")
  with_tool(() => expect_refused(file, "it's damaged, as its checksum doesn't match"))
}

test "the first wrong setting is the one reported, and a wrong nudge comes last" with scenarios {
  with_tool(() => {
    var given = ""
    for name in ["--nudge", "--noise", "--slack", "--smoothing", "--lead", "--gain"] {
      given.add(" {name} 9")
      expect run_command(given.trim()).stderr.starts_with("copperplate: {name} must be ")
    }
  })
}

test "a setting with no value is refused in the parser's own words" with scenarios {
  with_tool(
    () => expect_no_lesson("--gain", 2, "--gain needs a value after it: SHARE (see --help)")
  )
}

test "a terminal that's resized gets the next picture at its new size" with scenarios {
  with_tool(() => {
    process = start_command("-n 2 --pause 1s", has_terminal: true)
    expect process.wait_for_exit(0.5s) is none
    process.resize(46, 14)
    expect process.wait_for_exit(1m) == 0
    borders = process.terminal_output().lines().filter_map(line => line.cut_text("╭").1)
    expect borders.map(border => border.count("─")) == [58, 24]
  })
}
