// Which table files load, and which are refused.
import server/scenarios { CommandResult, run_command, write_file }
import /src/earlier_versions { Version }
import /src/firmware { Table }
import /src/hardware { Command, motor_limit, stroke_ticks }
import /src/main { expect_no_lesson, saved, with_tool }
import /src/table_file { Progress }

test "the wildest table that loads can be played, shown and saved" with scenarios {
  history: List<u32> = each([], [0, u32.max_value()])
  with_tool(() => {
    _ = run_command("-n 1 --save t")

    // It throws the arms from stop to stop, at about the pace that they ring.
    table: Table = List.filled_by(stroke_ticks, tick => {
      command: Command = if tick / 550 % 2 == 0 { motor_limit } else { -motor_limit }
      [command, command, command]
    })

    write_file("t", table_file.encode(Progress { ..table_file.decode(saved("t")), history, table }))
    result = run_command("-n 2 --load t --save t")
    expect result.exit_code == 0 and result.stderr == ""
    expect table_file.decode(saved("t")).history.size == history.size + 2
  })
}

test "a table that an earlier version saved still resumes exactly" with scenarios {
  // The size and the checksum of the file that each version really wrote for this lesson.
  (version, size, checksum) =
    each((Version.first, 690_811, 0x3f33_da8a), (Version.before_settings, 690_828, 0xea57_5b0e))
  with_tool(() => {
    first = run_command("-n 2 --seed 9 --save t")
    file = version.encode(table_file.decode(saved("t")))
    expect file.size == size and file.le32(file.size - 4) == u32(checksum)

    write_file("old", file)
    rest = run_command("-n 2 --load old --save old")
    expect first.stdout + rest.stdout == run_command("-n 4 --seed 9 --save whole").stdout
    expect saved("old") == saved("whole")
  })
}

test "an older table in either format has the default settings, and can be retuned" with scenarios {
  version = each(Version.all)
  with_tool(() => {
    _ = run_command("-n 1 --save t")
    write_file("old", version.encode(table_file.decode(saved("t"))))
    expect_no_lesson("--load old --slack 0", 2, "that lesson's slack is 0.02")
    expect run_command("-n 2 --load old --gain 1 --noise 0.003 --save old")
      == run_command("-n 2 --load t --gain 1 --save t")
    expect saved("old") == saved("t")
  })
}

test "a table that's missing is reported, and nothing is saved" with scenarios {
  with_tool(() => {
    expect_no_lesson(
      "--load missing.table --save my.table",
      1,
      `can't load "missing.table": no such file or folder`,
    )
  })
}

fn expect_refused(file: [u8], reason: Str) {
  write_file("bad", file)
  expect run_command("--load bad --save bad")
    == CommandResult { exit_code: 1, stderr: "copperplate: refused the table: {reason}\n" }
  expect saved("bad") == file
}

test "a table that another automaton learned is refused, and left as it is" with scenarios {
  with_tool(() => {
    _ = run_command("-n 1 --save t")
    var progress = table_file.decode(saved("t"))
    progress.fingerprint ^= 1
    expect_refused(table_file.encode(progress), "it's from a version whose automaton is different")
  })
}

test "a damaged table is refused, and left as it is" with scenarios {
  with_tool(() => {
    _ = run_command("-n 1 --save t")
    var file = saved("t")
    expect_refused(file[..file.size - 1], "it's damaged, as its checksum doesn't match")
    expect_refused(file[..24], "it's damaged, as its checksum doesn't match")
    expect_refused(file + [0], "it's damaged, as its checksum doesn't match")
    expect_refused(file + file + file, "it's damaged, as its checksum doesn't match")
    file[file.size / 2] ^= 1
    expect_refused(file, "it's damaged, as its checksum doesn't match")
    expect_refused("", "it isn't a table file")
    expect_refused("Dear Sir,\n", "it isn't a table file")
  })
}

test "a table is refused if any byte of its signature or its size is wrong" with scenarios {
  with_tool(() => {
    _ = run_command("-n 1 --save t")
    for at in 0..table_file.header_size {
      var file = saved("t")
      file[at] ^= 0x80
      expect_refused(
        file,
        if at < 20 {
          "it isn't a table file"
        } else {
          "it's damaged, as its checksum doesn't match"
        },
      )
    }
  })
}

test "a signature with no table after it is refused, in either format" with scenarios {
  file =
    each("copperplate table 2\nabc", "copperplate table\nThe rest of this file was overwritten.\n")
  with_tool(() => expect_refused(file, "it's damaged, as its checksum doesn't match"))
}

test "a first-version table with a long tail is refused without reading it all" with scenarios {
  with_tool(() => {
    _ = run_command("-n 2 --save t")
    file = Version.first.encode(table_file.decode(saved("t"))) + List.filled(4 << 20, u8(0))
    expect table_file.is_hopeless(file[..1 << 20])
    expect_refused(file, "it's damaged, as its checksum doesn't match")
  })
}
