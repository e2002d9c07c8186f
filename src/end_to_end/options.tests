// What --help says, and how a wrong option is refused.
import server/scenarios { CommandResult, run_command, write_file }
import /src/main { expect_no_lesson, saved, with_tool }

const help_text: Str = embed "../golden/help.txt"

test "--help lists every option" with scenarios {
  with_tool(() => {
    expect run_command("--help") == CommandResult { exit_code: 0, stdout: help_text }
  })
}

test "--help gives each setting's default, and giving those changes nothing" with scenarios {
  with_tool(() => {
    help = run_command("--help").stdout.lines()
    var defaults = ""
    for name in ["--gain", "--lead", "--smoothing", "--slack", "--noise"] {
      line = help.first_where(line => line.trim().starts_with(name)) else panic("it's in the help")
      defaults.add(" {name} {line.cut('(').1?.cut_text(" by default").0 else "none"}")
    }

    expect defaults == " --gain 1/6 --lead 48ms --smoothing 12.8ms --slack 0.02 --noise 0.003"
    expect run_command("-n 2 --save given{defaults}") == run_command("-n 2 --save plain")
    expect saved("given") == saved("plain")
  })
}

test "--help gives --nudge, and its range" with scenarios {
  with_tool(() => {
    help = run_command("--help").stdout.lines()
    expect help.any(line => line.contains("--nudge RADIANS") and line.contains("-0.5 to 0.5"))
  })
}

test "a wrong option is refused" with scenarios {
  with_tool(() => {
    result = run_command(each("-n 0", "-n many", "--seed -1", "--pause soon", "--speed 2"))
    expect result.exit_code == 2 and result.stdout == "" and result.stderr != ""
  })
}

test "a wrong setting is refused first, with a line that says what's allowed" with scenarios {
  gain =
    "--gain must be 0 to 2, with up to three places or as a fraction of whole numbers up to 1000"
  lead = "--lead must be 0s to 200ms, in whole ticks of 0.2ms"
  with_tool(() => {
    for (given, rule) in [
      ("--gain 2.001", gain),
      ("--gain -1", gain),
      ("--gain=", gain),
      ("--lead 48.1ms", lead),
      ("--lead soon", lead),
      ("--smoothing 0s", "--smoothing must be 0.2ms to 100ms, in whole ticks of 0.2ms"),
      ("--slack 0.11", "--slack must be 0 to 0.1, with up to six places"),
      ("--noise 0.0000001", "--noise must be 0 to 0.05, with up to six places"),
    ] {
      expect_no_lesson("{given} --load missing --save nofolder/t", 2, "{rule} (see --help)")
    }
  })
}

test "a wrong nudge is refused first, with a line that says what's allowed" with scenarios {
  with_tool(() => {
    for given in ["0.500001 --csv", "0.0000001", "-0.500001", "+0.1", "--0.1", "-x", "-", ""] {
      expect_no_lesson(
        "-n 1 --load missing --save nofolder/t --nudge {given}".trim(),
        2,
        "--nudge must be -0.5 to 0.5, with up to six places (see --help)",
      )
    }
  })
}

test "a setting with no value is refused in the parser's own words" with scenarios {
  with_tool(
    () => expect_no_lesson("--gain", 2, "--gain needs a value after it: SHARE (see --help)")
  )
}

test "the first wrong setting is the one reported, and a wrong nudge comes last" with scenarios {
  with_tool(() => {
    var given = ""
    for name in ["--nudge", "--noise", "--slack", "--smoothing", "--lead", "--gain"] {
      given.add(" {name} 9")
      expect run_command(given.trim()).stderr.starts_with("copperplate: {name} must be ")
    }
  })
}

test "a wrong option, and then a wrong --load, are reported before --save" with scenarios {
  with_tool(() => {
    write_file("bad.table", "This is a note about the lesson, and no table.\n")
    expect run_command("-n 0 --load bad.table --save nofolder/my.table") == run_command("-n 0")
    expect_no_lesson(
      "-n 3 --pause 0s --load bad.table --save nofolder/my.table",
      1,
      "refused the table: it isn't a table file",
    )
    expect_no_lesson("--load t --save nofolder/t", 1, `can't load "t": no such file or folder`)
    _ = run_command("-n 1 --seed 9 --save t")
    expect_no_lesson("--load t --seed 8 --save nofolder/t", 2, "that lesson's seed is 9")
  })
}
