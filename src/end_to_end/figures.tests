// The figures that --csv prints.
import server/scenarios { run_command, start_command }
import /src/main { expect_csv, expect_no_lesson, saved, tuned, with_tool }

test "--csv prints only figures, and makes no pauses, even on a terminal" with scenarios {
  with_tool(() => {
    lines: List<Str> = ["1,10.106,24.035", "2,7.985,19.248", "3,6.407,15.453"]
    expect_csv("-n 3 --pause 1h", lines)
    process = start_command("--csv -n 3 --pause 1h", has_terminal: true)
    expect process.wait_for_exit(50ms) == 0
    expect process.terminal_output().lines() == ["attempt,rms_mm,worst_mm"] + lines
  })
}

test "--csv numbers a resumed lesson on, and prints nothing for a refused one" with scenarios {
  with_tool(() => {
    expect_csv("-n 3 {tuned} --save my.table", [
      "1,9.409,22.996", "2,6.800,14.606", "3,4.748,9.931",
    ])
    expect_csv("-n 2 --load my.table", ["4,3.091,8.276", "5,2.238,6.074"])
    expect_csv("-n 2 --load my.table --gain 1/20 --slack 0.010", ["4,3.091,8.276", "5,2.916,7.908"])
    expect_no_lesson(
      "--csv -n 2 --load my.table --noise 0.003 --save nofolder/my.table",
      2,
      "that lesson's noise is 0.01",
    )
    expect_no_lesson(
      "--csv --lead 48.1ms",
      2,
      "--lead must be 0s to 200ms, in whole ticks of 0.2ms (see --help)",
    )
    expect_no_lesson(
      "--csv --save nofolder/t",
      1,
      `can't save "nofolder/t": no such file or folder`,
    )
  })
}

test "the table is the same with or without --csv, even if the reader goes away" with scenarios {
  is_closed = each(false, true)
  with_tool(() => {
    for command in ["-n 2 {tuned} --save drawn", "-n 2 {tuned} --save listed --csv"] {
      process = start_command(command)
      if is_closed { process.close_output() }
      expect process.wait_for_exit(1m) == if is_closed { 141 } else { 0 }
    }

    expect saved("listed") == saved("drawn")
  })
}

test "the wildest settings play to the end" with scenarios {
  with_tool(() => {
    expect_csv("-n 6 --gain 2 --lead 200ms --smoothing 0.2ms --slack 0.1 --noise 0.05", [
      "1,14.887,28.389", "2,46.920,99.574", "3,77.677,157.252", "4,95.007,174.434",
      "5,101.914,175.449", "6,103.669,178.672",
    ])
  })
}

test "with a gain of 0, a settled lesson goes on with these figures" with scenarios {
  set_time_limit(120s)
  with_tool(() => {
    _ = run_command("--csv -n 300 --save settled.table")
    expect_csv("-n 5 --load settled.table --gain 0", [
      "301,0.106,0.560", "302,0.105,0.548", "303,0.102,0.455", "304,0.092,0.303", "305,0.092,0.303",
    ])
  })
}
