// How a saved lesson goes on, with its own settings or with new ones.
import server/scenarios { CommandResult, run_command, write_file }
import /src/main {
  disk_contents, expect_csv, expect_no_lesson, expect_same_in_parts, saved, tuned, with_tool,
}
import /src/settings { Flaws, Settings }
import /src/table_file
import /src/tuning { Gain, Tuning }

const first_attempt_of_seed_7: Str = embed "../golden/first_attempt_of_seed_7.txt"
const second_attempt_of_seed_7: Str = embed "../golden/second_attempt_of_seed_7.txt"
const retuned_picture: Str = embed "../golden/retuned_picture.txt"

test "a resumed lesson matches an uninterrupted one" with scenarios {
  before = each(1, 3)
  again = each("", "--seed 9")
  with_tool(() => expect_same_in_parts("--seed 9", before, after: 4 - before, again))
}

test "a lesson's settings travel with its table" with scenarios {
  again = each("", tuned, "--gain 7/20 --lead 0.08s --slack 0.010")
  with_tool(() => {
    expect_same_in_parts(tuned, before: 1, after: 2, again)
    expect table_file.decode(saved("whole")).settings == Settings {
      tuning: Tuning { gain: Gain { numerator: 7, denominator: 20 }, lead: 400, smoothing: 20 },
      flaws: Flaws { slack: 0.01, noise: 0.01 },
    }
  })
}

test "a new tuning first acts after the next attempt, and is the one saved" with scenarios {
  with_tool(() => {
    _ = run_command("-n 1 {tuned} --save t")
    _ = run_command("-n 2 --load t --save kept")
    kept = table_file.decode(saved("kept"))
    tuning = kept.settings.tuning
    for (option, expected) in [
      ("--gain 1/6", Tuning { ..tuning, gain: Tuning {}.gain }),
      ("--lead 0s", Tuning { ..tuning, lead: 0 }),
      ("--smoothing 100ms", Tuning { ..tuning, smoothing: 500 }),
    ] {
      _ = run_command("-n 2 --load t --save changed {option}")
      changed = table_file.decode(saved("changed"))
      expect changed.settings == Settings { ..kept.settings, tuning: expected }
      expect changed.history[..2] == kept.history[..2] and changed.history[2] != kept.history[2]
    }
  })
}

test "a table replaces what its file held, and resumes with the largest seed" with scenarios {
  with_tool(() => {
    write_file("notes.txt", "Week 1\n")
    expect_csv(
      "-n 3 --seed 18446744073709551615 --slack 0.05 --noise 0 --gain .5 --save notes.txt",
      ["1,12.022,26.332", "2,6.407,14.825", "3,5.188,11.473"],
    )
    expect run_command("-n 1 --load notes.txt --lead 0.1s --smoothing 0.2ms --save notes.txt")
      == CommandResult { exit_code: 0, stdout: retuned_picture }
    expect_no_lesson(
      "--csv -n 2 --load notes.txt --noise 0.003 --slack 0.02 --save notes.txt",
      2,
      "that lesson's slack is 0.05",
    )
    expect_csv("--attempts 2 --load notes.txt", ["5,3.497,7.901", "6,2.815,6.751"])
  })
}

test "a lesson isn't resumed with another seed" with scenarios {
  with_tool(() => {
    _ = run_command("-n 1 --seed 9 --save t")
    expect run_command("--load t --seed 8")
      == CommandResult { exit_code: 2, stderr: "copperplate: that lesson's seed is 9\n" }
  })
}

test "a lesson isn't resumed with another slack or noise" with scenarios {
  with_tool(() => {
    _ = run_command("-n 1 --slack 0.010 --noise 0 --save t")
    expect_no_lesson("--load t --slack 0.02 --save t", 2, "that lesson's slack is 0.01")
    expect_no_lesson("--load t --noise 0.003 --save nofolder/t", 2, "that lesson's noise is 0")
    expect_no_lesson("--load t --noise 0.003 --slack 0 --seed 2", 2, "that lesson's seed is 1")
  })
}

test "lessons that are refused don't harm a table, which can still be resumed" with scenarios {
  with_tool(() => {
    expect run_command("-n 1 --seed 7 --pause 0s --save my.table")
      == CommandResult { exit_code: 0, stdout: first_attempt_of_seed_7 }
    expect disk_contents().0.keys() == ["my.table"]
    expect_no_lesson(
      "-n 5 --pause 0s --load my.table --save nofolder/my.table",
      1,
      `can't save "nofolder/my.table": no such file or folder`,
    )
    expect_no_lesson(
      "-n 5 --seed 8 --pause 0s --load my.table --save my.table",
      2,
      "that lesson's seed is 7",
    )
    expect run_command("-n 1 --pause 0s --load my.table --save my.table")
      == CommandResult { exit_code: 0, stdout: second_attempt_of_seed_7 }
    expect disk_contents().0.keys() == ["my.table"]
  })
}
