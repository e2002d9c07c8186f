// What --nudge does to a new lesson and to a resumed one.
import server/scenarios { CommandResult, run_command, start_command }
import /src/hardware { motor_limit }
import /src/lesson { Lesson }
import /src/main { expect_csv, expect_same_in_parts, saved, tuned, with_tool }
import /src/table_file

const nudged_picture: Str = embed "../golden/nudged_picture.txt"

test "a new lesson can be nudged, which adds no text to its picture" with scenarios {
  with_tool(() => {
    expect run_command("-n 1 --seed 7 --nudge -0.1")
      == CommandResult { exit_code: 0, stdout: nudged_picture }
  })
}

test "a lesson recovers from a nudge, and is nudged again only if that's asked for" with scenarios {
  with_tool(() => {
    expect_csv("-n 20 --nudge 0 --save my.table", [
      "1,10.106,24.035", "2,7.985,19.248", "3,6.407,15.453", "4,5.215,12.456",
      "5,4.307,10.053", "6,3.613,8.231", "7,3.101,7.196", "8,2.735,6.794",
      "9,2.450,5.860", "10,2.256,5.204", "11,2.122,5.024", "12,1.993,4.343",
      "13,1.909,4.134", "14,1.832,3.952", "15,1.754,4.083", "16,1.657,3.682",
      "17,1.577,3.530", "18,1.497,3.465", "19,1.414,3.453", "20,1.351,3.366",
    ])
    expect_csv("-n 3 --load my.table --nudge 0.05 --save nudged.table", [
      "21,4.441,6.271", "22,3.749,5.514", "23,3.177,4.821",
    ])
    expect_csv("-n 2 --load nudged.table", ["24,2.699,4.262", "25,2.314,3.798"])
    expect_csv("-n 3 --load nudged.table --nudge -0.075001 --gain 1/2", [
      "24,4.177,5.906", "25,2.280,3.782", "26,1.448,3.078",
    ])
  })
}

test "a nudged lesson that's resumed matches an uninterrupted one" with scenarios {
  from = each("--nudge 0.5", "--load t --nudge -.5")
  with_tool(() => {
    _ = run_command("-n 2 {tuned} --save t")
    expect_same_in_parts(from, before: 1, after: 2)
  })
}

test "a nudge of 0 changes nothing" with scenarios {
  from = each("--seed 9", "--load t")
  with_tool(() => {
    _ = run_command("-n 1 {tuned} --save t")
    expect run_command("-n 2 {from} --nudge 0 --save nudged")
      == run_command("-n 2 {from} --save plain")
    expect saved("nudged") == saved("plain")
  })
}

test "a lesson that stops before an attempt saves its nudge, up to the limit" with scenarios {
  with_tool(() => {
    process = start_command("--nudge 0.5 --save stopped", has_terminal: true)
    process.close_output()
    expect process.wait_for_exit(1m) == 141

    var expected = Lesson(1).progress()
    expect expected.table.any(commands => commands[0] + 500_000 > motor_limit)
    for edit commands in expected.table { commands[0] = min(commands[0] + 500_000, motor_limit) }
    expect table_file.decode(saved("stopped")) == expected
    expect run_command("-n 2 --load stopped") == run_command("-n 2 --nudge 0.5")
  })
}
