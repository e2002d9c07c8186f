// The pictures and their charts, in a pipe and on a terminal.
import extra/tui
import server/scenarios { CommandResult, HostProcess, run_command, start_command }
import /src/main { saved, with_tool }
import /src/table_file

const unstable_pictures: Str = embed "../golden/unstable_pictures.txt"
const chart_at_25: Str = embed "../golden/chart_at_25.txt"
const chart_at_26: Str = embed "../golden/chart_at_26.txt"
const chart_at_nudge: Str = embed "../golden/chart_at_nudge.txt"
const chart_after_nudge: Str = embed "../golden/chart_after_nudge.txt"
const chart_at_largest_nudge: Str = embed "../golden/chart_at_largest_nudge.txt"

fn screen(process: HostProcess) -> Text {
  var pane = tui.Pane.new(80, 24, 0)
  _ = pane.push(process.terminal_output().bytes)
  pane.frame(0).text()
}

test "a pipe gets every attempt, as plain text" with scenarios {
  with_tool(() => {
    result = run_command("-n 3")
    expect result.exit_code == 0 and result.stderr == ""
    expect result.stdout.lines().filter_map(line => line.cut_text("Attempt ").1) == ["1", "2", "3"]
    expect not result.stdout.contains("\u{1b}")
  })
}

test "a terminal shows each attempt in place of the last" with scenarios {
  with_tool(() => {
    process = start_command("-n 3", has_terminal: true)
    expect process.wait_for_exit(1m) == 0
    expect screen(process).trim_end().lines().map(line => line.trim_end())
      == run_command("-n 3").stdout.lines().last_items(21)
  })
}

test "a terminal that's resized gets the next picture at its new size" with scenarios {
  with_tool(() => {
    process = start_command("-n 2 --pause 1s", has_terminal: true)
    expect process.wait_for_exit(0.5s) is none
    process.resize(46, 14)
    expect process.wait_for_exit(1m) == 0
    borders = process.terminal_output().lines().filter_map(line => line.cut_text("╭").1)
    expect borders.map(border => border.count("─")) == [58, 24]
  })
}

test "it pauses between attempts, unless pauses are off" with scenarios {
  with_tool(() => {
    paused = start_command("-n 3 --pause 1s")
    expect paused.wait_for_exit(1.5s) is none and paused.stdout().count("Attempt") == 2
    expect paused.wait_for_exit(1s) == 0
    expect start_command("-n 3 --pause 0s").wait_for_exit(50ms) == 0
  })
}

test "an unstable lesson shows its settings, and a chart with room for its error" with scenarios {
  with_tool(() => {
    command = "-n 2 --pause 0s --gain 22/12 --lead 0s"
    expect run_command(command) == CommandResult { exit_code: 0, stdout: unstable_pictures }
    process = start_command(command, has_terminal: true)
    expect process.wait_for_exit(1m) == 0
    expect screen(process).trim_end().lines().map(line => line.trim_end())
      == unstable_pictures.lines().last_items(22)
  })
}

test "a resumed lesson's chart stays high after it has been calmed" with scenarios {
  with_tool(() => {
    _ = run_command("-n 2 --gain 11/6 --lead 0s --save t")
    last =
      run_command("-n 30 --load t --gain 1/6 --lead 48ms --save t").stdout.lines().last_items(21)
    expect table_file.decode(saved("t")).history[31] < 20_000
    expect last[0].ends_with("Attempt 32") and last[7].contains(" 100┤")
  })
}

// Runs a command, and compares the chart in each of its pictures.
fn expect_charts(command: Str, charts: [Str]) {
  result = run_command(command)
  expect result.exit_code == 0 and result.stderr == ""
  pictures = result.stdout.split_text("rms by attempt\n").list()
  drawn = pictures[1..].map(picture => picture.lines()[..12].map(beside_paper).join(""))
  expect drawn == charts.map(chart => "{chart}")
}

fn beside_paper(line: Str) -> Text {
  var rest = ""
  for char in line.char_list()[60..] { rest.push_char(char) }
  rest + "\n"
}

test "the chart shows a nudge at once, and keeps it after the recovery" with scenarios {
  set_time_limit(120s)
  with_tool(() => {
    _ = run_command("--csv -n 24 --save my.table")
    expect_charts("-n 2 --pause 0s --load my.table --save my.table", [chart_at_25, chart_at_26])
    _ = run_command("--csv -n 274 --load my.table --save settled.table")
    expect_charts("-n 1 --load settled.table --gain 1/2 --nudge 0.05 --save nudged.table", [
      chart_at_nudge,
    ])
    _ = run_command("--csv -n 28 --load nudged.table --save nudged.table")
    expect_charts("-n 1 --load nudged.table", [chart_after_nudge])
    expect_charts("-n 1 --load settled.table --nudge 0.5", [chart_at_largest_nudge])
  })
}
