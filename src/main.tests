// These tests run the real main on a simulated machine.
import extra/tui
import server/scenarios { HostProcess, run_command, start_command }

fn with_tool(scene: fn()) { scenarios.run(main, autostart: false, scene) }

fn screen(process: HostProcess) -> Text {
  var pane = tui.Pane.new(80, 24, 0)
  _ = pane.push(process.terminal_output().bytes)
  pane.frame(0).text()
}

test "a pipe gets every attempt, as plain text" with scenarios {
  with_tool(() => {
    result = run_command("-n 3")
    expect result.exit_code == 0 and result.stderr == ""
    expect result.stdout.lines().filter_map(line => line.cut_text("Attempt ").1) == ["1", "2", "3"]
    expect not result.stdout.contains("\u{1b}")
  })
}

test "a terminal shows each attempt in place of the last" with scenarios {
  with_tool(() => {
    process = start_command("-n 3", has_terminal: true)
    expect process.wait_for_exit(1m) == 0
    expect screen(process).trim_end().lines().map(line => line.trim_end())
      == run_command("-n 3").stdout.lines().last_items(21)
  })
}

test "it pauses between attempts, unless pauses are off" with scenarios {
  with_tool(() => {
    paused = start_command("-n 3 --pause 1s")
    expect paused.wait_for_exit(1.5s) is none and paused.stdout().count("Attempt") == 2
    expect paused.wait_for_exit(1s) == 0
    expect start_command("-n 3 --pause 0s").wait_for_exit(50ms) == 0
  })
}

test "a wrong option is refused" with scenarios {
  with_tool(() => {
    result = run_command(each("-n 0", "-n many", "--seed -1", "--pause soon", "--gain 2"))
    expect result.exit_code == 2 and result.stdout == "" and result.stderr != ""
  })
}
