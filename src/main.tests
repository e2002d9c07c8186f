// These tests run the real main on a simulated machine.
import server/scenarios { run_command }

fn with_tool(scene: fn()) { scenarios.run(main, autostart: false, scene) }

test "it prints the phrase" with scenarios {
  with_tool(() => {
    result = run_command("")
    expect result.exit_code == 0 and result.stdout.lines().size == 20
  })
}
