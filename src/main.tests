// What the tests in end_to_end/ share. They run the real main on a simulated machine, and have a
// file for each subject. The pictures that they expect are in golden/.
import server/scenarios { CommandResult, main_host, read_file_bytes, run_command }

// A seed and five settings, none of which is its default.
pub const tuned = "--seed 7 --gain 0.35 --lead 80ms --smoothing 4ms --slack 0.01 --noise 0.01"

pub fn with_tool(scene: fn()) { scenarios.run(main, autostart: false, scene) }

pub fn saved(name: Str) -> List<u8> { read_file_bytes(name) else panic("the table was saved") }

// Runs a lesson whole, and then in two parts, which have to print and save just the same. It starts
// with `options`, and the second part is given `again`. The table is left in the file "whole".
pub fn expect_same_in_parts(options: Str, before: Int, after: Int, again: Str = "") {
  whole = run_command("-n {before + after} {options} --save whole")
  first = run_command("-n {before} {options} --save parts")
  rest = run_command("-n {after} --load parts --save parts {again}")
  expect whole.exit_code == 0 and first.exit_code == 0 and rest.exit_code == 0
  expect first.stdout + rest.stdout == whole.stdout
  expect saved("parts") == saved("whole")
}

// Every file on the machine with its contents, and every folder.
pub fn disk_contents() -> (Map<Text, List<u8>>, Map<Text, Bool>) {
  main_host().edit_disk(disk => (disk.files, disk.folders))
}

pub fn expect_no_lesson(command: Str, exit_code: Int, message: Str) {
  before = disk_contents()
  expect run_command(command) == CommandResult { exit_code, stderr: "copperplate: {message}\n" }
  expect disk_contents() == before
}

pub fn expect_csv(command: Str, lines: [Str]) {
  expect run_command("--csv {command}")
    == CommandResult { exit_code: 0, stdout: "attempt,rms_mm,worst_mm\n{lines.join("\n")}\n" }
}
