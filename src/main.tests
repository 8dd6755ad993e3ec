// Runs the real main on a simulated machine. Each command's tests are in a file of their own, such
// as solve_command.tests, and command_line.tests has those on reading the arguments.
import server/scenarios { CommandResult, run_command, start_command }

pub fn with_tool(scene: fn()) { scenarios.run(main, autostart: false, scene) }

pub fn expect_output(arguments: Str, lines: Str) {
  expect run_command(arguments) == CommandResult { stdout: "{lines}\n" }
}

pub fn expect_complaint(arguments: Str, exit_code: u8, message: Str) {
  expect run_command(arguments) == CommandResult { exit_code, stderr: "make-target: {message}\n" }
}

test "--help prints the usage" with scenarios {
  with_tool(() => { expect run_command("--help").stdout.contains("usage") })
}

test "a reader that goes away ends the tool with 141" with scenarios {
  with_tool(() => {
    process = start_command("solve 3 4")
    process.close_output()
    expect process.wait_for_exit(1m) == 141
  })
}
