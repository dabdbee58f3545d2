// Runs the real main on a simulated machine. The tests here are of the program as a whole, and
// those of what the commands answer are in commands/, with a file for each subject.
import server/scenarios { CommandResult, run_command, start_command }

// The machine has one file, pool, which holds the example.
pub fn with_tool(scene: fn()) {
  scenarios.run(main, autostart: false, files: [("pool", scenario_file.example)], scene)
}

pub fn refusal(message: Str) -> CommandResult {
  CommandResult { exit_code: 2, stderr: "pool-trainer: {message}\n" }
}

test "example prints the scenario, and --help the usage" with scenarios {
  with_tool(() => {
    expect run_command("example") == CommandResult { stdout: scenario_file.example }
    expect run_command("--help").stdout.contains("usage")
  })
}

test "a reader that goes away ends the tool with 141" with scenarios {
  with_tool(() => {
    process = start_command("example")
    process.close_output()
    expect process.wait_for_exit(1m) == 141
  })
}
