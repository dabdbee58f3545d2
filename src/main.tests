// Runs the real main on a simulated machine. The tests here are of the program as a whole, and
// those of what the commands answer are in commands/, with a file for each subject.
import server/scenarios { CommandResult, run_command, start_command }

// The machine has one file, pool, which holds the example.
pub fn with_tool(scene: fn()) {
  scenarios.run(main, autostart: false, files: [("pool", scenario_file.example)], scene)
}

pub fn refusal(message: Str) -> CommandResult {
  CommandResult { exit_code: 2, stderr: "pool-trainer: {message}\n" }
}

test "example prints the scenario, and --help the usage" with scenarios {
  usage = """
    usage: pool-trainer COMMAND
    Steps chlorine and pH through a pool's day, to show how its two dosing controllers behave.
      example            print a scenario to start from
      compare FILE       rank the scenario's settings
      stress FILE        rank them by how they hold in the scenario's trials
      show FILE SETTING  explain one setting's day
      csv FILE SETTING   print each minute of that day as CSV
      -h, --help

    """

  with_tool(() => {
    expect run_command("example") == CommandResult { stdout: scenario_file.example }
    expect run_command("--help") == CommandResult { stdout: usage }
  })
}

test "a reader that goes away ends the tool with 141" with scenarios {
  with_tool(() => {
    process = start_command("example")
    process.close_output()
    expect process.wait_for_exit(1m) == 141
  })
}
