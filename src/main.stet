// The command line. This is the only module that reads or prints anything.
import cli
import io
import system
import ./comparison
import ./pool
import ./report
import ./scenario { Scenario, Setting }
import ./scenario_file
import ./simulation
import ./spreadsheet
import ./stress
import ./trials { Run }
import ./verdict { keeps_limits_while_open }
import ./warnings { starts_mid_boost, swims_while_closed, warns_of_boost, warns_of_swimmers }

// The rules for dosing are proved of `simulation.run`, so nothing else may step a pool.
claim never uses pool.Pool.step except [simulation.run]

// `--help` prints the comments on Command and Options, so to change one is to change the output.

// Steps chlorine and pH through a pool's day, to show how its two dosing controllers behave.
type Command =
  | example  // print a scenario to start from
  | compare(file: cli.FileOrDash)  // rank the scenario's settings
  | stress(file: cli.FileOrDash)  // rank them by how they hold in the scenario's trials
  | show(file: cli.FileOrDash, setting: Text, Options)  // explain one setting's day
  | csv(file: cli.FileOrDash, setting: Text, Options)  // print each minute of that day as CSV

data Options {
  trial: Text?,  // run this one of the scenario's trials
}

Command is cli.Cli
Options is cli.Cli { trial as "--trial NAME" }

// A mistake in what the operator gave, worded for them.
type BadInput { message: Text }

data Output { text: Text, is_failing: Bool = false }

fn load(file: cli.FileOrDash) -> Scenario {
  source = io.reader_or_stdin(file.path()).read_all() catch e { fail BadInput { message: "{e}" } }
  scenario_file.parse(source) catch e { fail BadInput { message: e.message() } }
}

fn find_setting(plan: Scenario, name: Str) -> Setting {
  claim succeeds == plan.settings.any(setting => setting.name == name)
  claim if succeeds { result.name == name and plan.settings.has(result) }

  if plan.settings.first_where(setting => setting.name == name) is some(found) { return found }
  names = plan.settings.map(setting => setting.name).join(", ")
  fail BadInput { message: "no setting is named \"{name}\" (the scenario has {names})" }
}

// The run as entered, unless a trial is named.
fn find_run(plan: Scenario, options: Options) -> Run {
  claim if options.trial is none { succeeds and result == :as_entered }
  claim if options.trial is some(name) { succeeds == plan.trials.any(trial => trial.name == name) }
  claim if succeeds and options.trial is some(name) {
    result is :in_trial(trial) and trial.name == name and plan.trials.has(trial)
  }

  name = options.trial else return :as_entered
  if plan.trials.first_where(trial => trial.name == name) is some(found) { return :in_trial(found) }
  names = plan.trials.map(trial => trial.name).join(", ")
  listed = if names.is_empty() { "no trials" } else { names }
  fail BadInput { message: "no trial is named \"{name}\" (the scenario has {listed})" }
}

fn compare(plan: Scenario) -> Output {
  claim result.text == report.for_compare(plan, comparison.compare(plan))
  claim if swims_while_closed(plan) { warns_of_swimmers(result.text) }
  claim every setting in plan.settings {
    if starts_mid_boost(plan, setting) { warns_of_boost(result.text) }
  }

  // It's failing exactly when no setting keeps the limits.
  claim result.is_failing == every setting in plan.settings {
    not keeps_limits_while_open(plan, simulation.run(plan, setting))
  }

  outcomes = comparison.compare(plan)
  Output {
    text: report.for_compare(plan, outcomes),
    is_failing: comparison.recommended(outcomes) is none,
  }
}

fn stress(plan: Scenario) -> Output {
  claim result.text == report.for_stress(plan, stress.standings(plan))
  claim if swims_while_closed(plan) { warns_of_swimmers(result.text) }
  claim every trial in plan.trials {
    if swims_while_closed(trials.scenario_for(plan, trial)) { warns_of_swimmers(result.text) }
  }

  claim every setting in plan.settings {
    if starts_mid_boost(plan, setting) { warns_of_boost(result.text) }
  }

  // It's failing exactly when no setting keeps the limits in every run.
  claim result.is_failing
    == every setting in plan.settings { not stress.holds_in_every_run(plan, setting) }

  standings = stress.standings(plan)
  Output {
    text: report.for_stress(plan, standings),
    is_failing: stress.recommended(standings) is none,
  }
}

fn show(entered: Scenario, run: Run, name: Str) -> Output {
  claim succeeds == run.scenario(entered).settings.any(setting => setting.name == name)
  claim if succeeds and swims_while_closed(run.scenario(entered)) { warns_of_swimmers(result.text) }
  claim if succeeds {
    plan = run.scenario(entered)
    if starts_mid_boost(plan, find_setting(plan, name)) { warns_of_boost(result.text) }
  }

  // The exit code and the closing words both follow the rule for passing.
  claim if succeeds {
    plan = run.scenario(entered)
    passes = keeps_limits_while_open(plan, simulation.run(plan, find_setting(plan, name)))
    result.is_failing == not passes and report.ends_with_verdict(result.text, passes)
  }

  plan = run.scenario(entered)
  setting = find_setting(plan, name)
  snapshots = simulation.run(plan, setting)
  outcome = comparison.summarize(plan, setting, snapshots)
  Output {
    text: report.for_show(entered, run, outcome, snapshots),
    is_failing: not outcome.verdict.passes(),
  }
}

fn export(entered: Scenario, run: Run, name: Str) -> Output {
  plan = run.scenario(entered)
  Output { text: spreadsheet.format(plan, simulation.run(plan, find_setting(plan, name))) }
}

fn execute(command: Command) -> Output {
  // A verdict is for the scenario in the file that was named, and is passed on unchanged.
  claim if succeeds and command is :compare(file) {
    any load(source) returned plan { source == file and result == compare(plan) }
  }

  claim if succeeds and command is :stress(file) {
    any load(source) returned plan { source == file and result == stress(plan) }
  }

  claim if succeeds and command is :show(file, name, options) {
    any load(source) returned plan {
      source == file and result == show(plan, find_run(plan, options), name)
    }
  }

  match command {
    :example => Output { text: scenario_file.example }
    :compare(file) => compare(load(file))
    :stress(file) => stress(load(file))
    :show(file, name, options) => {
      plan = load(file)
      show(plan, find_run(plan, options), name)
    }
    :csv(file, name, options) => {
      plan = load(file)
      export(plan, find_run(plan, options), name)
    }
  }
}

fn main() -> u8 {
  // Unless it's lost, the command's output is all that's printed, and it sets the exit code.
  claim every execute(_) returned output {
    result == 3
      or (result == if output.is_failing { 1 } else { 0 } and io.printed() == output.text.bytes)
  }

  claim execute never returned _ or result != 3 or io.with_stdout failed

  command = cli.read<Command>("pool-trainer") catch e { return cli.report(e) }
  output = execute(command) catch e {
    return io.report(2, "pool-trainer: {system.unquoted_line(e.message)}")
  }

  io.with_stdout(add => add(output.text)) catch e {
    return io.report(3, "pool-trainer: the output is incomplete: {e}")
  }

  if output.is_failing { 1 } else { 0 }
}
