// Tries each setting as entered and in every trial, and puts the settings in order.
import ./comparison { ExactVolume, Outcome }
import ./scenario { Scenario, Setting }
import ./simulation { Snapshot }
import ./trials { Run }
import ./verdict { Breach, Verdict, keeps_limits_while_open }

// The rule for passing every run, in the operator's terms. The limits and the opening hours are
// always those that were entered.
pub spec fn holds_in_every_run(plan: Scenario, setting: Setting) -> Bool {
  opaque
  keeps_limits_while_open(plan, simulation.run(plan, setting)) and every trial in plan.trials {
    keeps_limits_while_open(plan, simulation.run(trials.scenario_for(plan, trial), setting))
  }
}

pub data RunResult { run: Run, verdict: Verdict, first_breach: Breach? }

fn RunResult.new(run: Run, plan: Scenario, snapshots: [Snapshot]) -> RunResult {
  claim result.run == run and result.verdict == verdict.judge(plan, snapshots)

  RunResult {
    run,
    verdict: verdict.judge(plan, snapshots),
    first_breach: verdict.breaches(plan, snapshots).first(),
  }
}

fn try_run(entered: Scenario, setting: Setting, run: Run) -> RunResult {
  claim result.verdict.passes()
    == keeps_limits_while_open(entered, simulation.run(run.scenario(entered), setting))

  plan = run.scenario(entered)
  RunResult(run, plan, simulation.run(plan, setting))
}

// How one setting fared, with a result for each of `trials.every_run`.
pub data Standing { as_entered: Outcome, results: List<RunResult> }

pub fn Standing.failed_runs(self) -> Int { @results.count(tried => not tried.verdict.passes()) }

pub fn Standing.passes(self) -> Bool { @results.all(tried => tried.verdict.passes()) }

pub fn Standing.outside_minutes(self) -> Int {
  @results.sum(tried => tried.verdict.outside_minutes)
}

fn try_setting(plan: Scenario, setting: Setting) -> Standing {
  // The run as entered is the one that `compare` makes, and each trial gets a run of its own.
  claim result.as_entered == comparison.summarize(plan, setting, simulation.run(plan, setting))
  claim result.results.size == plan.trials.size + 1
  claim result.results[0].verdict == result.as_entered.verdict
  claim every index, trial in plan.trials {
    changed = trials.scenario_for(plan, trial)
    result.results[index + 1].run == :in_trial(trial)
      and result.results[index + 1].verdict
        == verdict.judge(changed, simulation.run(changed, setting))
  }

  claim if result.passes() { result.as_entered.verdict.passes() }
  claim result.passes() == holds_in_every_run(plan, setting)

  // The run as entered is needed for the outcome too, and is simulated only once.
  snapshots = simulation.run(plan, setting)
  results = trials.every_run(plan).map(run => {
    if run is :as_entered { RunResult(run, plan, snapshots) } else { try_run(plan, setting, run) }
  })

  // This splits the last claim by run, which makes it quick to prove.
  prove if holds_in_every_run(plan, setting) {
    every index in 0..results.size { results[index].verdict.passes() }
  } by {
    unfold holds_in_every_run(plan, setting)
    prove every index in 1..results.size {
      results[index].run == :in_trial(plan.trials[index - 1]) and results[index].verdict.passes()
    }
  }

  Standing { as_entered: comparison.summarize(plan, setting, snapshots), results }
}

// A pass as entered counts first, then failed runs, then time outside, and then `compare`'s order.
spec fn is_no_worse(plan: Scenario, a: Standing, b: Standing) -> Bool {
  if a.as_entered.verdict.passes() != b.as_entered.verdict.passes() {
    a.as_entered.verdict.passes()
  } else if a.failed_runs() != b.failed_runs() {
    a.failed_runs() < b.failed_runs()
  } else if a.outside_minutes() != b.outside_minutes() {
    a.outside_minutes() < b.outside_minutes()
  } else {
    comparison.is_no_worse(plan, a.as_entered, b.as_entered)
  }
}

// Tries every setting, and returns the best first.
pub fn standings(plan: Scenario) -> List<Standing> {
  // No setting is left out or made up.
  claim result.size == plan.settings.size
  claim every setting in plan.settings {
    any standing in result { standing.as_entered.setting == setting }
  }

  claim every standing in result { plan.settings.has(standing.as_entered.setting) }

  claim every later in 0..result.size {
    every earlier in 0..later { is_no_worse(plan, result[earlier], result[later]) }
  }

  // A setting that fails any run is never above one that passes them all.
  claim every later in 0..result.size {
    every earlier in 0..later {
      if result[later].passes() { result[earlier].passes() }
    }
  }

  // Each standing is of that setting's own runs, and has the right verdict for them.
  claim every standing in result { standing == try_setting(plan, standing.as_entered.setting) }
  claim every standing in result {
    standing.passes() == holds_in_every_run(plan, standing.as_entered.setting)
  }

  ranking = ranked(plan.settings.map(setting => try_setting(plan, setting)))
  prove every standing in ranking { standing.passes() == (standing.failed_runs() == 0) }
  ranking
}

// Ties stay in the scenario's order, as they do in `compare`.
fn ranked(unranked: [Standing]) -> List<Standing> {
  claim is_permutation(result, unranked)
  claim every later in 0..result.size {
    every earlier in 0..later { result[earlier].rank() <= result[later].rank() }
  }

  unranked.sorted_by(standing => standing.rank())
}

fn Standing.rank(self) -> (Bool, Int, Int, (Int, ExactVolume, (Int, Int))) {
  (not @as_entered.verdict.passes(), @failed_runs(), @outside_minutes(), @as_entered.rank())
}

pub fn recommended(ranking: [Standing]) -> Standing? {
  claim (result is none) == not ranking.any(standing => standing.passes())
  claim if result is some(best) { best.passes() and ranking.has(best) }
  claim if ranking.first() is some(top) and top.passes() { result == top }

  ranking.first_where(standing => standing.passes())
}
