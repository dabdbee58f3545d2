// Sums up each setting's day, and puts the settings in order.
import ./pool { Pump }
import ./recovery { Opening, Recovery }
import ./scenario { Scenario, Setting }
import ./simulation { Snapshot }
import ./verdict { Verdict, keeps_limits_while_open }

pub type Litres = Decimal(3)

pub data Usage { run_minutes: Int, held_minutes: Int, litres: Litres }

fn usage_of(plan: Scenario, snapshots: [Snapshot], pump: Pump) -> Usage {
  run_minutes = snapshots.count(snapshot => snapshot.action.running == pump)
  Usage {
    run_minutes,
    held_minutes: snapshots.count(snapshot => snapshot.action.held == pump),
    litres: Litres.from_float(F64(run_minutes) * pool.dose_litres(plan, pump), :half_even)
      else panic("a pump's rate has a limit"),
  }
}

pub data Outcome {
  setting: Setting,
  verdict: Verdict,
  chlorine: Usage,
  acid: Usage,
  openings: List<Opening>,
}

pub fn summarize(plan: Scenario, setting: Setting, snapshots: [Snapshot]) -> Outcome {
  Outcome {
    setting,
    verdict: verdict.judge(plan, snapshots),
    chlorine: usage_of(plan, snapshots, :chlorine),
    acid: usage_of(plan, snapshots, :acid),
    openings: recovery.openings(plan, snapshots),
  }
}

// This is none for a pool that never closes.
pub fn Outcome.tightest_recovery(self) -> Recovery? {
  @openings.max_by(opening => opening.recovery.rank())?.recovery
}

// Runs every setting, and returns the best first.
pub fn compare(plan: Scenario) -> List<Outcome> {
  claim result.size == plan.settings.size

  // Each verdict is the right one for that setting's own run.
  claim every outcome in result {
    outcome.verdict.passes() == keeps_limits_while_open(plan, simulation.run(plan, outcome.setting))
  }

  ranked(plan.settings.map(setting => summarize(plan, setting, simulation.run(plan, setting))))
}

// Ties stay in the scenario's order.
fn ranked(outcomes: [Outcome]) -> List<Outcome> {
  claim is_permutation(result, outcomes)

  // A setting that fails is never above one that passes.
  claim every later in 0..result.size {
    every earlier in 0..later {
      if result[later].verdict.passes() { result[earlier].verdict.passes() }
    }
  }

  outcomes.sorted_by(
    outcome => (
      outcome.verdict.outside_minutes,
      outcome.chlorine.litres + outcome.acid.litres,
      (outcome.tightest_recovery() else :not_needed).rank(),
    )
  )
}

pub fn recommended(ranking: [Outcome]) -> Outcome? {
  claim (result is none) == not ranking.any(outcome => outcome.verdict.passes())
  claim if result is some(best) { best.verdict.passes() }

  ranking.first_where(outcome => outcome.verdict.passes())
}
