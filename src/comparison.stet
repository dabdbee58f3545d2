// Sums up each setting's run, and puts the settings in order.
import ./pool { Pump }
import ./recovery { Opening, Recovery }
import ./scenario { Scenario, Setting }
import ./schedule { Minute }
import ./simulation { Snapshot }
import ./verdict { Verdict, keeps_limits_while_open }

pub type Litres = Decimal(3)

// An amount of chemical that's never rounded. Nine places hold a pump's hourly litres as the
// operator wrote them, so equal amounts compare as equal.
pub type ExactVolume = Decimal(9)

fn hourly_litres(plan: Scenario, pump: Pump) -> ExactVolume {
  ExactVolume.from_float(pool.litres_per_hour(plan, pump), :half_even)
    else panic("a pump's rate has a limit")
}

// The volume is in sixtieths of a litre, since a minute's dose may not be a round number of litres.
pub data Usage { run_minutes: Int, held_minutes: Int, sixtieths: ExactVolume }

// To the nearest millilitre, so this is for printing and not for comparing.
pub fn Usage.litres(self) -> Litres {
  Litres.from_ratio(@sixtieths.units, ExactVolume(60).units, :half_even)
    else panic("it's no larger")
}

fn usage_of(plan: Scenario, snapshots: [Snapshot], pump: Pump) -> Usage {
  run_minutes = snapshots.count(snapshot => snapshot.action.running == pump)
  Usage {
    run_minutes,
    held_minutes: snapshots.count(snapshot => snapshot.action.held == pump),
    sixtieths: hourly_litres(plan, pump) * run_minutes,
  }
}

pub data Outcome {
  setting: Setting,
  verdict: Verdict,
  chlorine: Usage,
  acid: Usage,
  openings: List<Opening>,
}

pub fn summarize(plan: Scenario, setting: Setting, snapshots: [Snapshot]) -> Outcome {
  // Each pump is charged for just the steps in which it ran.
  claim result.chlorine.run_minutes == snapshots.count(step => step.action.running == :chlorine)
  claim result.acid.run_minutes == snapshots.count(step => step.action.running == :acid)
  claim result.chlorine.sixtieths.units + result.acid.sixtieths.units == delivered(plan, result)

  Outcome {
    setting,
    verdict: verdict.judge(plan, snapshots),
    chlorine: usage_of(plan, snapshots, :chlorine),
    acid: usage_of(plan, snapshots, :acid),
    openings: recovery.openings(plan, snapshots),
  }
}

// The chlorine that's reported is never less than the boosts alone put in.
pub proof fn boosts_are_charged(plan: Scenario, setting: Setting) {
  claim if simulation.run(plan, setting) returns snapshots
      and summarize(plan, setting, snapshots) returns outcome {
    steps = snapshots[..snapshots.size - 1]
    outcome.chlorine.run_minutes
      >= steps.count(step => is_boost_flowing(plan, setting, step.minute))
  }

  if simulation.run(plan, setting) returns snapshots {
    steps = snapshots[..snapshots.size - 1]
    prove every step in steps {
      if is_boost_flowing(plan, setting, step.minute) { step.action.running == :chlorine }
    }

    prove steps.count(step => is_boost_flowing(plan, setting, step.minute))
      <= steps.count(step => step.action.running == :chlorine)
    prove steps.count(step => step.action.running == :chlorine)
      <= snapshots.count(step => step.action.running == :chlorine)
  }
}

spec fn is_boost_flowing(plan: Scenario, setting: Setting, minute: Minute) -> Bool {
  (any boost in setting.boosts { boost.covers(minute) })
    and every stop in plan.circulation_stops { not stop.covers(minute) }
}

// This is none for a pool that never closes.
pub fn Outcome.tightest_recovery(self) -> Recovery? {
  claim (result is none) == @openings.is_empty()
  claim if result is some(tightest) {
    @openings.any(opening => opening.recovery == tightest)
      and every opening in @openings { recovery.is_no_worse(opening.recovery, tightest) }
  }

  @openings.max_by(opening => opening.recovery.rank())?.recovery
}

// What both pumps delivered, as each one's rate times its minutes, with nothing rounded.
spec fn delivered(plan: Scenario, outcome: Outcome) -> Int {
  hourly_litres(plan, :chlorine).units * outcome.chlorine.run_minutes
    + hourly_litres(plan, :acid).units * outcome.acid.run_minutes
}

// Time outside the limits counts first, then the litres of both chemicals, and then recovery.
pub spec fn is_no_worse(plan: Scenario, a: Outcome, b: Outcome) -> Bool {
  (a_litres, b_litres) = (delivered(plan, a), delivered(plan, b))
  if a.verdict.outside_minutes != b.verdict.outside_minutes {
    a.verdict.outside_minutes < b.verdict.outside_minutes
  } else if a_litres != b_litres {
    a_litres < b_litres
  } else {
    recovery.is_no_worse(
      a.tightest_recovery() else :not_needed,
      b.tightest_recovery() else :not_needed,
    )
  }
}

// Runs every setting, and returns the best first.
pub fn compare(plan: Scenario) -> List<Outcome> {
  // No setting is left out or made up.
  claim result.size == plan.settings.size
  claim every setting in plan.settings {
    any outcome in result { outcome.setting == setting }
  }

  claim every outcome in result { plan.settings.has(outcome.setting) }

  claim every later in 0..result.size {
    every earlier in 0..later { is_no_worse(plan, result[earlier], result[later]) }
  }

  // A setting that fails is never above one that passes.
  claim every later in 0..result.size {
    every earlier in 0..later {
      if result[later].verdict.passes() { result[earlier].verdict.passes() }
    }
  }

  // Each outcome sums up that setting's own run, and has the right verdict for it.
  claim every outcome in result {
    outcome == summarize(plan, outcome.setting, simulation.run(plan, outcome.setting))
  }

  claim every outcome in result {
    outcome.verdict.passes() == keeps_limits_while_open(plan, simulation.run(plan, outcome.setting))
  }

  ranked(plan.settings.map(setting => summarize(plan, setting, simulation.run(plan, setting))))
}

// Ties stay in the scenario's order.
fn ranked(outcomes: [Outcome]) -> List<Outcome> {
  claim is_permutation(result, outcomes)

  // A setting that fails is never above one that passes.
  claim every later in 0..result.size {
    every earlier in 0..later {
      if result[later].verdict.passes() { result[earlier].verdict.passes() }
    }
  }

  outcomes.sorted_by(outcome => outcome.rank())
}

// Better outcomes sort first.
pub fn Outcome.rank(self) -> (Int, ExactVolume, (Int, Int)) {
  (
    @verdict.outside_minutes,
    @chlorine.sixtieths + @acid.sixtieths,
    (@tightest_recovery() else :not_needed).rank(),
  )
}

pub fn recommended(ranking: [Outcome]) -> Outcome? {
  claim (result is none) == not ranking.any(outcome => outcome.verdict.passes())
  claim if result is some(best) { best.verdict.passes() and ranking.has(best) }
  claim if ranking.first() is some(top) and top.verdict.passes() { result == top }

  ranking.first_where(outcome => outcome.verdict.passes())
}
