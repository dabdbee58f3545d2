// What a verdict leaves out, which the operator is warned of whether it's a pass or a fail.
import ./scenario { Scenario, Setting }
import ./schedule { Minute, minutes_per_day }
import ./simulation { Snapshot }
import ./trials { Run }
import ./verdict { keeps_limits_while_open }

// The rule for warning of swimmers, in the operator's terms. It covers every day of a run.
pub spec fn swims_while_closed(plan: Scenario) -> Bool {
  any minute: Minute { is_anyone_in(plan, minute) and is_closed(plan, minute) }
}

spec fn is_closed(plan: Scenario, minute: Minute) -> Bool {
  every hours in plan.opening_hours { not hours.covers(minute) }
}

spec fn is_anyone_in(plan: Scenario, minute: Minute) -> Bool {
  any group in plan.visitors { group.count > 0 and group.period.value.covers(minute) }
}

pub spec fn warns_of_swimmers(text: [u8]) -> Bool {
  text.contains("Warning: people swim outside opening hours, when the water isn't judged (")
}

// Whether the setting is boosted both in the minute before the tests and in the minute after.
pub fn starts_mid_boost(plan: Scenario, setting: Setting) -> Bool {
  setting.is_boosted(plan.tested_at.minute - 1) and setting.is_boosted(plan.tested_at.minute)
}

pub spec fn warns_of_boost(text: [u8]) -> Bool {
  text.contains("Warning: the run starts partway through a boost, so day 1 gets only part of it (")
}

// The lines for these runs of these settings, or nothing if no warning applies.
pub fn lines(entered: Scenario, runs: [Run], settings: [Setting]) -> Text {
  claim every run in runs {
    if swims_while_closed(run.scenario(entered)) { warns_of_swimmers(result) }
  }

  claim every setting in settings {
    if starts_mid_boost(entered, setting) { warns_of_boost(result) }
  }

  // No trial moves the tests or a boost, so the warning of a boost is the same in every run.
  swimmers_line(entered, runs) + boost_line(entered, settings)
}

fn has_swimmers_while_closed(plan: Scenario) -> Bool {
  claim result == swims_while_closed(plan)

  for minute in 0..minutes_per_day {
    if not plan.is_open_for_step(minute) and plan.visitor_count(minute) > 0 { return true }
  }

  // Every later day is like the first.
  prove every minute: Minute {
    time = minute % minutes_per_day
    is_anyone_in(plan, minute) == is_anyone_in(plan, time)
      and is_closed(plan, minute) == is_closed(plan, time)
  }

  false
}

fn swimmers_line(entered: Scenario, runs: [Run]) -> Text {
  unjudged = runs.filter(run => has_swimmers_while_closed(run.scenario(entered)))
  if unjudged.is_empty() { return "" }
  listed = unjudged.map(run => run.name()).join(", ")
  "Warning: people swim outside opening hours, when the water isn't judged ({listed}).\n"
}

fn boost_line(plan: Scenario, settings: [Setting]) -> Text {
  cut = settings.filter(setting => starts_mid_boost(plan, setting))
  if cut.is_empty() { return "" }
  listed = cut.map(setting => setting.name).join(", ")
  "Warning: the run starts partway through a boost, so day 1 gets only part of it ({listed}).\n"
}

// After a pass that needs no warning, all the water that anyone swam in was judged, and was within
// the limits.
pub proof fn no_swim_in_bad_water(plan: Scenario, snapshots: [Snapshot]) {
  require not swims_while_closed(plan)
  claim if keeps_limits_while_open(plan, snapshots) {
    every snapshot in snapshots {
      if is_anyone_in(plan, snapshot.minute) {
        plan.is_open_at_moment(snapshot.minute) and verdict.is_pool_within(snapshot, plan.limits)
      }
    }
  }
}
