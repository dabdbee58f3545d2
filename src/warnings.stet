// What a verdict leaves out, which the operator is warned of whether it's a pass or a fail.
import ./scenario { Scenario }
import ./schedule { Minute }

// The rule for warning of swimmers, in the operator's terms. It covers every day of a run.
pub spec fn swims_while_closed(plan: Scenario) -> Bool {
  any minute: Minute {
    is_anyone_in(plan, minute) and every hours in plan.opening_hours { not hours.covers(minute) }
  }
}

spec fn is_anyone_in(plan: Scenario, minute: Minute) -> Bool {
  any group in plan.visitors { group.count > 0 and group.period.value.covers(minute) }
}

pub spec fn warns_of_swimmers(text: [u8]) -> Bool {
  text.contains("Warning: people swim outside opening hours, when the water isn't judged (")
}
