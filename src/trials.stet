// The runs that a scenario calls for, and how a trial changes the scenario for its own run.
import ./scenario { Amount, Percent, Scenario, Setting, Strength, Trial, Visit, Zone }
import ./simulation

// Which of a scenario's runs is meant.
pub type Run = as_entered | in_trial(Trial)

pub fn Run.name(self) -> Text {
  claim if self is :in_trial(trial) { result == trial.name }

  match self {
    :as_entered => scenario.as_entered
    :in_trial(trial) => trial.name
  }
}

// What this run simulates, given the scenario as it was entered.
pub fn Run.scenario(self, entered: Scenario) -> Scenario {
  claim if self is :as_entered { identical(result, entered) }
  claim if self is :in_trial(trial) { identical(result, scenario_for(entered, trial)) }
  claim result.tested_at == entered.tested_at

  match self {
    :as_entered => entered
    :in_trial(trial) => scenario_for(entered, trial)
  }
}

pub fn every_run(plan: Scenario) -> List<Run> {
  claim result.size == plan.trials.size + 1 and result[0] == :as_entered
  claim every index, trial in plan.trials { result[index + 1] == :in_trial(trial) }

  var runs: List<Run> = [:as_entered]
  runs += plan.trials.map(trial => Run.in_trial(trial))
  runs
}

// Why a trial's changed scenario would be refused, if it had been entered by hand.
pub table Refusal   | reason: Str {
  too_many_visitors | "takes a group's count above 4294967295"
  too_much_sun      | "takes the sun's peak loss above 1000000"
  too_much_flow     | "takes a zone's flow above 1000000"
  no_flow           | "needs a zone with some flow"
  bad_strength      | "needs the chlorine's strength to be above 0, and at most 1000"
}

// For a trial that the scenario itself has.
pub fn scenario_for(plan: Scenario, trial: Trial) -> Scenario {
  claim changes_only_what_it_names(plan, trial, result)

  // Only the operator can say how slow the line gets, so a low flow never assumes the usual delay.
  claim if trial.flow_percent <= 50 { trial.delay_minutes == result.sensor.delay_minutes }

  apply(plan, trial) catch _ { panic("trials are checked as a scenario is read") }
}

pub fn apply(plan: Scenario, trial: Trial) -> Scenario {
  claim if succeeds { changes_only_what_it_names(plan, trial, result) }

  var changed = Scenario { ..plan, trials: [], days: trial.days }
  changed.visitors = scaled_visitors(plan.visitors, trial.visitors_percent) + trial.extra_visitors
  changed.circulation_stops += trial.extra_stops
  if trial.delay_minutes is some(minutes) { changed.sensor.delay_minutes = minutes }
  if edit changed.sunlight is some(sun) {
    loss = scaled(sun.peak_loss_per_hour, trial.sun_percent)
    sun.peak_loss_per_hour = Amount.of(loss) else fail Refusal.too_much_sun
  }

  strength = scaled(plan.chlorine_pump.strength_g_per_litre, trial.chlorine_strength_percent)
  changed.chlorine_pump.strength_g_per_litre = Strength.of(strength) else fail Refusal.bad_strength
  zones = scaled_flows(plan.zones, trial.flow_percent)
  if not scenario.has_some_flow(zones) { fail Refusal.no_flow }
  changed.zones = zones
  changed
}

// This covers every field that a run reads, so a field that's added to a scenario belongs here too.
spec fn changes_only_what_it_names(plan: Scenario, trial: Trial, changed: Scenario) -> Bool {
  changed.days == trial.days
    and changed.tested_at == plan.tested_at
    and changed.opening_hours == plan.opening_hours
    and changed.limits == plan.limits
    and changed.settings == plan.settings
    and identical(changed.mixing, plan.mixing)
    and identical(changed.rates, plan.rates)
    and identical(changed.acid_pump, plan.acid_pump)
    and changed.circulation_stops == plan.circulation_stops + trial.extra_stops
    and changed.sensor.zone == plan.sensor.zone
    and changed.sensor.delay_minutes == (trial.delay_minutes else plan.sensor.delay_minutes)
    and identical(changed.sensor.response_minutes, plan.sensor.response_minutes)
    and identical(changed.chlorine_pump.litres_per_hour, plan.chlorine_pump.litres_per_hour)
    and (trial.chlorine_strength_percent != 100
      or identical(changed.chlorine_pump, plan.chlorine_pump))
    and changed.sunlight?.period == plan.sunlight?.period
    and (trial.sun_percent != 100 or identical(changed.sunlight, plan.sunlight))
    and differ_only_in_flow(plan.zones, changed.zones, trial.flow_percent)
    and changed.visitors.size == plan.visitors.size + trial.extra_visitors.size
    and are_scaled(plan.visitors, changed.visitors[..plan.visitors.size], trial.visitors_percent)
    and changed.visitors[plan.visitors.size..] == trial.extra_visitors
}

spec fn differ_only_in_flow(before: [Zone], after: [Zone], percent: Int) -> Bool {
  after.size == before.size and every index, zone in before {
    identical(Zone { ..after[index], flow_m3_per_hour: zone.flow_m3_per_hour }, zone)
      and (percent != 100 or identical(after[index], zone))
  }
}

// Each count is the least whole number that's no less than that share of the group.
spec fn are_scaled(before: [Visit], after: [Visit], percent: Int) -> Bool {
  after.size == before.size and every index, group in before {
    Visit { ..after[index], count: group.count } == group
      and 0 <= Int(after[index].count) * 100 - Int(group.count) * percent < 100
  }
}

fn scaled_visitors(visitors: [Visit], percent: Percent) -> List<Visit> {
  claim if succeeds { are_scaled(visitors, result, percent) }

  visitors.map(group => {
    count = (Int(group.count) * percent).ceil_div(100)
    Visit { ..group, count: u32.of(count) else fail Refusal.too_many_visitors }
  })
}

fn scaled_flows(zones: [Zone], percent: Percent) -> List<Zone> {
  claim if succeeds { differ_only_in_flow(zones, result, percent) }

  zones.map(zone => {
    flow = scaled(zone.flow_m3_per_hour, percent)
    Zone { ..zone, flow_m3_per_hour: Amount.of(flow) else fail Refusal.too_much_flow }
  })
}

// Multiplies the number's decimal digits, to get just the float that the operator would by typing
// the answer. Multiplying floats can miss it, and so land on the other side of a limit.
fn scaled(value: Amount, percent: Percent) -> F64 {
  if percent == 100 { return value }
  (digits, exponent) = value.decimal_digits() else panic("an amount is finite")
  "{i128(digits) * percent}e{exponent - 2}".to_float() else panic("that's a finite number")
}

// A trial's run covers all of its days, and on none of them is anything dosed during any stop.
pub proof fn no_dose_in_any_stop(plan: Scenario, trial: Trial, setting: Setting) {
  claim if scenario_for(plan, trial) returns changed
      and simulation.run(changed, setting) returns snapshots {
    snapshots.size > trial.days * 1440 and every snapshot in snapshots {
      snapshot.action.running is none or every stop in plan.circulation_stops + trial.extra_stops {
        not stop.covers(snapshot.minute)
      }
    }
  }
}
