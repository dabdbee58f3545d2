// The words and tables that the operator reads.
import unicode
import ./chart
import ./comparison { Litres, Outcome, Usage }
import ./recovery { Recovery }
import ./scenario { Priority, Range, Scenario, Setting, Tuning }
import ./schedule { Period }
import ./simulation { Snapshot }
import ./stress { RunResult, Standing }
import ./trials { Run }
import ./verdict { Verdict }
import ./warnings { starts_mid_boost, swims_while_closed, warns_of_boost, warns_of_swimmers }
import ./water { Level, Reading }

// Every report is some sections and then its closing words. Each is whole lines that end in a
// newline, and a section that's empty is left out. The blank lines between them come from here.
fn lay_out(sections: [Text], closing: Str) -> Text {
  body = sections.filter(section => not section.is_empty()).join("\n")
  "{body}\n{closing}"
}

pub fn for_compare(plan: Scenario, outcomes: [Outcome]) -> Text {
  claim match comparison.recommended(outcomes) {
    some(best) => result.ends_with("\nBest setting that passes: {best.setting.name}\n")
    none => result.ends_with("\nNo setting passes.\n")
  }

  claim if swims_while_closed(plan) { warns_of_swimmers(result) }
  claim every setting in plan.settings {
    if starts_mid_boost(plan, setting) { warns_of_boost(result) }
  }

  sections = [
    overview_section(plan),
    ranking_section(outcomes),
    legend_section,
    warnings.lines(plan, [:as_entered], plan.settings),
  ]

  lay_out(sections, best_outcome_words(outcomes))
}

fn ranking_section(outcomes: [Outcome]) -> Text {
  // The table has a row for each outcome, in the same order, with its name and its verdict.
  claim before unicode.format_table(rows) {
    rows.size == outcomes.size + 1 and every index, outcome in outcomes {
      rows[index + 1] is [name, word, ..]
        and name == outcome.setting.name
        and word == if outcome.verdict.passes() { "PASS" } else { "FAIL" }
    }
  }

  var rows: List<List<Text>> = [
    ["Setting", "Verdict", "In limits", "Outside", "Unseen", "Chlorine", "Acid", "Recovery"],
  ]

  rows += outcomes.map(ranking_row)
  unicode.format_table(rows, [:left, :left, :right, :right, :right, :right, :right])
}

fn ranking_row(outcome: Outcome) -> List<Text> {
  [
    outcome.setting.name,
    pass_or_fail(outcome.verdict.passes()),
    share_in_limits(outcome.verdict),
    duration(outcome.verdict.outside_minutes),
    duration(outcome.verdict.unseen_minutes),
    volume(outcome.chlorine.litres()),
    volume(outcome.acid.litres()),
    outcome.tightest_recovery().map(recovery_text) else "never closes",
  ]
}

const legend_section = """
  In limits: the share of opening hours with every zone within the limits.
  Unseen: the part of the time outside them when the sensor showed nothing wrong.
  Recovery: the tightest one before any opening.

  """

fn best_outcome_words(outcomes: [Outcome]) -> Text {
  match comparison.recommended(outcomes) {
    some(best) => "Best setting that passes: {best.setting.name}\n"
    none => "No setting passes.\n"
  }
}

pub fn for_stress(plan: Scenario, standings: [Standing]) -> Text {
  claim result.starts_with(standings_section(standings))
  claim match stress.recommended(standings) {
    some(best) =>
      result.ends_with("\nBest setting that passes every run: {best.as_entered.setting.name}\n")
    none => result.ends_with("\nNo setting passes every run.\n")
  }

  claim every run in trials.every_run(plan) {
    if swims_while_closed(run.scenario(plan)) { warns_of_swimmers(result) }
  }

  claim every setting in plan.settings {
    if starts_mid_boost(plan, setting) { warns_of_boost(result) }
  }

  sections = [
    standings_section(standings),
    failures_section(plan, standings),
    warnings.lines(plan, trials.every_run(plan), plan.settings),
  ]

  lay_out(sections, best_standing_words(standings))
}

fn standings_section(standings: [Standing]) -> Text {
  // The table has a row for each setting, in the same order, with its name and its verdict.
  claim before unicode.format_table(rows) {
    rows.size == standings.size + 1 and every index, standing in standings {
      rows[index + 1] is [name, word, ..]
        and name == standing.as_entered.setting.name
        and word == if standing.passes() { "PASS" } else { "FAIL" }
    }
  }

  var rows: List<List<Text>> = [["Setting", "Verdict", "Passed", "Outside", "Chlorine", "Acid"]]
  rows += standings.map(standing_row)
  unicode.format_table(rows, [:left, :left, :right, :right, :right, :right])
}

fn standing_row(standing: Standing) -> List<Text> {
  [
    standing.as_entered.setting.name,
    pass_or_fail(standing.passes()),
    "{standing.results.size - standing.failed_runs()} of {standing.results.size}",
    duration(standing.outside_minutes()),
    volume(standing.as_entered.chlorine.litres()),
    volume(standing.as_entered.acid.litres()),
  ]
}

fn failures_section(plan: Scenario, standings: [Standing]) -> Text {
  if standings.all(standing => standing.passes()) { return "" }
  var rows: List<List<Text>> = [["Setting", "Fails", "Outside", "From", "Zone", "Fault"]]
  for standing in standings {
    failed = standing.results.filter(tried => not tried.verdict.passes())
    rows += failed.map(tried => failure_row(plan, standing.as_entered.setting.name, tried))
  }

  unicode.format_table(rows, [:left, :left, :right])
}

fn failure_row(plan: Scenario, setting_name: Str, failed: RunResult) -> List<Text> {
  breach = failed.first_breach else panic("a run that fails has a breach")
  [
    setting_name,
    failed.run.name(),
    duration(failed.verdict.outside_minutes),
    schedule.describe(breach.first),
    plan.zones[breach.zone].name,
    breach.fault.label,
  ]
}

fn best_standing_words(standings: [Standing]) -> Text {
  match stress.recommended(standings) {
    some(best) => "Best setting that passes every run: {best.as_entered.setting.name}\n"
    none => "No setting passes every run.\n"
  }
}

// Whether `show`'s report closes with the words for a pass, or else with those for a fail.
pub spec fn ends_with_verdict(text: [u8], passes: Bool) -> Bool {
  if passes {
    text.ends_with("PASS: every zone stayed within the limits throughout opening hours.\n")
  } else {
    text.contains("FAIL: some zone was outside the limits for ")
      and text.ends_with(" of that, the sensor showed nothing wrong.\n")
  }
}

// One setting's run in full.
pub fn for_show(entered: Scenario, run: Run, outcome: Outcome, snapshots: [Snapshot]) -> Text {
  claim ends_with_verdict(result, outcome.verdict.passes())
  claim if swims_while_closed(run.scenario(entered)) { warns_of_swimmers(result) }
  claim if starts_mid_boost(entered, outcome.setting) { warns_of_boost(result) }

  plan = run.scenario(entered)
  sections = [
    setting_section(run, outcome.setting) + overview_section(plan),
    chart.draw(plan, snapshots),
    extremes_section(plan, snapshots),
    breaches_section(plan, snapshots),
    pumps_section(outcome),
    recovery_section(outcome),
    warnings.lines(entered, [run], [outcome.setting]),
  ]

  lay_out(sections, verdict_words(outcome.verdict))
}

fn setting_section(run: Run, setting: Setting) -> Text {
  var lines = "Setting: {setting.name}\n"
  if run is :in_trial(trial) { lines.add("Trial: {trial.name}\n") }
  lines.add("Chlorine: {tuning_text(setting.chlorine)}.\n")
  lines.add("pH: {tuning_text(setting.ph)}.\n")
  lines.add("When both pumps are due, {priority_text(setting.priority)}.\n")
  if not setting.boosts.is_empty() { lines.add("Boosts: {boosts_text(setting.boosts)}.\n") }
  lines
}

fn boosts_text(boosts: [Period]) -> Text {
  boosts.map(boost => "{boost.from} to {boost.to}").join(", ")
}

fn tuning_text(tuning: Tuning) -> Text {
  mode = if tuning.band == 0 { "on/off" } else { "band {short(tuning.band)}" }
  reset = if tuning.reset_minutes == 0 { "" } else { ", reset {duration(tuning.reset_minutes)}" }
  "target {short(tuning.target)}, {mode}{reset}"
}

table priority_text(priority: Priority) -> Str {
  :chlorine  => "chlorine goes first"
  :acid      => "acid goes first"
  :alternate => "they take turns"
}

fn extremes_section(plan: Scenario, snapshots: [Snapshot]) -> Text {
  open = snapshots.filter(snapshot => plan.is_open_at_moment(snapshot.minute))
  var rows: List<List<Text>> = [["While open", "Chlorine", "pH"]]
  for index, zone in plan.zones {
    rows.push(extremes_row(zone.name, open.map(snapshot => snapshot.zones[index])))
  }

  rows.push(extremes_row("(sensor)", open.map(snapshot => snapshot.shown)))
  unicode.format_table(rows, [])
}

fn extremes_row(name: Str, readings: [Reading]) -> List<Text> {
  [name, span(readings.map(reading => reading.chlorine)), span(readings.map(reading => reading.ph))]
}

fn span(levels: [Level]) -> Text {
  (some(low), some(high)) = (levels.min(), levels.max()) else panic("every run has opening hours")
  "{low} to {high}"
}

fn breaches_section(plan: Scenario, snapshots: [Snapshot]) -> Text {
  breaches = verdict.breaches(plan, snapshots)
  if breaches.is_empty() { return "" }
  var rows: List<List<Text>> = [["Outside from", "For", "Zone", "Fault", "Worst", "Sensor then"]]
  for breach in breaches {
    rows.push([
      schedule.describe(breach.first),
      duration(breach.last - breach.first + 1),
      plan.zones[breach.zone].name,
      breach.fault.label,
      "{breach.fault.level_in(breach.worst)}",
      "{breach.fault.level_in(breach.shown_at_worst)}",
    ])
  }

  unicode.format_table(rows, [:left, :right, :left, :left, :right, :right])
}

fn pumps_section(outcome: Outcome) -> Text {
  rows: List<List<Text>> = [
    ["Pump", "Used", "Ran", "Waited for the other"],
    pump_row("chlorine", outcome.chlorine),
    pump_row("acid", outcome.acid),
  ]

  unicode.format_table(rows, [:left, :right, :right, :right])
}

fn pump_row(name: Str, usage: Usage) -> List<Text> {
  [name, volume(usage.litres()), duration(usage.run_minutes), duration(usage.held_minutes)]
}

fn recovery_section(outcome: Outcome) -> Text {
  var lines = ""
  for opening in outcome.openings {
    time = schedule.describe(opening.minute)
    lines.add("Recovery before opening on {time}: {recovery_text(opening.recovery)}\n")
  }

  lines
}

fn verdict_words(judged: Verdict) -> Text {
  claim ends_with_verdict(result, judged.passes())

  if judged.passes() {
    return "PASS: every zone stayed within the limits throughout opening hours.\n"
  }

  """
    FAIL: some zone was outside the limits for {duration(judged.outside_minutes)} of opening hours.
    For {duration(judged.unseen_minutes)} of that, the sensor showed nothing wrong.

    """
}

fn overview_section(plan: Scenario) -> Text {
  (first, last) = (plan.tested_at.minute, simulation.last_minute(plan))
  """
    From {schedule.describe(first)} to {schedule.describe(last)}.
    Limits: chlorine {range_text(plan.limits.chlorine)} mg/L, pH {range_text(plan.limits.ph)}.

    """
}

fn pass_or_fail(passes: Bool) -> Str {
  if passes { "PASS" } else { "FAIL" }
}

// This rounds down, so that only a pass shows 100%.
fn share_in_limits(judged: Verdict) -> Text {
  tenths = (judged.open_minutes - judged.outside_minutes) * 1000 / judged.open_minutes
  "{tenths / 10}.{tenths % 10}%"
}

fn recovery_text(recovered: Recovery) -> Text {
  match recovered {
    :not_needed => "not needed"
    :in_time(spare_minutes) => "{duration(spare_minutes)} early"
    :missed => "MISSED"
  }
}

fn duration(minutes: Int) -> Text {
  if minutes < 60 { "{minutes}m" } else { "{minutes / 60}h{(minutes % 60).zero_pad(2)}m" }
}

fn volume(litres: Litres) -> Text { "{(F64(litres.units) / 1000.0).to_fixed(2)} L" }

fn range_text(range: Range) -> Text { "{short(range.min)} to {short(range.max)}" }

fn short(value: Level) -> Text { value.text().without_trailing_zeros() }
