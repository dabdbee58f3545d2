// The report of `show`, which explains one setting's run in full.
part of report

pub fn for_show(entered: Scenario, run: Run, outcome: Outcome, snapshots: [Snapshot]) -> Text {
  claim ends_with_verdict(result, outcome.verdict.passes())
  claim if swims_while_closed(run.scenario(entered)) { warns_of_swimmers(result) }
  claim if starts_mid_boost(entered, outcome.setting) { warns_of_boost(result) }

  plan = run.scenario(entered)
  sections = [
    setting_section(run, outcome.setting) + overview_section(plan),
    chart.draw(plan, snapshots),
    extremes_section(plan, snapshots),
    breaches_section(plan, snapshots),
    pumps_section(outcome),
    recovery_section(outcome),
    warnings.lines(entered, [run], [outcome.setting]),
  ]

  lay_out(sections, verdict_words(outcome.verdict))
}

// Whether `show`'s report closes with the words for a pass, or else with those for a fail.
pub spec fn ends_with_verdict(text: [u8], passes: Bool) -> Bool {
  if passes {
    text.ends_with("PASS: every zone stayed within the limits throughout opening hours.\n")
  } else {
    text.contains("FAIL: some zone was outside the limits for ")
      and text.ends_with(" of that, the sensor showed nothing wrong.\n")
  }
}

fn setting_section(run: Run, setting: Setting) -> Text {
  var lines = "Setting: {setting.name}\n"
  if run is :in_trial(trial) { lines.add("Trial: {trial.name}\n") }
  lines.add("Chlorine: {tuning_text(setting.chlorine)}.\n")
  lines.add("pH: {tuning_text(setting.ph)}.\n")
  lines.add("When both pumps are due, {priority_text(setting.priority)}.\n")
  if not setting.boosts.is_empty() { lines.add("Boosts: {boosts_text(setting.boosts)}.\n") }
  lines
}

fn tuning_text(tuning: Tuning) -> Text {
  mode = if tuning.band == 0 { "on/off" } else { "band {short(tuning.band)}" }
  reset = if tuning.reset_minutes == 0 { "" } else { ", reset {duration(tuning.reset_minutes)}" }
  "target {short(tuning.target)}, {mode}{reset}"
}

table priority_text(priority: Priority) -> Str {
  :chlorine  => "chlorine goes first"
  :acid      => "acid goes first"
  :alternate => "they take turns"
}

fn boosts_text(boosts: [Period]) -> Text {
  boosts.map(boost => "{boost.from} to {boost.to}").join(", ")
}

fn extremes_section(plan: Scenario, snapshots: [Snapshot]) -> Text {
  open = snapshots.filter(snapshot => plan.is_open_at_moment(snapshot.minute))
  var rows: List<List<Text>> = [["While open", "Chlorine", "pH"]]
  for index, zone in plan.zones {
    rows.push(extremes_row(zone.name, open.map(snapshot => snapshot.zones[index])))
  }

  rows.push(extremes_row("(sensor)", open.map(snapshot => snapshot.shown)))
  unicode.format_table(rows, [])
}

fn extremes_row(name: Str, readings: [Reading]) -> List<Text> {
  [name, span(readings.map(reading => reading.chlorine)), span(readings.map(reading => reading.ph))]
}

fn span(levels: [Level]) -> Text {
  (some(low), some(high)) = (levels.min(), levels.max()) else panic("every run has opening hours")
  "{low} to {high}"
}

fn breaches_section(plan: Scenario, snapshots: [Snapshot]) -> Text {
  breaches = verdict.breaches(plan, snapshots)
  if breaches.is_empty() { return "" }
  var rows: List<List<Text>> = [["Outside from", "For", "Zone", "Fault", "Worst", "Sensor then"]]
  for breach in breaches {
    rows.push([
      schedule.describe(breach.first),
      duration(breach.last - breach.first + 1),
      plan.zones[breach.zone].name,
      breach.fault.label,
      "{breach.fault.level_in(breach.worst)}",
      "{breach.fault.level_in(breach.shown_at_worst)}",
    ])
  }

  unicode.format_table(rows, [:left, :right, :left, :left, :right, :right])
}

fn pumps_section(outcome: Outcome) -> Text {
  rows: List<List<Text>> = [
    ["Pump", "Used", "Ran", "Waited for the other"],
    pump_row("chlorine", outcome.chlorine),
    pump_row("acid", outcome.acid),
  ]

  unicode.format_table(rows, [:left, :right, :right, :right])
}

fn pump_row(name: Str, usage: Usage) -> List<Text> {
  [name, volume(usage.litres()), duration(usage.run_minutes), duration(usage.held_minutes)]
}

fn recovery_section(outcome: Outcome) -> Text {
  var lines = ""
  for opening in outcome.openings {
    time = schedule.describe(opening.minute)
    lines.add("Recovery before opening on {time}: {recovery_text(opening.recovery)}\n")
  }

  lines
}

fn verdict_words(judged: Verdict) -> Text {
  claim ends_with_verdict(result, judged.passes())

  if judged.passes() {
    return "PASS: every zone stayed within the limits throughout opening hours.\n"
  }

  """
    FAIL: some zone was outside the limits for {duration(judged.outside_minutes)} of opening hours.
    For {duration(judged.unseen_minutes)} of that, the sensor showed nothing wrong.

    """
}
