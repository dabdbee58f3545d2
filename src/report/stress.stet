// The report of `stress`, which ranks the settings over every run.
part of report

pub fn for_stress(plan: Scenario, standings: [Standing]) -> Text {
  claim result.starts_with(standings_section(standings))
  claim match stress.recommended(standings) {
    some(best) =>
      result.ends_with("\nBest setting that passes every run: {best.as_entered.setting.name}\n")
    none => result.ends_with("\nNo setting passes every run.\n")
  }

  claim every run in trials.every_run(plan) {
    if swims_while_closed(run.scenario(plan)) { warns_of_swimmers(result) }
  }

  claim every setting in plan.settings {
    if starts_mid_boost(plan, setting) { warns_of_boost(result) }
  }

  sections = [
    standings_section(standings),
    failures_section(plan, standings),
    warnings.lines(plan, trials.every_run(plan), plan.settings),
  ]

  lay_out(sections, best_standing_words(standings))
}

fn standings_section(standings: [Standing]) -> Text {
  // The table has a row for each setting, in the same order, with its name and its verdict.
  claim before unicode.format_table(rows) {
    rows.size == standings.size + 1 and every index, standing in standings {
      rows[index + 1] is [name, word, ..]
        and name == standing.as_entered.setting.name
        and word == if standing.passes() { "PASS" } else { "FAIL" }
    }
  }

  var rows: List<List<Text>> = [["Setting", "Verdict", "Passed", "Outside", "Chlorine", "Acid"]]
  rows += standings.map(standing_row)
  unicode.format_table(rows, [:left, :left, :right, :right, :right, :right])
}

fn standing_row(standing: Standing) -> List<Text> {
  [
    standing.as_entered.setting.name,
    pass_or_fail(standing.passes()),
    "{standing.results.size - standing.failed_runs()} of {standing.results.size}",
    duration(standing.outside_minutes()),
    volume(standing.as_entered.chlorine.litres()),
    volume(standing.as_entered.acid.litres()),
  ]
}

fn failures_section(plan: Scenario, standings: [Standing]) -> Text {
  if standings.all(standing => standing.passes()) { return "" }
  var rows: List<List<Text>> = [["Setting", "Fails", "Outside", "From", "Zone", "Fault"]]
  for standing in standings {
    failed = standing.results.filter(tried => not tried.verdict.passes())
    rows += failed.map(tried => failure_row(plan, standing.as_entered.setting.name, tried))
  }

  unicode.format_table(rows, [:left, :left, :right])
}

fn failure_row(plan: Scenario, setting_name: Str, failed: RunResult) -> List<Text> {
  breach = failed.first_breach else panic("a run that fails has a breach")
  [
    setting_name,
    failed.run.name(),
    duration(failed.verdict.outside_minutes),
    schedule.describe(breach.first),
    plan.zones[breach.zone].name,
    breach.fault.label,
  ]
}

fn best_standing_words(standings: [Standing]) -> Text {
  match stress.recommended(standings) {
    some(best) => "Best setting that passes every run: {best.as_entered.setting.name}\n"
    none => "No setting passes every run.\n"
  }
}
