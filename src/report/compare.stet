// The report of `compare`, which ranks the settings as entered.
part of report

pub fn for_compare(plan: Scenario, outcomes: [Outcome]) -> Text {
  claim result.contains(ranking_section(outcomes))
  claim match comparison.recommended(outcomes) {
    some(best) => result.ends_with("\nBest setting that passes: {best.setting.name}\n")
    none => result.ends_with("\nNo setting passes.\n")
  }

  claim if swims_while_closed(plan) { warns_of_swimmers(result) }
  claim every setting in plan.settings {
    if starts_mid_boost(plan, setting) { warns_of_boost(result) }
  }

  sections = [
    overview_section(plan),
    ranking_section(outcomes),
    legend_section,
    warnings.lines(plan, [:as_entered], plan.settings),
  ]

  lay_out(sections, best_outcome_words(outcomes))
}

fn ranking_section(outcomes: [Outcome]) -> Text {
  // The table has a row for each outcome, in the same order, with its name and its verdict.
  claim before unicode.format_table(rows) {
    rows.size == outcomes.size + 1 and every index, outcome in outcomes {
      rows[index + 1] is [name, word, ..]
        and name == outcome.setting.name
        and word == if outcome.verdict.passes() { "PASS" } else { "FAIL" }
    }
  }

  var rows: List<List<Text>> = [
    ["Setting", "Verdict", "In limits", "Outside", "Unseen", "Chlorine", "Acid", "Recovery"],
  ]

  rows += outcomes.map(ranking_row)
  unicode.format_table(rows, [:left, :left, :right, :right, :right, :right, :right])
}

fn ranking_row(outcome: Outcome) -> List<Text> {
  [
    outcome.setting.name,
    pass_or_fail(outcome.verdict.passes()),
    share_in_limits(outcome.verdict),
    duration(outcome.verdict.outside_minutes),
    duration(outcome.verdict.unseen_minutes),
    volume(outcome.chlorine.litres()),
    volume(outcome.acid.litres()),
    outcome.tightest_recovery().map(recovery_text) else "never closes",
  ]
}

// This rounds down, so that only a pass shows 100%.
fn share_in_limits(judged: Verdict) -> Text {
  tenths = (judged.open_minutes - judged.outside_minutes) * 1000 / judged.open_minutes
  "{tenths / 10}.{tenths % 10}%"
}

const legend_section = """
  In limits: the share of opening hours with every zone within the limits.
  Unseen: the part of the time outside them when the sensor showed nothing wrong.
  Recovery: the tightest one before any opening.

  """

fn best_outcome_words(outcomes: [Outcome]) -> Text {
  match comparison.recommended(outcomes) {
    some(best) => "Best setting that passes: {best.setting.name}\n"
    none => "No setting passes.\n"
  }
}
