// The words and tables that the operator reads.
import unicode
import ./comparison { Litres, Outcome }
import ./recovery { Recovery }
import ./scenario { Range, Scenario }
import ./schedule
import ./simulation
import ./verdict { Verdict }

pub fn ranking(plan: Scenario, outcomes: [Outcome]) -> Text {
  var rows: List<List<Text>> = [
    ["Setting", "Verdict", "In limits", "Outside", "Unseen", "Chlorine", "Acid", "Recovery"],
  ]

  rows += outcomes.map(ranking_row)
  grid = unicode.format_table(rows, [:left, :left, :right, :right, :right, :right, :right])
  advice = match comparison.recommended(outcomes) {
    some(best) => "Best setting that passes: {best.setting.name}"
    none => "No setting passes."
  }

  """
    {overview(plan)}

    {grid}
    In limits: the share of opening hours with every zone within the limits.
    Unseen: the part of the time outside them when the sensor showed nothing wrong.
    Recovery: the tightest one before any opening.

    {advice}

    """
}

fn ranking_row(outcome: Outcome) -> List<Text> {
  [
    outcome.setting.name,
    pass_or_fail(outcome.verdict),
    share_in_limits(outcome.verdict),
    duration(outcome.verdict.outside_minutes),
    duration(outcome.verdict.unseen_minutes),
    volume(outcome.chlorine.litres),
    volume(outcome.acid.litres),
    outcome.tightest_recovery().map(recovery_text) else "never closes",
  ]
}

fn overview(plan: Scenario) -> Text {
  (first, last) = (plan.tested_at.minute, simulation.last_minute(plan))
  """
    From {schedule.describe(first)} to {schedule.describe(last)}.
    Limits: chlorine {range_text(plan.limits.chlorine)} mg/L, pH {range_text(plan.limits.ph)}.
    """
}

fn pass_or_fail(judged: Verdict) -> Str {
  if judged.passes() { "PASS" } else { "FAIL" }
}

// This rounds down, so that only a pass shows 100%.
fn share_in_limits(judged: Verdict) -> Text {
  tenths = (judged.open_minutes - judged.outside_minutes) * 1000 / judged.open_minutes
  "{tenths / 10}.{tenths % 10}%"
}

fn recovery_text(recovered: Recovery) -> Text {
  match recovered {
    :not_needed => "not needed"
    :in_time(spare_minutes) => "{duration(spare_minutes)} early"
    :missed => "MISSED"
  }
}

fn duration(minutes: Int) -> Text {
  if minutes < 60 { "{minutes}m" } else { "{minutes / 60}h{(minutes % 60).zero_pad(2)}m" }
}

fn volume(litres: Litres) -> Text { "{(F64(litres.units) / 1000.0).to_fixed(2)} L" }

fn range_text(range: Range) -> Text {
  "{range.min.text().without_trailing_zeros()} to {range.max.text().without_trailing_zeros()}"
}
