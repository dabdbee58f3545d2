// The words and tables that the operator reads. Each command's report is a part of its own, and
// this file has what they share.
import unicode
import ./chart
import ./comparison { Litres, Outcome, Usage }
import ./recovery { Recovery }
import ./scenario { Priority, Range, Scenario, Setting, Tuning }
import ./schedule { Period }
import ./simulation { Snapshot }
import ./stress { RunResult, Standing }
import ./trials { Run }
import ./verdict { Verdict }
import ./warnings { starts_mid_boost, swims_while_closed, warns_of_boost, warns_of_swimmers }
import ./water { Level, Reading }

part report/compare, report/show, report/stress

// Every report is some sections and then its closing words. Each is whole lines that end in a
// newline, and a section that's empty is left out. The blank lines between them come from here.
fn lay_out(sections: [Text], closing: Str) -> Text {
  body = sections.filter(section => not section.is_empty()).join("\n")
  "{body}\n{closing}"
}

fn overview_section(plan: Scenario) -> Text {
  (first, last) = (plan.tested_at.minute, simulation.last_minute(plan))
  """
    From {schedule.describe(first)} to {schedule.describe(last)}.
    Limits: chlorine {range_text(plan.limits.chlorine)} mg/L, pH {range_text(plan.limits.ph)}.

    """
}

fn pass_or_fail(passes: Bool) -> Str {
  if passes { "PASS" } else { "FAIL" }
}

fn recovery_text(recovered: Recovery) -> Text {
  match recovered {
    :not_needed => "not needed"
    :in_time(spare_minutes) => "{duration(spare_minutes)} early"
    :missed => "MISSED"
  }
}

fn duration(minutes: Int) -> Text {
  if minutes < 60 { "{minutes}m" } else { "{minutes / 60}h{(minutes % 60).zero_pad(2)}m" }
}

fn volume(litres: Litres) -> Text { "{(F64(litres.units) / 1000.0).to_fixed(2)} L" }

fn range_text(range: Range) -> Text { "{short(range.min)} to {short(range.max)}" }

fn short(value: Level) -> Text { value.text().without_trailing_zeros() }
