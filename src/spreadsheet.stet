// A run as CSV, with a row for each minute.
import csv
import ./scenario { Scenario }
import ./schedule
import ./simulation { Snapshot }

pub fn format(plan: Scenario, snapshots: [Snapshot]) -> Text {
  var sheet = csv.Writer.for_people(',', line_ending: :lf)
  sheet.write_row(heading(plan))
  for snapshot in snapshots { sheet.write_row(row(plan, snapshot)) }
  sheet.take_text()
}

fn heading(plan: Scenario) -> List<Text> {
  var cells: List<Text> = ["day", "time", "open", "circulating", "pump", "held"]
  cells += ["sensor chlorine", "sensor pH"]
  for zone in plan.zones { cells += ["chlorine in {zone.name}", "pH in {zone.name}"] }
  cells
}

fn row(plan: Scenario, snapshot: Snapshot) -> List<Text> {
  var cells: List<Text> = [
    "{schedule.day_number(snapshot.minute)}",
    "{schedule.clock_time(snapshot.minute)}",
    yes_or_no(plan.is_open_at_moment(snapshot.minute)),
    yes_or_no(plan.is_circulating(snapshot.minute)),
    snapshot.action.running?.name else "",
    snapshot.action.held?.name else "",
  ]

  for reading in [snapshot.shown] + snapshot.zones {
    cells += ["{reading.chlorine}", "{reading.ph}"]
  }

  cells
}

fn yes_or_no(answer: Bool) -> Text {
  if answer { "yes" } else { "no" }
}
