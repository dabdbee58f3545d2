import format { Flat }
import ./dosing { Action }
import ./fixtures { ideal, period, run_with, still_pool, time, visit }
import ./scenario { Sunlight }

test "a plot shows the zones, the sensor, the limits and the smallest breach" {
  columns = [
    Column { low: 7.22, high: 7.22, shown: 7.22 },
    Column { low: 7.2, high: 7.24, shown: 7.22 },
    Column { low: 7.199, high: 7.21, shown: 7.23 },
    Column { low: 7.23, high: 7.25, shown: 7.21 },
  ]

  expect plot(columns, Range { min: 7.2, max: 7.24 }).lines() == [
    "    7.25 │   █",
    "    7.24 │┄░┄█",
    "    7.23 │ ░•░",
    "    7.22 │••",
    "    7.21 │ ░░•",
    "    7.20 │┄░█┄",
  ]
}

test "an event of one minute shows in the column for its time" {
  var plan = Scenario { ..still_pool(), circulation_stops: [period("11:00", "11:01")] }
  plan.visitors = [visit("06:00", "06:50", 10), visit("06:25", "06:50", 10, "deep")]
  var snapshots = run_with(Reading { ..ideal, ph: 7.601 }, 11 * 60, 11 * 60)
  snapshots[25].action = Action { running: :acid, held: :chlorine }
  expect draw(plan, snapshots).lines().last_items(10) == [
    "Chlorine │",
    "    Acid │ ▁",
    "Both due │ +",
    " No flow │            x",
    "Visitors │▄█{" ".repeat(55)}▂▆▅",
    "     Sun │",
    "    Open │    {"━".repeat(30)}{" ".repeat(28)}━",
    " Failing │            !",
    "         └{"┬───────────".repeat(5)}┬──",
    "          06:00       11:00       16:00       21:00       02:00       07:00",
  ]
}

test "a column spans every zone, and has the sensor's own reading" {
  var snapshots = run_with(Reading { chlorine: 0.5, ph: 7.4 }, 361, 361)
  for edit snapshot in snapshots { snapshot.shown.chlorine = 2.5 }
  expect columns_of(snapshots, reading => reading.chlorine)[..2]
    == [Column { low: 0.5, high: 2.0, shown: 2.5 }, Column { low: 2.0, high: 2.0, shown: 2.5 }]
}

test "each plot has its own limits, and bad water at night isn't marked as failing" {
  sunlight = Sunlight { period: Flat(period("06:00", "06:25")), peak_loss_per_hour: 1.0 }
  plan = Scenario { ..still_pool(), sunlight }
  lines = draw(plan, run_with(Reading { ..ideal, ph: 7.65 }, 22 * 60, 23 * 60)).lines()
  expect lines.filter(text => text.contains("│┄")).map(text => text.cut_text(" │").0.trim())
    == ["3.00", "1.00", "7.60", "7.20"]

  expect lines.has(" Failing │")
  expect lines.any(text => text.starts_with("     Sun │▆ "))
}

test "the shortest and the longest run fit in 80 columns" {
  tested_at = time(each("08:00", "02:51", "08:01"))
  plan = Scenario { ..still_pool(), tested_at, days: each(1, 2, 7) }
  drawn = draw(plan, simulation.run(plan, plan.settings[0]))
  expect drawn.lines().all(text => text.char_count() <= 80)
}

test "the time axis of a run of several days names the day under each time" {
  plan = Scenario { ..still_pool(), days: 2 }
  expect draw(plan, simulation.run(plan, plan.settings[0])).lines().last_items(3) == [
    "         └{"┬───────────".repeat(5)}┬──────",
    "          06:00       15:00       00:00       09:00       18:00       03:00",
    "          day 1       day 1       day 2       day 2       day 2       day 3",
  ]
}
