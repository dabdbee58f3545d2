import ./dosing { Action }
import ./fixtures { period, run_with, still_pool }

expect share_in_limits(Verdict { open_minutes: 2879, outside_minutes: 1, unseen_minutes: 0 })
  == "99.9%"

expect [0, 59, 60, 605].map(duration) == ["0m", "59m", "1h00m", "10h05m"]

test "a pool that never closes has no recovery to report" {
  plan = Scenario { ..still_pool(), opening_hours: [period("00:00", "24:00")] }
  expect for_compare(plan, comparison.compare(plan)).lines()[4]
    == "plain    PASS        100.0%       0m      0m    0.00 L  0.00 L  never closes"
}

test "show's report names the breach, the pumps' work and the recoveries" {
  plan = still_pool()
  var snapshots = run_with(Reading { chlorine: 2.0, ph: 7.7 }, 19 * 60, 21 * 60 - 1)
  for step in 0..30 {
    snapshots[step].action = Action { running: :chlorine, held: :acid }
  }

  for step in 30..40 { snapshots[step].action = Action { running: :acid } }
  text =
    for_show(plan, :as_entered, comparison.summarize(plan, plan.settings[0], snapshots), snapshots)
  expect text.starts_with("Setting: plain\nChlorine: target 2, on/off.\npH: target 7.4, on/off.\n")
  expect text.cut_text("\n\nWhile open").1 == """
      Chlorine        pH
    shallow     2.000 to 2.000  7.400 to 7.400
    deep        2.000 to 2.000  7.400 to 7.700
    (sensor)    2.000 to 2.000  7.400 to 7.400

    Outside from    For  Zone  Fault    Worst  Sensor then
    day 1 19:00   1h01m  deep  pH high  7.700        7.400

    Pump        Used  Ran  Waited for the other
    chlorine  6.00 L  30m                    0m
    acid      1.00 L  10m                   30m

    Recovery before opening on day 1 08:00: not needed
    Recovery before opening on day 2 08:00: 11h00m early

    FAIL: some zone was outside the limits for 1h01m of opening hours.
    For 1h01m of that, the sensor showed nothing wrong.

    """
}

expect tuning_text(Tuning { target: 10, band: 1.5, reset_minutes: 90 })
  == "target 10, band 1.5, reset 1h30m"

test "show's report has the chart, and takes its extremes from opening hours alone" {
  plan = still_pool()
  snapshots = run_with(Reading { chlorine: 9.0, ph: 7.4 }, 21 * 60, 22 * 60)
  text =
    for_show(plan, :as_entered, comparison.summarize(plan, plan.settings[0], snapshots), snapshots)
  expect text.contains(chart.draw(plan, snapshots))
  expect text.contains("\ndeep        2.000 to 2.000  7.400 to 7.400\n")
}

expect Priority.all.map(priority => "{priority_text(priority)}")
  == ["chlorine goes first", "acid goes first", "they take turns"]

test "show's report lists the boosts as written, in order, even if they overlap" {
  var plan = still_pool()
  plan.settings[0].boosts = [
    period("22:00", "24:00"),
    period("3:00", "3:30"),
    period("3:10", "3:10"),
  ]
  snapshots = run_with(fixtures.ideal, 0, 0)
  text =
    for_show(plan, :as_entered, comparison.summarize(plan, plan.settings[0], snapshots), snapshots)
  expect text.lines()[3..6] == [
    "When both pumps are due, they take turns.",
    "Boosts: 22:00 to 00:00, 03:00 to 03:30, 03:10 to 03:10.",
    "From day 1 06:00 to day 2 08:00.",
  ]
}
