import format { Flat }
import ./comparison
import ./fixtures { period, still_pool, visit }
import ./report
import ./scenario { Trial, Visit }
import ./schedule { ClockTime, Period }
import ./stress

test "a swim counts if it has someone in it for a minute while the pool is closed" {
  (from, to, count, is_warned) = each(
    ("08:00", "12:00", 5, false),
    ("12:01", "20:00", 5, false),
    ("17:00", "19:00", 5, false),
    ("22:00", "23:00", 0, false),
    ("07:59", "09:00", 1, true),
    ("19:00", "20:01", 1, true),
    ("11:00", "13:00", 1, true),
    ("23:59", "00:00", 1, true),
    ("09:00", "09:00", 1, true),
  )

  opening_hours = [period("08:00", "12:00"), period("12:01", "18:00"), period("18:00", "20:00")]
  plan = Scenario { ..still_pool(), opening_hours, visitors: [visit(from, to, u32(count))] }
  expect has_swimmers_while_closed(plan) == is_warned
}

// These are few and close together, so that periods often touch or miss each other by a minute.
type NearMidnight = Int where -3 <= it <= 3
data DrawnPeriod { from: NearMidnight, to: NearMidnight }
data DrawnGroup { time: DrawnPeriod, count: u8 where it <= 2 }
data DrawnTrial { has_usual_groups: Bool, extra: DrawnGroup? }

fn clock(minute: NearMidnight) -> ClockTime { ClockTime { minute: minute.floor_mod(1440) } }

fn DrawnPeriod.period(self) -> Period { Period { from: clock(@from), to: clock(@to) } }

fn DrawnGroup.visit(self) -> Visit {
  Visit { period: Flat(@time.period()), count: @count, zone: none }
}

// The minutes of the day that the clock passes through. One far from midnight stands for the rest.
fn DrawnPeriod.minutes(self) -> List<Int> {
  var minutes = List<Int>(), minute: Int = @from
  loop {
    minutes.push(minute)
    minute = if minute == 4 { -3 } else { minute + 1 }
    if minute == @to { return minutes }
  }
}

test "the warning lists just the runs with a swim while closed, in order" (
  hours: [DrawnPeriod; 2],
  usual: [DrawnGroup; 2],
  drawn_trials: [DrawnTrial; 3],
) {
  var plan = still_pool()
  plan.opening_hours = hours.map(drawn => drawn.period())
  plan.visitors = usual.map(group => group.visit())
  var runs: List<(Text, List<DrawnGroup>)> = [("as entered", copy usual[..])]
  for index, drawn in drawn_trials {
    extra: List<DrawnGroup> = if drawn.extra is some(group) { [group] } else { [] }
    name = ["z", "a", "m"][index]
    plan.trials.push(Trial {
      name,
      visitors_percent: if drawn.has_usual_groups { 1 } else { 0 },
      extra_visitors: extra.map(group => group.visit()),
    })

    runs.push((name, if drawn.has_usual_groups { usual[..] + extra } else { extra }))
  }

  open = hours.flat_map(drawn => drawn.minutes())
  names = runs
    .filter(((_, groups)) => {
      groups.any(group => group.count > 0 and group.time.minutes().any(at => not open.has(at)))
    })
    .map(run => run.0)

  expect lines(plan, trials.every_run(plan), plan.settings).cut('(').1
    == if names.is_empty() { none } else { "{names.join(", ")}).\n" }
}

type DrawnBoosts = List<DrawnPeriod> where it.size <= 3

// The controller never asks for chlorine, so the pump shows just where the boosts are.
test "every report warns exactly when the pump runs straight through the tests' time a day later" (
  tested_at: NearMidnight,
  boosts: DrawnBoosts,
) {
  var plan = Scenario { ..still_pool(), tested_at: clock(tested_at) }
  plan.settings[0].chlorine.target = 0
  plan.settings[0].boosts = boosts.map(drawn => drawn.period())
  setting = plan.settings[0]
  snapshots = simulation.run(plan, setting)
  is_cut = snapshots[1439..1441].all(snapshot => snapshot.action.running == :chlorine)

  outcome = comparison.summarize(plan, setting, snapshots)
  reports = [
    report.for_compare(plan, [outcome]),
    report.for_stress(plan, stress.standings(plan)),
    report.for_show(plan, :as_entered, outcome, snapshots),
  ]

  for text in reports {
    expect text.count("only part of it (plain).") == if is_cut { 1 } else { 0 }
  }
}
