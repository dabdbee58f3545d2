import json
import ./comparison
import ./fixtures { period, still_pool, time, with_lesson, zone_of }
import ./plain_model
import ./pool { Pump }
import ./report
import ./scenario { AcidPump, ChlorinePump, Priority, Trial, Tuning }
import ./scenario_file
import ./schedule { Period }
import ./spreadsheet
import ./stress
import ./trials
import ./water { Level }

fn first_run(plan: Scenario) -> List<Snapshot> { run(plan, plan.settings[0]) }

fn first_dose(plan: Scenario) -> Minute {
  first_run(plan).first_where(snapshot => snapshot.action.running is not none)?.minute
    else panic("no pump ran")
}

fn peak_chlorine(plan: Scenario) -> Level {
  first_run(plan).map(snapshot => snapshot.zones[1].chlorine).max() else panic("the run is empty")
}

fn minutes_of(plan: Scenario, pump: Pump) -> Int {
  first_run(plan).count(snapshot => snapshot.action.running == pump)
}

test "a run ends at the first opening that's a day or more after the tests" {
  (tested_at, from, to, expected) = each(
    ("06:00", "08:00", "20:00", "day 2 08:00"),
    ("08:00", "08:00", "20:00", "day 2 08:00"),
    ("23:59", "23:58", "02:00", "day 3 23:58"),
    ("06:00", "00:00", "24:00", "day 2 06:00"),
  )

  plan = Scenario { ..still_pool(), tested_at: time(tested_at), opening_hours: [period(from, to)] }
  expect schedule.describe(last_minute(plan)) == expected
}

test "a run of several days ends at the first opening that's at least that long after the tests" {
  (days, tested_at, from, to, expected) = each(
    (2, "06:00", "08:00", "20:00", "day 3 08:00"),
    (2, "08:00", "08:00", "20:00", "day 3 08:00"),
    (2, "08:01", "08:00", "20:00", "day 4 08:00"),
    (7, "23:59", "23:58", "02:00", "day 9 23:58"),
    (7, "06:00", "00:00", "24:00", "day 8 06:00"),
  )

  opening_hours = [period(from, to)]
  plan = Scenario { ..still_pool(), days, tested_at: time(tested_at), opening_hours }
  expect schedule.describe(last_minute(plan)) == expected
}

// The line is so long that the first day's lesson isn't answered until the second day.
test "the water, the line and the controllers carry on overnight, and a stop comes round daily" {
  var plan = Scenario { ..with_lesson(1440), circulation_stops: [period("11:00", "11:30")] }
  one_day = first_run(plan)
  plan.days = 3
  three_days = first_run(plan)
  expect three_days[..one_day.size] == one_day
  expect first_dose(plan) == first_dose(with_lesson(0)) + 1440 + 30
  dosed = three_days.filter(snapshot => snapshot.action.running is not none)
  expect dosed.any(snapshot => snapshot.minute == 1440 + 659)
  expect dosed.all(snapshot => not (660 <= snapshot.minute % 1440 < 690))
}

test "no pump runs in the last minute, which is after the run has ended" {
  var plan = still_pool()
  plan.settings[0].chlorine.target = 1000
  plan.settings[0].priority = :chlorine
  expect first_run(plan).last_items(2).map(snapshot => snapshot.action.running)
    == [some(:chlorine), none]
}

test "an empty pool that's on target is left alone" {
  on_target = Reading { chlorine: 2.0, ph: 7.4 }
  for snapshot in first_run(still_pool()) {
    expect snapshot.action == Action {} and snapshot.zones == [on_target, on_target]
  }
}

test "the pumps answer a lesson later by exactly the line's delay" {
  prompt = first_dose(with_lesson(0))
  expect 540 < prompt < 545
  expect first_dose(with_lesson(45)) == prompt + 45
}

test "a slow line makes the pump overcorrect" {
  expect peak_chlorine(with_lesson(60)) > peak_chlorine(with_lesson(0)) + 2.0
}

test "chlorine dosing gives the acid pump work" {
  var plan = with_lesson(20)
  expect minutes_of(plan, :acid) > 0
  plan.settings[0].chlorine.target = 0
  expect minutes_of(plan, :acid) == 0
}

test "a stop halts the pumps and the sampling line, and dosing resumes after it" {
  var plan = with_lesson(20)
  plan.circulation_stops = [period("09:25", "09:55")]
  around = first_run(plan).filter(snapshot => 564 <= snapshot.minute <= 595)
  expect around[0].action.running == :chlorine and around[31].action.running == :chlorine
  for snapshot in around[1..31] {
    expect snapshot.action == Action {} and snapshot.shown == around[0].shown
  }
}

// The chlorine's controller never asks, so only a boost can run its pump.
fn with_boosts(boosts: [Period]) -> Scenario {
  var plan = still_pool()
  plan.settings[0].chlorine.target = 0
  plan.settings[0].boosts = copy boosts
  plan
}

fn chlorine_times(plan: Scenario) -> List<Text> {
  first_run(plan)
    .filter(snapshot => snapshot.action.running == :chlorine)
    .map(snapshot => schedule.describe(snapshot.minute))
}

test "boosts come round daily, may cross midnight, and count as one where they overlap" {
  boosts = [period("00:00", "00:02"), period("23:59", "00:01"), period("00:00", "00:02")]
  expect chlorine_times(Scenario { ..with_boosts(boosts), days: 2 })
    == ["day 1 23:59", "day 2 00:00", "day 2 00:01", "day 2 23:59", "day 3 00:00", "day 3 00:01"]
}

test "a boost may be under way at the tests, and has no dose in the run's last minute" {
  plan = Scenario { ..with_boosts([period("07:59", "08:02")]), tested_at: time("08:00") }
  expect chlorine_times(plan) == ["day 1 08:00", "day 1 08:01", "day 2 07:59"]
}

test "a stop halts a boost, which doesn't make up the minutes that it lost" {
  var plan = with_boosts([period("11:58", "12:22"), period("15:05", "15:10")])
  plan.circulation_stops = [period("12:00", "12:20"), period("15:00", "15:10")]
  expect chlorine_times(plan) == ["day 1 11:58", "day 1 11:59", "day 1 12:20", "day 1 12:21"]
}

test "the largest pumps can flood the smallest pool for the longest run" {
  var plan = Scenario { ..still_pool(), days: 7 }
  plan.tested_at = time("08:01")
  plan.zones = [zone_of("bucket", 0.1, each(0.001, 1.0e6))]
  plan.sensor.delay_minutes = u32.max_value()
  plan.chlorine_pump = ChlorinePump { litres_per_hour: 10_000.0, strength_g_per_litre: 1000.0 }
  plan.acid_pump = AcidPump { litres_per_hour: 10_000.0, strength_mol_per_litre: 1000.0 }
  plan.settings[0].chlorine = Tuning { target: 3.0 }
  plan.settings[0].ph = Tuning { target: 7.0 }
  plan.settings[0].priority = each(Priority.all)
  if each(false, true) { plan.settings[0].boosts = [period("20:00", "08:00")] }
  snapshots = first_run(plan)
  expect snapshots.all(snapshot => -9.0 < snapshot.zones[0].ph < 23.0)
  outcome = comparison.summarize(plan, plan.settings[0], snapshots)
  expect outcome.chlorine.litres() + outcome.acid.litres() == 1_919_833.333
  expect report.for_show(plan, :as_entered, outcome, snapshots).contains("\nFAIL: ")
}

// The tolerances are about what a poolside photometer can tell apart.
test "given the same doses, the example's water follows a plain model with finer steps" {
  plan = scenario_file.parse(scenario_file.example)
  var tanks = plain_model.fill(plan)
  for snapshot in run(plan, plan.settings[each(0..plan.settings.size)]) {
    for index, zone in snapshot.zones {
      expect (water.to_float(zone.chlorine) - tanks[index].chlorine_mg_per_litre()).abs() < 0.05
      expect (water.to_float(zone.ph) - tanks[index].ph()).abs() < 0.01
    }

    plain_model.advance(plan, edit tanks, snapshot.minute, snapshot.action.running)
  }
}

test "on any day, the sensor shows the water of one line's worth of circulation ago" (
  stops: [Period; 2],
  swimmers: u8,
  delay_minutes: u8,
  setting: Setting,
) {
  var plan = with_lesson(delay_minutes, swimmers)
  plan.circulation_stops = copy stops[..]
  plan.sensor.zone = "shallow"
  var drawn = List.filled(Int(delay_minutes) + 1, fixtures.ideal)
  for snapshot in run(plan, setting) {
    if stops.any(stop => stop.covers(snapshot.minute)) {
      expect snapshot.action == Action {}
    } else {
      drawn.push(snapshot.zones[0])
    }

    expect snapshot.shown == drawn[drawn.size - 1 - delay_minutes]
  }
}

test "the pumps take no notice of water that never reaches the sampling line" {
  var plan = with_lesson(20)
  actions = first_run(plan).map(snapshot => snapshot.action)
  plan.zones.push(zone_of("corner", 50.0, 0.0, chlorine: 0.0))
  expect first_run(plan).map(snapshot => snapshot.action) == actions
}

// Mends whatever a generated scenario would be refused for.
fn made_acceptable(take plan: Scenario) -> Scenario {
  for index in 0..plan.zones.size { plan.zones[index].name = "{index}" }
  last = "{plan.zones.size - 1}"
  for edit zone in plan.zones {
    if zone.water_test.water() is none { zone.water_test.alkalinity = 1.0e6 }
  }

  has_sun = plan.sunlight is some(sun) and sun.peak_loss_per_hour > 0.0
  if has_sun and plan.zones.all(zone => zone.sun_exposure == 0.0) {
    plan.zones[0].sun_exposure = 1.0
  }

  plan.mixing.truncate(plan.zones.size - 1)
  for index in 0..plan.mixing.size { plan.mixing[index].between = ("{index}", last) }
  for edit group in plan.visitors {
    if group.zone is not none { group.zone = last }
  }

  if plan.sensor.zone is not none { plan.sensor.zone = last }
  plan.settings.truncate(1)
  plan.trials.clear()
  plan
}

type SmallScenario = Scenario where it.zones.size <= 3

test "any scenario that's accepted can be run and printed" (drawn: SmallScenario) {
  plan = scenario_file.parse(json.encode(made_acceptable(drawn)))
  snapshots = first_run(plan)
  expect snapshots.all(snapshot => snapshot.zones.all(zone => zone.chlorine >= 0))
  outcome = comparison.summarize(plan, plan.settings[0], snapshots)
  figures = report.for_compare(plan, [outcome]).lines()[4].trim_prefix(outcome.setting.name)
  expect (figures.words().get(1) == "100.0%") == outcome.verdict.passes()
  expect report.for_show(plan, :as_entered, outcome, snapshots).contains("\nOutside from")
    != outcome.verdict.passes()
  expect spreadsheet.format(plan, snapshots).lines().size == snapshots.size + 1
}

test "any trial is refused by its place, or gives a scenario that's accepted and can be run" (
  drawn: SmallScenario,
  trial: Trial,
) {
  var entered = Scenario { ..made_acceptable(drawn), trials: [trial] }
  for edit group in entered.trials[0].extra_visitors {
    if group.zone is not none { group.zone = "0" }
  }

  plan = scenario_file.parse(json.encode(entered)) catch e {
    expect e.path == "trials[0]"
    return
  }

  changed = trials.scenario_for(plan, plan.trials[0])
  expect scenario_file.parse(json.encode(changed)) == Scenario { ..changed, days: 1 }
  snapshots = first_run(changed)
  outcome = comparison.summarize(changed, plan.settings[0], snapshots)
  expect report.for_show(plan, :in_trial(plan.trials[0]), outcome, snapshots)
      .contains("\nOutside from")
    != outcome.verdict.passes()

  standings = stress.standings(plan)
  expect standings[0].results[1].verdict == outcome.verdict
  expect report.for_stress(plan, standings).contains("  Fails  ") != standings[0].passes()
}
