import ./fixtures { period, still_pool, visit }
import ./inputs { scenario_text }
import ./scenario_file

// The example, with one trial that has these fields.
fn changed_by(fields: Str) -> Scenario {
  plan = scenario_file.parse(scenario_text(trials: ["\{\"name\": \"t\", {fields}}"]))
  scenario_for(plan, plan.trials[0])
}

fn edited_by_hand(edits: [(Str, Str)]) -> Scenario {
  scenario_file.parse(scenario_text(trials: [], edits: edits))
}

test "a trial that names nothing changes nothing" (plan: Scenario) {
  expect scenario_for(plan, Trial { name: "same" }) == Scenario { ..plan, trials: [], days: 1 }
}

test "each of a trial's fields gives the scenario that editing the file would" {
  expect changed_by(`"visitors_percent": 110`) == edited_by_hand([
    (`"count": 12 `, `"count": 14 `),
    (`"count": 60,`, `"count": 66,`),
    (`"count": 50 `, `"count": 55 `),
  ])

  expect changed_by(`"flow_percent": 7, "delay_minutes": 25`) == edited_by_hand([
    (`"flow_m3_per_hour": 45`, `"flow_m3_per_hour": 3.15`),
    (`"flow_m3_per_hour": 40`, `"flow_m3_per_hour": 2.8`),
  ])

  expect changed_by(`"sun_percent": 1000`) == edited_by_hand([(`_hour": 0.5`, `_hour": 5`)])
  expect changed_by(`"chlorine_strength_percent": 85`) == edited_by_hand([(": 140", ": 119")])
  expect changed_by(`"delay_minutes": 0`) == edited_by_hand([(`_minutes": 25`, `_minutes": 0`)])
  expect changed_by(`"extra_stops": [{"from": "23:00", "to": "01:00"}]`)
    == edited_by_hand([(`"12:20" }`, `"12:20" }, {"from": "23:00", "to": "01:00"}`)])

  expect changed_by(`"days": 7`) == Scenario { ..edited_by_hand([]), days: 7 }
}

test "extra groups and stops are added to the usual ones, and extra groups aren't scaled" {
  (lesson, gala) = (visit("09:00", "10:00", 1, "deep"), visit("16:00", "17:00", 130, "shallow"))
  (backwash, breakdown) = (period("12:00", "12:20"), period("12:10", "13:00"))
  plan = Scenario { ..still_pool(), visitors: [lesson], circulation_stops: [backwash] }
  trial = Trial { name: "t", visitors_percent: 1, extra_visitors: [gala], extra_stops: [breakdown] }
  expect scenario_for(plan, trial)
    == Scenario { ..plan, visitors: [lesson, gala], circulation_stops: [backwash, breakdown] }
}

test "an indoor pool gets no sun from a trial" {
  expect scenario_for(still_pool(), Trial { name: "t", sun_percent: 500 }) == still_pool()
}

// Multiplying floats, in either order, misses each of the first three.
expect scaled(0.07, 110) == 0.077
expect scaled(1.1, 110) == 1.21
expect scaled(0.07, 10) == 0.007
expect scaled(123456.78901234567, 999) == 1233333.3222333332433
expect scaled(5.0e-324, 1) == 0.0
expect scaled(1.0e6, 0) == 0.0

test "a number of thousandths is scaled to the float that's nearest the exact answer" (
  thousandths: u16,
  percent: Percent,
) {
  expect scaled(F64(thousandths) / 1000.0, percent) == F64(Int(thousandths) * percent) / 100_000.0
}
