import ./dosing { Action }
import ./fixtures { period, run_with, still_pool, time, zone_of }
import ./pool { Pool }
import ./scenario { Mixing, Tuning }
import ./scenario_file
import ./schedule { Period }
import ./water { Reading, Water }

fn outcome_of(name: Str, outside_minutes: Size, acid: ExactVolume, overnight: Recovery) -> Outcome {
  Outcome {
    setting: Setting { ..still_pool().settings[0], name },
    verdict: Verdict { open_minutes: 722, outside_minutes, unseen_minutes: 0 },
    chlorine: Usage { run_minutes: 1, held_minutes: 0, sixtieths: 60 },
    acid: Usage { run_minutes: 1, held_minutes: 0, sixtieths: acid * 60 },
    openings: [
      Opening { minute: 480, recovery: :not_needed },
      Opening { minute: 1920, recovery: overnight },
    ],
  }
}

test "settings rank by time within limits, then chemical use, then recovery" {
  best_first = [
    outcome_of("frugal", 0, 1.0, :in_time(1)),
    outcome_of("calm", 0, 2.0, :not_needed),
    outcome_of("quick", 0, 2.0, :in_time(90)),
    outcome_of("slow", 0, 2.0, :in_time(30)),
    outcome_of("near miss", 1, 0.5, :in_time(0)),
    outcome_of("not ready", 1, 0.5, :missed),
    outcome_of("idle", 300, 0.0, :not_needed),
  ]

  expect ranked(best_first.reversed()) == best_first
  expect recommended(best_first) == best_first[0]
  expect recommended(best_first[4..]) is none
}

test "chemical use is the litres of both chemicals together" {
  best_first = [(2, 2), (4, 1), (1, 5)].map(((chlorine, acid)) => {
    var outcome = outcome_of("{chlorine} and {acid}", 0, ExactVolume(acid), :not_needed)
    outcome.chlorine.sixtieths = ExactVolume(chlorine) * 60
    outcome
  })

  expect ranked(best_first.reversed()) == best_first
}

// A made-up run that passes, with this many minutes of each pump, and bad water until that minute.
fn dosed_day(plan: Scenario, chlorine: Int, acid: Int, bad_until: Int) -> Outcome {
  var snapshots = run_with(Reading { chlorine: 0.5, ph: 7.4 }, 360, bad_until)
  for step in 0..chlorine + acid {
    snapshots[step].action = Action { running: if step < chlorine { :chlorine } else { :acid } }
  }

  summarize(plan, plan.settings[0], snapshots)
}

// A minute of either pump is a sixth of a litre, which isn't a whole number of millilitres.
test "recovery decides between two settings that use the same litres, however they're split" {
  var plan = still_pool()
  plan.chlorine_pump.litres_per_hour = 10.0
  plan.acid_pump.litres_per_hour = 10.0
  quick = dosed_day(plan, chlorine: 193, acid: 118, bad_until: 365)
  slow = dosed_day(plan, chlorine: 209, acid: 102, bad_until: 460)
  expect ranked([slow, quick]).map(outcome => outcome.tightest_recovery())
    == [some(:in_time(114)), some(:in_time(19))]
}

test "the tightest recovery may be the first one" {
  var outcome = outcome_of("late start", 0, 1.0, :in_time(90))
  outcome.openings[0].recovery = :in_time(5)
  expect outcome.tightest_recovery() == :in_time(5)
}

test "a tie keeps the scenario's order" {
  tied = [outcome_of("b", 0, 1.0, :not_needed), outcome_of("a", 0, 1.0, :not_needed)]
  expect ranked(tied) == tied
}

test "the chlorine that's reported is what the pool gained" {
  plan = Scenario { ..still_pool(), circulation_stops: [period("06:03", "07:00")] }
  setting = Setting { ..plan.settings[0], chlorine: Tuning { target: 2.5 } }
  snapshots = simulation.run(plan, setting)
  usage = summarize(plan, setting, snapshots).chlorine
  expect usage.litres() > 0

  // A litre holds 100 g, and the pool 400 m³.
  for zone in snapshots[snapshots.size - 1].zones {
    expect (zone.chlorine - 2.0).units * 4 == usage.litres().units
  }
}

test "the chlorine that's reported includes all that the boosts put in" {
  plan = Scenario { ..still_pool(), circulation_stops: [period("09:10", "09:20")] }
  boosts = [period("09:00", "09:25"), period("09:22", "09:30")]
  setting = Setting { ..plan.settings[0], boosts }
  snapshots = simulation.run(plan, setting)

  // That's 20 minutes at 0.2 L, and 400 g in 400 m³.
  expect summarize(plan, setting, snapshots).chlorine.litres() == 4.0
  expect snapshots[snapshots.size - 1].zones.all(zone => zone.chlorine == 3.0)
}

// With no sun, swimmers or decay, only a pump can change what the pool holds. A litre of one has
// 100 g of chlorine, and a litre of the other has 3 mol of acid.
test "on any day, the litres that are reported of each chemical are what the pool gained" (
  volumes: [u8; 2],
  flows: [u16; 2],
  rates: [u8; 2],
  stop: Period,
  setting: Setting,
) {
  var plan = Scenario { ..still_pool(), circulation_stops: [stop] }
  plan.zones = List.filled_by(2, index => {
    zone_of("{index}", F64(volumes[index]) + 0.1, F64(flows[index]) + 0.01)
  })

  plan.mixing = [Mixing { between: ("0", "1"), m3_per_hour: 40.0 }]
  plan.chlorine_pump.litres_per_hour = F64(rates[0])
  plan.acid_pump.litres_per_hour = F64(rates[1])
  snapshots = simulation.run(plan, setting)
  var pool = Pool(plan), gained = Water {}
  for snapshot in snapshots { pool.step(plan, snapshot.minute, snapshot.action.running) }
  for index, zone in plan.zones {
    gained = gained.plus(pool.waters[index].plus(Pool(plan).waters[index], -1.0), zone.volume_m3)
  }

  // The report is to the nearest millilitre.
  outcome = summarize(plan, setting, snapshots)
  acid_mol = gained.chlorine / 70.906 * 1.05 - gained.alkalinity
  expect (gained.chlorine / 100.0 * 1000.0 - F64(outcome.chlorine.litres().units)).abs() < 0.501
  expect (acid_mol / 3.0 * 1000.0 - F64(outcome.acid.litres().units)).abs() < 0.501
}

test "a dead corner fails a setting whose sensor never leaves the limits" {
  var plan = still_pool()
  plan.rates.chlorine_decay_per_hour = 0.1
  expect compare(plan)[0].verdict.passes()

  // The corner's chlorine halves in 416 minutes, and is a thousandth under the limit at 12:57.
  plan.zones.push(zone_of("corner", 5.0, 0.0))
  expect compare(plan)[0].verdict
    == Verdict { open_minutes: 722, outside_minutes: 425, unseen_minutes: 425 }
}

// The pump adds 20 g a minute, and the 5 m³ a minute that carry it away take 4 mg/L each.
test "a small zone at the inlet fails a setting whose doses take it over the limit" {
  var plan = Scenario { ..still_pool(), tested_at: time("08:00") }
  plan.zones = [zone_of("inlet", 1.0, 120.0), zone_of("main", 400.0, 0.0)]
  plan.mixing = [Mixing { between: ("inlet", "main"), m3_per_hour: 300.0 }]
  plan.limits.chlorine.max = 5.0
  plan.limits.ph.max = 8.0
  plan.sensor.zone = "main"
  plan.sensor.delay_minutes = 0
  plan.settings[0].chlorine.target = 2.01
  plan.settings[0].ph.target = 8.0
  expect not compare(plan)[0].verdict.passes()
  expect simulation.run(plan, plan.settings[0])[1].zones[0].chlorine == 6.003
}

test "the example's verdicts are the same with its mixing listed the other way round" {
  var plan = scenario_file.parse(scenario_file.example)
  plan.limits.chlorine.min = 1.19
  as_listed = compare(plan)
  plan.mixing.reverse()
  reversed = compare(plan)
  expect reversed[0].verdict == as_listed[0].verdict
  expect reversed == as_listed
}
