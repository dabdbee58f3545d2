import ./comparison { Usage }
import ./fixtures { period, still_pool, visit, with_lesson }
import ./scenario { Trial, Tuning }
import ./water

// A made-up setting that was outside the limits for this long in each run, the first as entered.
fn standing_of(name: Str, outside: [Size], litres: ExactVolume) -> Standing {
  results = outside.map(outside_minutes => RunResult {
    run: :as_entered,
    verdict: Verdict { open_minutes: 722, outside_minutes, unseen_minutes: 0 },
    first_breach: none,
  })

  usage = Usage { run_minutes: 1, held_minutes: 0, sixtieths: litres * 60 }
  setting = Setting { ..still_pool().settings[0], name }
  Standing {
    as_entered: Outcome {
      setting,
      verdict: results[0].verdict,
      chlorine: usage,
      acid: usage,
      openings: [],
    },
    results,
  }
}

test "settings rank by a pass as entered, then failed runs, then time outside, then as in compare" {
  best_first = [
    standing_of("frugal", [0, 0, 0], 8.0),
    standing_of("lavish", [0, 0, 0], 9.0),
    standing_of("one short failure", [0, 0, 30], 7.0),
    standing_of("one long failure", [0, 300, 0], 6.0),
    standing_of("two brief failures", [0, 1, 1], 5.0),
    standing_of("fails only as entered", [1, 0, 0], 4.0),
    standing_of("better as entered", [2, 8, 0], 3.0),
    standing_of("worse as entered", [8, 2, 0], 2.0),
  ]

  expect ranked(best_first.reversed()) == best_first
  expect recommended(best_first) == best_first[0]
  expect recommended(best_first[2..]) is none
}

test "a tie keeps the scenario's order" {
  tied = [standing_of("b", [0, 5], 1.0), standing_of("a", [0, 5], 1.0)]
  expect ranked(tied) == tied
}

test "with no trials, the order is compare's" (targets: [u8; 3]) {
  var plan = with_lesson(swimmers: 30)
  plan.settings = List.filled_by(3, index => Setting {
    name: "{index}",
    chlorine: Tuning { target: water.level(F64(targets[index] % 8) / 2.0) },
    ph: Tuning { target: 7.4 },
  })

  expect standings(plan).map(standing => standing.as_entered) == comparison.compare(plan)
}

test "a trial changes no other run" {
  mild = Trial { name: "mild", visitors_percent: 110 }
  harsh = Trial {
    name: "harsh",
    visitors_percent: 1000,
    flow_percent: 10,
    chlorine_strength_percent: 10,
    delay_minutes: 300,
    extra_visitors: [visit("12:00", "13:00", 100)],
    extra_stops: [period("09:00", "12:00")],
    days: 2,
  }

  alone = standings(Scenario { ..with_lesson(swimmers: 30), trials: [mild] })[0]
  together = standings(Scenario { ..with_lesson(swimmers: 30), trials: [harsh, mild] })[0]
  expect together.results.map(tried => tried.run.name()) == ["as entered", "harsh", "mild"]
  expect alone.passes() and together.failed_runs() == 1
  expect together.as_entered == alone.as_entered
  expect [together.results[0], together.results[2]] == alone.results
}

// Undosed, 2 mg/L decays to 1 in 169½ hours, during the last night. A week's run lasts 170 hours.
test "a setting that fails only in the last minute of a week isn't recommended" {
  var plan = Scenario { ..still_pool(), trials: [Trial { name: "week", days: 7 }] }
  plan.rates.chlorine_decay_per_hour = 0.00409
  plan.settings[0].chlorine.target = 0
  ranking = standings(plan)
  expect ranking[0].outside_minutes() == 1
  expect ranking[0].results[1].first_breach?.first == 7 * 1440 + 8 * 60
  expect recommended(ranking) is none
}
