// The warnings that compare, stress and show print.
import server/scenarios { CommandResult, run_command }
import ../inputs { SettingEntry, TuningEntry, scenario_text, steady, thrifty }
import ../main { with_tool }

// A trial that adds one group in the shallow end.
fn swim_trial(name: Str, from: Str, to: Str, count: Int) -> Text {
  "\{\"name\": \"{name}\", \"extra_visitors\": "
    + "[\{\"from\": \"{from}\", \"to\": \"{to}\", \"count\": {count}, \"zone\": \"shallow\"}]}"
}

const late = swim_trial("late", "21:00", "22:30", 120)

const late_report: Str = embed "../golden/late-swim.txt"
const lunch_gap_report: Str = embed "../golden/lunch-gap.txt"
const empty_lunch_gap_report: Str = embed "../golden/lunch-gap-empty.txt"

// The example, with tests of 2.0 mg/L in every zone at opening.
const tested_at_opening = scenario_text(edits: [
  (`"05:00"`, `"07:00"`),
  (`"chlorine": 0.8,`, `"chlorine": 2.0,`),
  (`"chlorine": 0.9,`, `"chlorine": 2.0,`),
  (`"chlorine": 1.1,`, `"chlorine": 2.0,`),
])

const cut_short = steady.boosted([("06:55", "07:05")])

const around_the_tests: List<SettingEntry> = [
  steady.named("touching").boosted([("06:54", "07:00"), ("07:00", "07:10")]),
  steady.named("ends then").boosted([("06:58", "07:00")]),
  steady.named("starts then").boosted([("07:00", "07:02")]),
  cut_short,
]

const eager = SettingEntry {
  name: "eager",
  chlorine: TuningEntry { target: 2.0, band: 1.5, reset_minutes: 15 },
  ph: TuningEntry { target: 7.4, band: 0.4, reset_minutes: 15 },
  priority: "acid",
  boosts: none,
}

// The example's all-day group swims through a minute's closure, and thrifty is boosted at the
// tests.
const lunch_gap = scenario_text(
  settings: [thrifty.boosted([("04:55", "05:05")]), eager],
  trials: [`{"name": "empty", "visitors_percent": 0}`],
  edits: [(`"to": "21:00" }]`, `"to": "12:00" }, { "from": "12:01", "to": "21:00" }]`)],
)

test "stress warns of the trials in which people swim outside opening hours" with scenarios {
  source = scenario_text(settings: [steady], trials: [
    late,
    swim_trial("until closing", "20:30", "21:00", 10),
    swim_trial("cancelled", "21:00", "22:30", 0),
    swim_trial("early", "06:59", "07:30", 1),
  ])

  stdout = """
    Setting  Verdict  Passed  Outside  Chlorine     Acid
    steady   PASS     5 of 5       0m   33.20 L  17.00 L

    Warning: people swim outside opening hours, when the water isn't judged (late, early).

    Best setting that passes every run: steady

    """

  with_tool(() => {
    expect run_command("stress -", source) == CommandResult { stdout }
  })
}

test "show warns of a late swim in its own run, and in no other" with scenarios {
  source = scenario_text(settings: [steady], trials: [late])
  with_tool(() => {
    expect run_command("show - steady --trial late", source)
      == CommandResult { stdout: late_report }
    for command in ["show - steady", "compare -", "csv - steady --trial late"] {
      answer = run_command(command, source)
      expect answer.exit_code == 0 and answer.stderr == "" and not answer.stdout.contains("Warning")
    }
  })
}

test "compare and show warn of a late swim as entered, pass or fail" with scenarios {
  (command, exit_code, closing) = each(
    ("compare -", u8(0), "Best setting that passes: steady\n"),
    ("show - steady", u8(0), "PASS: "),
    ("show - thrifty", u8(1), "FAIL: "),
  )

  warning = "Warning: people swim outside opening hours, when the water isn't judged (as entered)."
  source = scenario_text(settings: [steady, thrifty], trials: [late], edits: [
    (`"21:00", "count": 12 `, `"21:01", "count": 12 `),
  ])

  with_tool(() => {
    answer = run_command(command, source)
    expect answer.exit_code == exit_code and answer.stdout.count("Warning") == 1
    expect answer.stdout.contains("\n\n{warning}\n\n{closing}")
  })
}

test "compare warns of the settings whose boost is under way at the tests" with scenarios {
  source = scenario_text(tested_at_opening, settings: around_the_tests, trials: [late])
  stdout = """
    From day 1 07:00 to day 2 07:00.
    Limits: chlorine 1 to 3 mg/L, pH 7.2 to 7.6.

    Setting      Verdict  In limits  Outside  Unseen  Chlorine     Acid  Recovery
    starts then  PASS        100.0%       0m      0m   30.20 L  15.00 L  not needed
    ends then    PASS        100.0%       0m      0m   30.60 L  15.00 L  not needed
    steady       PASS        100.0%       0m      0m   31.20 L  15.00 L  not needed
    touching     FAIL         96.7%      27m     27m   31.60 L  15.00 L  MISSED

    In limits: the share of opening hours with every zone within the limits.
    Unseen: the part of the time outside them when the sensor showed nothing wrong.
    Recovery: the tightest one before any opening.

    Warning: the run starts partway through a boost, so day 1 gets only part of it (touching, steady).

    Best setting that passes: starts then

    """

  with_tool(() => {
    expect run_command("compare -", source) == CommandResult { stdout }
  })
}

test "show warns of its own setting's cut boost, which fails over two days" with scenarios {
  source = scenario_text(tested_at_opening, settings: around_the_tests, trials: [
    `{"name": "two days", "days": 2}`,
  ])

  warning =
    "Warning: the run starts partway through a boost, so day 1 gets only part of it (steady)."
  with_tool(() => {
    expect run_command("show - steady", source).stdout.contains("\n\n{warning}\n\nPASS: ")
    expect run_command("show - steady --trial 'two days'", source).stdout
      .contains("\n\n{warning}\n\nFAIL: some zone was outside the limits for 39m ")

    for command in ["show - 'ends then'", "csv - steady"] {
      answer = run_command(command, source)
      expect answer.exit_code == 0 and answer.stderr == "" and not answer.stdout.contains("Warning")
    }
  })
}

test "stress prints both warnings once, as one paragraph" with scenarios {
  club = `"count": 50 }`
  source = scenario_text(
    tested_at_opening,
    settings: [cut_short],
    trials: [`{"name": "empty", "visitors_percent": 0}`, `{"name": "two days", "days": 2}`],
    edits: [(club, club + `, { "from": "20:30", "to": "21:30", "count": 5, "zone": "shallow" }`)],
  )

  stdout = """
    Setting  Verdict  Passed  Outside  Chlorine     Acid
    steady   FAIL     0 of 3      38m   31.40 L  15.00 L

    Setting  Fails       Outside  From         Zone     Fault
    steady   as entered       1m  day 2 07:00  shallow  chlorine high
    steady   empty            1m  day 2 07:00  shallow  chlorine high
    steady   two days        36m  day 2 07:00  shallow  chlorine high

    Warning: people swim outside opening hours, when the water isn't judged (as entered, two days).
    Warning: the run starts partway through a boost, so day 1 gets only part of it (steady).

    No setting passes every run.

    """

  with_tool(() => {
    expect run_command("stress -", source) == CommandResult { exit_code: 1, stdout }
  })
}

test "compare prints both warnings as one paragraph, though no setting passes" with scenarios {
  stdout = """
    From day 1 05:00 to day 2 07:00.
    Limits: chlorine 1 to 3 mg/L, pH 7.2 to 7.6.

    Setting  Verdict  In limits  Outside  Unseen  Chlorine     Acid  Recovery
    thrifty  FAIL         85.6%    2h01m   2h01m   29.00 L  11.60 L  1h45m early
    eager    FAIL         75.6%    3h25m   2h28m   38.80 L  20.20 L  MISSED

    In limits: the share of opening hours with every zone within the limits.
    Unseen: the part of the time outside them when the sensor showed nothing wrong.
    Recovery: the tightest one before any opening.

    Warning: people swim outside opening hours, when the water isn't judged (as entered).
    Warning: the run starts partway through a boost, so day 1 gets only part of it (thrifty).

    No setting passes.

    """

  with_tool(() => {
    expect run_command("compare -", lunch_gap) == CommandResult { exit_code: 1, stdout }
  })
}

test "show prints both warnings, and only the boost's in a trial with no swimmers" with scenarios {
  with_tool(() => {
    expect run_command("show - thrifty", lunch_gap)
      == CommandResult { exit_code: 1, stdout: lunch_gap_report }
    expect run_command("show - thrifty --trial empty", lunch_gap)
      == CommandResult { stdout: empty_lunch_gap_report }
  })
}
