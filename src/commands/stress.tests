// How stress ranks the settings, and where that differs from compare.
import server/scenarios { CommandResult, run_command }
import ../inputs { hard_days, one_zone_pool, resting, scenario_text, setting, steady, thrifty }
import ../main { with_tool }

const lean = setting("lean", chlorine: 2.0, ph: 7.55, bands: (2.5, 0.6))
const sturdy = setting("sturdy", chlorine: 2.2, ph: 7.55, bands: (2.5, 0.6))
const high = setting("high", chlorine: 2.8, ph: 7.55, bands: (3.0, 0.6))

const margins: List<Text> = [
  `{"name": "busy", "visitors_percent": 110}`,
  `{"name": "stale stock", "chlorine_strength_percent": 85}`,
  `{"name": "slow line", "delay_minutes": 30}`,
  `{"name": "week", "days": 7}`,
]

test "one of the example's settings passes all of its trials" with scenarios {
  with_tool(() => {
    stressed = run_command("stress pool")
    expect stressed.exit_code == 0
    expect stressed.stdout.lines()[..5] == [
      "Setting  Verdict  Passed  Outside  Chlorine     Acid",
      "steady   PASS     8 of 8       0m   33.20 L  17.00 L",
      "thrifty  FAIL     0 of 8   28h53m   27.00 L  11.00 L",
      "eager    FAIL     0 of 8   60h20m   38.80 L  20.20 L",
      "on-off   FAIL     0 of 8   76h55m   39.80 L  21.40 L",
    ]

    expect stressed.stdout.ends_with("Best setting that passes every run: steady\n")
  })
}

test "stress recommends a setting that holds, and says where the others fail" with scenarios {
  source = scenario_text(settings: [lean, steady, sturdy], trials: margins)
  stdout = """
    Setting  Verdict  Passed  Outside  Chlorine     Acid
    sturdy   PASS     5 of 5       0m   31.80 L   9.20 L
    steady   PASS     5 of 5       0m   33.20 L  17.00 L
    lean     FAIL     1 of 5      50m   29.80 L   9.00 L

    Setting  Fails        Outside  From         Zone     Fault
    lean     busy             20m  day 1 10:23  shallow  chlorine low
    lean     stale stock      18m  day 1 10:29  shallow  chlorine low
    lean     slow line        11m  day 1 10:38  shallow  chlorine low
    lean     week              1m  day 6 14:33  shallow  chlorine low

    Best setting that passes every run: sturdy

    """

  with_tool(() => {
    expect run_command("stress -", source) == CommandResult { stdout }
  })
}

test "compare still recommends the cheapest pass, though it fails every trial" with scenarios {
  source = scenario_text(settings: [lean, steady, sturdy], trials: margins)
  stdout = """
    From day 1 05:00 to day 2 07:00.
    Limits: chlorine 1 to 3 mg/L, pH 7.2 to 7.6.

    Setting  Verdict  In limits  Outside  Unseen  Chlorine     Acid  Recovery
    lean     PASS        100.0%       0m      0m   29.80 L   9.00 L  1h55m early
    sturdy   PASS        100.0%       0m      0m   31.80 L   9.20 L  54m early
    steady   PASS        100.0%       0m      0m   33.20 L  17.00 L  51m early

    In limits: the share of opening hours with every zone within the limits.
    Unseen: the part of the time outside them when the sensor showed nothing wrong.
    Recovery: the tightest one before any opening.

    Best setting that passes: lean

    """

  with_tool(() => {
    expect run_command("compare -", source) == CommandResult { stdout }
  })
}

test "stress exits with 1 when no setting passes every run" with scenarios {
  source = scenario_text(settings: [thrifty, lean, steady, high], trials: hard_days)
  stdout = """
    Setting  Verdict  Passed  Outside  Chlorine     Acid
    steady   FAIL     2 of 4    1h53m   33.20 L  17.00 L
    lean     FAIL     1 of 4    2h22m   29.80 L   9.00 L
    high     FAIL     1 of 4    2h04m   37.00 L   9.80 L
    thrifty  FAIL     0 of 4    8h51m   27.00 L  11.00 L

    Setting  Fails         Outside  From         Zone     Fault
    steady   gala            1h06m  day 1 16:34  shallow  chlorine low
    steady   dirty filter      47m  day 1 14:16  shallow  chlorine low
    lean     gala            1h15m  day 1 16:28  shallow  chlorine low
    lean     dirty filter    1h00m  day 1 10:27  shallow  chlorine low
    lean     heatwave           7m  day 1 10:32  shallow  chlorine low
    high     as entered         9m  day 1 07:00  shallow  chlorine high
    high     gala              45m  day 1 07:00  shallow  chlorine high
    high     dirty filter    1h10m  day 1 07:00  shallow  chlorine high
    thrifty  as entered      2h00m  day 1 10:06  shallow  chlorine low
    thrifty  gala            1h38m  day 1 16:22  shallow  chlorine low
    thrifty  dirty filter    2h16m  day 1 10:11  shallow  chlorine low
    thrifty  heatwave        2h57m  day 1 10:01  shallow  chlorine low

    No setting passes every run.

    """

  with_tool(() => {
    expect run_command("stress -", source) == CommandResult { exit_code: 1, stdout }
  })
}

test "stress needs no trials, and has no second table when nothing fails" with scenarios {
  source = scenario_text(settings: [steady, lean, lean.named("lean twin")], trials: [])
  stdout = """
    Setting    Verdict  Passed  Outside  Chlorine     Acid
    lean       PASS     1 of 1       0m   29.80 L   9.00 L
    lean twin  PASS     1 of 1       0m   29.80 L   9.00 L
    steady     PASS     1 of 1       0m   33.20 L  17.00 L

    Best setting that passes every run: lean

    """

  with_tool(() => {
    expect run_command("stress -", source) == CommandResult { stdout }
  })
}

// The pumps work but are never asked for, so the chlorine decays at the default rate.
test "stress fails a setting on a trial's later days" with scenarios {
  source = scenario_text(
    one_zone_pool,
    settings: [resting.named("idle")],
    trials: [
      `{"name": "same"}`,
      `{"name": "two days", "days": 2}`,
      `{"name": "three days", "days": 3}`,
      `{"name": "no sun here", "sun_percent": 500}`,
    ],
    edits: [
      (`"min": 7.2, "max": 7.6`, `"min": 6.5, "max": 8.5`),
      (`"chlorine_decay_per_hour": 0,`, ""),
      (`"litres_per_hour": 0`, `"litres_per_hour": 3`),
    ],
  )

  stdout = """
    Setting  Verdict  Passed  Outside  Chlorine    Acid
    idle     FAIL     3 of 5   12h43m    0.00 L  0.00 L

    Setting  Fails       Outside  From         Zone  Fault
    idle     two days      1h21m  day 2 16:41  pool  chlorine low
    idle     three days   11h22m  day 2 16:41  pool  chlorine low

    No setting passes every run.

    """

  with_tool(() => {
    expect run_command("stress -", source) == CommandResult { exit_code: 1, stdout }
  })
}
