// These tests run the real main on a simulated machine.
import server/scenarios { CommandResult, run_command, start_command }
import ./inputs { one_zone_pool, resting, scenario_text, setting, steady, thrifty }

// The machine has one file, pool, which holds the example.
pub fn with_tool(scene: fn()) {
  scenarios.run(main, autostart: false, files: [("pool", scenario_file.example)], scene)
}

pub fn refusal(message: Str) -> CommandResult {
  CommandResult { exit_code: 2, stderr: "pool-trainer: {message}\n" }
}

test "example prints the scenario, and --help the usage" with scenarios {
  with_tool(() => {
    expect run_command("example") == CommandResult { stdout: scenario_file.example }
    expect run_command("--help").stdout.contains("usage")
  })
}

test "compare recommends the one setting that passes, though another uses less" with scenarios {
  with_tool(() => {
    compared = run_command("compare pool")
    expect compared.exit_code == 0
    expect compared.stdout.lines()[..8] == [
      "From day 1 05:00 to day 2 07:00.",
      "Limits: chlorine 1 to 3 mg/L, pH 7.2 to 7.6.",
      "",
      "Setting  Verdict  In limits  Outside  Unseen  Chlorine     Acid  Recovery",
      "steady   PASS        100.0%       0m      0m   33.20 L  17.00 L  51m early",
      "thrifty  FAIL         85.7%    2h00m   2h00m   27.00 L  11.00 L  1h53m early",
      "eager    FAIL         75.6%    3h25m   2h28m   38.80 L  20.20 L  7m early",
      "on-off   FAIL         59.9%    5h37m   2h20m   39.80 L  21.40 L  MISSED",
    ]

    expect compared.stdout.count("FAIL") == 3
    expect compared.stdout.ends_with("Best setting that passes: steady\n")
  })
}

test "one of the example's settings passes all of its trials" with scenarios {
  with_tool(() => {
    stressed = run_command("stress pool")
    expect stressed.exit_code == 0
    expect stressed.stdout.lines()[..5] == [
      "Setting  Verdict  Passed  Outside  Chlorine     Acid",
      "steady   PASS     8 of 8       0m   33.20 L  17.00 L",
      "thrifty  FAIL     0 of 8   28h53m   27.00 L  11.00 L",
      "eager    FAIL     0 of 8   60h20m   38.80 L  20.20 L",
      "on-off   FAIL     0 of 8   76h55m   39.80 L  21.40 L",
    ]

    expect stressed.stdout.ends_with("Best setting that passes every run: steady\n")
  })
}

test "compare exits with 1 when no setting passes" with scenarios {
  with_tool(() => {
    packed = scenario_text(edits: [(`"count": 60`, `"count": 600`)])
    compared = run_command("compare -", input: packed)
    expect compared.exit_code == 1
    expect compared.stdout.count("FAIL") == 4
    expect compared.stdout.ends_with("No setting passes.\n")
  })
}

test "show exits with 0 for a pass, and with 1 for a fail" with scenarios {
  with_tool(() => {
    passing = run_command("show pool steady")
    expect passing.exit_code == 0 and passing.stdout.contains("\nPASS: ")
    expect not passing.stdout.contains("Outside from")
    on_off = run_command("show pool on-off")
    expect on_off.exit_code == 1 and on_off.stdout.contains("\nFAIL: ")
    expect on_off.stdout.contains("chlorine high")
  })
}

test "show and compare agree at the limit, on a breach that the sensor shows too" with scenarios {
  (chlorine, exit_code, word) = each(("1.000", u8(0), "PASS"), ("0.999", u8(1), "FAIL"))
  source = scenario_text(one_zone_pool, edits: [
    (`"from": "08:00", "to": "18:00"`, `"from": "00:00", "to": "24:00"`),
    (`"chlorine": 2,`, "\"chlorine\": {chlorine},"),
  ])

  with_tool(() => {
    shown = run_command("show - idle", source)
    expect shown.exit_code == exit_code and shown.stdout.contains("\n{word}: ")
    compared = run_command("compare -", source)
    expect compared.exit_code == exit_code and compared.stdout.contains("\nidle     {word} ")
  })
}

test "csv has a row for each minute" with scenarios {
  with_tool(() => {
    sheet = run_command("csv pool on-off")
    expect sheet.exit_code == 0
    rows = sheet.stdout.lines()
    expect rows.size == 1 + 26 * 60 + 1
    expect rows[0].starts_with("day,time,open,circulating,pump,held,sensor chlorine,sensor pH,")
    expect rows[0].ends_with(",chlorine in deep,pH in deep")
    expect rows[1] == "1,05:00,no,yes,chlorine,acid,0.900,7.500,0.800,7.500,0.900,7.500,1.100,7.500"
    expect rows[1 + 7 * 60].starts_with("1,12:00,yes,no,,,")
  })
}

// Whether each pair of cells, a chlorine level and a pH, is within the example's limits.
fn are_within_limits(cells: [Str]) -> Bool {
  levels = cells.map(cell => cell.to_float() else panic("that's a number"))
  levels.chunks(2).all(pair => 1.0 <= pair[0] <= 3.0 and 7.2 <= pair[1] <= 7.6)
}

fn hours(minutes: Int) -> Text {
  if minutes < 60 { "{minutes}m" } else { "{minutes / 60}h{(minutes % 60).zero_pad(2)}m" }
}

// Both of the example's pumps deliver 0.2 L a minute.
fn litres(minutes: Int) -> Text { "{(F64(minutes) * 0.2).to_fixed(2)} L" }

test "the figures of compare and show can be worked out again from the csv" with scenarios {
  name = each("on-off", "eager", "steady", "thrifty")
  with_tool(() => {
    sheet = run_command("csv pool {name}").stdout
    rows = sheet.lines()[1..].map(line => line.split(',').list())
    open = rows.filter(row => row[2] == "yes")
    expect open.size == 14 * 60 + 2
    outside = open.filter(row => not are_within_limits(row[8..]))
    unseen = outside.count(row => are_within_limits(row[6..8]))
    chlorine = litres(rows.count(row => row[4] == "chlorine"))
    acid = litres(rows.count(row => row[4] == "acid"))

    ranking = run_command("compare pool").stdout.words().list().join(" ")
    expect ranking.contains("% {hours(outside.size)} {hours(unseen)} {chlorine} {acid} ")
    day = run_command("show pool {name}")
    expect day.exit_code == if outside.is_empty() { 0 } else { 1 }
    expect outside.is_empty()
      or day.stdout.ends_with(
        "for {hours(outside.size)} of opening hours.\n"
          + "For {hours(unseen)} of that, the sensor showed nothing wrong.\n"
      )
  })
}

test "a reader that goes away ends the tool with 141" with scenarios {
  with_tool(() => {
    process = start_command("example")
    process.close_output()
    expect process.wait_for_exit(1m) == 141
  })
}

const hard_days: List<Text> = [
  `{"name": "gala", "visitors_percent": 55, `
    + `"extra_visitors": [{"from": "16:00", "to": "17:30", "count": 130, "zone": "shallow"}]}`,
  `{"name": "dirty filter", "flow_percent": 60, "extra_stops": [{"from": "14:00", "to": "14:30"}]}`,
  `{"name": "heatwave", "sun_percent": 160}`,
]

const dirty_filter_report: Str = embed "golden/dirty-filter.txt"

test "show explains a setting's run in a trial" with scenarios {
  with_tool(() => {
    expect run_command(`show - steady --trial "dirty filter"`, scenario_text(trials: hard_days))
      == CommandResult { exit_code: 1, stdout: dirty_filter_report }
  })
}

test "a one-day trial answers as the file edited by hand would" with scenarios {
  by_hand = scenario_text(edits: [
    (`"flow_m3_per_hour": 45`, `"flow_m3_per_hour": 27`),
    (`"flow_m3_per_hour": 40`, `"flow_m3_per_hour": 24`),
    (`"12:20" }`, `"12:20" }, { "from": "14:00", "to": "14:30" }`),
  ])

  command = each("show", "csv")
  with_tool(() => {
    var tried =
      run_command("{command} - eager --trial 'dirty filter'", scenario_text(trials: hard_days))
    tried.stdout = tried.stdout.replace("\nTrial: dirty filter\n", "\n")
    expect tried.stderr == "" and tried == run_command("{command} - eager", by_hand)
  })
}

test "trials change nothing in compare, or without --trial" with scenarios {
  command = each("compare -", "show - steady", "csv - steady")
  with_tool(() => {
    plain = run_command(command, scenario_text(trials: []))
    expect plain.exit_code == 0
    expect run_command(command, scenario_text(trials: hard_days + [`{"name": "w", "days": 7}`]))
      == plain
  })
}

test "show and csv cover every day of a trial, with no dose in any day's stops" with scenarios {
  source = scenario_text(trials: [
    `{"name": "long", "days": 3, "extra_stops": [{"from": "23:30", "to": "09:45"}]}`,
  ])

  with_tool(() => {
    shown = run_command("show - steady --trial long", source).stdout
    expect shown.contains("\nFrom day 1 05:00 to day 4 07:00.\n")
    expect shown.contains("\n          day 1       day 1       day 2       day 2       day 3 ")
    expect shown.count("Recovery before opening") == 4

    sheet = run_command("csv - steady --trial long", source).stdout
    rows = sheet.lines()[1..].map(line => line.split(',').list())
    expect rows.size == 74 * 60 + 1
    for row in rows {
      is_stopped = row[1] >= "23:30" or row[1] < "09:45" or "12:00" <= row[1] < "12:20"
      expect (row[3] == "no") == is_stopped and (not is_stopped or row[4] == "")
    }

    expect ["1", "2", "3"].all(day => rows.any(row => row[0] == day and row[4] == "chlorine"))
  })
}

test "an unknown trial exits with 2, and lists the trials" with scenarios {
  (command, name) = (each("show", "csv"), each("week", "as entered"))
  with_tool(() => {
    arguments = "{command} - steady --trial '{name}'"
    expect run_command(arguments, scenario_text(trials: hard_days))
      == refusal("no trial is named \"{name}\" (the scenario has gala, dirty filter, heatwave)")

    expect run_command(arguments, scenario_text(trials: []))
      == refusal("no trial is named \"{name}\" (the scenario has no trials)")
  })
}

const lean = setting("lean", chlorine: 2.0, ph: 7.55, bands: (2.5, 0.6))
const sturdy = setting("sturdy", chlorine: 2.2, ph: 7.55, bands: (2.5, 0.6))
const high = setting("high", chlorine: 2.8, ph: 7.55, bands: (3.0, 0.6))

const margins: List<Text> = [
  `{"name": "busy", "visitors_percent": 110}`,
  `{"name": "stale stock", "chlorine_strength_percent": 85}`,
  `{"name": "slow line", "delay_minutes": 30}`,
  `{"name": "week", "days": 7}`,
]

test "stress recommends a setting that holds, and says where the others fail" with scenarios {
  source = scenario_text(settings: [lean, steady, sturdy], trials: margins)
  stdout = """
    Setting  Verdict  Passed  Outside  Chlorine     Acid
    sturdy   PASS     5 of 5       0m   31.80 L   9.20 L
    steady   PASS     5 of 5       0m   33.20 L  17.00 L
    lean     FAIL     1 of 5      50m   29.80 L   9.00 L

    Setting  Fails        Outside  From         Zone     Fault
    lean     busy             20m  day 1 10:23  shallow  chlorine low
    lean     stale stock      18m  day 1 10:29  shallow  chlorine low
    lean     slow line        11m  day 1 10:38  shallow  chlorine low
    lean     week              1m  day 6 14:33  shallow  chlorine low

    Best setting that passes every run: sturdy

    """

  with_tool(() => {
    expect run_command("stress -", source) == CommandResult { stdout }
  })
}

test "compare still recommends the cheapest pass, though it fails every trial" with scenarios {
  source = scenario_text(settings: [lean, steady, sturdy], trials: margins)
  stdout = """
    From day 1 05:00 to day 2 07:00.
    Limits: chlorine 1 to 3 mg/L, pH 7.2 to 7.6.

    Setting  Verdict  In limits  Outside  Unseen  Chlorine     Acid  Recovery
    lean     PASS        100.0%       0m      0m   29.80 L   9.00 L  1h55m early
    sturdy   PASS        100.0%       0m      0m   31.80 L   9.20 L  54m early
    steady   PASS        100.0%       0m      0m   33.20 L  17.00 L  51m early

    In limits: the share of opening hours with every zone within the limits.
    Unseen: the part of the time outside them when the sensor showed nothing wrong.
    Recovery: the tightest one before any opening.

    Best setting that passes: lean

    """

  with_tool(() => {
    expect run_command("compare -", source) == CommandResult { stdout }
  })
}

test "stress exits with 1 when no setting passes every run" with scenarios {
  source = scenario_text(settings: [thrifty, lean, steady, high], trials: hard_days)
  stdout = """
    Setting  Verdict  Passed  Outside  Chlorine     Acid
    steady   FAIL     2 of 4    1h53m   33.20 L  17.00 L
    lean     FAIL     1 of 4    2h22m   29.80 L   9.00 L
    high     FAIL     1 of 4    2h04m   37.00 L   9.80 L
    thrifty  FAIL     0 of 4    8h51m   27.00 L  11.00 L

    Setting  Fails         Outside  From         Zone     Fault
    steady   gala            1h06m  day 1 16:34  shallow  chlorine low
    steady   dirty filter      47m  day 1 14:16  shallow  chlorine low
    lean     gala            1h15m  day 1 16:28  shallow  chlorine low
    lean     dirty filter    1h00m  day 1 10:27  shallow  chlorine low
    lean     heatwave           7m  day 1 10:32  shallow  chlorine low
    high     as entered         9m  day 1 07:00  shallow  chlorine high
    high     gala              45m  day 1 07:00  shallow  chlorine high
    high     dirty filter    1h10m  day 1 07:00  shallow  chlorine high
    thrifty  as entered      2h00m  day 1 10:06  shallow  chlorine low
    thrifty  gala            1h38m  day 1 16:22  shallow  chlorine low
    thrifty  dirty filter    2h16m  day 1 10:11  shallow  chlorine low
    thrifty  heatwave        2h57m  day 1 10:01  shallow  chlorine low

    No setting passes every run.

    """

  with_tool(() => {
    expect run_command("stress -", source) == CommandResult { exit_code: 1, stdout }
  })
}

test "stress needs no trials, and has no second table when nothing fails" with scenarios {
  source = scenario_text(settings: [steady, lean, lean.named("lean twin")], trials: [])
  stdout = """
    Setting    Verdict  Passed  Outside  Chlorine     Acid
    lean       PASS     1 of 1       0m   29.80 L   9.00 L
    lean twin  PASS     1 of 1       0m   29.80 L   9.00 L
    steady     PASS     1 of 1       0m   33.20 L  17.00 L

    Best setting that passes every run: lean

    """

  with_tool(() => {
    expect run_command("stress -", source) == CommandResult { stdout }
  })
}

// The pumps work but are never asked for, so the chlorine decays at the default rate.
test "stress fails a setting on a trial's later days" with scenarios {
  source = scenario_text(
    one_zone_pool,
    settings: [resting.named("idle")],
    trials: [
      `{"name": "same"}`,
      `{"name": "two days", "days": 2}`,
      `{"name": "three days", "days": 3}`,
      `{"name": "no sun here", "sun_percent": 500}`,
    ],
    edits: [
      (`"min": 7.2, "max": 7.6`, `"min": 6.5, "max": 8.5`),
      (`"chlorine_decay_per_hour": 0,`, ""),
      (`"litres_per_hour": 0`, `"litres_per_hour": 3`),
    ],
  )

  stdout = """
    Setting  Verdict  Passed  Outside  Chlorine    Acid
    idle     FAIL     3 of 5   12h43m    0.00 L  0.00 L

    Setting  Fails       Outside  From         Zone  Fault
    idle     two days      1h21m  day 2 16:41  pool  chlorine low
    idle     three days   11h22m  day 2 16:41  pool  chlorine low

    No setting passes every run.

    """

  with_tool(() => {
    expect run_command("stress -", source) == CommandResult { exit_code: 1, stdout }
  })
}
