// What each command makes of a setting's boosts.
import server/scenarios { CommandResult, run_command }
import ../inputs { one_zone_pool, resting, scenario_text, setting, steady }
import ../main { with_tool }

const lessons: List<(Str, Str)> = [
  ("09:40", "09:45"),
  ("10:25", "10:30"),
  ("13:40", "13:45"),
  ("14:25", "14:30"),
]

const unboosted = setting("plain", chlorine: 2.0, ph: 7.5, bands: (3.0, 0.6))
const school = unboosted.named("school").boosted(lessons)

// A pool that never closes and can't fail, so the litres show just when each pump ran.
const tolerant_pool = scenario_text(one_zone_pool, edits: [
  (`"06:00"`, `"00:00"`),
  (`"from": "08:00", "to": "18:00"`, `"from": "00:00", "to": "00:00"`),
  (`"min": 1, "max": 3`, `"min": 0, "max": 100`),
  (`"min": 7.2, "max": 7.6`, `"min": 0, "max": 14`),
  (`"volume_m3": 100, "flow_m3_per_hour": 50`, `"volume_m3": 1000, "flow_m3_per_hour": 250`),
  (`"rates": { "chlorine_decay_per_hour": 0, "degassing_per_hour": 0 },`, ""),
  (`"litres_per_hour": 0`, `"litres_per_hour": 6`),
  (`"strength_g_per_litre": 100`, `"strength_g_per_litre": 10`),
  (`"strength_mol_per_litre": 2.9`, `"strength_mol_per_litre": 0.1`),
])

const night = setting("night", chlorine: 0.0, ph: 0.0, priority: "acid")
  .boosted([("22:00", "24:00"), ("3:00", "03:30")])

const school_report: Str = embed "../golden/school-boosts.txt"
const night_report: Str = embed "../golden/night-boosts.txt"

test "compare ranks settings with boosts among the others" with scenarios {
  heavy = unboosted.named("heavy").boosted([("09:00", "10:00")])
  source = scenario_text(settings: [unboosted, school, heavy, steady], trials: [])
  stdout = """
    From day 1 05:00 to day 2 07:00.
    Limits: chlorine 1 to 3 mg/L, pH 7.2 to 7.6.

    Setting  Verdict  In limits  Outside  Unseen  Chlorine     Acid  Recovery
    school   PASS        100.0%       0m      0m   29.60 L  11.20 L  1h54m early
    steady   PASS        100.0%       0m      0m   33.20 L  17.00 L  51m early
    plain    FAIL         95.8%      35m     35m   29.00 L  11.20 L  1h54m early
    heavy    FAIL         83.0%    2h23m     51m   33.60 L  11.40 L  1h54m early

    In limits: the share of opening hours with every zone within the limits.
    Unseen: the part of the time outside them when the sensor showed nothing wrong.
    Recovery: the tightest one before any opening.

    Best setting that passes: school

    """

  with_tool(() => {
    expect run_command("compare -", source) == CommandResult { stdout }
  })
}

test "show charts a setting's boosts like any other dose" with scenarios {
  with_tool(() => {
    expect run_command("show - school", scenario_text(settings: [unboosted, school], trials: []))
      == CommandResult { stdout: school_report }
  })
}

test "stress applies boosts in every trial" with scenarios {
  higher = setting("school, higher", chlorine: 2.2, ph: 7.5, bands: (3.0, 0.6)).boosted(lessons)
  source = scenario_text(settings: [unboosted, school, higher], trials: [
    `{"name": "busy", "visitors_percent": 110}`,
    `{"name": "three days", "days": 3}`,
  ])

  stdout = """
    Setting         Verdict  Passed  Outside  Chlorine     Acid
    school, higher  PASS     3 of 3       0m   31.60 L  11.40 L
    school          FAIL     1 of 3      12m   29.60 L  11.20 L
    plain           FAIL     0 of 3    3h22m   29.00 L  11.20 L

    Setting  Fails       Outside  From         Zone     Fault
    school   busy            11m  day 1 10:24  shallow  chlorine low
    school   three days       1m  day 3 11:04  shallow  chlorine low
    plain    as entered      35m  day 1 10:22  shallow  chlorine low
    plain    busy          1h10m  day 1 10:17  shallow  chlorine low
    plain    three days    1h37m  day 1 10:22  shallow  chlorine low

    Best setting that passes every run: school, higher

    """

  with_tool(() => {
    expect run_command("stress -", source) == CommandResult { stdout }
  })
}

test "boosts may be empty, overlap, cross midnight or last all day" with scenarios {
  source = scenario_text(tolerant_pool, settings: [
    resting.named("empty").boosted([]),
    resting.named("overlap").boosted([("10:00", "10:30"), ("10:20", "10:45")]),
    resting.named("midnight").boosted([("23:50", "00:10")]),
    resting.named("all day").boosted([("06:00", "06:00")]),
  ])

  stdout = """
    From day 1 00:00 to day 2 00:00.
    Limits: chlorine 0 to 100 mg/L, pH 0 to 14.

    Setting   Verdict  In limits  Outside  Unseen  Chlorine    Acid  Recovery
    empty     PASS        100.0%       0m      0m    0.00 L  0.00 L  never closes
    midnight  PASS        100.0%       0m      0m    2.00 L  0.00 L  never closes
    overlap   PASS        100.0%       0m      0m    4.50 L  0.00 L  never closes
    all day   PASS        100.0%       0m      0m  144.00 L  0.00 L  never closes

    In limits: the share of opening hours with every zone within the limits.
    Unseen: the part of the time outside them when the sensor showed nothing wrong.
    Recovery: the tightest one before any opening.

    Warning: the run starts partway through a boost, so day 1 gets only part of it (midnight, all day).

    Best setting that passes: empty

    """

  with_tool(() => {
    expect run_command("compare -", source) == CommandResult { stdout }
  })
}

test "a boost goes before the acid, and counts as the chlorine's turn" with scenarios {
  turns = setting("turns", chlorine: 50.0, ph: 0.0, priority: "alternate")
  source = scenario_text(tolerant_pool, settings: [
    setting("acid first", chlorine: 0.0, ph: 0.0, priority: "acid").boosted([("10:00", "11:00")]),
    turns,
    turns.named("turns, boosted").boosted([("00:01", "00:02")]),
    setting("chlorine anyway", chlorine: 50.0, ph: 14.0).boosted([("10:00", "11:00")]),
  ])

  stdout = """
    From day 1 00:00 to day 2 00:00.
    Limits: chlorine 0 to 100 mg/L, pH 0 to 14.

    Setting          Verdict  In limits  Outside  Unseen  Chlorine      Acid  Recovery
    acid first       PASS        100.0%       0m      0m    6.00 L  138.00 L  never closes
    turns            PASS        100.0%       0m      0m   72.00 L   72.00 L  never closes
    turns, boosted   PASS        100.0%       0m      0m   72.10 L   71.90 L  never closes
    chlorine anyway  PASS        100.0%       0m      0m  144.00 L    0.00 L  never closes

    In limits: the share of opening hours with every zone within the limits.
    Unseen: the part of the time outside them when the sensor showed nothing wrong.
    Recovery: the tightest one before any opening.

    Best setting that passes: acid first

    """

  with_tool(() => {
    expect run_command("compare -", source) == CommandResult { stdout }
  })
}

test "show has the boosts on each day of a trial, and the acid's wait" with scenarios {
  source =
    scenario_text(tolerant_pool, settings: [night], trials: [`{"name": "two days", "days": 2}`])

  with_tool(() => {
    expect run_command("show - night --trial 'two days'", source)
      == CommandResult { stdout: night_report }
  })
}

test "csv has a boost's minutes as chlorine doses, except in a trial's stop" with scenarios {
  source = scenario_text(tolerant_pool, settings: [night], trials: [
    `{"name": "stop", "days": 2, "extra_stops": [{"from": "23:00", "to": "03:10"}]}`,
  ])

  with_tool(() => {
    lines = run_command("csv - night --trial stop", source).stdout.lines()
    expect lines.size == 1 + 2 * 1440 + 1
    expect lines[0]
      == "day,time,open,circulating,pump,held,sensor chlorine,sensor pH,chlorine in pool,pH in pool"
    for line in lines[1..] {
      row = line.split(',').list()
      expect (row[4], row[5])
        == if row[1] >= "23:00" or row[1] < "03:10" {
          ("", "")
        } else if row[1] >= "22:00" or row[1] < "03:30" {
          ("chlorine", "acid")
        } else {
          ("acid", "")
        }
    }
  })
}

test "csv has a broken pump's boost on both sides of a stop, and quotes a comma" with scenarios {
  source = scenario_text(
    one_zone_pool,
    settings: [setting("idle", chlorine: 2.0, ph: 7.4).boosted([("10:00", "10:06")])],
    edits: [
      (`"06:00"`, `"08:00"`),
      (`"pool"`, `"main, deep"`),
      (`"rates"`, `"circulation_stops": [{"from": "10:02", "to": "10:04"}], "rates"`),
    ],
  )

  var stdout = "day,time,open,circulating,pump,held,sensor chlorine,sensor pH,"
  stdout += "\"chlorine in main, deep\",\"pH in main, deep\"\n"
  for minute in 8 * 60..=32 * 60 {
    time = "{(minute / 60 % 24).zero_pad(2)}:{(minute % 60).zero_pad(2)}"
    open = if "08:00" <= time <= "18:00" { "yes" } else { "no" }
    circulating = if "10:02" <= time < "10:04" { "no" } else { "yes" }
    pump = if "10:00" <= time < "10:06" and circulating == "yes" { "chlorine" } else { "" }
    stdout += "{minute / 1440 + 1},{time},{open},{circulating},{pump},,2.000,7.400,2.000,7.400\n"
  }

  with_tool(() => {
    expect run_command("csv - idle", source) == CommandResult { stdout }
  })
}
