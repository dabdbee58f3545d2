// What compare, show and csv say of the scenario as entered, and that they agree.
import server/scenarios { run_command }
import ../inputs { one_zone_pool, scenario_text }
import ../main { with_tool }

// Whether each pair of cells, a chlorine level and a pH, is within the example's limits.
fn are_within_limits(cells: [Str]) -> Bool {
  levels = cells.map(cell => cell.to_float() else panic("that's a number"))
  levels.chunks(2).all(pair => 1.0 <= pair[0] <= 3.0 and 7.2 <= pair[1] <= 7.6)
}

fn hours(minutes: Int) -> Text {
  if minutes < 60 { "{minutes}m" } else { "{minutes / 60}h{(minutes % 60).zero_pad(2)}m" }
}

// Both of the example's pumps deliver 0.2 L a minute.
fn litres(minutes: Int) -> Text { "{(F64(minutes) * 0.2).to_fixed(2)} L" }

test "compare recommends the one setting that passes, though another uses less" with scenarios {
  with_tool(() => {
    compared = run_command("compare pool")
    expect compared.exit_code == 0
    expect compared.stdout.lines()[..8] == [
      "From day 1 05:00 to day 2 07:00.",
      "Limits: chlorine 1 to 3 mg/L, pH 7.2 to 7.6.",
      "",
      "Setting  Verdict  In limits  Outside  Unseen  Chlorine     Acid  Recovery",
      "steady   PASS        100.0%       0m      0m   33.20 L  17.00 L  51m early",
      "thrifty  FAIL         85.7%    2h00m   2h00m   27.00 L  11.00 L  1h53m early",
      "eager    FAIL         75.6%    3h25m   2h28m   38.80 L  20.20 L  7m early",
      "on-off   FAIL         59.9%    5h37m   2h20m   39.80 L  21.40 L  MISSED",
    ]

    expect compared.stdout.count("FAIL") == 3
    expect compared.stdout.ends_with("Best setting that passes: steady\n")
  })
}

test "compare exits with 1 when no setting passes" with scenarios {
  with_tool(() => {
    packed = scenario_text(edits: [(`"count": 60`, `"count": 600`)])
    compared = run_command("compare -", input: packed)
    expect compared.exit_code == 1
    expect compared.stdout.count("FAIL") == 4
    expect compared.stdout.ends_with("No setting passes.\n")
  })
}

test "show exits with 0 for a pass, and with 1 for a fail" with scenarios {
  with_tool(() => {
    passing = run_command("show pool steady")
    expect passing.exit_code == 0 and passing.stdout.contains("\nPASS: ")
    expect not passing.stdout.contains("Outside from")
    on_off = run_command("show pool on-off")
    expect on_off.exit_code == 1 and on_off.stdout.contains("\nFAIL: ")
    expect on_off.stdout.contains("chlorine high")
  })
}

test "csv has a row for each minute" with scenarios {
  with_tool(() => {
    sheet = run_command("csv pool on-off")
    expect sheet.exit_code == 0
    rows = sheet.stdout.lines()
    expect rows.size == 1 + 26 * 60 + 1
    expect rows[0].starts_with("day,time,open,circulating,pump,held,sensor chlorine,sensor pH,")
    expect rows[0].ends_with(",chlorine in deep,pH in deep")
    expect rows[1] == "1,05:00,no,yes,chlorine,acid,0.900,7.500,0.800,7.500,0.900,7.500,1.100,7.500"
    expect rows[1 + 7 * 60].starts_with("1,12:00,yes,no,,,")
  })
}

test "show and compare agree at the limit, on a breach that the sensor shows too" with scenarios {
  (chlorine, exit_code, word) = each(("1.000", u8(0), "PASS"), ("0.999", u8(1), "FAIL"))
  source = scenario_text(one_zone_pool, edits: [
    (`"from": "08:00", "to": "18:00"`, `"from": "00:00", "to": "24:00"`),
    (`"chlorine": 2,`, "\"chlorine\": {chlorine},"),
  ])

  with_tool(() => {
    shown = run_command("show - idle", source)
    expect shown.exit_code == exit_code and shown.stdout.contains("\n{word}: ")
    compared = run_command("compare -", source)
    expect compared.exit_code == exit_code and compared.stdout.contains("\nidle     {word} ")
  })
}

test "the figures of compare and show can be worked out again from the csv" with scenarios {
  name = each("on-off", "eager", "steady", "thrifty")
  with_tool(() => {
    sheet = run_command("csv pool {name}").stdout
    rows = sheet.lines()[1..].map(line => line.split(',').list())
    open = rows.filter(row => row[2] == "yes")
    expect open.size == 14 * 60 + 2
    outside = open.filter(row => not are_within_limits(row[8..]))
    unseen = outside.count(row => are_within_limits(row[6..8]))
    chlorine = litres(rows.count(row => row[4] == "chlorine"))
    acid = litres(rows.count(row => row[4] == "acid"))

    ranking = run_command("compare pool").stdout.words().list().join(" ")
    expect ranking.contains("% {hours(outside.size)} {hours(unseen)} {chlorine} {acid} ")
    day = run_command("show pool {name}")
    expect day.exit_code == if outside.is_empty() { 0 } else { 1 }
    expect outside.is_empty()
      or day.stdout.ends_with(
        "for {hours(outside.size)} of opening hours.\n"
          + "For {hours(unseen)} of that, the sensor showed nothing wrong.\n"
      )
  })
}
