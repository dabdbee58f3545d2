// These tests run the real main on a simulated machine.
import server/scenarios { CommandResult, run_command, start_command }

fn with_tool(scene: fn()) {
  scenarios.run(main, autostart: false, files: [("pool", scenario_file.example)], scene)
}

fn refusal(message: Str) -> CommandResult {
  CommandResult { exit_code: 2, stderr: "pool-trainer: {message}\n" }
}

test "example prints the scenario, and --help the usage" with scenarios {
  with_tool(() => {
    expect run_command("example") == CommandResult { stdout: scenario_file.example }
    expect run_command("--help").stdout.contains("usage")
  })
}

test "compare recommends the one setting that passes, though another uses less" with scenarios {
  with_tool(() => {
    compared = run_command("compare pool")
    expect compared.exit_code == 0
    expect compared.stdout.lines()[4].starts_with("steady   PASS        100.0%")
    expect compared.stdout.count("FAIL") == 3
    expect compared.stdout.ends_with("Best setting that passes: steady\n")
  })
}

test "compare exits with 1 when no setting passes" with scenarios {
  with_tool(() => {
    packed = scenario_file.example.replace(`"count": 60`, `"count": 600`)
    compared = run_command("compare -", input: packed)
    expect compared.exit_code == 1
    expect compared.stdout.count("FAIL") == 4
    expect compared.stdout.ends_with("No setting passes.\n")
  })
}

test "show exits with 0 for a pass, and with 1 for a fail" with scenarios {
  with_tool(() => {
    steady = run_command("show pool steady")
    expect steady.exit_code == 0 and steady.stdout.contains("\nPASS: ")
    expect not steady.stdout.contains("Outside from")
    on_off = run_command("show pool on-off")
    expect on_off.exit_code == 1 and on_off.stdout.contains("\nFAIL: ")
    expect on_off.stdout.contains("chlorine high")
  })
}

// The pumps are off and the pool never closes, so the water stays as it was tested.
fn idle_pool(chlorine: Str) -> Text {
  """
    \{
      "tested_at": "05:00",
      "opening_hours": [\{ "from": "00:00", "to": "24:00" }],
      "limits": \{ "chlorine": \{ "min": 1, "max": 3 }, "ph": \{ "min": 7.2, "max": 7.6 } },
      "zones": [\{
        "name": "all", "volume_m3": 100, "flow_m3_per_hour": 30,
        "water_test": \{ "chlorine": {chlorine}, "ph": 7.4, "alkalinity": 100 }
      }],
      "rates": \{ "chlorine_decay_per_hour": 0, "degassing_per_hour": 0 },
      "sensor": \{ "delay_minutes": 5 },
      "chlorine_pump": \{ "litres_per_hour": 0, "strength_g_per_litre": 140 },
      "acid_pump": \{ "litres_per_hour": 0, "strength_mol_per_litre": 3 },
      "settings": [\{ "name": "idle", "chlorine": \{ "target": 2 }, "ph": \{ "target": 7.4 } }]
    }
    """
}

test "show and compare agree at the limit, on a breach that the sensor shows too" with scenarios {
  (chlorine, exit_code, word) = each(("1.000", u8(0), "PASS"), ("0.999", u8(1), "FAIL"))
  with_tool(() => {
    shown = run_command("show - idle", input: idle_pool(chlorine))
    expect shown.exit_code == exit_code and shown.stdout.contains("\n{word}: ")
    compared = run_command("compare -", input: idle_pool(chlorine))
    expect compared.exit_code == exit_code and compared.stdout.contains("\nidle     {word} ")
  })
}

test "csv has a row for each minute" with scenarios {
  with_tool(() => {
    sheet = run_command("csv pool on-off")
    expect sheet.exit_code == 0
    rows = sheet.stdout.lines()
    expect rows.size == 1 + 26 * 60 + 1
    expect rows[0].starts_with("day,time,open,circulating,pump,held,sensor chlorine,sensor pH,")
    expect rows[0].ends_with(",chlorine in deep,pH in deep")
    expect rows[1] == "1,05:00,no,yes,chlorine,acid,0.900,7.500,0.800,7.500,0.900,7.500,1.100,7.500"
    expect rows[1 + 7 * 60].starts_with("1,12:00,yes,no,,,")
  })
}

test "bad input exits with 2, and prints only the reason" with scenarios {
  with_tool(() => {
    expect run_command("csv x steady") == refusal(`"x": no such file or folder`)
    expect run_command("csv - steady", input: "\{}") == refusal("tested_at: is needed")
    expect run_command("show pool stead").exit_code == 2
    expect run_command("compare").exit_code == 2
    expect run_command("csv pool x")
      == refusal(`no setting is named "x" (the scenario has on-off, eager, steady, thrifty)`)
  })
}

test "a reader that goes away ends the tool with 141" with scenarios {
  with_tool(() => {
    process = start_command("example")
    process.close_output()
    expect process.wait_for_exit(1m) == 141
  })
}
