// Running one trial with --trial, and leaving the trials out without it.
import server/scenarios { CommandResult, run_command }
import ../inputs { hard_days, scenario_text, steady, thrifty }
import ../main { refusal, with_tool }

const dirty_filter_report: Str = embed "../golden/dirty-filter.txt"

test "show explains a setting's run in a trial" with scenarios {
  with_tool(() => {
    expect run_command(`show - steady --trial "dirty filter"`, scenario_text(trials: hard_days))
      == CommandResult { exit_code: 1, stdout: dirty_filter_report }
  })
}

test "a one-day trial answers as the file edited by hand would" with scenarios {
  by_hand = scenario_text(edits: [
    (`"flow_m3_per_hour": 45`, `"flow_m3_per_hour": 27`),
    (`"flow_m3_per_hour": 40`, `"flow_m3_per_hour": 24`),
    (`"12:20" }`, `"12:20" }, { "from": "14:00", "to": "14:30" }`),
  ])

  command = each("show", "csv")
  with_tool(() => {
    var tried =
      run_command("{command} - eager --trial 'dirty filter'", scenario_text(trials: hard_days))
    tried.stdout = tried.stdout.replace("\nTrial: dirty filter\n", "\n")
    expect tried.stderr == "" and tried == run_command("{command} - eager", by_hand)
  })
}

test "trials change nothing in compare, or without --trial" with scenarios {
  command = each("compare -", "show - steady", "csv - steady")
  with_tool(() => {
    plain = run_command(command, scenario_text(trials: []))
    expect plain.exit_code == 0
    expect run_command(command, scenario_text(trials: hard_days + [`{"name": "w", "days": 7}`]))
      == plain
  })
}

test "show and csv cover every day of a trial, with no dose in any day's stops" with scenarios {
  source = scenario_text(trials: [
    `{"name": "long", "days": 3, "extra_stops": [{"from": "23:30", "to": "09:45"}]}`,
  ])

  with_tool(() => {
    shown = run_command("show - steady --trial long", source).stdout
    expect shown.contains("\nFrom day 1 05:00 to day 4 07:00.\n")
    expect shown.contains("\n          day 1       day 1       day 2       day 2       day 3 ")
    expect shown.count("Recovery before opening") == 4

    sheet = run_command("csv - steady --trial long", source).stdout
    rows = sheet.lines()[1..].map(line => line.split(',').list())
    expect rows.size == 74 * 60 + 1
    for row in rows {
      is_stopped = row[1] >= "23:30" or row[1] < "09:45" or "12:00" <= row[1] < "12:20"
      expect (row[3] == "no") == is_stopped and (not is_stopped or row[4] == "")
    }

    expect ["1", "2", "3"].all(day => rows.any(row => row[0] == day and row[4] == "chlorine"))
  })
}

test "an unknown trial exits with 2, and lists the trials" with scenarios {
  (command, name) = (each("show", "csv"), each("week", "as entered"))
  with_tool(() => {
    arguments = "{command} - steady --trial '{name}'"
    expect run_command(arguments, scenario_text(trials: hard_days))
      == refusal("no trial is named \"{name}\" (the scenario has gala, dirty filter, heatwave)")

    expect run_command(arguments, scenario_text(trials: []))
      == refusal("no trial is named \"{name}\" (the scenario has no trials)")
  })
}

test "an unknown trial is reported before an unknown setting" with scenarios {
  command = each("show", "csv")
  source = scenario_text(settings: [thrifty, steady.named("eager")], trials: [
    `{"name": "empty", "visitors_percent": 0}`,
  ])

  with_tool(() => {
    expect run_command("{command} - stedy --trial gala", source)
      == refusal(`no trial is named "gala" (the scenario has empty)`)
    expect run_command("{command} - stedy --trial empty", source)
      == refusal(`no setting is named "stedy" (the scenario has thrifty, eager)`)
  })
}
