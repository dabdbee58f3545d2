// What the commands refuse, and the near misses that they run.
import server/scenarios { CommandResult, run_command }
import ../inputs { scenario_text, steady }
import ../main { refusal, with_tool }

// The example's pool, with mixing that's too weak for steady unless each link counts twice.
const weak_mixing = scenario_text(settings: [steady], trials: [], edits: [
  (`"m3_per_hour": 120`, `"m3_per_hour": 40`),
])

data Mistake { source: Text, message: Text }

// Each file has the setting steady, and the first has the trial busy, with nothing wrong in either.
const mistakes: List<Mistake> = [
  Mistake {
    source: scenario_text(trials: [
      `{"name": "busy", "visitors_percent": 150}`,
      `{"name": "blocked", "flow_percent": 0, "delay_minutes": 25}`,
    ]),
    message: "trials[1]: needs a zone with some flow",
  },
  Mistake {
    source: scenario_text(trials: [
      `{"name": "weak", "flow_percent": 51}`,
      `{"name": "half", "flow_percent": 50}`,
    ]),
    message: "trials[1]: needs delay_minutes to go with a flow_percent of 50 or less",
  },
  Mistake {
    source: scenario_text(settings: [steady, steady], trials: []),
    message: `settings: two are named "steady"`,
  },
  Mistake {
    source: scenario_text(settings: [
      steady,
      steady.named("school").boosted([("09:40", "09:45"), ("10:25", "10:75")]),
    ]),
    message: "settings[1].boosts[1].to: must be a time from 00:00 to 24:00",
  },
  Mistake {
    source: scenario_text(trials: [`{"name": "hot", "sun_percent": 1000}`], edits: [
      (`"sun_exposure": 1.0,`, ""),
      (`"sun_exposure": 0.8,`, ""),
      (`"sun_exposure": 0.6,`, ""),
    ]),
    message: "sunlight: reaches no zone, since none has a sun_exposure above 0",
  },
  Mistake {
    source: scenario_text(weak_mixing, edits: [
      (
        `["middle", "deep"], "m3_per_hour": 40 }`,
        `["middle", "deep"], "m3_per_hour": 40 }`
          + `, { "between": ["middle", "shallow"], "m3_per_hour": 40 }`
          + `, { "between": ["deep", "middle"], "m3_per_hour": 40 }`,
      ),
    ]),
    message: `mixing[2]: "middle" and "shallow" are already listed, and mixing goes both ways`,
  },
]

test "bad input exits with 2, and prints only the reason" with scenarios {
  with_tool(() => {
    expect run_command("csv x steady") == refusal(`"x": no such file or folder`)
    expect run_command("csv - steady", input: "\{}") == refusal("tested_at: is needed")
    expect run_command("show pool stead").exit_code == 2
    expect run_command("compare").exit_code == 2
    expect run_command("csv pool x")
      == refusal(`no setting is named "x" (the scenario has on-off, eager, steady, thrifty)`)
  })
}

test "every command refuses a file with a mistake, even in a part that it wouldn't run"
    with scenarios {
  mistake = each(mistakes)
  command =
    each("compare -", "stress -", "show - steady", "csv - steady", "csv - steady --trial busy")
  with_tool(() => {
    expect run_command(command, mistake.source) == refusal(mistake.message)
  })
}

test "mixing that's listed once counts once" with scenarios {
  with_tool(() => {
    expect run_command("show - steady", weak_mixing).stdout.contains("outside the limits for 49m")
  })
}

test "one zone in the sun, a ring of links and a low flow with its delay all run" with scenarios {
  last_link = `["middle", "deep"], "m3_per_hour": 120 }`
  source = scenario_text(
    settings: [steady],
    trials: [
      `{"name": "weak", "flow_percent": 51}`,
      `{"name": "half", "flow_percent": 50, "delay_minutes": 50}`,
      `{"name": "half, same line", "flow_percent": 50, "delay_minutes": 25}`,
    ],
    edits: [
      (`"sun_exposure": 0.8,`, ""),
      (`"sun_exposure": 0.6`, `"sun_exposure": 0`),
      (last_link, last_link + `, { "between": ["deep", "shallow"], "m3_per_hour": 10 }`),
    ],
  )

  stdout = """
    Setting  Verdict  Passed  Outside  Chlorine     Acid
    steady   FAIL     3 of 4    3h41m   22.80 L  16.60 L

    Setting  Fails  Outside  From         Zone     Fault
    steady   half     3h41m  day 1 07:00  shallow  chlorine high

    No setting passes every run.

    """

  with_tool(() => {
    expect run_command("stress -", source) == CommandResult { exit_code: 1, stdout }
  })
}
