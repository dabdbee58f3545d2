import ./fixtures
import ./inputs { scenario_text }

fn complaint(source: Str) -> Text {
  _ = parse(source) catch e { return e.message() }
  "accepted"
}

test "the example is read, with its comments and defaults" {
  parsed = parse(example)
  expect parsed.zones.map(zone => zone.volume_m3) == [70.0, 110.0, 150.0]
  expect parsed.visitors[1].period.value.length() == 90
  expect parsed.settings[0].chlorine.band == 0
  expect parsed.settings[2].priority == :alternate
}

test "a field that's left out has the value that the example gives for it" {
  bare = scenario_text(edits: [
    (`"response_minutes": 0`, ""),
    (`"chlorine_g_per_visitor_hour": 4.0,`, ""),
    (`"chlorine_decay_per_hour": 0.02,`, ""),
    (`"degassing_per_hour": 0.04`, ""),
  ])

  expect parse(bare) == parse(example)
}

test "a number on the edge of its range is accepted" {
  (before, after) = each(
    (`"min": 1.0`, `"min": 3.0`),
    (`"max": 7.6`, `"max": 14`),
    (`"ph": 7.5`, `"ph": 4.5`),
    (`"volume_m3": 70`, `"volume_m3": 0.1`),
    (`"litres_per_hour": 12`, `"litres_per_hour": 0`),
  )

  expect complaint(scenario_text(edits: [(before, after)])) == "accepted"
}

test "a number just outside its range is refused" {
  (field, before, after, place, reason) = each(
    ("sun_exposure", "1.0", "1.01", "zones[0]", "must be 0 to 1"),
    ("flow_m3_per_hour", "45", "-0.01", "zones[0]", "must be 0 to 1000000"),
    ("ph", "7.5", "4.49", "zones[0].water_test", "must be 4.5 to 14"),
    ("ph", "7.5", "14.01", "zones[0].water_test", "must be 4.5 to 14"),
    ("litres_per_hour", "12", "-0.01", "chlorine_pump", "must be 0 to 10000"),
    ("litres_per_hour", "12", "10001", "chlorine_pump", "must be 0 to 10000"),
    ("strength_mol_per_litre", "2.9", "0", "acid_pump", "must be above 0, and at most 1000"),
    ("band", "1.5", "-0.001", "settings[1].chlorine", "must be 0 to 1000000"),
  )

  source = scenario_text(edits: [("\"{field}\": {before}", "\"{field}\": {after}")])
  expect complaint(source) == "{place}.{field}: {reason}"
}

// The example, with this flow in its first zone and none in the others.
fn with_one_flow(flow: Str, trials: List<Text>) -> Text {
  scenario_text(trials: trials, edits: [
    (`"flow_m3_per_hour": 40`, `"flow_m3_per_hour": 0`),
    (`"flow_m3_per_hour": 45`, "\"flow_m3_per_hour\": {flow}"),
  ])
}

test "a pool needs some flow, and a setting" {
  expect parse(with_one_flow("0.001", trials: [])) succeeds
  expect parse(with_one_flow("0.0009", trials: [])) fails Invalid {
    path: "",
    reason: "needs a zone with some flow",
  }

  expect parse(scenario_text(settings: [], trials: [])) fails Invalid {
    path: "",
    reason: "needs at least one setting",
  }
}

test "a name can't be blank, or act on the terminal" {
  name = each(`""`, `"  "`, `"\u001b[2J"`, `"\u009b2J"`, `"a\u202eb"`)
  expect complaint(scenario_text(edits: [(`"eager"`, name)]))
    == "settings[1].name: can't be blank, or contain control characters"
}

test "a mistake is refused, with its place" {
  (before, after, message) = each(
    (`"05:00",`, `"05:00"`, "must be JSON, but has a syntax error at line 8, column 3"),
    (`"05:00"`, `"5 am"`, "tested_at: must be a time from 00:00 to 24:00"),
    (`"volume_m3": 70`, `"volume_m3": 0`, "zones[0].volume_m3: must be 0.1 to 1000000"),
    (`"volume_m3": 70`, `"volume_m3": "NaN"`, "zones[0].volume_m3: must be 0.1 to 1000000"),
    (`"volume_m3": 70,`, "", "zones[0].volume_m3: is needed"),
    (`"count": 12`, `"count": -12`, "visitors[0].count: must be 0 to 4294967295"),
    (
      `"count": 12`,
      `"count": 12, "zoen": "deep"`,
      "visitors[0].zoen: isn't allowed here. Did you mean zone?",
    ),
    (
      `"circulation_stops"`,
      `"circulation_stop"`,
      "circulation_stop: isn't allowed here. Did you mean circulation_stops?",
    ),
    (`"05:00",`, `"05:00", "days": 2,`, "days: isn't allowed here"),
    (`"min": 1.0`, `"min": 3.5`, "limits.chlorine: has min above max"),
    (
      `"min": 1.0`,
      `"min": 1.00001`,
      "limits.chlorine.min: must have at most 3 digits after the point",
    ),
    (`"max": 7.6`, `"max": 76`, "limits.ph: can't go above pH 14"),
    (`"band": 1.5, `, "", "settings[1].chlorine: needs a band to go with reset_minutes"),
    (
      `"name": "eager"`,
      `"name": "a\nb"`,
      "settings[1].name: can't be blank, or contain control characters",
    ),
    (`"name": "eager"`, `"name": "steady"`, `settings: two are named "steady"`),
    (`"name": "deep"`, `"name": "middle"`, `zones: two are named "middle"`),
    (`["middle", "deep"]`, `["deep", "deep"]`, "mixing[1]: must be between two different zones"),
    (`"target": 7.5`, `"target": 14.001`, "settings[3].ph: can't have a target above pH 14"),
    (`["middle", "deep"]`, `["spa", "deep"]`, `mixing[1]: no zone is named "spa"`),
    (`["middle", "deep"]`, `["middle", "spa"]`, `mixing[1]: no zone is named "spa"`),
    (`"zone": "shallow"`, `"zone": "spa"`, `visitors[1]: no zone is named "spa"`),
    (`"zone": "middle"`, `"zone": "spa"`, `sensor: no zone is named "spa"`),
    (`[{ "from": "07:00", "to": "21:00" }]`, `[]`, "needs at least one period in opening_hours"),
    (
      `"chlorine": 0.9`,
      `"chlorine": 900`,
      "zones[1].water_test: the alkalinity is too low for that pH and chlorine",
    ),
  )

  expect complaint(scenario_text(edits: [(before, after)])) == message
}

test "an empty list of boosts is the same as none" {
  expect parse(scenario_text(edits: [(`"eager",`, `"eager", "boosts": [],`)])) == parse(example)
}

test "the boosts in the example's comments can be pasted into a setting" {
  line = example.lines().first_where(line => line.contains(`"boosts"`)) else panic("it has some")
  pasted = scenario_text(edits: [(`"eager",`, "\"eager\", {line.trim().trim_prefix("//")},")])
  expect parse(pasted).settings[1].boosts
    == [fixtures.period("09:40", "09:45"), fixtures.period("13:40", "13:45")]
}

test "a bad boost is refused, with its place" {
  (boost, message) = each(
    (`{"from": "10:25", "to": "10:75"}`, ".to: must be a time from 00:00 to 24:00"),
    (`{"from": "24:01", "to": "10:30"}`, ".from: must be a time from 00:00 to 24:00"),
    (`{"from": "10:25"}`, ".to: is needed"),
    (`{"from": "10:25", "to": "10:30", "pump": "acid"}`, ".pump: isn't allowed here"),
    (`"10:25"`, ": must be an object"),
  )

  boosts = "\"boosts\": [\{\"from\": \"09:40\", \"to\": \"09:45\"}, {boost}]"
  source = scenario_text(edits: [(`"eager",`, "\"eager\", {boosts},")])
  expect complaint(source) == "settings[1].boosts[1]{message}"
}

// The example, with a good trial and then one that has these fields.
fn with_second_trial(fields: Str, edits: [(Str, Str)] = []) -> Text {
  scenario_text(trials: [`{"name": "first"}`, "\{{fields}}"], edits: edits)
}

test "a trial's name follows the rules for a setting's, and can't be as entered" {
  (name, message) = each(
    (`"name": "steady"`, "accepted"),
    (`"name": "as entered "`, "accepted"),
    (`"name": "as entered"`, `trials[1].name: can't be "as entered"`),
    (`"name": "first"`, `trials[1]: two are named "first"`),
    (`"name": " "`, "trials[1].name: can't be blank, or contain control characters"),
    (`"name": "a\nb"`, "trials[1].name: can't be blank, or contain control characters"),
    ("", "trials[1].name: is needed"),
  )

  expect complaint(with_second_trial(name)) == message
}

test "a bad trial is refused, with its place" {
  (field, message) = each(
    (`"visitors_percent": 1001`, ".visitors_percent: must be 0 to 1000"),
    (`"sun_percent": -1`, ".sun_percent: must be 0 to 1000"),
    (`"flow_percent": 99.5`, ".flow_percent: must be a whole number"),
    (`"delay_minutes": -1`, ".delay_minutes: must be 0 to 4294967295"),
    (`"days": 0`, ".days: must be 1 to 7"),
    (`"days": 8`, ".days: must be 1 to 7"),
    (`"day": 2`, ".day: isn't allowed here. Did you mean days?"),
    (`"extra_stops": [{"from": "12:00"}]`, ".extra_stops[0].to: is needed"),
    (
      `"extra_visitors": [{"from": "12:00", "to": "13:00", "count": 1, "zone": "spa"}]`,
      `.extra_visitors[0]: no zone is named "spa"`,
    ),
    (`"flow_percent": 0, "delay_minutes": 25`, ": needs a zone with some flow"),
    (
      `"chlorine_strength_percent": 0`,
      ": needs the chlorine's strength to be above 0, and at most 1000",
    ),
  )

  expect complaint(with_second_trial("\"name\": \"t\", {field}")) == "trials[1]{message}"
}

test "a trial needs a delay at half the flow or less, and any delay will do" {
  percent = each(0..=100)
  trial = "\"name\": \"t\", \"flow_percent\": {percent}"
  expect complaint(with_second_trial(trial + each("", `, "delay_minutes": null`)))
    == if percent <= 50 {
      "trials[1]: needs delay_minutes to go with a flow_percent of 50 or less"
    } else {
      "accepted"
    }

  expect percent == 0 or complaint(with_second_trial(trial + `, "delay_minutes": 0`)) == "accepted"
}

test "a trial may take a number to the edge of its range, and no further" {
  (percent, field, before, edge, beyond) = each(
    (`"visitors_percent": 300`, "count", "12 ", "1431655765", "1431655766"),
    (`"sun_percent": 1000`, "peak_loss_per_hour", "0.5", "100000", "100000.001"),
    (`"flow_percent": 1000`, "flow_m3_per_hour", "45", "100000", "100000.001"),
    (`"chlorine_strength_percent": 625`, "strength_g_per_litre", "140", "160", "160.001"),
  )

  (trial, key) = ("\"name\": \"t\", {percent}", "\"{field}\": ")
  expect complaint(with_second_trial(trial, [(key + before, key + edge)])) == "accepted"
  expect complaint(with_second_trial(trial, [(key + before, key + beyond)]))
    .starts_with("trials[1]: ")
}

test "a trial may leave just the least flow that a pool needs" {
  trial = `{"name": "t", "flow_percent": 10, "delay_minutes": 25}`
  expect parse(with_one_flow("0.01", trials: [trial])) succeeds
  expect parse(with_one_flow("0.0099", trials: [trial])) fails Invalid {
    path: "trials[0]",
    reason: "needs a zone with some flow",
  }
}
