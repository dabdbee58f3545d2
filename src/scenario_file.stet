// Reads a scenario, and says where the mistake is if there is one.
import json
import ./scenario { Scenario, Visit }
import ./trials

pub const example: Str = embed "../examples/school-day.jsonc"

// The path is a place such as zones[1].name, or is empty for a mistake in the whole file.
pub data Invalid { path: Text, reason: Text }

pub fn Invalid.message(self) -> Text {
  if @path.is_empty() { @reason } else { "{@path}: {@reason}" }
}

pub fn parse(source: [u8]) -> Scenario {
  parsed = decode(source) catch e { fail Invalid { path: e.path, reason: "{e.reason}" } }
  check_unique(parsed.zones.map(zone => zone.name), _ => "zones")
  check_unique(parsed.settings.map(setting => setting.name), _ => "settings")
  check_unique(parsed.trials.map(trial => trial.name), index => "trials[{index}]")
  check_zone_names(parsed)
  check_mixing(parsed)
  check_water_tests(parsed)
  check_sunlight(parsed)
  check_trials(parsed)
  parsed
}

fn decode(source: [u8]) -> Scenario {
  document = json.parse_with(source, json.Options { allow_comments: true })
  document.root().decode_strict<Scenario>()
}

fn check_unique(names: [Text], path_of: fn(Int) -> Text) {
  var seen = Set<Text>()
  for index, name in names {
    if seen.has(name) {
      fail Invalid { path: path_of(index), reason: "two are named \"{name}\"" }
    }

    seen.add(name)
  }
}

fn check_zone_names(parsed: Scenario) {
  for index, link in parsed.mixing {
    check_zone_name(parsed, "mixing[{index}]", link.between.0)
    check_zone_name(parsed, "mixing[{index}]", link.between.1)
  }

  check_visited_zones(parsed, "visitors", parsed.visitors)
  if parsed.sensor.zone is some(name) { check_zone_name(parsed, "sensor", name) }
}

fn check_visited_zones(parsed: Scenario, path: Str, visitors: [Visit]) {
  for index, visit in visitors {
    if visit.zone is some(name) { check_zone_name(parsed, "{path}[{index}]", name) }
  }
}

fn check_zone_name(parsed: Scenario, path: Str, name: Str) {
  if parsed.find_zone(name) is none { fail Invalid { path, reason: "no zone is named \"{name}\"" } }
}

fn check_mixing(parsed: Scenario) {
  var seen = Set<(Text, Text)>()
  for index, link in parsed.mixing {
    (a, b) = link.between
    if seen.has((a, b)) or seen.has((b, a)) {
      fail Invalid {
        path: "mixing[{index}]",
        reason: "\"{a}\" and \"{b}\" are already listed, and mixing goes both ways",
      }
    }

    seen.add(link.between)
  }
}

fn check_water_tests(parsed: Scenario) {
  if parsed.zones.find_where(zone => zone.water_test.water() is none) is some(index) {
    fail Invalid {
      path: "zones[{index}].water_test",
      reason: "the alkalinity is too low for that pH and chlorine",
    }
  }
}

fn check_sunlight(parsed: Scenario) {
  sun = parsed.sunlight else return
  if sun.peak_loss_per_hour > 0.0 and not parsed.zones.any(zone => zone.sun_exposure > 0.0) {
    fail Invalid {
      path: "sunlight",
      reason: "reaches no zone, since none has a sun_exposure above 0",
    }
  }
}

fn check_trials(parsed: Scenario) {
  for index, trial in parsed.trials {
    path = "trials[{index}]"
    check_visited_zones(parsed, "{path}.extra_visitors", trial.extra_visitors)
    _ = trials.apply(parsed, trial) catch e { fail Invalid { path, reason: e.reason } }
  }
}
