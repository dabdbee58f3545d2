// Reads a scenario, and says where the mistake is if there is one.
import json
import ./scenario { Scenario }

pub const example: Str = embed "../examples/school-day.jsonc"

// The path is a place such as zones[1].name, or is empty for a mistake in the whole file.
pub data Invalid { path: Text, reason: Text }

pub fn Invalid.message(self) -> Text {
  if @path.is_empty() { @reason } else { "{@path}: {@reason}" }
}

pub fn parse(source: [u8]) -> Scenario {
  parsed = decode(source) catch e { fail Invalid { path: e.path, reason: "{e.reason}" } }
  check_unique("zones", parsed.zones.map(zone => zone.name))
  check_unique("settings", parsed.settings.map(setting => setting.name))
  check_zone_names(parsed)
  check_water_tests(parsed)
  parsed
}

fn decode(source: [u8]) -> Scenario {
  document = json.parse_with(source, json.Options { allow_comments: true })
  document.root().decode_strict<Scenario>()
}

fn check_unique(field: Str, names: [Text]) {
  var seen = Set<Text>()
  for name in names {
    if seen.has(name) {
      fail Invalid { path: field, reason: "two are named \"{name}\"" }
    }

    seen.add(name)
  }
}

fn check_zone_names(parsed: Scenario) {
  for index, link in parsed.mixing {
    check_zone_name(parsed, "mixing[{index}]", link.between.0)
    check_zone_name(parsed, "mixing[{index}]", link.between.1)
  }

  for index, visit in parsed.visitors {
    if visit.zone is some(name) { check_zone_name(parsed, "visitors[{index}]", name) }
  }

  if parsed.sensor.zone is some(name) { check_zone_name(parsed, "sensor", name) }
}

fn check_zone_name(parsed: Scenario, path: Str, name: Str) {
  if parsed.find_zone(name) is none { fail Invalid { path, reason: "no zone is named \"{name}\"" } }
}

fn check_water_tests(parsed: Scenario) {
  if parsed.zones.find_where(zone => zone.water_test.water() is none) is some(index) {
    fail Invalid {
      path: "zones[{index}].water_test",
      reason: "the alkalinity is too low for that pH and chlorine",
    }
  }
}
