// The one way for a test to make a scenario file. For a scenario that's already been read, see
// fixtures.tests.
import json { Json }
import ./scenario_file

// Starts from `base`, and puts in the settings and the trials that are given, in place of its own.
// Each edit then replaces every occurrence of its first text with its second. One that changes
// nothing fails the test, which might otherwise pass on input that it didn't mean.
pub fn scenario_text(
  base: Str = scenario_file.example,
  settings: List<SettingEntry>? = none,
  trials: List<Text>? = none,
  edits: [(Str, Str)] = [],
) -> Text {
  (pool, some(rest)) = base.cut_text(`"settings": [`) else panic("the base has no settings")
  (own_settings, some(own_trials)) =
    rest.cut_text(`"trials": [`) else panic("the base has no trials after its settings")

  var text = pool + `"settings": [`
  text += if settings is some(given) {
    "{given.map(json.encode).join(", ")}], "
  } else {
    own_settings
  }

  text += `"trials": [`
  text += if trials is some(given) { "{given.join(", ")}]}" } else { own_trials }
  for (before, after) in edits {
    edited = text.replace(before, after)
    if edited == text { panic("replacing {before} with {after} changes nothing") }
    text = edited
  }

  text
}

expect scenario_text() == scenario_file.example

// A base that's simpler than the example. Nothing uses the chlorine and the pumps deliver nothing,
// so unless it's edited, the water stays as it was tested.
pub const one_zone_pool = """
  \{
    "tested_at": "06:00",
    "opening_hours": [\{ "from": "08:00", "to": "18:00" }],
    "limits": \{ "chlorine": \{ "min": 1, "max": 3 }, "ph": \{ "min": 7.2, "max": 7.6 } },
    "zones": [\{
      "name": "pool", "volume_m3": 100, "flow_m3_per_hour": 50,
      "water_test": \{ "chlorine": 2, "ph": 7.4, "alkalinity": 100 }
    }],
    "rates": \{ "chlorine_decay_per_hour": 0, "degassing_per_hour": 0 },
    "sensor": \{ "delay_minutes": 10 },
    "chlorine_pump": \{ "litres_per_hour": 0, "strength_g_per_litre": 100 },
    "acid_pump": \{ "litres_per_hour": 0, "strength_mol_per_litre": 2.9 },
    "settings": [\{ "name": "idle", "chlorine": \{ "target": 2 }, "ph": \{ "target": 7.4 } }],
    "trials": []
  }
  """

// A setting as an operator would write it, where a field that's none is left out. These aren't the
// program's own types, so that its defaults and its names for the fields are tested too.
pub data SettingEntry is Json {
  name: Text,
  chlorine: TuningEntry,
  ph: TuningEntry,
  priority: Text?,
  boosts: List<PeriodEntry>?,
}

pub data TuningEntry is Json { target: F64, band: F64?, reset_minutes: Int? = none }
pub data PeriodEntry is Json { from: Text, to: Text }

// The bands are the chlorine's and the pH's. Without them, both controllers are on/off.
pub fn setting(
  name: Str,
  chlorine: F64,
  ph: F64,
  bands: (F64, F64)? = none,
  priority: Str? = none,
) -> SettingEntry {
  SettingEntry {
    name,
    chlorine: TuningEntry { target: chlorine, band: bands?.0 },
    ph: TuningEntry { target: ph, band: bands?.1 },
    priority,
    boosts: none,
  }
}

pub fn SettingEntry.named(self, name: Str) -> SettingEntry { SettingEntry { ..self, name } }

pub fn SettingEntry.boosted(self, periods: [(Str, Str)]) -> SettingEntry {
  SettingEntry { ..self, boosts: periods.map(((from, to)) => PeriodEntry { from, to }) }
}

// Two of the example's own settings. In its pool, steady passes and thrifty fails.
pub const steady = setting("steady", chlorine: 2.4, ph: 7.4, bands: (3.0, 0.6))
pub const thrifty = setting("thrifty", chlorine: 1.8, ph: 7.5, bands: (3.0, 0.6))

// Neither of its controllers ever asks for a pump.
pub const resting = setting("resting", chlorine: 0.0, ph: 14.0)

// Trials for the example's pool.
pub const hard_days: List<Text> = [
  `{"name": "gala", "visitors_percent": 55, `
    + `"extra_visitors": [{"from": "16:00", "to": "17:30", "count": 130, "zone": "shallow"}]}`,
  `{"name": "dirty filter", "flow_percent": 60, "extra_stops": [{"from": "14:00", "to": "14:30"}]}`,
  `{"name": "heatwave", "sun_percent": 160}`,
]
