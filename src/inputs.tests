// The one way for a test to make a scenario file. For a scenario that's already been read, see
// fixtures.tests.
import ./scenario_file

// Starts from `base`, and puts in the settings and the trials that are given, in place of its own.
// Each edit then replaces every occurrence of its first text with its second. One that changes
// nothing fails the test, which might otherwise pass on input that it didn't mean.
pub fn scenario_text(
  base: Str = scenario_file.example,
  settings: List<Text>? = none,
  trials: List<Text>? = none,
  edits: [(Str, Str)] = [],
) -> Text {
  (pool, some(rest)) = base.cut_text(`"settings": [`) else panic("the base has no settings")
  (own_settings, some(own_trials)) =
    rest.cut_text(`"trials": [`) else panic("the base has no trials after its settings")

  var text = pool + `"settings": [`
  text += if settings is some(given) { "{given.join(", ")}], " } else { own_settings }
  text += `"trials": [`
  text += if trials is some(given) { "{given.join(", ")}]}" } else { own_trials }
  for (before, after) in edits {
    edited = text.replace(before, after)
    if edited == text { panic("replacing {before} with {after} changes nothing") }
    text = edited
  }

  text
}

expect scenario_text() == scenario_file.example
