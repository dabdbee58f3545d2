const on_off = Setting {
  name: "test",
  chlorine: Tuning { target: 2.0 },
  ph: Tuning { target: 7.4 },
}

const on_target = Reading { chlorine: 2.0, ph: 7.4 }
const needs_chlorine = Reading { chlorine: 1.5, ph: 7.4 }
const needs_both = Reading { chlorine: 1.5, ph: 7.6 }

// Shows the controllers one reading for some steps, and returns a letter for each step's pump.
fn Controllers.pumping(
  edit self,
  shown: Reading,
  steps: Int,
  is_circulating: Bool = true,
  is_boosted: Bool = false,
) -> Text {
  var letters = ""
  for _ in 0..steps {
    letters.add(match @decide(shown, is_circulating, is_boosted).running {
      some(:chlorine) => "C"
      some(:acid) => "A"
      none => "."
    })
  }

  letters
}

fn with_chlorine(chlorine: Tuning) -> Controllers { Controllers(Setting { ..on_off, chlorine }) }

test "on/off controllers dose for low chlorine and for a high pH" {
  var controllers = Controllers(on_off)
  expect controllers.pumping(on_target, 2) == ".."
  expect controllers.pumping(Reading { chlorine: 1.999, ph: 7.0 }, 2) == "CC"
  expect controllers.pumping(Reading { chlorine: 3.0, ph: 7.401 }, 2) == "AA"
  expect controllers.pumping(Reading { chlorine: 3.0, ph: 7.0 }, 2) == ".."
}

test "priority settles which pump runs" {
  (priority, expected) =
    each((Priority.chlorine, "CCCC"), (Priority.acid, "AAAA"), (Priority.alternate, "CACA"))

  var controllers = Controllers(Setting { ..on_off, priority })
  expect controllers.pumping(needs_both, 4) == expected
}

test "a quarter of the band runs the pump one step in four" {
  var controllers = with_chlorine(Tuning { target: 2.0, band: 2.0 })
  expect controllers.pumping(needs_chlorine, 8) == "...C...C"
}

test "a tenth of the band runs the pump one step in ten" {
  var controllers = with_chlorine(Tuning { target: 2.0, band: 5.0 })
  expect controllers.pumping(needs_chlorine, 20) == ".........C.........C"
}

test "a held pump keeps its turn, and builds up no backlog" {
  ph = Tuning { target: 7.4, band: 0.8 }
  var controllers = Controllers(Setting { ..on_off, ph, priority: :chlorine })
  expect controllers.pumping(needs_both, 40) == "C".repeat(40)
  expect controllers.pumping(Reading { chlorine: 2.0, ph: 7.6 }, 5) == "A...A"
}

test "a held pump loses its turn once its chemical isn't wanted" {
  var controllers = Controllers(Setting { ..on_off, priority: :chlorine })
  expect controllers.pumping(needs_both, 3) == "CCC"
  expect controllers.pumping(on_target, 2) == ".."
}

test "part of a turn is forgotten once the chemical isn't wanted" {
  var controllers = with_chlorine(Tuning { target: 2.0, band: 2.0 })
  expect controllers.pumping(needs_chlorine, 3) == "..."
  expect controllers.pumping(on_target, 1) == "."
  expect controllers.pumping(needs_chlorine, 4) == "...C"
}

test "the reset builds up, keeps dosing on target, and stops at the pump's full rate" {
  var controllers = with_chlorine(Tuning { target: 2.0, band: 2.0, reset_minutes: 2 })
  expect controllers.pumping(needs_chlorine, 100) == ".." + "C".repeat(98)
  expect controllers.pumping(on_target, 3) == "CCC"
  expect controllers.pumping(Reading { chlorine: 4.0, ph: 7.4 }, 2) == ".."
  expect controllers.pumping(on_target, 3) == "..."
}

test "the widest band and the slowest reset can be counted in parts" {
  var controllers =
    with_chlorine(Tuning { target: 1_000_000, band: 1_000_000, reset_minutes: u32.max_value() })

  expect controllers.pumping(Reading { chlorine: 0.002, ph: 7.4 }, 1) == "."
  expect controllers.pumping(Reading { chlorine: 0.0, ph: 7.4 }, 3) == "CCC"
  expect controllers.pumping(Reading { chlorine: 1_000_000_000_000, ph: 7.4 }, 2) == ".."
}

test "a stop in circulation neither doses nor winds the reset up" {
  var controllers = with_chlorine(Tuning { target: 2.0, band: 2.0, reset_minutes: 2 })
  expect controllers.pumping(needs_both, 60, is_circulating: false) == ".".repeat(60)
  expect controllers.pumping(on_target, 3) == "..."
}

test "a boost runs the chlorine whatever the sensor shows, and the acid waits whatever the priority" {
  var controllers = Controllers(Setting { ..on_off, priority: each(Priority.all) })
  chlorine: Level = each(0.0, 2.0, 50.0)
  expect controllers.decide(Reading { chlorine, ph: 7.4 }, is_circulating: true, is_boosted: true)
    == Action { running: :chlorine }

  expect controllers.decide(Reading { chlorine, ph: 7.6 }, is_circulating: true, is_boosted: true)
    == Action { running: :chlorine, held: :acid }
}

test "a boosted minute uses up a turn that's due, and takes nothing from part of one" {
  (boosted_steps, afterwards) = each((3, "C...C"), (4, "...C."), (6, ".C..."))
  var controllers = with_chlorine(Tuning { target: 2.0, band: 2.0 })
  expect controllers.pumping(needs_chlorine, boosted_steps, is_boosted: true)
    == "C".repeat(boosted_steps)

  expect controllers.pumping(needs_chlorine, 5) == afterwards
}

test "after a boost it's the acid's turn, whether or not the chlorine was due" {
  var controllers = Controllers(on_off)
  expect controllers.pumping(each(on_target, needs_both), 1, is_boosted: true) == "C"
  expect controllers.pumping(needs_both, 3) == "ACA"
}

test "the acid keeps its turn through a boost, and builds up no backlog" {
  var controllers = Controllers(Setting { ..on_off, ph: Tuning { target: 7.4, band: 0.8 } })
  needs_acid = Reading { chlorine: 2.0, ph: 7.6 }
  expect controllers.pumping(needs_acid, 40, is_boosted: true) == "C".repeat(40)
  expect controllers.pumping(needs_acid, 5) == "A...A"
}

test "the reset keeps building during a boost" {
  var controllers = with_chlorine(Tuning { target: 2.0, band: 2.0, reset_minutes: 2 })
  expect controllers.pumping(needs_chlorine, 8, is_boosted: true) == "C".repeat(8)
  expect controllers.pumping(on_target, 3) == "CCC"
}

test "a boost during a stop doses nothing, and doesn't count as the chlorine's turn" {
  var controllers = Controllers(on_off)
  expect controllers.pumping(needs_both, 3, is_circulating: false, is_boosted: true) == "..."
  expect controllers.pumping(needs_both, 3) == "CAC"
}

// A full step of pumping, in the model. Every band times every reset of a Mode divides it.
const full = 720_720 * 60

// A model of one controller in whole numbers. Bands and errors are in quarters.
data Model { band: Int, reset_minutes: Int, reset: Int = 0, owed: Int = 0 }

fn Model.is_due_after(edit self, error: Int) -> Bool {
  var wanted = error.sign() * full
  if @band > 0 { wanted = error * full / @band }
  if @reset_minutes > 0 { @reset = (@reset + wanted / @reset_minutes).clamp(0, full) }
  wanted = min(wanted + @reset, full)
  if wanted <= 0 { @owed = 0 } else if @owed < full { @owed += wanted }
  @owed >= full
}

fn quarters(count: Int) -> Level { Level.units(250 * count) }

fn Model.tuning(self) -> Tuning {
  Tuning { target: 7.0, band: quarters(@band), reset_minutes: u32(@reset_minutes) }
}

data Mode { band: Int where 0 <= it <= 16, reset_minutes: Int where 0 <= it <= 6 }
  where reset_minutes == 0 or band > 0

type Quarters = Int where -6 <= it <= 10

data Spell {
  chlorine: Quarters,
  ph: Quarters,
  steps: Int where 1 <= it <= 20,
  is_stopped: Bool,
  is_boosted: Bool,
}

test "the controllers agree with a model in whole numbers" (
  modes: [Mode; 2],
  priority: Priority,
  spells: List<Spell>,
) {
  var models = modes.map(mode => Model { band: mode.band, reset_minutes: mode.reset_minutes })
  setting = Setting { name: "any", chlorine: models[0].tuning(), ph: models[1].tuning(), priority }
  var controllers = Controllers(setting), letters = "", expected = ""
  for spell in spells {
    shown = Reading { chlorine: 7.0 - quarters(spell.chlorine), ph: 7.0 + quarters(spell.ph) }
    letters += controllers.pumping(shown, spell.steps, not spell.is_stopped, spell.is_boosted)
    for _ in 0..spell.steps {
      is_chlorine_due = not spell.is_stopped and models[0].is_due_after(spell.chlorine)
      is_acid_due = not spell.is_stopped and models[1].is_due_after(spell.ph)
      is_acids_turn =
        priority == :acid or (priority == :alternate and expected.trim_chars(".").ends_with("C"))

      if spell.is_boosted and not spell.is_stopped {
        if is_chlorine_due { models[0].owed -= full }
        expected += "C"
      } else if is_acid_due and (is_acids_turn or not is_chlorine_due) {
        models[1].owed -= full
        expected += "A"
      } else if is_chlorine_due {
        models[0].owed -= full
        expected += "C"
      } else {
        expected += "."
      }
    }
  }

  expect letters == expected
}
