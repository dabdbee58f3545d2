const on_off = Setting {
  name: "test",
  chlorine: Tuning { target: 2.0 },
  ph: Tuning { target: 7.4 },
}

const on_target = Reading { chlorine: 2.0, ph: 7.4 }
const needs_chlorine = Reading { chlorine: 1.5, ph: 7.4 }
const needs_both = Reading { chlorine: 1.5, ph: 7.6 }

// Shows the controllers one reading for some steps, and returns a letter for each step's pump.
fn Controllers.pumping(edit self, shown: Reading, steps: Int, is_circulating: Bool = true) -> Text {
  var letters = ""
  for _ in 0..steps {
    letters.add(match @decide(shown, is_circulating).running {
      some(:chlorine) => "C"
      some(:acid) => "A"
      none => "."
    })
  }

  letters
}

fn with_chlorine(chlorine: Tuning) -> Controllers { Controllers(Setting { ..on_off, chlorine }) }

test "on/off controllers dose for low chlorine and for a high pH" {
  var controllers = Controllers(on_off)
  expect controllers.pumping(on_target, 2) == ".."
  expect controllers.pumping(Reading { chlorine: 1.999, ph: 7.0 }, 2) == "CC"
  expect controllers.pumping(Reading { chlorine: 3.0, ph: 7.401 }, 2) == "AA"
  expect controllers.pumping(Reading { chlorine: 3.0, ph: 7.0 }, 2) == ".."
}

test "priority settles which pump runs" {
  (priority, expected) =
    each((Priority.chlorine, "CCCC"), (Priority.acid, "AAAA"), (Priority.alternate, "CACA"))

  var controllers = Controllers(Setting { ..on_off, priority })
  expect controllers.pumping(needs_both, 4) == expected
}

test "a quarter of the band runs the pump one step in four" {
  var controllers = with_chlorine(Tuning { target: 2.0, band: 2.0 })
  expect controllers.pumping(needs_chlorine, 8) == "...C...C"
}

test "a held pump keeps its turn, and builds up no backlog" {
  ph = Tuning { target: 7.4, band: 0.8 }
  var controllers = Controllers(Setting { ..on_off, ph, priority: :chlorine })
  expect controllers.pumping(needs_both, 40) == "C".repeat(40)
  expect controllers.pumping(Reading { chlorine: 2.0, ph: 7.6 }, 5) == "A...A"
}

test "the reset builds up, keeps dosing on target, and stops at the pump's full rate" {
  var controllers = with_chlorine(Tuning { target: 2.0, band: 2.0, reset_minutes: 2 })
  expect controllers.pumping(needs_chlorine, 100) == ".." + "C".repeat(98)
  expect controllers.pumping(on_target, 3) == "CCC"
  expect controllers.pumping(Reading { chlorine: 4.0, ph: 7.4 }, 2) == ".."
  expect controllers.pumping(on_target, 3) == "..."
}

test "a stop in circulation neither doses nor winds the reset up" {
  var controllers = with_chlorine(Tuning { target: 2.0, band: 2.0, reset_minutes: 2 })
  expect controllers.pumping(needs_both, 60, is_circulating: false) == ".".repeat(60)
  expect controllers.pumping(on_target, 3) == "..."
}
