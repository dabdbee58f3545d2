fn tested(chlorine: F64 = 2.0, ph: F64 = 7.4, alkalinity: F64 = 100.0) -> Water {
  Water.from_test(chlorine, ph, alkalinity) else panic("that water is possible")
}

fn after_hour(start: Water, exposure: Exposure) -> Water {
  var water = start
  for _ in 0..60 { water = water.after_minute(exposure) }
  water
}

test "water reads exactly as it was tested" {
  ph = each(5.0, 7.0, 7.2, 7.6, 8.4, 10.0)
  water = tested(1.5, ph, each(20.0, 100.0, 1000.0))
  expect water.reading() == Reading { chlorine: 1.5, ph: level(ph) }
}

expect Water.from_test(20.0, 9.0, 5.0) is none

// At pH 10, hydroxide alone is 0.1 meq/L, which is 5.004 mg/L of alkalinity.
expect Water.from_test(0.0, 10.0, 5.0) is none
expect Water.from_test(0.0, 10.0, 5.01) is not none

test "pure water, dilute acid and baking soda have their textbook pH" {
  expect Water {}.reading().ph == 7.0
  expect strong_acid(0.001).reading().ph == 3.0
  expect (Water { alkalinity: 10.0, carbon: 10.0 }.ph() - 8.34).abs() < 0.01
}

// By Henderson and Hasselbalch, 2 meq/L at pH 7.4 holds 0.178 mmol/L of carbon dioxide, and
// 0.1 meq/L of acid takes it to 6.35 + log(1.9 / 0.278) = 7.18. With 0.5 meq/L, it's 6.79.
test "alkalinity resists a dose of acid" {
  (alkalinity, expected) = each((100.0, 7.18), (25.0, 6.79))
  dosed = tested(0.0, 7.4, alkalinity).plus(strong_acid(10.0), 1.0e-5)
  expect (dosed.ph() - expected).abs() < 0.01
}

test "hypochlorite raises the pH, and most of that is undone as it's spent" {
  dosed = tested(0.0).plus(hypochlorite(100.0), 3.0e-5)
  expect dosed.reading().chlorine == 3.0
  expect dosed.ph() > 7.45
  expect 7.4 < after_hour(dosed, Exposure { chlorine_loss_per_hour: 20.0 }).ph() < 7.41
}

test "chlorine halves in its half-life" {
  exposure = Exposure { chlorine_loss_per_hour: F64(2).ln() }
  expect after_hour(tested(), exposure).reading().chlorine == 1.0
}

test "dirt uses up its own weight of chlorine, and more slowly at a high pH" {
  exposure = Exposure { added_demand: 0.01 }
  neutral = after_hour(tested(ph: 7.0), exposure)
  expect level(neutral.chlorine - neutral.demand) == 1.4
  expect neutral.demand < after_hour(tested(ph: 8.0), exposure).demand / 2.0
}

test "dirt waits when the chlorine has run out" {
  swamped = after_hour(tested(), Exposure { added_demand: 50.0 })
  expect swamped.chlorine == 0.0
  expect level(swamped.demand) == 2998.0
}

test "losing carbon dioxide raises the pH and leaves the alkalinity" {
  aired = after_hour(tested(), Exposure { degassing_per_hour: 0.1 })
  expect 7.43 < aired.ph() < 7.45
  expect aired.alkalinity == tested().alkalinity
}
