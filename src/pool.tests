import format { Flat }
import ./fixtures { period, still_pool, visit, zone_of }
import ./scenario { Mixing, Sunlight }
import ./water { level }

// The pool after this many steps from midnight.
fn after(plan: Scenario, minutes: Minute, pump: Pump? = none) -> Pool {
  var pool = Pool(plan)
  for minute in 0..minutes { pool.step(plan, minute, pump) }
  pool
}

// All that the pool holds, in grams and moles.
fn Pool.contents(self, plan: Scenario) -> Water {
  var total = Water {}
  for index, zone in plan.zones { total = total.plus(@waters[index], zone.volume_m3) }
  total
}

fn Pool.chlorine(self) -> List<water.Level> { @readings().map(reading => reading.chlorine) }

test "moving water makes and loses nothing, and never overshoots" (
  volumes: [u8; 3],
  flows: [u16; 3],
  m3_per_hour: u16,
) {
  var plan = still_pool()
  plan.zones = List.filled_by(3, index => {
    zone_of("{index}", F64(volumes[index]) + 0.1, F64(flows[index]) + 0.01, F64(index) + 1.0)
  })

  plan.mixing = [Mixing { between: ("0", "2"), m3_per_hour: F64(m3_per_hour) }]
  pool = after(plan, 5)
  (start, end) = (Pool(plan).contents(plan), pool.contents(plan))
  expect (end.chlorine - start.chlorine).abs() < 1.0e-9
  expect (end.alkalinity - start.alkalinity).abs() < 1.0e-9
  expect (end.carbon - start.carbon).abs() < 1.0e-9
  expect pool.chlorine().all(chlorine => 1.0 <= chlorine <= 3.0)
}

test "an hour of one pump adds its own chemical and no other" {
  plan = still_pool()
  start = Pool(plan).contents(plan)
  chlorinated = after(plan, 60, :chlorine).contents(plan)
  expect level(chlorinated.chlorine - start.chlorine) == 1200.0
  expect level(chlorinated.alkalinity - start.alkalinity) == level(1200.0 / 70.906 * 1.05)

  acidified = after(plan, 60, :acid).contents(plan)
  expect level(acidified.chlorine - start.chlorine) == 0.0
  expect level(start.alkalinity - acidified.alkalinity) == 18.0
}

test "a zone with no flow gets no chemical" {
  plan = Scenario {
    ..still_pool(),
    zones: [zone_of("main", 100.0, 30.0), zone_of("steps", 9.0, 0.0)],
  }

  expect after(plan, 5, :chlorine).chlorine() == [3.0, 2.0]
}

test "only mixing moves water while the circulation is stopped" {
  var plan = still_pool()
  plan.zones = [zone_of("a", 100.0, 30.0, 1.0), zone_of("b", 100.0, 30.0, 3.0)]
  plan.circulation_stops = [period("00:00", "01:00")]
  expect after(plan, 60).chlorine() == [1.0, 3.0]

  // The difference falls to 1/e in the hour.
  plan.mixing = [Mixing { between: ("a", "b"), m3_per_hour: 50.0 }]
  expect after(plan, 60).chlorine() == [1.632, 2.368]
}

test "visitors use chlorine where they swim" {
  var plan = still_pool()
  plan.circulation_stops = [period("00:00", "24:00")]

  // At 4 g each, that's 100 g from the 100 m³ zone, and 80 g from all 400 m³.
  plan.visitors = [visit("00:00", "01:00", 25, "shallow"), visit("00:30", "01:30", 20)]
  expect after(plan, 600).chlorine() == [0.8, 1.8]
}

test "groups in the same zone add up" {
  var plan = Scenario { ..still_pool(), circulation_stops: [period("00:00", "24:00")] }
  plan.visitors = [visit("00:00", "01:00", 10, "shallow"), visit("00:00", "01:00", 15, "shallow")]
  expect after(plan, 600).chlorine() == [1.0, 2.0]
}

test "sunlight takes chlorine by day, and not from the shade" {
  var plan = still_pool()
  plan.circulation_stops = [period("00:00", "24:00")]
  plan.sunlight = Sunlight { period: Flat(period("01:00", "03:00")), peak_loss_per_hour: 0.5 }
  plan.zones[0].sun_exposure = 1.0
  expect after(plan, 60).chlorine() == [2.0, 2.0]

  // Half a sine wave averages 2/π of its peak, which leaves 2 exp(-2/π).
  expect after(plan, 240).chlorine() == [1.058, 2.0]
}

test "sunlight that crosses midnight peaks halfway through, and is taken in the middle of a step" {
  sunlight = Sunlight { period: Flat(period("23:59", "00:02")), peak_loss_per_hour: 1.0 }
  plan = Scenario { ..still_pool(), sunlight }
  losses = [1438, 1439, 1440, 1441, 1442].map(minute => level(plan.sun_loss_per_hour(minute)))
  expect losses == [0.0, 0.5, 1.0, 0.5, 0.0]
}

test "the sample is from the named zone, or else from all of the outflow" {
  var plan = still_pool()
  plan.zones[0].water_test.chlorine = 1.0
  expect Pool(plan).sample(plan).chlorine == 1.75
  plan.sensor.zone = "shallow"
  expect Pool(plan).sample(plan).chlorine == 1.0
}
