import format { Flat }
import json
import random
import ./fixtures { period, still_pool, visit, zone_of }
import ./plain_model
import ./scenario { Mixing, Sunlight }
import ./scenario_file
import ./water { level }

// The pool after this many steps from midnight.
fn after(plan: Scenario, minutes: Minute, pump: Pump? = none) -> Pool {
  var pool = Pool(plan)
  for minute in 0..minutes { pool.step(plan, minute, pump) }
  pool
}

// All that the pool holds, in grams and moles.
fn Pool.contents(self, plan: Scenario) -> Water {
  var total = Water {}
  for index, zone in plan.zones { total = total.plus(@waters[index], zone.volume_m3) }
  total
}

fn Pool.chlorine(self) -> List<water.Level> { @readings().map(reading => reading.chlorine) }

test "moving water makes and loses nothing, and never overshoots" (
  volumes: [u8; 3],
  flows: [u16; 3],
  m3_per_hour: u16,
) {
  var plan = still_pool()
  plan.zones = List.filled_by(3, index => {
    zone_of("{index}", F64(volumes[index]) + 0.1, F64(flows[index]) + 0.01, F64(index) + 1.0)
  })

  plan.mixing = [Mixing { between: ("0", "2"), m3_per_hour: F64(m3_per_hour) }]
  pool = after(plan, 5)
  (start, end) = (Pool(plan).contents(plan), pool.contents(plan))
  expect (end.chlorine - start.chlorine).abs() < 1.0e-9
  expect (end.alkalinity - start.alkalinity).abs() < 1.0e-9
  expect (end.carbon - start.carbon).abs() < 1.0e-9
  expect pool.chlorine().all(chlorine => 1.0 <= chlorine <= 3.0)
}

test "the strongest currents make and lose nothing in eight days, between zones of any size" {
  var plan = still_pool()
  plan.zones = List.filled_by(3, index => {
    zone_of("{index}", each(0.1, 1.0e6), each(0.001, 1.0e6), F64(index) + 1.0)
  })

  plan.mixing = [Mixing { between: ("0", "2"), m3_per_hour: 1.0e6 }]
  (start, end) = (Pool(plan).contents(plan), after(plan, 8 * 1440).contents(plan))
  expect (end.chlorine / start.chlorine - 1.0).abs() < 1.0e-9
}

table ZoneSize | m3: F64 {
  inlet        | 1.0
  spa          | 4.0
  paddling     | 30.0
  main         | 300.0
}

table Current | m3_per_hour: F64 {
  strong      | 400.0
  brisk       | 100.0
  gentle      | 10.0
  still       | 0.0
}

data DrawnZone { size: ZoneSize, flow: Current, chlorine: u8, swap_with_next: Current }

// Each zone mixes with the next, and the last with the first. The plant stops in the second minute.
fn ring_of(zones: [DrawnZone]) -> Scenario {
  Scenario {
    ..still_pool(),
    zones: List.filled_by(zones.size, index => {
      drawn = zones[index]
      zone_of("{index}", drawn.size.m3, drawn.flow.m3_per_hour + 0.01, F64(drawn.chlorine % 5))
    }),
    mixing: List.filled_by(zones.size, index => {
      between = ("{index}", "{(index + 1) % zones.size}")
      Mixing { between, m3_per_hour: zones[index].swap_with_next.m3_per_hour }
    }),
    circulation_stops: [period("00:01", "00:02")],
  }
}

// The tolerances are about what a poolside photometer can tell apart.
test "in zones of any size, water and doses spread as in a plain model with finer steps" (
  zones: [DrawnZone; 3],
  pumps: [Pump?; 3],
) {
  plan = ring_of(zones)
  var pool = Pool(plan), tanks = plain_model.fill(plan)
  for minute in 0..3 {
    pump = if plan.is_circulating(minute) { pumps[minute] } else { none }
    pool.step(plan, minute, pump)
    plain_model.advance(plan, edit tanks, minute, pump, substeps: 600)
    for index, zone in pool.waters {
      expect (zone.chlorine - tanks[index].chlorine_mg_per_litre()).abs() < 0.05
      expect (zone.ph() - tanks[index].ph()).abs() < 0.01
    }
  }
}

test "the order in which zones and their mixing are listed makes no difference" (
  zones: [DrawnZone; 4],
  pump: Pump?,
  seed: u64,
) {
  plan = ring_of(zones)
  var shuffled = copy plan, rng = random.new(seed)
  rng.shuffle(edit shuffled.zones)
  rng.shuffle(edit shuffled.mixing)
  var one = after(plan, 1, pump), other = after(shuffled, 1, pump)
  one.step(plan, 1, none)
  other.step(shuffled, 1, none)
  for index, zone in shuffled.zones {
    expected = one.waters[plan.zone_index(zone.name)]
    expect (other.waters[index].chlorine - expected.chlorine).abs() < 1.0e-9
    expect (other.waters[index].alkalinity - expected.alkalinity).abs() < 1.0e-9
  }
}

test "an hour of one pump adds its own chemical and no other" {
  plan = still_pool()
  start = Pool(plan).contents(plan)
  chlorinated = after(plan, 60, :chlorine).contents(plan)
  expect level(chlorinated.chlorine - start.chlorine) == 1200.0
  expect level(chlorinated.alkalinity - start.alkalinity) == level(1200.0 / 70.906 * 1.05)

  acidified = after(plan, 60, :acid).contents(plan)
  expect level(acidified.chlorine - start.chlorine) == 0.0
  expect level(start.alkalinity - acidified.alkalinity) == 18.0
}

test "a zone with no flow gets no chemical" {
  plan = Scenario {
    ..still_pool(),
    zones: [zone_of("main", 100.0, 30.0), zone_of("steps", 9.0, 0.0)],
  }

  expect after(plan, 5, :chlorine).chlorine() == [3.0, 2.0]
}

test "only mixing moves water while the circulation is stopped" {
  var plan = still_pool()
  plan.zones = [zone_of("a", 100.0, 30.0, 1.0), zone_of("b", 100.0, 30.0, 3.0)]
  plan.circulation_stops = [period("00:00", "01:00")]
  expect after(plan, 60).chlorine() == [1.0, 3.0]

  // The difference falls to 1/e in the hour.
  plan.mixing = [Mixing { between: ("a", "b"), m3_per_hour: 50.0 }]
  expect after(plan, 60).chlorine() == [1.632, 2.368]
}

test "visitors use chlorine where they swim" {
  var plan = still_pool()
  plan.circulation_stops = [period("00:00", "24:00")]

  // At 4 g each, that's 100 g from the 100 m³ zone, and 80 g from all 400 m³.
  plan.visitors = [visit("00:00", "01:00", 25, "shallow"), visit("00:30", "01:30", 20)]
  expect after(plan, 600).chlorine() == [0.8, 1.8]
}

test "groups in the same zone add up" {
  var plan = Scenario { ..still_pool(), circulation_stops: [period("00:00", "24:00")] }
  plan.visitors = [visit("00:00", "01:00", 10, "shallow"), visit("00:00", "01:00", 15, "shallow")]
  expect after(plan, 600).chlorine() == [1.0, 2.0]
}

test "sunlight takes chlorine by day, and not from the shade" {
  var plan = still_pool()
  plan.circulation_stops = [period("00:00", "24:00")]
  plan.sunlight = Sunlight { period: Flat(period("01:00", "03:00")), peak_loss_per_hour: 0.5 }
  plan.zones[0].sun_exposure = 1.0
  expect after(plan, 60).chlorine() == [2.0, 2.0]

  // Half a sine wave averages 2/π of its peak, which leaves 2 exp(-2/π).
  expect after(plan, 240).chlorine() == [1.058, 2.0]
}

test "sunlight is refused exactly when it has some strength, yet takes no chlorine" {
  var dark = still_pool()
  dark.zones.push(zone_of("corner", 50.0, 0.0))
  for edit zone in dark.zones { zone.sun_exposure = each(0.0, 0.001, 1.0) }
  peak_loss_per_hour = each(0.0, 0.001, 0.5)
  sunlight = Sunlight { period: Flat(period("00:00", "00:10")), peak_loss_per_hour }
  sunny = Scenario { ..dark, sunlight }

  expect scenario_file.parse(json.encode(dark)) succeeds
  if peak_loss_per_hour > 0.0 and after(sunny, 10).waters == after(dark, 10).waters {
    expect scenario_file.parse(json.encode(sunny)) fails scenario_file.Invalid {
      path: "sunlight",
      ..,
    }
  } else {
    expect scenario_file.parse(json.encode(sunny)) succeeds
  }
}

test "sunlight that crosses midnight peaks halfway through, and is taken in the middle of a step" {
  sunlight = Sunlight { period: Flat(period("23:59", "00:02")), peak_loss_per_hour: 1.0 }
  plan = Scenario { ..still_pool(), sunlight }
  losses = [1438, 1439, 1440, 1441, 1442].map(minute => level(plan.sun_loss_per_hour(minute)))
  expect losses == [0.0, 0.5, 1.0, 0.5, 0.0]
}

test "the sample is from the named zone, or else from all of the outflow" {
  var plan = still_pool()
  plan.zones[0].water_test.chlorine = 1.0
  expect Pool(plan).sample(plan).chlorine == 1.75
  plan.sensor.zone = "shallow"
  expect Pool(plan).sample(plan).chlorine == 1.0
}

// The sample from zones with equal flows, which were tested at these hundredths of a mg/L.
fn mixed_sample(hundredths: [u8]) -> water.Level {
  var plan = still_pool()
  plan.zones = List.filled_by(hundredths.size, index => {
    zone_of("{index}", 100.0, 30.0, F64(hundredths[index]) / 100.0)
  })

  Pool(plan).sample(plan).chlorine
}

// The mean is 1.2625.
test "a sample that's halfway between two readings is the same in any order of the zones" {
  tests: List<u8> = [199, 142, 82, 82]
  var swapped = copy tests
  swapped.swap(each(0..4), each(0..4))
  expect mixed_sample(swapped) == mixed_sample(tests)
}

test "a mixed sample is the exact mean of the tests, rounded" (hundredths: [u8; 4]) {
  total = water.Level.units(hundredths.sum(each_test => Int(each_test) * 10))
  expect mixed_sample(hundredths) == total.div(4, :half_even)
}
