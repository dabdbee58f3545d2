// Scenarios and runs for the tests to start from. For the text of a scenario file, see
// inputs.tests.
import format { Flat }
import ./dosing { Action }
import ./scenario { AcidPump, ChlorinePump, Limits, Range, Rates, Sampling, Scenario }
import ./scenario { Setting, Tuning, Visit, WaterTest, Zone }
import ./schedule { ClockTime, Period }
import ./simulation { Snapshot }
import ./water { Reading }

pub fn time(text: Str) -> ClockTime { ClockTime.read(text) else panic("that's a time") }

pub fn period(from: Str, to: Str) -> Period { Period { from: time(from), to: time(to) } }

pub fn visit(from: Str, to: Str, count: u32, zone: Str? = none) -> Visit {
  Visit { period: Flat(period(from, to)), count, zone }
}

pub fn zone_of(name: Str, volume_m3: F64, flow_m3_per_hour: F64, chlorine: F64 = 2.0) -> Zone {
  water_test = WaterTest { chlorine, ph: 7.4, alkalinity: 100.0 }
  Zone { name, volume_m3, flow_m3_per_hour, water_test }
}

// A pool that's on target, and where nothing happens unless a test adds it.
pub fn still_pool() -> Scenario {
  Scenario {
    tested_at: time("06:00"),
    opening_hours: [period("08:00", "20:00")],
    limits: Limits { chlorine: Range { min: 1.0, max: 3.0 }, ph: Range { min: 7.2, max: 7.6 } },
    zones: [zone_of("shallow", 100.0, 30.0), zone_of("deep", 300.0, 90.0)],
    sunlight: none,
    rates: Rates { chlorine_decay_per_hour: 0.0, degassing_per_hour: 0.0 },
    sensor: Sampling { zone: none, delay_minutes: 10 },
    chlorine_pump: ChlorinePump { litres_per_hour: 12.0, strength_g_per_litre: 100.0 },
    acid_pump: AcidPump { litres_per_hour: 6.0, strength_mol_per_litre: 3.0 },
    settings: [
      Setting { name: "plain", chlorine: Tuning { target: 2.0 }, ph: Tuning { target: 7.4 } },
    ],
  }
}

// The still pool, with a lesson in its shallow zone from 09:00 to 10:00.
pub fn with_lesson(delay_minutes: u32 = 10, swimmers: u32 = 60) -> Scenario {
  var plan = Scenario { ..still_pool(), visitors: [visit("09:00", "10:00", swimmers, "shallow")] }
  plan.sensor.delay_minutes = delay_minutes
  plan
}

pub const ideal = Reading { chlorine: 2.0, ph: 7.4 }

// A made-up run of the still pool. Everything is ideal, including what the sensor shows, except
// that the deep zone has this reading from the first minute to the last.
pub fn run_with(reading: Reading, first: Int, last: Int) -> List<Snapshot> {
  List.filled_by(26 * 60 + 1, step => {
    minute = 6 * 60 + step
    deep = if first <= minute <= last { reading } else { ideal }
    Snapshot { minute, zones: [ideal, deep], shown: ideal, action: Action {} }
  })
}
