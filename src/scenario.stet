// What the operator enters: the pool, its daily timetable, the settings to compare and the trials.
//
// The ranges on numbers are far wider than any real pool needs. They catch a slip of sign and keep
// the arithmetic finite, but a slip of unit can pass: acid of 1,000 mol/L is accepted.
import format { Flat }
import json { Json }
import math { pi }
import ./schedule { ClockTime, Days, Minute, Period }
import ./water { Level, Water }

pub type Name = Text where is_name(it), "can't be blank, or contain control characters"
pub type Amount = F64 where 0.0 <= it <= 1.0e6, "must be 0 to 1000000"
pub type Volume = F64 where 0.1 <= it <= 1.0e6, "must be 0.1 to 1000000"
pub type Share = F64 where 0.0 <= it <= 1.0, "must be 0 to 1"
pub type TestedPh = F64 where 4.5 <= it <= 14.0, "must be 4.5 to 14"
pub type Strength = F64 where 0.0 < it <= 1000.0, "must be above 0, and at most 1000"
pub type PumpRate = F64 where 0.0 <= it <= 10_000.0, "must be 0 to 10000"
pub type Threshold = Level where 0 <= it <= 1_000_000, "must be 0 to 1000000"
pub type Percent = Int where 0 <= it <= 1000, "must be 0 to 1000"
pub type TrialName = Name where it != as_entered, "can't be \"as entered\""

// What the run with no trial is called.
pub const as_entered = "as entered"

fn is_name(text: Str) -> Bool {
  not text.is_blank() and not text.chars.any(char => char.is_unsafe_to_print() or char < ' ')
}

pub data Range is Json { min: Threshold, max: Threshold } where min <= max, "has min above max"
pub type PhRange = Range where it.max <= 14, "can't go above pH 14"
pub data Limits is Json { chlorine: Range, ph: PhRange }

pub data WaterTest is Json { chlorine: Amount, ph: TestedPh, alkalinity: Amount }

pub fn WaterTest.water(self) -> Water? { Water.from_test(@chlorine, @ph, @alkalinity) }

pub data Zone is Json {
  name: Name,
  volume_m3: Volume,
  flow_m3_per_hour: Amount,
  sun_exposure: Share = 0.0,
  water_test: WaterTest,
}

pub data Mixing is Json { between: (Name, Name), m3_per_hour: Amount }
  where between.0 != between.1, "must be between two different zones"

pub data Visit is Json { period: Flat<Period>, count: u32, zone: Name? }
pub data Sunlight is Json { period: Flat<Period>, peak_loss_per_hour: Amount }

pub data Rates is Json {
  chlorine_g_per_visitor_hour: Amount = 4.0,
  chlorine_decay_per_hour: Amount = 0.02,
  degassing_per_hour: Amount = 0.04,
}

pub data Sampling is Json { zone: Name?, delay_minutes: u32, response_minutes: Amount = 0.0 }
pub data ChlorinePump is Json { litres_per_hour: PumpRate, strength_g_per_litre: Strength }
pub data AcidPump is Json { litres_per_hour: PumpRate, strength_mol_per_litre: Strength }

// One controller's knobs. A band of 0 makes it on/off, and 0 reset minutes turn the reset off.
pub data Tuning is Json { target: Threshold, band: Threshold = 0, reset_minutes: u32 = 0 }
  where reset_minutes == 0 or band > 0, "needs a band to go with reset_minutes"

pub type PhTuning = Tuning where it.target <= 14, "can't have a target above pH 14"

// Which pump runs when both are due.
pub type Priority = chlorine | acid | alternate

pub data Setting is Json {
  name: Name,
  chlorine: Tuning,
  ph: PhTuning,
  priority: Priority = :alternate,
  boosts: List<Period> = [],
}

// Whether the clock calls for chlorine in the step that begins at this minute.
pub fn Setting.is_boosted(self, minute: Int) -> Bool {
  claim result == any boost in @boosts { boost.covers(minute) }

  @boosts.any(boost => boost.covers(minute))
}

// A harder day, or several, as changes to the scenario as entered.
pub data Trial is Json {
  name: TrialName,
  visitors_percent: Percent = 100,
  sun_percent: Percent = 100,
  flow_percent: Percent = 100,
  chlorine_strength_percent: Percent = 100,
  delay_minutes: u32? = none,
  extra_visitors: List<Visit> = [],
  extra_stops: List<Period> = [],
  days: Days = 1,
}
  where flow_percent > 50 or delay_minutes is not none,
    "needs delay_minutes to go with a flow_percent of 50 or less"

pub data Scenario {
  tested_at: ClockTime,
  opening_hours: List<Period>,
  limits: Limits,
  zones: List<Zone>,
  mixing: List<Mixing> = [],
  circulation_stops: List<Period> = [],
  visitors: List<Visit> = [],
  sunlight: Sunlight?,
  rates: Rates = Rates {},
  sensor: Sampling,
  chlorine_pump: ChlorinePump,
  acid_pump: AcidPump,
  settings: List<Setting>,
  trials: List<Trial> = [],
  days: Days = 1,
}
  where opening_hours.size > 0, "needs at least one period in opening_hours",
    has_some_flow(zones), "needs a zone with some flow",
    settings.size > 0, "needs at least one setting"

// Only a trial can ask for more than one day.
pub Scenario is Json { skip days }

pub fn has_some_flow(zones: [Zone]) -> Bool { zones.any(zone => zone.flow_m3_per_hour >= 0.001) }

pub fn Scenario.find_zone(self, name: Str) -> Int? { @zones.find_where(zone => zone.name == name) }

// For a zone that the scenario itself names.
pub fn Scenario.zone_index(self, name: Str) -> Int {
  @find_zone(name) else panic("zone names are checked as a scenario is read")
}

// Each zone's share of the water that goes through the plant.
pub fn Scenario.flow_shares(self) -> List<F64> {
  total = @zones.sum(zone => zone.flow_m3_per_hour)
  @zones.map(zone => zone.flow_m3_per_hour / total)
}

// Whether water circulates in the step that begins at this minute.
pub fn Scenario.is_circulating(self, minute: Int) -> Bool {
  claim result == every stop in @circulation_stops { not stop.covers(minute) }

  not @circulation_stops.any(stop => stop.covers(minute))
}

pub fn Scenario.visitor_count(self, minute: Minute) -> Int {
  @visitors.sum(visit => if visit.period.value.covers(minute) { Int(visit.count) } else { 0 })
}

// The rate at which sunlight destroys chlorine in unshaded water, halfway through a step.
pub fn Scenario.sun_loss_per_hour(self, minute: Minute) -> F64 {
  sunlight = @sunlight else return 0.0
  daytime = sunlight.period.value
  if not daytime.covers(minute) { return 0.0 }
  progress = (F64(daytime.elapsed(minute)) + 0.5) / F64(daytime.length())
  sunlight.peak_loss_per_hour * (pi * progress).sin()
}

// Whether the pool is open for the step that begins at this minute.
pub fn Scenario.is_open_for_step(self, minute: Int) -> Bool {
  @opening_hours.any(hours => hours.covers(minute))
}

// Opening hours include the moment that the doors open, and the moment that they close.
pub fn Scenario.is_open_at_moment(self, minute: Minute) -> Bool {
  claim result == any hours in @opening_hours { is_between(hours.from, minute, hours.to) }

  @is_open_for_step(minute) or @is_open_for_step(minute - 1)
}

spec fn is_between(from: ClockTime, minute: Int, to: ClockTime) -> Bool {
  time = minute.floor_mod(1440)
  if from.minute < to.minute {
    from.minute <= time <= to.minute
  } else {
    from.minute <= time or time <= to.minute
  }
}

pub fn Scenario.opens_at(self, minute: Minute) -> Bool {
  // A period begins, and none was running up to then.
  spec begins = any hours in @opening_hours { hours.from.minute == minute % 1440 }
  claim result == (begins and every hours in @opening_hours { not hours.covers(minute - 1) })

  @is_open_for_step(minute) and not @is_open_for_step(minute - 1)
}
