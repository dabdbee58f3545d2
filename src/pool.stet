// The water in each zone, and what each minute does to it.
import ./scenario { Scenario }
import ./schedule { Minute }
import ./transport { Transport }
import ./water { Exposure, Reading, Water }

// A step takes a `Pump?`, so there's no way to ask for both.
pub type Pump = chlorine | acid

const litres_per_m3 = 1000.0

pub fn litres_per_hour(plan: Scenario, pump: Pump) -> F64 {
  match pump {
    :chlorine => plan.chlorine_pump.litres_per_hour
    :acid => plan.acid_pump.litres_per_hour
  }
}

// What a pump delivers in one step.
fn dose_litres(plan: Scenario, pump: Pump) -> F64 { litres_per_hour(plan, pump) / 60.0 }

fn chemical(plan: Scenario, pump: Pump) -> Water {
  // Each pump delivers its own chemical, and none of the other's.
  claim water.hypochlorite.calls.size == if pump == :chlorine { 1 } else { 0 }
  claim water.strong_acid.calls.size == if pump == :acid { 1 } else { 0 }

  match pump {
    :chlorine => water.hypochlorite(plan.chlorine_pump.strength_g_per_litre)
    :acid => water.strong_acid(plan.acid_pump.strength_mol_per_litre)
  }
}

// The waters are in the order of the scenario's zones.
pub type Pool { pub readonly waters: List<Water>, circulating: Transport, stopped: Transport }

pub fn Pool.new(plan: Scenario) -> Pool {
  Pool {
    waters: plan.zones.map(zone => {
      zone.water_test.water() else panic("water tests are checked as a scenario is read")
    }),
    circulating: Transport(plan, is_circulating: true),
    stopped: Transport(plan, is_circulating: false),
  }
}

pub fn Pool.readings(self) -> List<Reading> {
  claim result.size == @waters.size
  claim every index, zone in @waters { result[index] == zone.reading() }

  @waters.map(zone => zone.reading())
}

// The water that's at the mouth of the sampling line.
pub fn Pool.sample(self, plan: Scenario) -> Reading {
  name = plan.sensor.zone else return @outflow(plan).reading()
  @waters[plan.zone_index(name)].reading()
}

// Runs the step that begins at this minute. This is the only way for a chemical to get in.
pub fn Pool.step(edit self, plan: Scenario, minute: Minute, pump: Pump?) {
  // No chemical is dosed while the circulation is stopped.
  proved require pump is none or every stop in plan.circulation_stops { not stop.covers(minute) }

  claim @waters.size == old @waters.size

  // A step draws one dose from the pump that it's given, and none from the other.
  claim chemical.calls.size == if pump is none { 0 } else { 1 }
  claim before chemical(_, dosed) { pump == dosed }
  claim never uses water.hypochlorite except [chemical]
  claim never uses water.strong_acid except [chemical]

  (dosed, dose_m3) = match pump {
    some(running) => (chemical(plan, running), dose_litres(plan, running) / litres_per_m3)
    none => (Water {}, 0.0)
  }

  // The water moves, and the pump runs, for half a minute on each side of the reactions.
  is_circulating = plan.is_circulating(minute)
  @move(is_circulating, dosed, dose_m3 / 2.0)
  @react(plan, minute)
  @move(is_circulating, dosed, dose_m3 / 2.0)
}

fn Pool.move(edit self, is_circulating: Bool, dosed: Water, dose_m3: F64) {
  transport = if is_circulating { @circulating } else { @stopped }
  @waters = transport.moved(@waters, dosed, dose_m3)
}

fn Pool.react(edit self, plan: Scenario, minute: Minute) {
  crowding = visitors_per_m3(plan, minute)
  sun_loss = plan.sun_loss_per_hour(minute)
  for index, zone in plan.zones {
    @waters[index] = @waters[index].after_minute(Exposure {
      added_demand: crowding[index] * plan.rates.chlorine_g_per_visitor_hour / 60.0,
      chlorine_loss_per_hour: plan.rates.chlorine_decay_per_hour + sun_loss * zone.sun_exposure,
      degassing_per_hour: plan.rates.degassing_per_hour,
    })
  }
}

fn visitors_per_m3(plan: Scenario, minute: Minute) -> List<F64> {
  var crowding = List.filled(plan.zones.size, 0.0), roaming = 0.0
  for visit in plan.visitors {
    if not visit.period.value.covers(minute) { continue }
    if visit.zone is some(name) {
      index = plan.zone_index(name)
      crowding[index] += F64(visit.count) / plan.zones[index].volume_m3
    } else {
      roaming += F64(visit.count)
    }
  }

  pool_volume = plan.zones.sum(zone => zone.volume_m3)
  crowding.map(own => own + roaming / pool_volume)
}

// The mixture that reaches the plant.
fn Pool.outflow(self, plan: Scenario) -> Water {
  var mixture = Water {}
  for index, share in plan.flow_shares() { mixture = mixture.plus(@waters[index], share) }
  mixture
}
