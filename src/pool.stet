// The water in each zone, and what a minute of the day does to it.
import ./scenario { Scenario, Zone }
import ./schedule { Minute }
import ./water { Exposure, Reading, Water, share_per_minute }

// A step takes a `Pump?`, so there's no way to ask for both.
pub type Pump = chlorine | acid

const litres_per_m3 = 1000.0

// What a pump delivers in one step.
pub fn dose_litres(plan: Scenario, pump: Pump) -> F64 {
  match pump {
    :chlorine => plan.chlorine_pump.litres_per_hour / 60.0
    :acid => plan.acid_pump.litres_per_hour / 60.0
  }
}

fn chemical(plan: Scenario, pump: Pump) -> Water {
  // Each pump delivers its own chemical, and none of the other's.
  claim water.hypochlorite.calls.size == if pump == :chlorine { 1 } else { 0 }
  claim water.strong_acid.calls.size == if pump == :acid { 1 } else { 0 }

  match pump {
    :chlorine => water.hypochlorite(plan.chlorine_pump.strength_g_per_litre)
    :acid => water.strong_acid(plan.acid_pump.strength_mol_per_litre)
  }
}

// The waters are in the order of the scenario's zones.
pub type Pool { pub readonly waters: List<Water> }

pub fn Pool.new(plan: Scenario) -> Pool {
  Pool {
    waters: plan.zones.map(zone => {
      zone.water_test.water() else panic("water tests are checked as a scenario is read")
    }),
  }
}

pub fn Pool.readings(self) -> List<Reading> {
  claim result.size == @waters.size
  claim every index, zone in @waters { result[index] == zone.reading() }

  @waters.map(zone => zone.reading())
}

// The water that's at the mouth of the sampling line.
pub fn Pool.sample(self, plan: Scenario) -> Reading {
  name = plan.sensor.zone else return @outflow(plan).reading()
  @waters[plan.zone_index(name)].reading()
}

// Runs the step that begins at this minute. This is the only way for a chemical to get in.
pub fn Pool.step(edit self, plan: Scenario, minute: Minute, pump: Pump?) {
  // No chemical is dosed while the circulation is stopped.
  proved require pump is none or every stop in plan.circulation_stops { not stop.covers(minute) }

  // A step draws one dose from the pump that it's given, and none from the other.
  claim chemical.calls.size == if pump is none { 0 } else { 1 }
  claim before chemical(_, dosed) { pump == dosed }
  claim never uses water.hypochlorite except [chemical]
  claim never uses water.strong_acid except [chemical]

  // Half of the mixing comes on each side. If a dose came last, it would be read before any of it
  // had spread, which overstates the gaps between zones.
  @mix(plan, minutes: 0.5)
  @react(plan, minute)
  if plan.is_circulating(minute) { @circulate(plan, pump) }
  @mix(plan, minutes: 0.5)
}

fn Pool.react(edit self, plan: Scenario, minute: Minute) {
  crowding = visitors_per_m3(plan, minute)
  sun_loss = plan.sun_loss_per_hour(minute)
  for index, zone in plan.zones {
    @waters[index] = @waters[index].after_minute(Exposure {
      added_demand: crowding[index] * plan.rates.chlorine_g_per_visitor_hour / 60.0,
      chlorine_loss_per_hour: plan.rates.chlorine_decay_per_hour + sun_loss * zone.sun_exposure,
      degassing_per_hour: plan.rates.degassing_per_hour,
    })
  }
}

fn visitors_per_m3(plan: Scenario, minute: Minute) -> List<F64> {
  var crowding = List.filled(plan.zones.size, 0.0), roaming = 0.0
  for visit in plan.visitors {
    if not visit.period.value.covers(minute) { continue }
    if visit.zone is some(name) {
      index = plan.zone_index(name)
      crowding[index] += F64(visit.count) / plan.zones[index].volume_m3
    } else {
      roaming += F64(visit.count)
    }
  }

  pool_volume = plan.zones.sum(zone => zone.volume_m3)
  crowding.map(own => own + roaming / pool_volume)
}

// The difference between two zones decays exponentially, so fast mixing can't overshoot.
fn Pool.mix(edit self, plan: Scenario, minutes: F64) {
  for link in plan.mixing {
    (a, b) = (plan.zone_index(link.between.0), plan.zone_index(link.between.1))
    (volume_a, volume_b) = (plan.zones[a].volume_m3, plan.zones[b].volume_m3)
    equalizing_m3 = volume_a * volume_b / (volume_a + volume_b)
    swapped_m3 = equalizing_m3 * share_per_minute(minutes * link.m3_per_hour / equalizing_m3)
    (water_a, water_b) = (@waters[a], @waters[b])
    @waters[a] = water_a.blend(water_b, swapped_m3 / volume_a)
    @waters[b] = water_b.blend(water_a, swapped_m3 / volume_b)
  }
}

// The plant mixes what it draws from the zones, doses it, and gives each as much as it took.
fn Pool.circulate(edit self, plan: Scenario, pump: Pump?) {
  var treated = @outflow(plan)
  if pump is some(running) {
    treated_litres = plan.zones.sum(drawn_m3) * litres_per_m3
    treated = treated.plus(chemical(plan, running), dose_litres(plan, running) / treated_litres)
  }

  for index, zone in plan.zones {
    @waters[index] = @waters[index].blend(treated, drawn_m3(zone) / zone.volume_m3)
  }
}

// The mixture that reaches the plant.
fn Pool.outflow(self, plan: Scenario) -> Water {
  total_m3 = plan.zones.sum(drawn_m3)
  var mixture = Water {}
  for index, zone in plan.zones {
    mixture = mixture.plus(@waters[index], drawn_m3(zone) / total_m3)
  }

  mixture
}

// How much of the water that a zone begins a step with goes to the plant. It's never more than the
// zone holds, however small the zone is.
fn drawn_m3(zone: Zone) -> F64 {
  zone.volume_m3 * share_per_minute(zone.flow_m3_per_hour / zone.volume_m3)
}
