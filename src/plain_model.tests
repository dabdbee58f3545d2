// A slow, plain model of the pool, which calls none of the program's code. It takes the rates of
// change as a textbook gives them, in mol/L, and adds them all up at once, many times a minute.
import math { pi }
import ./pool { Pump }
import ./scenario { Scenario }
import ./schedule { Period }

const chlorine_mg_per_mol = 70_906.0

pub data Tank { chlorine: F64 = 0.0, dirt: F64 = 0.0, alkalinity: F64 = 0.0, carbon: F64 = 0.0 }

fn ten_to(power: F64) -> F64 { (power * F64(10).ln()).exp() }

fn gas_fraction(ph: F64) -> F64 { 1.0 / (1.0 + ten_to(ph - 6.35) + ten_to(2.0 * ph - 16.68)) }

fn carbon_charge(ph: F64) -> F64 {
  gas_fraction(ph) * (ten_to(ph - 6.35) + 2.0 * ten_to(2.0 * ph - 16.68))
}

fn other_charge(chlorine: F64, ph: F64) -> F64 {
  chlorine / (1.0 + ten_to(7.54 - ph)) + ten_to(ph - 14.0) - ten_to(-ph)
}

pub fn Tank.ph(self) -> F64 {
  var ph = 7.0, stride = 3.5
  for _ in 0..16 {
    charge = @carbon * carbon_charge(ph) + other_charge(@chlorine, ph)
    ph += if charge < @alkalinity { stride } else { -stride }
    stride /= 2.0
  }

  ph
}

pub fn Tank.chlorine_mg_per_litre(self) -> F64 { @chlorine * chlorine_mg_per_mol }

pub fn fill(plan: Scenario) -> List<Tank> {
  plan.zones.map(zone => {
    (chlorine, ph) = (zone.water_test.chlorine / chlorine_mg_per_mol, zone.water_test.ph)
    alkalinity = zone.water_test.alkalinity / 50_040.0
    Tank {
      chlorine,
      alkalinity,
      carbon: (alkalinity - other_charge(chlorine, ph)) / carbon_charge(ph),
    }
  })
}

// The model is only for periods that don't cross midnight.
fn is_during(period: Period, minute: Int) -> Bool {
  period.from.minute <= minute % 1440 < period.to.minute
}

fn Tank.add(edit self, other: Tank, times: F64) {
  @chlorine += other.chlorine * times
  @dirt += other.dirt * times
  @alkalinity += other.alkalinity * times
  @carbon += other.carbon * times
}

fn reactions_per_hour(plan: Scenario, tank: Tank, index: Int, minute: Int) -> Tank {
  zone = plan.zones[index]
  var people = 0.0, loss: F64 = plan.rates.chlorine_decay_per_hour
  for visit in plan.visitors.filter(group => is_during(group.period.value, minute)) {
    if visit.zone == zone.name { people += F64(visit.count) }
    if visit.zone is none {
      people += F64(visit.count) * zone.volume_m3 / plan.zones.sum(part => part.volume_m3)
    }
  }

  if plan.sunlight is some(sun) and is_during(sun.period.value, minute) {
    (rise, set) = (sun.period.value.from.minute, sun.period.value.to.minute)
    height = (pi * F64(minute % 1440 - rise) / F64(set - rise)).sin()
    loss += height * sun.peak_loss_per_hour * zone.sun_exposure
  }

  ph = tank.ph()
  oxidized = 3.6 * tank.dirt * tank.chlorine_mg_per_litre() / (1.0 + ten_to(ph - 7.54))
  spent = oxidized + loss * tank.chlorine
  soiling = people * plan.rates.chlorine_g_per_visitor_hour / zone.volume_m3 / chlorine_mg_per_mol
  escaping = plan.rates.degassing_per_hour * (tank.carbon * gas_fraction(ph) - 1.4e-5)
  Tank { chlorine: -spent, dirt: soiling - oxidized, alkalinity: -spent, carbon: -escaping }
}

fn dose_mol_per_hour(plan: Scenario, pump: Pump?) -> Tank {
  chlorine = plan.chlorine_pump.litres_per_hour * plan.chlorine_pump.strength_g_per_litre / 70.906
  acid = plan.acid_pump.litres_per_hour * plan.acid_pump.strength_mol_per_litre
  match pump {
    some(:chlorine) => Tank { chlorine, alkalinity: 1.05 * chlorine }
    some(:acid) => Tank { alkalinity: -acid }
    none => Tank {}
  }
}

fn change_per_hour(plan: Scenario, tanks: [Tank], index: Int, minute: Int, pump: Pump?) -> Tank {
  zone = plan.zones[index]
  is_stopped = plan.circulation_stops.any(stop => is_during(stop, minute))
  total_flow = plan.zones.sum(part => part.flow_m3_per_hour)
  inlet_share = if is_stopped { 0.0 } else { zone.flow_m3_per_hour / total_flow }
  var change = reactions_per_hour(plan, tanks[index], index, minute)
  change.add(dose_mol_per_hour(plan, pump), inlet_share / (1000.0 * zone.volume_m3))
  for source_index, source in plan.zones {
    var inflow = source.flow_m3_per_hour * inlet_share
    for link in plan.mixing {
      if link.between == (zone.name, source.name) or link.between == (source.name, zone.name) {
        inflow += link.m3_per_hour
      }
    }

    change.add(tanks[source_index], inflow / zone.volume_m3)
    change.add(tanks[index], -inflow / zone.volume_m3)
  }

  change
}

// The quicker a zone's water is replaced, the more substeps it takes to be accurate.
pub fn advance(
  plan: Scenario,
  edit tanks: List<Tank>,
  minute: Int,
  pump: Pump?,
  substeps: Int = 12,
) {
  for _ in 0..substeps {
    changes = List.filled_by(tanks.size, index => change_per_hour(plan, tanks, index, minute, pump))
    for index, change in changes { tanks[index].add(change, 1.0 / F64(60 * substeps)) }
  }
}
