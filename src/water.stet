// The chemistry of well-mixed pool water.
//
// pH doesn't average when two waters mix, so a Water holds only amounts that do, and its pH is
// worked out from them. That's also what makes alkaline water resist a dose of acid.

// A chlorine level in mg/L, or a pH. Thousandths are far finer than any pool test, and keep
// floating-point noise from pushing water that's exactly on a limit over it.
pub type Level = Decimal(3)

pub data Reading { chlorine: Level, ph: Level }

pub data Water {
  chlorine: F64 = 0.0,    // free chlorine, in mg/L
  demand: F64 = 0.0,      // the chlorine that swimmers' dirt has yet to use up, in mg/L
  alkalinity: F64 = 0.0,  // in meq/L, and negative once acid has exhausted it
  carbon: F64 = 0.0,      // carbon dioxide, bicarbonate and carbonate together, in mmol/L
}

const chlorine_mg_per_mmol = 70.906
const calcium_carbonate_mg_per_meq = 50.04

// Dissociation constants in fresh water at 25 °C, for concentrations in mmol/L.
const carbonic_acid_constant = 4.47e-4
const bicarbonate_constant = 4.68e-8
const hypochlorous_acid_constant = 2.88e-5
const water_constant = 1.0e-8

// The carbon dioxide in water that has settled with the air, in mmol/L.
const settled_carbon_dioxide = 0.014

// Hypochlorite is sold with a little caustic soda to keep it stable. This is per mole of chlorine.
const excess_caustic = 0.05

// How fast dirt is oxidized, per hour, for each mg/L of hypochlorous acid.
const oxidation_rate = 3.6

// Rounding to billionths first keeps floats' noise from choosing between two equally near levels.
pub fn level(value: F64) -> Level {
  settled = (value * 1.0e9).round() / 1.0e9
  Level.from_float(settled, :half_even) else panic("a scenario's ranges keep every level finite")
}

pub fn to_float(value: Level) -> F64 { F64(value.units) / 1000.0 }

// The share of something that's gone after a minute, if it decays at this rate.
pub fn share_per_minute(rate_per_hour: F64) -> F64 { -(-rate_per_hour / 60.0).expm1() }

// Returns the water that gives these test results, with alkalinity in mg/L of calcium carbonate.
// Returns none if the chlorine and the pH alone would account for more alkalinity than that.
pub fn Water.from_test(chlorine: F64, ph: F64, alkalinity: F64) -> Water? {
  hydrogen = hydrogen_at(ph)
  without_carbon = Water { chlorine, alkalinity: alkalinity / calcium_carbonate_mg_per_meq }
  from_carbon = without_carbon.alkalinity - without_carbon.alkalinity_at(hydrogen)
  if from_carbon < 0.0 { return none }
  Water { ..without_carbon, carbon: from_carbon / carbon_forms(hydrogen).charge }
}

// Sodium hypochlorite solution. It's alkaline, so dosing it gives the acid pump work to do.
pub fn hypochlorite(grams_per_litre: F64) -> Water {
  chlorine = grams_per_litre * 1000.0
  Water { chlorine, alkalinity: chlorine / chlorine_mg_per_mmol * (1.0 + excess_caustic) }
}

pub fn strong_acid(moles_per_litre: F64) -> Water {
  Water { alkalinity: -1000.0 * moles_per_litre }
}

// Adds what's dissolved in `other`, whose volume is `share` of this water's. A negative share takes
// it away.
pub fn Water.plus(self, other: Water, share: F64) -> Water {
  Water {
    chlorine: @chlorine + other.chlorine * share,
    demand: @demand + other.demand * share,
    alkalinity: @alkalinity + other.alkalinity * share,
    carbon: @carbon + other.carbon * share,
  }
}

pub fn Water.ph(self) -> F64 { 3.0 - @hydrogen().log10() }

pub fn Water.reading(self) -> Reading { Reading { chlorine: level(@chlorine), ph: level(@ph()) } }

// What acts on a zone's water during a step.
pub data Exposure {
  added_demand: F64 = 0.0,  // in mg/L of chlorine
  chlorine_loss_per_hour: F64 = 0.0,
  degassing_per_hour: F64 = 0.0,
}

// Returns the water one minute later. Dirt uses chlorine, more slowly at a high pH; sunlight and
// decay take their share of the rest; and carbon dioxide escapes, which raises the pH.
pub fn Water.after_minute(self, exposure: Exposure) -> Water {
  hydrogen = @hydrogen()
  demand = @demand + exposure.added_demand
  active_chlorine = @chlorine * active_share(hydrogen)
  oxidized = min(demand * share_per_minute(oxidation_rate * active_chlorine), @chlorine)
  chlorine = (@chlorine - oxidized) * (1.0 - share_per_minute(exposure.chlorine_loss_per_hour))
  excess_gas = @carbon * carbon_forms(hydrogen).gas_share - settled_carbon_dioxide

  Water {
    chlorine,
    demand: demand - oxidized,
    // Spent chlorine ends up as hydrochloric acid.
    alkalinity: @alkalinity - (@chlorine - chlorine) / chlorine_mg_per_mmol,
    carbon: @carbon - excess_gas * share_per_minute(exposure.degassing_per_hour),
  }
}

// Hydrogen ions, in mmol/L.
fn hydrogen_at(ph: F64) -> F64 { F64(10).pow(3.0 - ph) }

// The share of free chlorine that's hypochlorous acid, the form that does the work.
fn active_share(hydrogen: F64) -> F64 { hydrogen / (hydrogen + hypochlorous_acid_constant) }

// The share of dissolved carbon that's carbon dioxide, and the mean negative charge of all of it.
data CarbonForms { gas_share: F64, charge: F64 }

fn carbon_forms(hydrogen: F64) -> CarbonForms {
  bicarbonate = carbonic_acid_constant / hydrogen
  carbonate = bicarbonate * bicarbonate_constant / hydrogen
  gas_share = 1.0 / (1.0 + bicarbonate + carbonate)
  CarbonForms { gas_share, charge: (bicarbonate + 2.0 * carbonate) * gas_share }
}

// The alkalinity that this water would need in order to be this acidic.
fn Water.alkalinity_at(self, hydrogen: F64) -> F64 {
  hypochlorite_ions = @chlorine / chlorine_mg_per_mmol * (1.0 - active_share(hydrogen))
  @carbon * carbon_forms(hydrogen).charge + hypochlorite_ions + water_constant / hydrogen - hydrogen
}

// Bisects on the pH scale, to within 1e-10. The range is far wider than 0 to 14, so that it holds
// the answer even if the largest pump floods the smallest zone.
fn Water.hydrogen(self) -> F64 {
  var low = 1.0e-21, high = 1.0e13
  for _ in 0..38 {
    middle = (low * high).sqrt()
    if @alkalinity_at(middle) > @alkalinity { low = middle } else { high = middle }
  }

  (low * high).sqrt()
}
