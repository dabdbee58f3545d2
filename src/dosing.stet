// The two controllers, and the interlock between their pumps. They're given what the sensor shows,
// and never the pool itself. A boost overrides them at the interlock.
import ./pool { Pump }
import ./scenario { Priority, Setting, Tuning }
import ./water { Level, Reading }

// `held` is a pump that was due, and had to wait for the other one.
pub data Action { running: Pump? = none, held: Pump? = none }

// A pump neither runs nor waits while the sensor shows enough of its chemical, and it does one or
// the other whenever the sensor shows far too little. In a boost, the chlorine pump runs
// regardless.
pub spec fn answers_the_sensor(
  action: Action,
  setting: Setting,
  shown: Reading,
  is_boosted: Bool,
) -> Bool {
  shortfall = setting.chlorine.target.units - shown.chlorine.units
  is_chlorine_right = if is_boosted {
    action.running == :chlorine
  } else {
    answers(action, :chlorine, setting.chlorine, shortfall)
  }

  is_chlorine_right and answers(action, :acid, setting.ph, shown.ph.units - setting.ph.target.units)
}

spec fn answers(action: Action, pump: Pump, tuning: Tuning, error: Int) -> Bool {
  if action.running == pump or action.held == pump {
    not has_enough(tuning, error)
  } else {
    not has_far_too_little(tuning, error)
  }
}

// A reset may push on past the target, but by no more than the band.
spec fn has_enough(tuning: Tuning, error: Int) -> Bool {
  if tuning.reset_minutes == 0 { error <= 0 } else { error < -tuning.band.units }
}

spec fn has_far_too_little(tuning: Tuning, error: Int) -> Bool { error > tuning.band.units }

// An on/off controller acts like one with the narrowest band that the sensor can read.
fn band_units(tuning: Tuning) -> Int { max(tuning.band.units, 1) }

// A controller counts pumping in whole parts of a step, so that shares such as tenths add up
// exactly. One part is what the smallest error adds to the reset in a minute.
fn parts_per_unit(tuning: Tuning) -> Int { max(Int(tuning.reset_minutes), 1) }

fn full_step(tuning: Tuning) -> Int { band_units(tuning) * parts_per_unit(tuning) }

// A pump is on or off for a whole step, so a controller that wants 25% runs it one step in four.
type Controller {
  tuning: Tuning,
  reset: Int = 0,  // the share of the output that a lasting error has built up
  owed: Int = 0,   // the pumping that has been asked for and not yet run
}
  // A pump is never owed more than the turn that it's waiting for, and part of the next.
  claim 0 <= @owed < 2 * full_step(@tuning)
  claim 0 <= @reset <= full_step(@tuning) and (@tuning.reset_minutes > 0 or @reset == 0)

// The error is positive when the water needs this controller's chemical.
fn Controller.observe(edit self, error: Level) {
  claim @tuning == old @tuning
  claim if has_enough(@tuning, error.units) { @owed == 0 }
  claim if has_far_too_little(@tuning, error.units) { @is_due() }

  output = @next_output(error)

  // Nothing builds up while a pump is held, or it would pour out after the need had passed.
  if output == 0 { @owed = 0 } else if not @is_due() { @owed += output }
}

// How much of each step the pump should run. Like the pump, the reset stops at none and at all.
fn Controller.next_output(edit self, error: Level) -> Int {
  claim if has_enough(@tuning, error.units) { result == 0 }
  claim if has_far_too_little(@tuning, error.units) { result == full_step(@tuning) }

  (band, full) = (band_units(@tuning), full_step(@tuning))
  if @tuning.reset_minutes > 0 { @reset = (@reset + error.units).clamp(0, full) }
  proportional = error.units.clamp(-band, band) * parts_per_unit(@tuning)
  (proportional + @reset).clamp(0, full)
}

fn Controller.is_due(self) -> Bool { @owed >= full_step(@tuning) }

// For claims, which can't edit a controller.
fn Controller.after_observing(self, error: Level) -> Controller {
  var next = copy self
  next.observe(error)
  next
}

// The pumping that a step leaves owed. Only a turn that was due, and that ran, is used up.
spec fn Controller.owed_after(self, has_run: Bool) -> Int {
  if has_run and @owed >= full_step(@tuning) { @owed - full_step(@tuning) } else { @owed }
}

// A boost can run a pump that isn't due, and that takes nothing from what it's owed.
fn Controller.use_turn(edit self) {
  if @is_due() { @owed -= full_step(@tuning) }
}

fn interlock(is_chlorine_due: Bool, is_acid_due: Bool, favored: Pump) -> Action {
  // Every pump that's due is either run or held, and no other is.
  claim is_chlorine_due == (result.running == :chlorine or result.held == :chlorine)
  claim is_acid_due == (result.running == :acid or result.held == :acid)

  // A pump is held only while the other one, which has priority, runs.
  claim if result.held is some(held) { held != favored and result.running == favored }

  match (is_chlorine_due, is_acid_due) {
    (true, true) => Action { running: favored, held: other(favored) }
    (true, false) => Action { running: :chlorine }
    (false, true) => Action { running: :acid }
    (false, false) => Action {}
  }
}

table other(pump: Pump) -> Pump {
  :chlorine => :acid
  :acid     => :chlorine
}

fn favored_pump(priority: Priority, last_run: Pump) -> Pump {
  match priority {
    :chlorine => :chlorine
    :acid => :acid
    :alternate => other(last_run)
  }
}

pub type Controllers { chlorine: Controller, acid: Controller, priority: Priority, last_run: Pump }

pub spec fn Controllers.follows(self, setting: Setting) -> Bool {
  @chlorine.tuning == setting.chlorine and @acid.tuning == setting.ph
}

pub fn Controllers.new(setting: Setting) -> Controllers {
  Controllers {
    chlorine: Controller { tuning: setting.chlorine },
    acid: Controller { tuning: setting.ph },
    priority: setting.priority,
    last_run: :acid,  // So chlorine has the first turn.
  }
}

// Decides one step. While the circulation is stopped the sample is stale, so the controllers
// freeze, and not even a boost doses.
pub fn Controllers.decide(
  edit self,
  shown: Reading,
  is_circulating: Bool,
  is_boosted: Bool,
) -> Action {
  claim if not is_circulating { result == Action {} and identical(self, old self) }
  claim every setting: Setting {
    if (old self).follows(setting) {
      @follows(setting)
        and (not is_circulating or answers_the_sensor(result, setting, shown, is_boosted))
    }
  }

  // A pump runs or waits exactly when its controller asks, or for the chlorine, in a boost. Either
  // way, the controllers follow the sensor.
  claim if is_circulating {
    chlorine = (old @chlorine).after_observing(@chlorine.tuning.target - shown.chlorine)
    acid = (old @acid).after_observing(shown.ph - @acid.tuning.target)
    (result.running == :chlorine or result.held == :chlorine) == (chlorine.is_due() or is_boosted)
      and (result.running == :acid or result.held == :acid) == acid.is_due()
      and @chlorine.owed == chlorine.owed_after(result.running == :chlorine)
      and @acid.owed == acid.owed_after(result.running == :acid)
      and @chlorine.reset == chlorine.reset
      and @acid.reset == acid.reset
  }

  claim @last_run == (result.running else old @last_run)

  if not is_circulating { return Action {} }
  @chlorine.observe(@chlorine.tuning.target - shown.chlorine)
  @acid.observe(shown.ph - @acid.tuning.target)
  favored = if is_boosted { Pump.chlorine } else { favored_pump(@priority, @last_run) }
  action = interlock(is_boosted or @chlorine.is_due(), @acid.is_due(), favored)
  if action.running is some(pump) {
    @last_run = pump
    match pump {
      :chlorine => @chlorine.use_turn()
      :acid => @acid.use_turn()
    }
  }

  action
}
