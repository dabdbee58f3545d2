// The two controllers, and the interlock between their pumps. They're given what the sensor shows,
// and never the pool itself.
import ./pool { Pump }
import ./scenario { Priority, Setting, Tuning }
import ./water { Level, Reading }

// `held` is a pump that was due, and had to wait for the other one.
pub data Action { running: Pump? = none, held: Pump? = none }

// A pump neither runs nor waits while the sensor shows enough of its chemical, and it does one or
// the other whenever the sensor shows far too little.
pub spec fn answers_the_sensor(action: Action, setting: Setting, shown: Reading) -> Bool {
  answers(action, :chlorine, setting.chlorine, setting.chlorine.target.units - shown.chlorine.units)
    and answers(action, :acid, setting.ph, shown.ph.units - setting.ph.target.units)
}

spec fn answers(action: Action, pump: Pump, tuning: Tuning, error: Int) -> Bool {
  if action.running == pump or action.held == pump {
    not has_enough(tuning, error)
  } else {
    not has_far_too_little(tuning, error)
  }
}

// A reset may push on past the target, but by no more than the band.
spec fn has_enough(tuning: Tuning, error: Int) -> Bool {
  if tuning.reset_minutes == 0 { error <= 0 } else { error < -tuning.band.units }
}

spec fn has_far_too_little(tuning: Tuning, error: Int) -> Bool { error > tuning.band.units }

// A pump is on or off for a whole step, so a controller that wants 25% runs it one step in four.
type Controller {
  tuning: Tuning,
  reset: F64 = 0.0,  // the part of the output that a lasting error has built up
  owed: F64 = 0.0,   // steps of pumping that have been asked for and not yet run
}
  // A pump is never owed more than the turn that it's waiting for, and part of the next.
  claim 0.0 <= @owed <= 2.0
  claim 0.0 <= @reset <= 1.0 and (@tuning.reset_minutes > 0 or @reset == 0.0)

// The error is positive when the water needs this controller's chemical.
fn Controller.observe(edit self, error: Level) {
  claim @tuning == old @tuning
  claim if has_enough(@tuning, error.units) { @owed == 0.0 }
  claim if has_far_too_little(@tuning, error.units) { @is_due() }

  output = @next_output(error)

  // Nothing builds up while a pump is held, or it would pour out after the need had passed.
  if output == 0.0 { @owed = 0.0 } else if not @is_due() { @owed += output }
}

// The share of the time that the pump should run. Like the pump, the reset stops at 0 and at 1.
fn Controller.next_output(edit self, error: Level) -> F64 {
  claim if has_enough(@tuning, error.units) { result == 0.0 }
  claim if has_far_too_little(@tuning, error.units) { result == 1.0 }

  if @tuning.band == 0 {
    return if error > 0 { 1.0 } else { 0.0 }
  }

  proportional = F64(error.units) / F64(@tuning.band.units)
  if @tuning.reset_minutes > 0 {
    @reset = (@reset + proportional / F64(@tuning.reset_minutes)).clamp(0.0, 1.0)
  }

  (proportional + @reset).clamp(0.0, 1.0)
}

fn Controller.is_due(self) -> Bool { @owed >= 1.0 }

fn interlock(is_chlorine_due: Bool, is_acid_due: Bool, favored: Pump) -> Action {
  // Every pump that's due is either run or held, and no other is.
  claim is_chlorine_due == (result.running == :chlorine or result.held == :chlorine)
  claim is_acid_due == (result.running == :acid or result.held == :acid)

  // A pump is held only while the other one, which has priority, runs.
  claim if result.held is some(held) { held != favored and result.running == favored }

  match (is_chlorine_due, is_acid_due) {
    (true, true) => Action { running: favored, held: other(favored) }
    (true, false) => Action { running: :chlorine }
    (false, true) => Action { running: :acid }
    (false, false) => Action {}
  }
}

table other(pump: Pump) -> Pump {
  :chlorine => :acid
  :acid     => :chlorine
}

fn favored_pump(priority: Priority, last_run: Pump) -> Pump {
  match priority {
    :chlorine => :chlorine
    :acid => :acid
    :alternate => other(last_run)
  }
}

pub type Controllers { chlorine: Controller, acid: Controller, priority: Priority, last_run: Pump }

pub spec fn Controllers.follows(self, setting: Setting) -> Bool {
  @chlorine.tuning == setting.chlorine and @acid.tuning == setting.ph
}

pub fn Controllers.new(setting: Setting) -> Controllers {
  Controllers {
    chlorine: Controller { tuning: setting.chlorine },
    acid: Controller { tuning: setting.ph },
    priority: setting.priority,
    last_run: :acid,  // So chlorine has the first turn.
  }
}

// Decides one step. While the circulation is stopped the sample is stale, so the controllers
// freeze.
pub fn Controllers.decide(edit self, shown: Reading, is_circulating: Bool) -> Action {
  claim if not is_circulating { result == Action {} and identical(self, old self) }
  claim every setting: Setting {
    if (old self).follows(setting) {
      @follows(setting) and (not is_circulating or answers_the_sensor(result, setting, shown))
    }
  }

  if not is_circulating { return Action {} }
  @chlorine.observe(@chlorine.tuning.target - shown.chlorine)
  @acid.observe(shown.ph - @acid.tuning.target)
  action = interlock(@chlorine.is_due(), @acid.is_due(), favored_pump(@priority, @last_run))
  if action.running is some(pump) {
    @last_run = pump
    match pump {
      :chlorine => @chlorine.owed -= 1.0
      :acid => @acid.owed -= 1.0
    }
  }

  action
}
