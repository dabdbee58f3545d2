// Runs one setting through its days, a minute at a time.
import ./dosing { Action, Controllers }
import ./pool { Pool }
import ./replay { controllers_after, pool_after, sensor_after }
import ./scenario { Scenario, Setting }
import ./schedule { Minute, minutes_per_day }
import ./sensor { Sensor }
import ./water { Reading }

// The true water and the sensor at one minute, and what the pumps did in the step that followed.
pub data Snapshot { minute: Minute, zones: List<Reading>, shown: Reading, action: Action }

// A run lasts its full days and then until the next opening, so that it takes in all of the opening
// hours and the recovery from them. If the pool never closes, it lasts just the days.
pub fn last_minute(plan: Scenario) -> Minute {
  spec earliest = plan.tested_at.minute + plan.days * 1440
  claim result >= earliest
  claim every minute in earliest..result { not plan.opens_at(minute) }
  claim plan.opens_at(result)
    or (result == earliest
      and every minute in earliest..earliest + 1440 { not plan.opens_at(minute) })

  days_later = plan.tested_at.minute + plan.days * minutes_per_day
  for minute in days_later..days_later + minutes_per_day {
    if plan.opens_at(minute) { return minute }
  }

  days_later
}

// The water feeds the sensor, the sensor feeds the controllers, and their pumps feed the water.
type DosingLoop { pool: Pool, sensor: Sensor, controllers: Controllers }

fn DosingLoop.new(plan: Scenario, setting: Setting) -> DosingLoop {
  pool = Pool(plan)
  sensor = Sensor(plan.sensor, pool.sample(plan))
  DosingLoop { pool, sensor, controllers: Controllers(setting) }
}

// Goes once round the loop. The run ends as its last minute begins, so that one has no dose.
inline fn DosingLoop.step(
  edit self,
  plan: Scenario,
  setting: Setting,
  minute: Minute,
  is_last: Bool,
) -> Snapshot {
  is_circulating = plan.is_circulating(minute)

  // It's the circulation that drives the sampling line.
  if is_circulating { @sensor.draw(@pool.sample(plan)) }
  shown = @sensor.shown()
  is_boosted = setting.is_boosted(minute)
  action = if is_last { Action {} } else { @controllers.decide(shown, is_circulating, is_boosted) }
  snapshot = Snapshot { minute, zones: @pool.readings(), shown, action }
  @pool.step(plan, minute, action.running)
  snapshot
}

// Steps the dosing loop through every minute. The rest of this function is its proof, and the
// conditions that it names are defined below it.
pub fn run(plan: Scenario, setting: Setting) -> List<Snapshot> {
  // No minute and no zone is left out.
  claim result.size == last_minute(plan) - plan.tested_at.minute + 1
  claim result.size > plan.days * 1440
  claim every step in 0..result.size { result[step].minute == plan.tested_at.minute + step }
  claim every snapshot in result { snapshot.zones.size == plan.zones.size }

  // The pool takes one step for each minute, so the two pumps can't share one.
  claim before Pool.step(_, _, minute, _) { minute == plan.tested_at.minute + Pool.step.calls.size }

  // No pump runs during any stop in circulation.
  claim every snapshot in result {
    snapshot.action.running is none
      or every stop in plan.circulation_stops { not stop.covers(snapshot.minute) }
  }

  // The last minute has no dose to be charged for.
  claim result[result.size - 1].action == Action {}

  // What's recorded is what each part of the loop gives when it's replayed on its own.
  claim records_the_water(plan, result)
  claim records_the_sensor(plan, result)
  claim records_the_controllers(plan, setting, result, result.size - 1)

  // In every minute that can have a dose, the pumps do as the setting says.
  claim every snapshot in result[..result.size - 1] { follows_the_sensor(plan, setting, snapshot) }
  claim every snapshot in result[..result.size - 1] { keeps_the_boosts(plan, setting, snapshot) }

  var state = DosingLoop(plan, setting), snapshots = List<Snapshot>()
  (start, end) = (plan.tested_at.minute, last_minute(plan))
  for minute in start..end + 1 {
    // Each part of the loop is just where its replay has got to, so the two take the same next
    // step. The controllers sit out the last minute, though their replay doesn't.
    invariant pool_after(plan, snapshots) is some(pool) and identical(pool, state.pool)
    invariant sensor_after(plan, snapshots) is some(sensor) and identical(sensor, state.sensor)
    invariant minute > end
      or (controllers_after(plan, setting, snapshots) is some((controllers, _))
        and identical(controllers, state.controllers))

    // These tie the loop's parts to the zones and the tunings that the claims speak of.
    invariant state.pool.waters.size == plan.zones.size
    invariant state.controllers.follows(setting)

    // The rest repeat the claims for the minutes so far, since a loop is proved a minute at a time.
    // The prover can guess some of them, but then a mistake here takes minutes to be reported.
    invariant every snapshot in snapshots { snapshot.zones.size == plan.zones.size }
    invariant records_the_water(plan, snapshots)
    invariant records_the_sensor(plan, snapshots)
    invariant records_the_controllers(plan, setting, snapshots, min(snapshots.size, end - start))
    invariant every snapshot in snapshots {
      if snapshot.minute < end { follows_the_sensor(plan, setting, snapshot) }
    }

    invariant every snapshot in snapshots {
      if snapshot.minute < end { keeps_the_boosts(plan, setting, snapshot) }
    }

    snapshots.push(state.step(plan, setting, minute, is_last: minute == end))
  }

  snapshots
}

// Each zone's reading is of the pool's own water, which has had one step for each earlier minute,
// and no dose but those that are recorded.
spec fn records_the_water(plan: Scenario, snapshots: [Snapshot]) -> Bool {
  every step in 0..snapshots.size {
    pool_after(plan, snapshots[..step]) is some(pool) and snapshots[step].zones == pool.readings()
  }
}

// The reading that's recorded is the sampling line's.
spec fn records_the_sensor(plan: Scenario, snapshots: [Snapshot]) -> Bool {
  every step in 0..snapshots.size {
    sensor_after(plan, snapshots[..step + 1]) is some(sensor)
      and snapshots[step].shown == sensor.shown()
  }
}

// In this many steps from the start, each action is what the controllers decided from the recorded
// readings. They know no others.
spec fn records_the_controllers(
  plan: Scenario,
  setting: Setting,
  snapshots: [Snapshot],
  steps: Int,
) -> Bool {
  every step in 0..steps {
    controllers_after(plan, setting, snapshots[..step + 1]) is some((_, action))
      and snapshots[step].action == action
  }
}

// A pump rests when the sensor shows enough of its chemical, and is due when it shows far too
// little. In a boost, the chlorine pump runs regardless.
spec fn follows_the_sensor(plan: Scenario, setting: Setting, snapshot: Snapshot) -> Bool {
  if plan.is_circulating(snapshot.minute) {
    dosing.answers_the_sensor(
      snapshot.action,
      setting,
      snapshot.shown,
      setting.is_boosted(snapshot.minute),
    )
  }
}

// No minute of a boost is missed while the water circulates.
spec fn keeps_the_boosts(plan: Scenario, setting: Setting, snapshot: Snapshot) -> Bool {
  every boost in setting.boosts {
    if boost.covers(snapshot.minute) and plan.is_circulating(snapshot.minute) {
      snapshot.action.running == :chlorine
    }
  }
}
