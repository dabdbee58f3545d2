// Runs one setting through the day, a minute at a time.
import ./dosing { Action, Controllers }
import ./pool { Pool }
import ./scenario { Scenario, Setting }
import ./schedule { Minute, minutes_per_day }
import ./sensor { Sensor }
import ./water { Reading }

// The true water and the sensor at one minute, and what the pumps did in the step that followed.
pub data Snapshot { minute: Minute, zones: List<Reading>, shown: Reading, action: Action }

// A run lasts a full day and then until the next opening, so that it takes in all of the opening
// hours and the recovery from them. If the pool never closes, it lasts just the day.
pub fn last_minute(plan: Scenario) -> Minute {
  claim result >= plan.tested_at.minute + 1440

  day_later = plan.tested_at.minute + minutes_per_day
  for minute in day_later..day_later + minutes_per_day {
    if plan.opens_at(minute) { return minute }
  }

  day_later
}

// Replays these minutes on the tested water, with one step for each, and just the pump that ran.
spec fn pool_after(plan: Scenario, earlier: [Snapshot]) -> Pool? {
  last = earlier.last() else return tested_pool(plan)
  before = try pool_after(plan, earlier[..earlier.size - 1])
  before.stepped(plan, last.minute, last.action.running)
}

fn tested_pool(plan: Scenario) -> Pool? { Pool(plan) }

pub fn run(plan: Scenario, setting: Setting) -> List<Snapshot> {
  // No minute and no zone is left out.
  claim result.size == last_minute(plan) - plan.tested_at.minute + 1
  claim every step in 0..result.size { result[step].minute == plan.tested_at.minute + step }
  claim every snapshot in result { snapshot.zones.size == plan.zones.size }

  // No pump runs during any stop in circulation.
  claim every snapshot in result {
    snapshot.action.running is none
      or every stop in plan.circulation_stops { not stop.covers(snapshot.minute) }
  }

  // Each zone's reading is of the pool's own water, which has had one step for each earlier minute,
  // and no dose but those that are recorded.
  claim every step in 0..result.size {
    pool_after(plan, result[..step]) is some(pool) and result[step].zones == pool.readings()
  }

  // A pump rests when the sensor shows enough of its chemical, and is due when it shows far too
  // little.
  claim every snapshot in result[..result.size - 1] {
    if plan.is_circulating(snapshot.minute) {
      dosing.answers_the_sensor(snapshot.action, setting, snapshot.shown)
    }
  }

  var pool = Pool(plan), controllers = Controllers(setting), snapshots = List<Snapshot>()
  var sensor = Sensor(plan.sensor, pool.sample(plan))
  end = last_minute(plan)
  for minute in plan.tested_at.minute..end + 1 {
    invariant pool_after(plan, snapshots) is some(replayed) and identical(replayed, pool)
    invariant controllers.follows(setting)
    invariant every snapshot in snapshots {
      if snapshot.minute < end and plan.is_circulating(snapshot.minute) {
        dosing.answers_the_sensor(snapshot.action, setting, snapshot.shown)
      }
    }

    is_circulating = plan.is_circulating(minute)

    // It's the circulation that drives the sampling line.
    if is_circulating { sensor.draw(pool.sample(plan)) }
    shown = sensor.shown()
    action = if minute < end { controllers.decide(shown, is_circulating) } else { Action {} }
    snapshots.push(Snapshot { minute, zones: pool.readings(), shown, action })
    pool.step(plan, minute, action.running)
  }

  snapshots
}
