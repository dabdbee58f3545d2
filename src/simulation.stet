// Runs one setting through its days, a minute at a time.
import ./dosing { Action, Controllers }
import ./pool { Pool }
import ./replay { controllers_after, pool_after, sensor_after }
import ./scenario { Scenario, Setting }
import ./schedule { Minute, minutes_per_day }
import ./sensor { Sensor }
import ./water { Reading }

// The true water and the sensor at one minute, and what the pumps did in the step that followed.
pub data Snapshot { minute: Minute, zones: List<Reading>, shown: Reading, action: Action }

// A run lasts its full days and then until the next opening, so that it takes in all of the opening
// hours and the recovery from them. If the pool never closes, it lasts just the days.
pub fn last_minute(plan: Scenario) -> Minute {
  spec earliest = plan.tested_at.minute + plan.days * 1440
  claim result >= earliest
  claim every minute in earliest..result { not plan.opens_at(minute) }
  claim plan.opens_at(result)
    or (result == earliest
      and every minute in earliest..earliest + 1440 { not plan.opens_at(minute) })

  days_later = plan.tested_at.minute + plan.days * minutes_per_day
  for minute in days_later..days_later + minutes_per_day {
    if plan.opens_at(minute) { return minute }
  }

  days_later
}

pub fn run(plan: Scenario, setting: Setting) -> List<Snapshot> {
  // No minute and no zone is left out.
  claim result.size == last_minute(plan) - plan.tested_at.minute + 1
  claim result.size > plan.days * 1440
  claim every step in 0..result.size { result[step].minute == plan.tested_at.minute + step }
  claim every snapshot in result { snapshot.zones.size == plan.zones.size }

  // The pool takes one step for each minute, so the two pumps can't share one.
  claim before Pool.step(_, _, minute, _) { minute == plan.tested_at.minute + Pool.step.calls.size }

  // No pump runs during any stop in circulation.
  claim every snapshot in result {
    snapshot.action.running is none
      or every stop in plan.circulation_stops { not stop.covers(snapshot.minute) }
  }

  // Each zone's reading is of the pool's own water, which has had one step for each earlier minute,
  // and no dose but those that are recorded.
  claim every step in 0..result.size {
    pool_after(plan, result[..step]) is some(pool) and result[step].zones == pool.readings()
  }

  // The reading that's recorded is the sampling line's, and the controllers know no other.
  claim every step in 0..result.size {
    sensor_after(plan, result[..step + 1]) is some(sensor) and result[step].shown == sensor.shown()
  }

  claim every step in 0..result.size - 1 {
    controllers_after(plan, setting, result[..step + 1]) is some((_, action))
      and result[step].action == action
  }

  // The run ends as its last minute begins, so that one has no dose to be charged for.
  claim result[result.size - 1].action == Action {}

  // A pump rests when the sensor shows enough of its chemical, and is due when it shows far too
  // little. In a boost, the chlorine pump runs regardless.
  claim every snapshot in result[..result.size - 1] {
    if plan.is_circulating(snapshot.minute) {
      dosing.answers_the_sensor(
        snapshot.action,
        setting,
        snapshot.shown,
        setting.is_boosted(snapshot.minute),
      )
    }
  }

  // No minute of a boost is missed while the water circulates.
  claim every snapshot in result[..result.size - 1] {
    every boost in setting.boosts {
      if boost.covers(snapshot.minute) and plan.is_circulating(snapshot.minute) {
        snapshot.action.running == :chlorine
      }
    }
  }

  var pool = Pool(plan), controllers = Controllers(setting), snapshots = List<Snapshot>()
  var sensor = Sensor(plan.sensor, pool.sample(plan))
  end = last_minute(plan)
  for minute in plan.tested_at.minute..end + 1 {
    invariant pool.waters.size == plan.zones.size
    invariant every snapshot in snapshots { snapshot.zones.size == plan.zones.size }
    invariant pool_after(plan, snapshots) is some(replayed) and identical(replayed, pool)
    invariant sensor_after(plan, snapshots) is some(replayed) and identical(replayed, sensor)

    // The prover can guess this one, but without it a mistake here takes minutes to be reported.
    invariant every step in 0..snapshots.size {
      pool_after(plan, snapshots[..step]) is some(then_pool)
        and snapshots[step].zones == then_pool.readings()
        and sensor_after(plan, snapshots[..step + 1]) is some(then_sensor)
        and snapshots[step].shown == then_sensor.shown()
    }

    invariant minute > end
      or (controllers_after(plan, setting, snapshots) is some((replayed, _))
        and identical(replayed, controllers))
    invariant every step in 0..min(snapshots.size, end - plan.tested_at.minute) {
      controllers_after(plan, setting, snapshots[..step + 1]) is some((_, action))
        and snapshots[step].action == action
    }

    invariant controllers.follows(setting)
    invariant every snapshot in snapshots {
      if snapshot.minute < end and plan.is_circulating(snapshot.minute) {
        dosing.answers_the_sensor(
          snapshot.action,
          setting,
          snapshot.shown,
          setting.is_boosted(snapshot.minute),
        )
      }
    }

    invariant every snapshot in snapshots {
      every boost in setting.boosts {
        if snapshot.minute < end
            and boost.covers(snapshot.minute)
            and plan.is_circulating(snapshot.minute) {
          snapshot.action.running == :chlorine
        }
      }
    }

    is_circulating = plan.is_circulating(minute)

    // It's the circulation that drives the sampling line.
    if is_circulating { sensor.draw(pool.sample(plan)) }
    shown = sensor.shown()
    is_boosted = setting.is_boosted(minute)
    action = if minute < end {
      controllers.decide(shown, is_circulating, is_boosted)
    } else {
      Action {}
    }

    snapshots.push(Snapshot { minute, zones: pool.readings(), shown, action })
    pool.step(plan, minute, action.running)
  }

  snapshots
}
