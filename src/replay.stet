// What a run's claims compare it with. Each part of the loop is replayed on its own, from just
// what that part may know. None of this runs.
import ./dosing { Action, Controllers }
import ./pool { Pool, Pump }
import ./scenario { Scenario, Setting }
import ./schedule { Minute }
import ./sensor { Sensor }
import ./simulation { Snapshot }
import ./water { Reading }

// The tested water takes one step for each minute, with just the pump that ran.
pub spec fn pool_after(plan: Scenario, snapshots: [Snapshot]) -> Pool? {
  opaque
  last = snapshots.last() else return tested_pool(plan)
  before = try pool_after(plan, snapshots[..snapshots.size - 1])
  stepped(before, plan, last.minute, last.action.running)
}

// The sampling line draws once from the pool in each minute of circulation.
pub spec fn sensor_after(plan: Scenario, snapshots: [Snapshot]) -> Sensor? {
  opaque
  last = snapshots.last() else return settled_sensor(plan)
  earlier = snapshots[..snapshots.size - 1]
  before = try sensor_after(plan, earlier)
  if not plan.is_circulating(last.minute) { return before }
  drawn(before, try sample_of(try pool_after(plan, earlier), plan))
}

// The controllers get the sensor's readings, whether the water circulates, and whether it's time
// for a boost. The action is the last one that they decided on.
pub spec fn controllers_after(
  plan: Scenario,
  setting: Setting,
  snapshots: [Snapshot],
) -> (Controllers, Action)? {
  opaque
  last = snapshots.last() else return (Controllers(setting), Action {})
  (before, _) = try controllers_after(plan, setting, snapshots[..snapshots.size - 1])
  decided(before, last.shown, plan.is_circulating(last.minute), setting.is_boosted(last.minute))
}

// The specs reach the real code through these functions, since a spec can't edit a value. Their
// results are optional because, to a proof, a call that doesn't return gives none.
fn tested_pool(plan: Scenario) -> Pool? { Pool(plan) }

fn settled_sensor(plan: Scenario) -> Sensor? { Sensor(plan.sensor, Pool(plan).sample(plan)) }

fn sample_of(pool: Pool, plan: Scenario) -> Reading? { pool.sample(plan) }

fn drawn(sensor: Sensor, sample: Reading) -> Sensor? { sensor.after_draw(sample) }

fn stepped(pool: Pool, plan: Scenario, minute: Minute, pump: Pump?) -> Pool? {
  if pump is not none and not plan.is_circulating(minute) { return none }
  var next = copy pool
  next.step(plan, minute, pump)
  next
}

fn decided(
  controllers: Controllers,
  shown: Reading,
  is_circulating: Bool,
  is_boosted: Bool,
) -> (Controllers, Action)? {
  var next = copy controllers
  action = next.decide(shown, is_circulating, is_boosted)
  (next, action)
}
