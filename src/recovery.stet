// How well the water recovers while the pool is closed.
import ./scenario { Scenario }
import ./schedule { Minute }
import ./simulation { Snapshot }
import ./verdict { is_pool_within }

pub type Recovery =
  | not_needed                    // every zone was within the limits for all of the closure
  | in_time(spare_minutes: Size)  // every zone was back within them by then, and stayed there
  | missed

pub spec fn is_no_worse(a: Recovery, b: Recovery) -> Bool {
  match (a, b) {
    (:not_needed, _) | (_, :missed) => true
    (:in_time(a_spare), :in_time(b_spare)) => a_spare >= b_spare
    else => false
  }
}

// Better recoveries sort first.
pub fn Recovery.rank(self) -> (Int, Int) {
  match self {
    :not_needed => (0, 0)
    :in_time(spare_minutes) => (1, -spare_minutes)
    :missed => (2, 0)
  }
}

pub data Opening { minute: Minute, recovery: Recovery }

pub fn openings(plan: Scenario, snapshots: [Snapshot]) -> List<Opening> {
  var found = List<Opening>()
  for step, snapshot in snapshots {
    if plan.opens_at(snapshot.minute) {
      found.push(Opening {
        minute: snapshot.minute,
        recovery: recovery_before(plan, snapshots, step),
      })
    }
  }

  found
}

// Looks back from an opening as far as the last closing, or else the start of the run.
fn recovery_before(plan: Scenario, snapshots: [Snapshot], opening: Int) -> Recovery {
  if not is_pool_within(snapshots[opening], plan.limits) { return :missed }
  for step in reverse 0..opening {
    if plan.is_open_for_step(snapshots[step].minute) { break }
    if not is_pool_within(snapshots[step], plan.limits) { return :in_time(opening - step - 1) }
  }

  :not_needed
}
