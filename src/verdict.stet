// Judges a run against the operator's limits.
import ./scenario { Limits, Range, Scenario }
import ./schedule { Minute }
import ./simulation { Snapshot }
import ./water { Level, Reading }

// The rule for passing, in the operator's terms. It says nothing of the sensor.
pub spec fn keeps_limits_while_open(plan: Scenario, snapshots: [Snapshot]) -> Bool {
  every snapshot in snapshots {
    if plan.is_open_at_moment(snapshot.minute) {
      every zone in snapshot.zones {
        plan.limits.chlorine.min <= zone.chlorine <= plan.limits.chlorine.max
          and plan.limits.ph.min <= zone.ph <= plan.limits.ph.max
      }
    }
  }
}

spec fn keeps(reading: Reading, limits: Limits) -> Bool {
  limits.chlorine.min <= reading.chlorine <= limits.chlorine.max
    and limits.ph.min <= reading.ph <= limits.ph.max
}

spec fn fails_at(plan: Scenario, snapshot: Snapshot) -> Bool {
  plan.is_open_at_moment(snapshot.minute)
    and snapshot.zones.any(zone => not keeps(zone, plan.limits))
}

fn is_in_range(value: Level, range: Range) -> Bool { range.min <= value <= range.max }

fn is_within(reading: Reading, limits: Limits) -> Bool {
  is_in_range(reading.chlorine, limits.chlorine) and is_in_range(reading.ph, limits.ph)
}

pub fn is_pool_within(snapshot: Snapshot, limits: Limits) -> Bool {
  snapshot.zones.all(zone => is_within(zone, limits))
}

// The water is checked once a minute, and each check counts as a minute.
pub data Verdict {
  open_minutes: Size,
  outside_minutes: Size,  // open minutes with some zone outside the limits
  unseen_minutes: Size,   // those of them with the sensor inside the limits
}

pub fn Verdict.passes(self) -> Bool { @outside_minutes == 0 }

pub fn judge(plan: Scenario, snapshots: [Snapshot]) -> Verdict {
  claim result.passes() == keeps_limits_while_open(plan, snapshots)
  claim result.open_minutes == snapshots.count(snapshot => plan.is_open_at_moment(snapshot.minute))
  claim result.outside_minutes == snapshots.count(snapshot => fails_at(plan, snapshot))
  claim result.unseen_minutes
    == snapshots.count(snapshot => fails_at(plan, snapshot) and keeps(snapshot.shown, plan.limits))
  claim 0 <= result.unseen_minutes <= result.outside_minutes <= result.open_minutes

  open = snapshots.filter(snapshot => plan.is_open_at_moment(snapshot.minute))
  outside = open.filter(snapshot => not is_pool_within(snapshot, plan.limits))
  Verdict {
    open_minutes: open.size,
    outside_minutes: outside.size,
    unseen_minutes: outside.count(snapshot => is_within(snapshot.shown, plan.limits)),
  }
}

pub table Fault | label: Str {
  low_chlorine  | "chlorine low"
  high_chlorine | "chlorine high"
  low_ph        | "pH low"
  high_ph       | "pH high"
}

pub fn Fault.level_in(self, reading: Reading) -> Level {
  match self {
    :low_chlorine | :high_chlorine => reading.chlorine
    :low_ph | :high_ph => reading.ph
  }
}

// How far a reading is past this fault's limit. It's positive only if it has the fault.
fn Fault.excess(self, reading: Reading, limits: Limits) -> Level {
  match self {
    :low_chlorine => limits.chlorine.min - reading.chlorine
    :high_chlorine => reading.chlorine - limits.chlorine.max
    :low_ph => limits.ph.min - reading.ph
    :high_ph => reading.ph - limits.ph.max
  }
}

// An unbroken stretch of opening hours in which one zone had one fault.
pub data Breach {
  zone: Int,
  fault: Fault,
  first: Minute,
  last: Minute,
  worst: Reading,
  shown_at_worst: Reading,
}

// In the order that they began.
pub fn breaches(plan: Scenario, snapshots: [Snapshot]) -> List<Breach> {
  open = snapshots.filter(snapshot => plan.is_open_at_moment(snapshot.minute))
  var found = List<Breach>()
  for zone in 0..plan.zones.size {
    for fault in Fault.all { found += breaches_of(open, plan.limits, zone, fault) }
  }

  found.sorted_by(breach => breach.first)
}

fn breaches_of(snapshots: [Snapshot], limits: Limits, zone: Int, fault: Fault) -> List<Breach> {
  var found = List<Breach>()
  for snapshot in snapshots {
    (minute, reading, shown) = (snapshot.minute, snapshot.zones[zone], snapshot.shown)
    excess = fault.excess(reading, limits)
    if excess <= 0 { continue }
    if edit found.last() is some(breach) and breach.last + 1 == minute {
      breach.last = minute
      if excess > fault.excess(breach.worst, limits) {
        breach.worst = reading
        breach.shown_at_worst = shown
      }
    } else {
      found.push(Breach {
        zone,
        fault,
        first: minute,
        last: minute,
        worst: reading,
        shown_at_worst: shown,
      })
    }
  }

  found
}
