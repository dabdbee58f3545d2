import ./fixtures { ideal, period, run_with, still_pool }

const weak = Reading { chlorine: 0.5, ph: 7.4 }

test "one zone just past one limit for one open minute fails, though the sensor is happy" {
  reading = each(
    Reading { chlorine: 0.999, ph: 7.4 },
    Reading { chlorine: 3.001, ph: 7.4 },
    Reading { chlorine: 2.0, ph: 7.199 },
    Reading { chlorine: 2.0, ph: 7.601 },
  )

  minute = each(8 * 60, 12 * 60, 20 * 60, 32 * 60)
  snapshots = run_with(reading, minute, minute)
  expect judge(still_pool(), snapshots)
    == Verdict { open_minutes: 722, outside_minutes: 1, unseen_minutes: 1 }
  expect breaches(still_pool(), snapshots).size == 1
}

test "water that's exactly on the limits passes" {
  reading = each(Reading { chlorine: 1.0, ph: 7.2 }, Reading { chlorine: 3.0, ph: 7.6 })
  expect judge(still_pool(), run_with(reading, 0, 2000)).passes()
  expect breaches(still_pool(), run_with(reading, 0, 2000)).is_empty()
}

test "bad water at night counts only if the pool is open then" {
  night = run_with(weak, 20 * 60 + 1, 32 * 60 - 1)
  expect judge(still_pool(), night).passes()
  late = Scenario { ..still_pool(), opening_hours: [period("23:00", "01:00")] }
  expect judge(late, night).outside_minutes == 121
}

test "a false alarm from the sensor doesn't fail a setting" {
  snapshots = run_with(ideal, 0, 0).map(snapshot => Snapshot { ..snapshot, shown: weak })
  expect judge(still_pool(), snapshots).passes()
}

test "a breach ends at closing, and keeps its worst reading" {
  var snapshots = run_with(weak, 19 * 60, 32 * 60)
  worst = Reading { chlorine: 0.2, ph: 7.4 }
  snapshots[800].zones[1] = worst
  snapshots[800].shown = weak
  evening = Breach {
    zone: 1,
    fault: :low_chlorine,
    first: 1140,
    last: 1200,
    worst,
    shown_at_worst: weak,
  }

  morning = Breach { ..evening, first: 1920, last: 1920, worst: weak, shown_at_worst: ideal }
  expect breaches(still_pool(), snapshots) == [evening, morning]
  expect judge(still_pool(), snapshots)
    == Verdict { open_minutes: 722, outside_minutes: 62, unseen_minutes: 61 }
}

test "each zone's faults are listed by name, in the order that they began" {
  var snapshots = run_with(Reading { chlorine: 3.5, ph: 7.1 }, 600, 602)
  snapshots[601 - 360].zones[0] = Reading { chlorine: 0.5, ph: 7.7 }
  listed = breaches(still_pool(), snapshots).map(breach => {
    "{breach.first}-{breach.last} {breach.zone} {breach.fault.label} {breach.fault.level_in(breach.worst)}"
  })

  expect listed == [
    "600-602 1 chlorine high 3.500",
    "600-602 1 pH low 7.100",
    "601-601 0 chlorine low 0.500",
    "601-601 0 pH high 7.700",
  ]
}

test "a breach gives the sensor's reading from when it first reached its worst" {
  var snapshots = run_with(weak, 600, 601)
  snapshots[601 - 360].shown = weak
  expect breaches(still_pool(), snapshots).map(breach => breach.shown_at_worst) == [ideal]
}
