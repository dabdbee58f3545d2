import ./fixtures { period, run_with, still_pool }
import ./water { Reading }

const sour = Reading { chlorine: 2.0, ph: 6.8 }

fn recoveries(plan: Scenario, snapshots: [Snapshot]) -> List<Recovery> {
  openings(plan, snapshots).map(opening => opening.recovery)
}

// The pool opens at minutes 480 and 1920, and closes at 1200.
fn after_bad_water(first: Int, last: Int) -> List<Recovery> {
  recoveries(still_pool(), run_with(sour, first, last))
}

expect after_bad_water(360, 360) == [:in_time(119), :not_needed]
expect after_bad_water(360, 419) == [:in_time(60), :not_needed]
expect after_bad_water(600, 1199) == [:not_needed, :not_needed]
expect after_bad_water(600, 1200) == [:not_needed, :in_time(719)]
expect after_bad_water(600, 1919) == [:not_needed, :in_time(0)]
expect after_bad_water(480, 1920) == [:missed, :missed]

test "water that swings out again has recovered only after the last swing" {
  var snapshots = run_with(sour, 1100, 1300)
  snapshots[1800 - 360].zones[0] = sour
  expect recoveries(still_pool(), snapshots)[1] == :in_time(119)
}

test "each reopening has a recovery, but periods that touch or overlap are one" {
  opening_hours = [
    period("14:00", "20:00"),
    period("08:00", "10:00"),
    period("10:00", "12:00"),
    period("15:00", "16:00"),
  ]

  plan = Scenario { ..still_pool(), opening_hours }
  expect recoveries(plan, run_with(sour, 700, 809)) == [:not_needed, :in_time(30), :not_needed]
}
