import ./fixtures { period, still_pool }

expect share_in_limits(Verdict { open_minutes: 2879, outside_minutes: 1, unseen_minutes: 0 })
  == "99.9%"

expect [0, 59, 60, 605].map(duration) == ["0m", "59m", "1h00m", "10h05m"]

test "a pool that never closes has no recovery to report" {
  plan = Scenario { ..still_pool(), opening_hours: [period("00:00", "24:00")] }
  expect ranking(plan, comparison.compare(plan)).lines()[4]
    == "plain    PASS        100.0%       0m      0m    0.00 L  0.00 L  never closes"
}
