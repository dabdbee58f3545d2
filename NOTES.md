# Notes

## Open questions
None.

## Rules that must always hold
1. No chemical is dosed while the circulation is stopped. That includes a trial's extra stops, on every day, and a stop during a boost.
2. The chlorine pump and the acid pump never run in the same step.
3. A setting passes only when every zone stays within my limits throughout opening hours, whatever the sensor shows.
4. The controllers know only what has come down the sampling line.
5. Moving water around never makes or loses chemical, and the use that's reported is what went into the pool.
6. A setting that fails is never ranked above one that passes, and is never recommended.
7. `stress` recommends a setting only if every zone stays within my limits throughout opening hours, as entered and on every day of every trial.
8. A trial changes only what it names, and no other run. A one-day trial answers as the file edited by hand would.
9. Apart from the warnings, a setting without boosts gives exactly the answers that it did before there were boosts, in any scenario that's still accepted.
10. Outside its boosts, a pump runs only when its controller asks. Only the chlorine pump has boosts.
11. The chlorine that's reported includes all that the boosts put in.
12. A boost goes by the clock, and doesn't make up the minutes that it loses to a stop. One that lies wholly within a stop doses nothing.
13. I'm never shown a verdict on a run with swimmers outside opening hours without the warning.
14. A warning changes nothing else that's printed, and no exit code.

## Other rules
- A pass covers its own run, and needs no margin. As entered, that's one day, though tests taken just after opening make it cover nearly two. Trials are how to ask for a margin or a second day.
- Water that's still out of limits at the opening that ends a run fails the setting.
- `compare` weighs time within the limits while open, then the litres of both chemicals together, then recovery.
- Every opening in a run has a recovery, including the first one after the tests. Settings are compared by their tightest.
- The default rates of chlorine use are for teaching, and a scenario can change them.
- A pump of 0 L/h is broken, not absent. It still takes its turns, and with priority it can keep the other waiting all day. For a pool with no acid pump, set the pH target to 14.
- Names that only look alike are different names, such as "steady" with and without a trailing space.
- The CSV is plain UTF-8, with no byte-order mark.
- The water is checked once a minute, to the nearest 0.001 mg/L and 0.001 pH. A reading that's exactly on a limit is within it.
- The moments of opening and of closing are both checked, and each check counts as one minute. The share of time in limits is rounded down, so only a pass shows 100%.
- A period whose two times are the same lasts all day. Opening periods that touch or overlap count as one. A pool that never closes runs for 24 hours, times a trial's `days`, and has no recovery.
- A recovery is measured from when every zone is back within the limits and stays there until the opening.
- Chemical use covers the whole run, including the night, and is compared before it's rounded for printing. Settings that tie stay in the scenario's order.
- The sampling line starts full of the tested water. While the circulation is stopped, the line, the sensor's reading and the controllers all freeze, and they carry on from there afterwards.
- A pump runs at its full rate for a whole minute, or not at all. One that has to wait keeps that turn for as long as its controller wants any chemical, but builds up no backlog of turns. Its reset does keep building. A controller that wants none forgets all that its pump was owed.
- When the pumps alternate, chlorine has the first turn. After that, the pump that ran most recently is the one that waits.
- During a boost, both controllers keep following the sensor. If the chlorine is due anyway, the boosted minute uses up that turn, and otherwise it takes nothing from what the pump is owed. Either way, the chlorine pump has then run most recently.
- Acid that's due during a boost counts as waiting in `show` and the CSV, and is marked "Both due" on the chart, even if the chlorine's controller wants none.
- `show` lists a setting's boosts as written, in order, without joining those that overlap. Midnight is 00:00. An empty list is the same as none.
- Every command refuses a file with a bad boost in any setting, and names its place, such as `settings[1].boosts[0]`.
- Opening hours don't limit the visitors, so a group may swim while the pool is closed. That's warned of, with the run as entered first and then the trials in the scenario's order. A group that leaves exactly at closing, arrives exactly at opening, or has nobody in it after scaling doesn't count. One that swims through a minute's gap between opening periods does.
- The warning of a boost that's under way at the tests goes by the clock, so it's given even if a stop halts the boost then, and in a trial of several days. It lists the settings in the scenario's order, and comes after the warning of swimmers.
- A scenario is refused if it has an unknown field, a repeated name, a water test that's chemically impossible, no zone with a flow of at least 0.001 m³/h, or a number far outside any real pool's.
- Every command refuses sunlight with a peak loss above 0 if no zone has a `sun_exposure` above 0, and names `sunlight`. Exposures or a trial's `sun_percent` with no sunlight are allowed, and do nothing.
- Every command refuses a pair of zones that's listed twice in `mixing`, in either order and whatever the rates, and names the later place.
- A trial with a `flow_percent` of 50 or less may give any `delay_minutes`, even the usual one or a shorter one. With a `flow_percent` of 0 and no delay, it's the delay that's asked for first.
- A trial's extra groups and stops come round every day, so in a week's trial a gala or a breakdown happens daily.
- A trial's percentages scale a number as it's written, in decimal, so 10% of 0.01 is exactly 0.001.
- Every command refuses a file with a bad trial, or one whose changed scenario would be refused, and names that trial's place. Of two trials with the same name, that's the later one.
- `as entered` isn't a trial, so `--trial "as entered"` is refused like any unknown name.
- `stress` puts the settings that pass as entered first, then those with fewer failed runs, then those with less time outside in all runs, and then follows `compare`'s order.
- When a trial's `days` exceeds 1, `show` names the day under each time on its axis. In a long run those times are over 24 hours apart, so a day may have none.
