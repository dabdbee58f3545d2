# Notes

## Open questions
None.

## Rules that must always hold
1. No chemical is dosed while the circulation is stopped. That includes a trial's extra stops, on every day, and a stop during a boost. A boost goes by the clock, and doesn't make up the minutes that it loses.
2. The chlorine pump and the acid pump never run in the same step.
3. A setting passes only when every zone stays within my limits throughout opening hours, whatever the sensor shows.
4. The controllers know only what has come down the sampling line.
5. Outside its boosts, a pump runs only when its controller asks. Only the chlorine pump has boosts.
6. Moving water around never makes or loses chemical, and the use that's reported is what went into the pool, including all that the boosts put in.
7. A setting that fails is never ranked above one that passes, and is never recommended. In `stress`, a setting passes only if it does so as entered and on every day of every trial.
8. A trial changes only what it names, and no other run. A one-day trial answers as the file edited by hand would.
9. I'm never shown a verdict on a run with swimmers outside opening hours without the warning. A warning changes nothing else that's printed, and no exit code.

## Other rules

### Judging a run
- The water is checked once a minute, to the nearest 0.001 mg/L and 0.001 pH. A reading that's exactly on a limit is within it.
- The moments of opening and of closing are both checked, and each check counts as one minute. So water that's still out of limits at the opening that ends a run fails the setting.
- The share of time in limits is rounded down, so only a pass shows 100%.
- Opening periods that touch or overlap count as one. A pool that never closes runs for 24 hours, times a trial's `days`, and has no recovery.
- Every opening in a run has a recovery, including the first one after the tests. It's measured from when every zone is back within the limits and stays there until the opening.
- Chemical use covers the whole run, including the night.
- Settings that tie stay in the scenario's order.

### Dosing
- The sampling line starts full of the tested water. While the circulation is stopped, the line, the sensor's reading and the controllers all freeze, and they carry on from there afterwards.
- A pump runs at its full rate for a whole minute, or not at all. One that has to wait keeps that turn for as long as its controller wants any chemical, but builds up no backlog of turns. Its reset does keep building. A controller that wants none forgets all that its pump was owed.
- When the pumps alternate, chlorine has the first turn. After that, the pump that ran most recently is the one that waits.
- A pump of 0 L/h is broken, not absent. It still takes its turns, and with priority it can keep the other waiting all day. For a pool with no acid pump, set the pH target to 14.
- The default rates of chlorine use are for teaching, and a scenario can change them.

### Trials
- A trial's extra groups and stops come round every day, so in a week's trial a gala or a breakdown happens daily.
- A trial's percentages scale a number as it's written, in decimal, so 10% of 0.01 is exactly 0.001.
- A trial with a `flow_percent` of 50 or less may give any `delay_minutes`, even the usual one or a shorter one. With a `flow_percent` of 0 and no delay, it's the delay that's asked for first.

### What's refused
- Every command that reads a scenario refuses the whole file for one mistake, even in a setting or a trial that it wouldn't run. It names a bad boost or trial by its place, such as `settings[1].boosts[0]`.
- A scenario is refused if it has an unknown field, a repeated name, a water test that's chemically impossible, no zone with a flow of at least 0.001 m³/h, or a number outside its field's range.
- The ranges are far wider than any real pool needs, so a slip can pass. A group of 4,000,000,000 visitors is run, and so is acid of 1,000 mol/L.
- Names that only look alike are different names, such as "steady" with and without a trailing space.
- Sunlight with a peak loss above 0 is refused, as `sunlight`, if no zone has a `sun_exposure` above 0. Exposures or a trial's `sun_percent` with no sunlight are allowed, and do nothing.
- A pair of zones that's listed twice in `mixing`, in either order and whatever the rates, is refused at its later place. So is a trial's name that's used twice.
- A trial is refused if its changed scenario would be.
- `as entered` isn't a trial, so `--trial "as entered"` is refused like any unknown name. If the trial and the setting are both unknown, it's the trial that's reported.

### What's printed
- The warning of swimmers lists the run as entered first, and then the trials in the scenario's order. A group that leaves exactly at closing, arrives exactly at opening, or has nobody in it after scaling doesn't count. One that swims through a minute's gap between opening periods does.
- The warning of a boost that's under way at the tests goes by the clock, so it's given even if a stop halts the boost then, and in a trial of several days. It lists the settings in the scenario's order, and comes after the warning of swimmers.
- `show` lists a setting's boosts as written, in order, without joining those that overlap. Midnight is 00:00. An empty list is the same as none.
- Acid that's due during a boost counts as waiting in `show` and the CSV, and is marked "Both due" on the chart, even if the chlorine's controller wants none.
- When a trial's `days` exceeds 1, `show` names the day under each time on its axis. In a long run those times are over 24 hours apart, so a day may have none.
- The CSV is plain UTF-8, with no byte-order mark.
