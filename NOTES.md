# Notes

## Open questions
- **Which opening does "recovery before opening" mean?** It could be the one after the water tests, or the one after the crowded day. A run covers both, and any reopening in between. Settings are compared by their tightest recovery. In the example, that's the first morning's for the setting that passes, so it says nothing of the crowded day.
- **Does water that's still out of limits at the next morning's opening fail a setting?** Here it does, since the moment that the doors open is part of opening hours.
- **How are the three measures weighed?** They're taken in the spec's order: time within limits while open, then litres of both chemicals together, then recovery. The spec gives no prices.
- **How fast is chlorine used?** The spec gives no rates. The defaults are plausible for teaching, haven't been fitted to a real pool, and can be changed in the scenario.
- **Should a pass hold for a second day?** Here it needn't. With a 1 L/h acid pump, the example's steady setting can pass one day and fail the next. Tests taken a minute after opening make a run cover both days, which can change the verdict, and doubles the litres. The alternative is to run a set number of days.
- **Should a pass need a margin?** Here it doesn't, though one-minute steps put chlorine up to 0.02 mg/L from a finer model in the example, and 0.1 in a packed zone of 1 m³. A setting that near a limit could go either way.
- **Is a pump of 0 L/h broken, or absent?** Here it's broken: it still takes its turns, and with priority it can keep the other pump waiting all day. For a pool with no acid pump, set the pH target to 14.
- **Are names that look alike the same name?** Here they aren't, so "steady" with and without a trailing space can be listed as a PASS and a FAIL. The alternative is to refuse them as repeats.
- **Is the CSV for Excel, or for scripts?** It's plain UTF-8. Excel needs a byte-order mark to show accented zone names, and that would get in some scripts' way.

## Rules that must always hold
1. No chemical is dosed while the circulation is stopped.
2. The chlorine pump and the acid pump never run in the same step.
3. A setting passes only when every zone stays within my limits throughout opening hours, whatever the sensor shows.
4. The controllers know only what has come down the sampling line.
5. Moving water around never makes or loses chemical, and the use that's reported is what went into the pool.
6. A setting that fails is never ranked above one that passes, and is never recommended.

## Other rules
- The water is checked once a minute, to the nearest 0.001 mg/L and 0.001 pH. A reading that's exactly on a limit is within it.
- The moments of opening and of closing are both checked, and each check counts as one minute. The share of time in limits is rounded down, so only a pass shows 100%.
- A period whose two times are the same lasts all day. Opening periods that touch or overlap count as one. A pool that never closes runs for 24 hours, and has no recovery.
- A recovery is measured from when every zone is back within the limits and stays there until the opening.
- Chemical use covers the whole run, including the night, and is compared before it's rounded for printing. Settings that tie stay in the scenario's order.
- The sampling line starts full of the tested water. While the circulation is stopped, the line, the sensor's reading and the controllers all freeze, and they carry on from there afterwards.
- A pump runs at its full rate for a whole minute, or not at all. One that has to wait keeps that turn for as long as its controller wants any chemical, but builds up no backlog of turns. Its reset does keep building. A controller that wants none forgets all that its pump was owed.
- When the pumps alternate, chlorine has the first turn. After that, the pump that ran most recently is the one that waits.
- Opening hours don't limit the visitors, so a group may swim while the pool is closed.
- A scenario is refused if it has an unknown field, a repeated name, a water test that's chemically impossible, no zone with a flow of at least 0.001 m³/h, or a number far outside any real pool's.
