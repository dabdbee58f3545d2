# Notes

## Open questions
- **Which opening does "recovery before opening" mean?** It could be the one after the water tests, or the one after the crowded day. A run covers both, and any reopening in between. Settings are compared by their tightest recovery.
- **Does water that's still out of limits at the next morning's opening fail a setting?** Here it does, since the moment that the doors open is part of opening hours.
- **How are the three measures weighed?** They're taken in the spec's order: time within limits while open, then litres of both chemicals together, then recovery. The spec gives no prices.
- **How fast is chlorine used?** The spec gives no rates. The defaults are plausible for teaching, haven't been fitted to a real pool, and can be changed in the scenario.

## Rules that must always hold
1. No chemical is dosed while the circulation is stopped.
2. The chlorine pump and the acid pump never run in the same step.
3. A setting passes only when every zone stays within my limits throughout opening hours, whatever the sensor shows.
4. The controllers know only what has come down the sampling line.
5. Moving water around never makes or loses chemical, and the use that's reported is what went into the pool.
6. A setting that fails is never ranked above one that passes, and is never recommended.
