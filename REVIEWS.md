# Reviews

## 2027-01-09, at 56bbb56
**No bug found.**

### What was tried
All of it ran through the built program.
- 400 random scenarios (2,319 runs) with boosts, stops, trials of up to a week, and periods that touch, overlap or cross midnight. A separate model, written for this review, agreed exactly on each minute's pump and wait, the sensor's delay, the verdicts, the recoveries, both rankings and `stress`'s second table. Some of the runs were also set against chemistry with finer steps (see 4 below).
- 800 scenarios with numbers at the ends of their ranges. None crashed.
- Bad boosts, repeated keys, unknown fields, odd names, a byte-order mark, CR LF and UTF-16. A file that's empty, cut short, doubled or behind a link. Slow pipes, the program piped into itself, and a full disk.
- The 15 given cases, which all match.
- Size: `compare` takes 11 s for 1,000 settings. `stress` takes 43 s for 1,000 trials, 24 s for 200 zones and 1 s for 3,000 groups.

### For the owner to decide
Each of these follows NOTES.md or README.md, so it isn't a bug, but it could mislead an operator. The worst is first. Unless it says otherwise, each starts from the example with only its setting steady.

1. **`compare` can recommend a boost whose full effect it never saw.** Take the tests at 07:00, with 2.0 mg/L in every zone, and boost from 06:55 to 07:05. The run starts halfway through one boost and ends halfway through the next, so it passes and is recommended. A trial with `"days": 2` fails from day 2 07:01, for 39 minutes, with the shallow end at 3.593 against a limit of 3. Should a run with boosts cover a second day, or warn that it didn't?
2. **Swimmers outside opening hours aren't protected, and nothing says so.** Add a trial with 120 extra visitors in the shallow end from 21:00 to 22:30. `stress` says PASS, 2 of 2, though they swim in 0.754 mg/L at 22:17, against a limit of 1. Should a group outside opening hours get a warning?
3. **Names that look alike can point to the wrong setting.** Add the example's on-off under the name "steady ", with a trailing space. `compare` prints one steady that passes and one that fails, and then "Best setting that passes: steady". Should such names be refused?
4. **Steps of a minute misread small, crowded water.** In 60 spas of 2 to 20 m³, the day's lowest or highest chlorine was up to 0.1 mg/L from a model with 120 steps a minute, as in a low of 2.011 for 2.106. In a 20 m³ zone with a large backlog of dirt, one reading was 0.563 for 1.002. The largest errors read low, and no false pass was seen, but a pass needs no margin. Should README.md give this accuracy?
5. **A boost within a stop is listed as if it ran.** With a boost from 12:05 to 12:15, `show` lists it, doses nothing for it and gives no warning. This is the open question in NOTES.md.

### Too small to count
- Litres are rounded to the millilitre and then again for printing, so a minute at 0.298 L/h (0.00497 L) shows as 0.01 L. The ranking isn't affected.
- A repeated key is refused without its place, even in a boost.
- If `--trial` is given twice, it's accepted without a word.

## 2027-01-09, at d1cb1e8
**No bug found.** This review looked where the one above didn't. That one's questions still stand.

### What was tried
All of it ran through the built program.
- `show` against the CSV, in 600 random runs of up to a week. The extremes, the list of breaches, the pumps' table, both plots, the time axis and the strips for the pumps, stops, opening and failing all agreed.
- 400 random scenarios, each changed in ways that shouldn't matter: the clock shifted, everything tripled in size, the lists reversed, periods written twice and groups split. No reading or dose changed. A long trial began just as its one-day version did, and that matched the file edited by hand.
- 200 scenarios without boosts, against a build of 6e7f203, from before there were any. `compare`, `stress`, `show` and `csv` printed just the same.
- Answers worked out separately: a boost across midnight, a day's sun, a group's dirt, two zones mixing, the probes' response, and acid dosed down to pH 2.15. All agreed to about 0.001. README.md's figures for boosts and `stress` are right too.
- About 80 odd ways to write a number, a time, a field or a comment, and one scenario inside another. Each was read rightly or refused.
- 28 odd names, through the command line and the CSV, such as `-10%`, `--trial`, `a,b` and Japanese. Misplaced options, closed input and output, and a file overwritten during `stress`.
- Size: `stress` takes 31 s for 240 settings with the example's seven trials.

### For the owner to decide
The first three can each give a pass that misleads. The worst is first. Each starts from the example with only its setting steady.

1. **A failing circulation pump hardly shows.** A trial with `"flow_percent": 1` passes. The whole dose still reaches the zones at once, and the sample still takes 25 minutes. In a pool of one zone, flows of 125 and 0.001 m³/h give the same CSV. This follows README.md, which leaves out the return pipe and has a trial change only what it names. But if half the flow also doubles the delay, steady fails for 1h19m, where `"flow_percent": 50` alone passes. Should README.md say to set `delay_minutes` along with the flow, and should a very low flow count as a stop?
2. **Mixing that's written in both directions counts twice.** Set both links to 40 m³/h, and steady fails for 49 minutes. Now list each link the other way round too, as in `["middle", "shallow"]`. It passes and is recommended, since the pairs add up to 80. The example says that groups add up, but nothing says that links do. Should a repeated pair be refused?
3. **Sunlight does nothing unless a zone has a `sun_exposure`, and there's no warning.** A trial with `"sun_percent": 1000` fails for 9h24m. Leave out the three exposures, and `stress` says PASS, 2 of 2, while `show` still charts the sun. The example does give 0 as the default. Should sunlight that reaches no zone be refused?
4. **The ranges are looser than NOTES.md suggests.** It says that "a number far outside any real pool's" is refused. But a group of 4,000,000,000, a delay of that many minutes, and acid of 1,000 mol/L are all run. Each gave FAIL and exit 1, so none gave a false pass, but a slip looks like a bad setting. Should the ranges be tighter, or the note say less?

### Too small to count
- The sensor's dot can cover the `█` of a small breach. In 16 of the 600 runs, a plot with a breach had no `█` at all. The "Failing" strip and the list of breaches always showed it.
- A plot always spans both limits, so a chlorine `max` of 1000, meant as no limit, flattens it to one row.
