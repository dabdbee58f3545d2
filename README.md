# Pool Dosing Loop Trainer

After a school swims, a pool's sensor may take so long to notice that the dosing pumps overcorrect. This command shows a plant operator how that happens, and which controller settings avoid it. It steps chlorine and pH through a pool and its slow sampling line, a minute at a time. Then it compares the settings by time within your limits, chemical use and recovery before opening.

It's for training. The model hasn't been fitted to a real pool, and doesn't replace testing the water.

## Comparing settings

You describe the pool, its timetable, your limits and the settings to try in a *scenario*, which is a file of JSON with comments. A *setting* is one way to tune the chlorine and acid controllers. It passes only if every zone of the pool stays within your limits throughout opening hours, whatever the sensor shows.

From the top of this project, build the program and save [the example scenario](examples/school-day.jsonc), which explains each field:

    stet build -o tmp/pool-trainer
    tmp/pool-trainer example > tmp/pool.jsonc

`compare` runs each setting for a day and ranks them. In the example, the sample takes 25 minutes to reach the sensor, and only one setting copes. Here and below, `$` marks the command, and its output follows.

    $ tmp/pool-trainer compare tmp/pool.jsonc
    From day 1 05:00 to day 2 07:00.
    Limits: chlorine 1 to 3 mg/L, pH 7.2 to 7.6.

    Setting  Verdict  In limits  Outside  Unseen  Chlorine     Acid  Recovery
    steady   PASS        100.0%       0m      0m   33.20 L  17.00 L  51m early
    thrifty  FAIL         85.7%    2h00m   2h00m   27.00 L  11.00 L  1h53m early
    eager    FAIL         75.6%    3h25m   2h28m   38.80 L  20.20 L  7m early
    on-off   FAIL         59.9%    5h37m   2h20m   39.80 L  21.40 L  MISSED

    In limits: the share of opening hours with every zone within the limits.
    Unseen: the part of the time outside them when the sensor showed nothing wrong.
    Recovery: the tightest one before any opening.

    Best setting that passes: steady

*Outside* is the part of opening hours with some zone outside the limits. *Recovery* says how long before opening the water was back within them. To try your own pool, edit tmp/pool.jsonc and run the command again.

`show` explains one setting's run, and makes plain why on-off fails: its pump keeps running until the news arrives. This output is cut at each `...`, which leaves out the heading, the pH chart, some of the strips under it, and the tables of extremes, breaches, pumps and recoveries.

    $ tmp/pool-trainer show tmp/pool.jsonc on-off
    ...
    Free chlorine, mg/L      ░ zones   █ zones past a limit   • sensor   ┄ limit
        5.50 │ █
        5.00 │ ██                                █
        4.50 │ ██•                       ██     ██
        4.00 │██•█••            █        ██     ███
        3.50 │███  █••     █•   █•   █•  ██••   ██••█
        3.00 │██┄┄┄┄┄█••┄┄░█░┄┄███•┄░█░┄┄████•┄┄████•••••••••••••••┄┄┄┄┄┄┄┄┄┄
        2.50 │░░      ░░• ░░░•░░░░░•░░░• ░• ░░• ░•                ░••••••••••
        2.00 │░•        ░•••░░••• ░░••░░••    ░••
        1.50 │░          ░░  ░░    ░░   ░░     ░
        1.00 │•┄┄┄┄┄┄┄┄┄┄░░┄┄┄┄┄┄┄┄░█┄┄┄┄┄┄┄┄┄┄┄┄┄┄┄┄┄┄┄┄┄┄┄┄┄┄┄┄┄┄┄┄┄┄┄┄┄┄┄┄
    ...
    Chlorine │█▅          █▃  ▄▄▄   █▅  ▁█▂    ▁█▁
    ...
    Visitors │    ▁▂▂▂▂▂▃███▄▂▂▂▂▂▆███▂▂▂▂▂▂▂▆▇▇▇▇▂▂▁                       ▁
    ...
             └┬───────────┬───────────┬───────────┬───────────┬───────────┬──
              05:00       10:00       15:00       20:00       01:00       06:00
    ...
    FAIL: some zone was outside the limits for 5h37m of opening hours.
    For 2h20m of that, the sensor showed nothing wrong.

## Commands and exit codes

| Command | What it does |
|-|-|
| `example` | It prints a scenario to start from. |
| `compare FILE` | It ranks the settings in the scenario as you entered it. |
| `stress FILE` | It ranks them by how they hold on [harder days](#trying-harder-days) too. |
| `show FILE SETTING [--trial NAME]` | It charts one setting's run, and lists its breaches. |
| `csv FILE SETTING [--trial NAME]` | It prints each minute of that run, for a spreadsheet. |

A FILE of `-` reads the scenario from standard input.

| Exit code | What it means |
|-|-|
| 0 | The command worked. For `compare`, `stress` and `show`, it also found a pass. |
| 1 | `compare` found no setting that passes, `stress` found none that passes every run, or `show`'s setting failed. |
| 2 | The command line or the scenario was bad, or the file couldn't be read. |
| 3 | Output was lost, as on a full disk. |
| 101 | `--help` couldn't be printed. |
| 141 | Output was lost because its reader went away. |

## Boosting by the clock

You know when the schools swim long before the sensor does. To dose by the timetable, give a setting a list of `boosts`:

    {
      "name": "school",
      "chlorine": { "target": 2.0, "band": 3.0 },
      "ph": { "target": 7.5, "band": 0.6 },
      "boosts": [
        { "from": "09:40", "to": "09:45" }, { "from": "10:25", "to": "10:30" },
        { "from": "13:40", "to": "13:45" }, { "from": "14:25", "to": "14:30" }
      ]
    }

If you add that to the example's `settings`, `compare` passes it on 29.60 L of chlorine, where steady needs 33.20 L.

- During a boost the chlorine pump runs flat out, **whatever the sensor shows**, so a long one can take the water over your limit. If the acid is due, it waits, whatever the priority.
- Like other periods, boosts come round every day and may cross midnight, and one whose two times are the same lasts all day. Those that overlap count as one.
- **Nothing is dosed while the circulation is stopped,** even in a boost, and the lost minutes aren't made up.
- Both controllers keep following the sensor. If the chlorine is due anyway, the boosted minute uses up that turn.
- Boosts apply in every command and every trial, and their minutes count like any other chlorine dose. `show` lists them.

## Trying harder days

`compare` recommends the cheapest pass, which may sit on the edge of your limits. To ask for a margin, give the scenario a list of `trials`. Each has a `name`, and changes the scenario *as entered* by any of these fields:

| Field | What it does |
|-|-|
| `visitors_percent` | It scales each group's count, rounding up. |
| `sun_percent` | It scales the sun's peak loss, if there's sunlight. |
| `flow_percent` | It scales every zone's flow, but not the mixing. At 50 or less, the trial needs `delay_minutes` too. |
| `chlorine_strength_percent` | It scales the chlorine's strength. |
| `delay_minutes` | It replaces the sensor's delay. |
| `extra_visitors`, `extra_stops` | They add groups and circulation stops, written as usual. Extra groups aren't scaled. |
| `days` | It runs the trial for 1 (the default) to 7 days. The water, the sampling line and the controllers carry on overnight. |

Percentages are whole numbers from 0 to 1000. A trial is named as a setting is, but can't be called `as entered`.

**A low flow slows neither the sample nor the dose's way to the pool.** Only you can say how slow the line gets, so a trial with a `flow_percent` of 50 or less is refused unless it has `delay_minutes`. A circulation pump that has failed should be entered as a stop, in `extra_stops`.

**Over several days, nothing tops up the water or its alkalinity.** The acid keeps wearing the alkalinity down, so by the end of a week the pH can swing more than it would in a pool that's looked after.

`stress` runs every setting as entered and in each trial, and recommends one only if it passes every run. In the example, that's steady. The second table is cut at the `...`, after two of its 24 rows.

    $ tmp/pool-trainer stress tmp/pool.jsonc
    Setting  Verdict  Passed  Outside  Chlorine     Acid
    steady   PASS     8 of 8       0m   33.20 L  17.00 L
    thrifty  FAIL     0 of 8   28h53m   27.00 L  11.00 L
    eager    FAIL     0 of 8   60h20m   38.80 L  20.20 L
    on-off   FAIL     0 of 8   76h55m   39.80 L  21.40 L

    Setting  Fails         Outside  From         Zone     Fault
    thrifty  as entered      2h00m  day 1 10:06  shallow  chlorine low
    thrifty  busy            2h16m  day 1 10:07  shallow  chlorine low
    ...

    Best setting that passes every run: steady

The first table's *outside* adds up all of the runs, and its litres are as entered. The second has each failed run, with its first breach. To look into one, give `show` or `csv` the option `--trial NAME`:

    tmp/pool-trainer show tmp/pool.jsonc thrifty --trial busy

Without that option, and in `compare`, trials change nothing.

## Warnings

A verdict covers only opening hours, so a pass says nothing of the water that anyone swims in at other times. This command keeps the example's evening club in until after closing, and `grep` cuts the output to the warning:

    $ sed 's/"20:00", "count"/"21:30", "count"/' tmp/pool.jsonc | tmp/pool-trainer compare - | grep Warning
    Warning: people swim outside opening hours, when the water isn't judged (as entered).

The brackets list the runs in which anyone swims for a minute or more while the pool is closed. To have that water judged, lengthen the opening hours.

A run begins at the water tests, so it misses the start of a boost that's under way then, and may end before that boost has ever run whole. This command boosts steady across the example's tests at 05:00, and its output is cut in the same way:

    $ sed 's/"steady",/& "boosts": [{ "from": "04:55", "to": "05:05" }],/' tmp/pool.jsonc | tmp/pool-trainer compare - | grep Warning
    Warning: the run starts partway through a boost, so day 1 gets only part of it (steady).

The brackets list the settings that are boosted both in the minute before the tests and in the minute after. So boosts that touch count as one, and an all-day boost counts. **A trial of two days is the way to check:** add `{ "name": "two days", "days": 2 }` to the `trials`, and run `stress`.

`compare`, `stress` and `show` print each warning that applies just before their last words, pass or fail, and it changes no verdict or exit code. `compare` covers only the run as entered, and `show` only its own setting and run. `csv` prints none.

## The model

- **A run** goes from the water tests to the first opening that's at least 24 hours later, or in a trial, that many hours for each of its `days`. So tests taken just after opening make a run cover nearly one more day.
- **Zones** are well mixed. They swap water with their neighbours, and with the plant, where the chemicals go in. All of those currents run at once.
- **Chlorine** is used up by swimmers' dirt, more slowly at a high pH, and is lost to sunlight and decay.
- **pH** follows from the carbonate balance, so alkalinity resists the acid and is worn down by it. Escaping carbon dioxide raises the pH, and so does each dose of hypochlorite.
- **The controllers** are on/off, proportional, or proportional with reset, and act on the delayed sample. When both pumps are due, one waits.

The model leaves out stabilizer (cyanuric acid), combined chlorine, temperature, fresh water and the time that a dose spends in the return pipe.

Steps of a minute misread small, crowded water, so the chlorine in a spa can read about 0.1 mg/L low.

## What's proved, and what's tested

A rule that's *proved* has been shown by Stet's prover to hold for every scenario. One that's *only tested* has been tried on chosen and generated cases. The proofs start from the scenario as it was read, and don't rule out a crash. Below, a point that begins as proved is proved throughout, unless it says otherwise. These four gaps apply to all of them:

- **The water itself is only tested,** against hand calculations and a separate model with finer steps. That covers its starting state, its chemistry, what visitors and sunlight do to it, and how it moves and spreads a dose. It also covers that mixing makes and loses nothing, and that the order of the zones and their mixing makes no difference. So a verdict is proved to follow from the readings, but the readings aren't proved to be right.
- **Chemical use is proved in pump minutes, not in litres.** Looking up a pump's rate, the litres that are printed, and that the pool gained as much, are only tested.
- **Most of what's printed is only tested.** That's every table, even its PASS and FAIL column, the charts, the list of breaches and the CSV. What's proved is the closing verdict of `show`, the setting that `compare` or `stress` recommends, that no warning is left out, and whether those three exit with 0 or 1.
- **Reading the command line and the scenario is only tested,** as are the other exit codes. A scenario's ranges, names, water tests, sunlight, mixing, boosts and trials are checked each time that it's read.

**Dosing**
- It's proved that no pump runs while the circulation is stopped, even in a boost or a trial's extra stop, on any day.
- It's proved that the two pumps never run in the same minute. The pool gets one dose from the pump that's recorded for that minute, and none from the other.
- It's proved that once the sensor has reached a pump's target, that pump neither runs nor waits, except for the chlorine in a boost. With a reset, it may go on until the sensor is more than a band past the target.
- It's proved that when the sensor is more than a band short of the target, the pump runs or waits. The exceptions are a stop, and a run's last minute, which has no dose.
- It's only tested how often a controller asks for its pump between those two points, which pump goes first, and that a waiting pump ever gets to run.

**Boosts**
- It's proved that the chlorine pump runs in every minute of a boost, with the same two exceptions, and each of those minutes counts as chlorine used. A trial doesn't change a setting's boosts.
- It's proved that, apart from the chlorine in a boost, a pump runs or waits only when its controller asks.
- It's proved that during a boost, both controllers keep following the sensor, and acid that's due waits. If the chlorine was due anyway, the boosted minute uses up that turn, and if not, it doesn't put off the next one. Either way, the chlorine counts as the pump that ran last.
- It's proved that a stop leaves the controllers just as they were, so nothing is owed for the minutes that a boost lost to it.

**The sampling line**
- It's proved that the controllers act only on their setting, the sensor's readings, whether the water circulates and whether it's time for a boost.
- It's proved that the line draws one sample in each minute of circulation, and it reaches the probes after exactly the delay, not counting stops.
- It's only tested which water the line draws, and that the sensor shows the sample at the probes. So it's only tested that the controllers get no earlier news of the water.

**Passing**
- It's proved that a setting passes exactly when every zone's reading is within your limits at every minute of opening hours, whatever the sensor shows. Those readings are of the simulated pool's own water. The minutes *outside* and *unseen* are counted exactly.
- It's proved that a run skips no minute and no zone. It lasts a day, or its trial's days, and then until the next opening. A pass says nothing about the days after that.
- It's proved that `show` ends with that verdict, and exits with 0 for a pass and 1 for a fail, unless output is lost.

**Warnings**
- It's proved that if anyone swims while the pool is closed, in any run that `compare`, `stress` or `show` gives a verdict on, that command prints the warning of swimmers. After a pass that needs no such warning, every zone was within your limits as each minute's swim began.
- It's proved that those commands print the warning of a boost if any of their settings is boosted both in the minute before the tests and in the minute after.
- It's only tested that the brackets have the right names, that the warnings come in the right place, that each is printed once and only when it applies, and that they change nothing else that's printed.

**Ranking**
- It's proved that `compare` ranks every setting by its own run: by time outside the limits, then the litres of both chemicals, unrounded, then its tightest recovery. So one that fails is never above one that passes. Each pump is charged for just the minutes that it ran.
- It's proved that `stress` passes a setting exactly when it passes as entered and on every day of every trial. It ranks by a pass as entered, then failed runs, then time outside in all runs, then `compare`'s measures. So one that fails a run is never above one that passes them all.
- It's proved that both commands recommend the top setting and exit with 0 if it passes. Otherwise they recommend none and exit with 1. Lost output changes the exit code.
- Measuring each recovery, adding up a setting's failed runs and its time outside, and the order of ties are only tested.

**Trials**
- It's proved that each trial starts from the scenario as entered, and changes only what it names. It scales each group's count, rounding up, replaces the delay, and adds its groups and stops as they're written.
- It's proved that a trial at half the flow or less runs with the delay that it gives. That it gives one is checked each time that it's read.
- It's proved that with `--trial`, `show`'s verdict is for the trial of that name.
- The scaled sun, flows and strength are only tested, against files edited by hand. It's also only tested that `csv` runs the setting and the trial that you name.

## Working on it

These two commands check all of the above:

    stet prove --thorough
    stet test --thorough --scripts

The command line is in src/main.stet, the dosing loop is in src/simulation.stet, and each command's report is in src/report/. A module's tests are beside it, and the tests of whole commands are in src/commands/, with a file for each subject. A test makes its scenario file with `scenario_text`, from src/inputs.tests. [NOTES.md](NOTES.md) has the rules that must always hold, and the finer ones that this page leaves out.
