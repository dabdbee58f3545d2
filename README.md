# Pool Dosing Loop Trainer

Steps chlorine and pH through a pool and its slow sampling line, a minute at a time, to show how two dosing controllers behave on a crowded day. It compares their settings by time within your limits, chemical use and recovery before opening. It's for training: the model hasn't been fitted to a real pool, and doesn't replace testing the water.

## Running it

    stet build -o tmp/pool-trainer
    tmp/pool-trainer example > tmp/pool.jsonc        # a scenario to edit, with each field explained
    tmp/pool-trainer compare tmp/pool.jsonc          # rank its settings
    tmp/pool-trainer show tmp/pool.jsonc on-off      # chart one setting's day, and list its breaches
    tmp/pool-trainer csv tmp/pool.jsonc on-off       # each minute of that day, for a spreadsheet

A scenario is JSON with comments, like [the example](examples/school-day.jsonc), and `-` reads one from standard input. The exit code is 1 if `compare` finds no setting that passes or `show`'s setting fails, 2 for bad input, and 3 if output was lost.

In the example, the sample takes 25 minutes to reach the sensor:

    Setting  Verdict  In limits  Outside  Unseen  Chlorine     Acid  Recovery
    steady   PASS        100.0%       0m      0m   33.00 L  17.00 L  53m early
    thrifty  FAIL         85.8%    1h59m   1h59m   27.00 L  11.00 L  1h53m early
    eager    FAIL         73.3%    3h44m   2h54m   39.40 L  20.40 L  12m early
    on-off   FAIL         59.9%    5h37m   2h18m   39.80 L  21.40 L  MISSED

*Outside* is the part of opening hours with some zone outside the limits, and *unseen* is the part of that when the sensor showed nothing wrong. `show` makes plain why on-off fails. Its pump keeps running until the news arrives:

    Free chlorine, mg/L      ░ zones   █ zones past a limit   • sensor   ┄ limit
        5.50 │ █
        5.00 │ ██                                █
        4.50 │ ██•                        █      █
        4.00 │██•█••            █        ███    ███
        3.50 │███  █••     █•   █•   █   ██••   ██•••
        3.00 │██┄┄┄┄┄█••┄┄░█░┄┄███•┄┄█•┄┄████•┄┄█████•••••••••••••••┄┄┄┄┄┄┄┄┄
        2.50 │░░      ░░• ░░░•░░░░░•░░░• ░•  ░• ░•                 ░•••••••••
        2.00 │░•        ░•••░░••• ░░••░░••    ░••
        1.50 │░          ░░  ░░    ░░   ░░     ░░
        1.00 │•┄┄┄┄┄┄┄┄┄┄░░┄┄┄┄┄┄┄┄░█┄┄┄┄┄┄┄┄┄┄┄┄┄┄┄┄┄┄┄┄┄┄┄┄┄┄┄┄┄┄┄┄┄┄┄┄┄┄┄┄
    Chlorine │█▅          █▄  ▃▄▅   ▇▅   █▂    ▁█▂
    Visitors │    ▁▂▂▂▂▂▃███▄▂▂▂▂▂▆███▂▂▂▂▂▂▂▆▇▇▇▇▂▂▁                       ▁
             └┬───────────┬───────────┬───────────┬───────────┬───────────┬──
              05:00       10:00       15:00       20:00       01:00       06:00

## The model

- **A run** goes from the water tests to the first opening that's at least 24 hours later.
- **Zones** are well mixed. They swap water with their neighbours, and with the plant, where the chemicals go in.
- **Chlorine** is used up by swimmers' dirt, more slowly at a high pH, and is lost to sunlight and decay.
- **pH** follows from the carbonate balance, so alkalinity resists the acid and is worn down by it. Escaping carbon dioxide raises the pH, and so does each dose of hypochlorite.
- **The controllers** are on/off, proportional, or proportional with reset, and act on the delayed sample. When both pumps are due, one waits.

It leaves out stabilizer (cyanuric acid), combined chlorine, temperature, fresh water and the time that a dose spends in the return pipe.

## What's proved, and what's tested

Proved for every run that finishes:
- No pump runs in a step when the circulation is stopped.
- The two pumps never run in the same step, since a step's type has room for only one. Asked for both, the interlock runs one and holds the other.
- A setting passes exactly when every zone's simulated reading is within the limits at every minute of opening hours, whatever the sensor shows. A run skips no minute and no zone, and lasts at least a day.
- The ranking never puts a setting that fails above one that passes, and the one that it recommends passes.

Only tested:
- The chemistry and the movement of water, against hand calculations and a separate model with finer steps. That includes that mixing makes and loses nothing, and that the reported use is what went in.
- The sampling delay, that the controllers act on nothing else, and when each pump is due.
- Recovery times, the list of breaches, and the rest of the ranking's order.
- Reading the scenario, the exit codes, and all that's printed.

A scenario's ranges and names are checked as it's read.
