Setting: thrifty
Chlorine: target 1.8, band 3.
pH: target 7.5, band 0.6.
When both pumps are due, they take turns.
Boosts: 04:55 to 05:05.
From day 1 05:00 to day 2 07:00.
Limits: chlorine 1 to 3 mg/L, pH 7.2 to 7.6.

Free chlorine, mg/L      ░ zones   █ zones past a limit   • sensor   ┄ limit
    3.20 │                                                         █
    3.00 │┄┄┄┄┄┄┄┄┄┄┄┄┄┄┄┄┄┄┄┄┄┄┄┄┄┄┄┄┄┄┄┄┄┄┄┄┄┄┄┄┄┄┄┄┄┄┄┄┄┄┄┄┄┄┄┄┄██┄┄┄┄
    2.80 │                                                         ░░░
    2.60 │                                                         ░░••••
    2.40 │ ░░                                                      ░░░ ░░
    2.20 │░░░••                                                    ░
    2.00 │░░•░░••                               ░░░░               ░•
    1.80 │░░   ░░•                       ░    ░░░░••••••••••••••••••
    1.60 │░•    ░░•░░░    ░  ░░    ░░░••░••░░░░░••░
    1.40 │░      ░░••••  ░░░•░•••  ░░•░░•░░•░░••░
    1.20 │░          ░░•░░••░• ░░░░░•     ░░••░░
    1.00 │•┄┄┄┄┄┄┄┄┄┄┄██••┄┄┄┄┄██•••┄┄┄┄┄┄┄┄┄┄┄┄┄┄┄┄┄┄┄┄┄┄┄┄┄┄┄┄┄┄┄┄┄┄┄┄┄
    0.80 │█           ███       ███

pH
    7.60 │┄┄┄┄┄┄┄┄┄┄┄┄┄┄┄┄┄┄┄┄┄┄┄┄┄┄┄┄┄┄┄┄┄┄┄┄┄┄┄┄┄┄┄┄┄┄┄┄┄┄┄┄┄┄┄┄┄┄┄┄┄┄┄
    7.55 │░░•••░        ░░░░••••░░░░••••░░░ ░░░░••••░░░░░░ ░░░░    ░••••
    7.50 │•• ░░•••••••••••••░░░░•••• ░░░•••••••• ░░░•••••••••••••••• ░░░•
    7.45 │
    7.40 │
    7.35 │
    7.30 │
    7.25 │
    7.20 │┄┄┄┄┄┄┄┄┄┄┄┄┄┄┄┄┄┄┄┄┄┄┄┄┄┄┄┄┄┄┄┄┄┄┄┄┄┄┄┄┄┄┄┄┄┄┄┄┄┄┄┄┄┄┄┄┄┄┄┄┄┄┄

Chlorine │▄▁      ▁▁▁▁▁▂▂▂▂▁▂▂▁▁▂▂▂▂▂▁▁▁▁▁▁▁▂▂▂▂▁▁▁    ▁   ▁      ▁▄
    Acid │  ▁▁▁▁▁▁ ▁ ▁▁ ▁ ▁ ▁▁▁▁▁▁▁ ▁▁▁▁▁▁▁▁▁▁ ▁▁▁▁▁▁▁▁▁▁▁ ▁▁▁▁ ▁▁▁ ▁▁▁▁
Both due │            +                        +
 No flow │                xx
Visitors │    ▁▂▂▂▂▂▃███▄▂▂▂▂▂▆███▂▂▂▂▂▂▂▆▇▇▇▇▂▂▁                       ▁
     Sun │  ▁▁▂▃▃▄▅▅▆▇▇▇███████████▇▇▆▆▅▄▄▃▂▂▁                        ▁▂▂
    Open │    ━━━━━━━━━━━━━━━━━━━━━━━━━━━━━━━━━━━                       ━
 Failing │            !!!!     !!!!
         └┬───────────┬───────────┬───────────┬───────────┬───────────┬──
          05:00       10:00       15:00       20:00       01:00       06:00

While open  Chlorine        pH
shallow     0.805 to 2.434  7.493 to 7.539
middle      1.006 to 2.438  7.507 to 7.536
deep        1.115 to 2.437  7.511 to 7.536
(sensor)    1.006 to 2.536  7.507 to 7.536

Outside from  For  Zone     Fault         Worst  Sensor then
day 1 10:10    3m  shallow  chlorine low  0.934        1.451
day 1 10:15   54m  shallow  chlorine low  0.807        1.253
day 1 11:11    3m  shallow  chlorine low  0.941        1.015
day 1 11:17    1m  shallow  chlorine low  0.993        1.023
day 1 14:09    2m  shallow  chlorine low  0.948        1.376
day 1 14:13    5m  shallow  chlorine low  0.888        1.337
day 1 14:19   51m  shallow  chlorine low  0.805        1.160
day 1 15:12    2m  shallow  chlorine low  0.963        1.019

Pump         Used    Ran  Waited for the other
chlorine  29.00 L  2h25m                    2m
acid      11.60 L    58m                    0m

Recovery before opening on day 1 07:00: 1h58m early
Recovery before opening on day 1 12:01: not needed
Recovery before opening on day 2 07:00: 1h45m early

Warning: people swim outside opening hours, when the water isn't judged (as entered).
Warning: the run starts partway through a boost, so day 1 gets only part of it (thrifty).

FAIL: some zone was outside the limits for 2h01m of opening hours.
For 2h01m of that, the sensor showed nothing wrong.
