Setting: steady
Trial: dirty filter
Chlorine: target 2.4, band 3.
pH: target 7.4, band 0.6.
When both pumps are due, they take turns.
From day 1 05:00 to day 2 07:00.
Limits: chlorine 1 to 3 mg/L, pH 7.2 to 7.6.

Free chlorine, mg/L      ░ zones   █ zones past a limit   • sensor   ┄ limit
    3.20 │  █
    3.00 │┄██░┄┄┄┄┄┄┄┄┄┄┄┄┄┄┄┄┄┄┄┄┄┄┄┄┄┄┄┄┄┄┄┄┄┄┄┄┄┄┄┄┄┄┄┄┄┄┄┄┄┄┄┄┄┄┄┄┄┄┄
    2.80 │ ░░••
    2.60 │ ░░░░•                               ░░░ ░
    2.40 │ ░• ░░•                   ░░        ░░░••••••••••••••••••••••••
    2.20 │░░    ░•░░░░    ░  ░░    ░░░░░░░░ ░░░░•░░░   ░               ░░
    2.00 │░░     ░•••••  ░░░░░░ •  ░░•••••••░░••░
    1.80 │░░         ░░░░░░░•░•• •░░• ░░  ░░••░░
    1.60 │░          ░░•░•••░• ░░ ░░       ░░░░
    1.40 │░•          ░░•░     ░░░░
    1.20 │░           ░░░      ░░░░•
    1.00 │•┄┄┄┄┄┄┄┄┄┄┄┄┄┄┄┄┄┄┄┄┄██•┄┄┄┄┄┄┄┄┄┄┄┄┄┄┄┄┄┄┄┄┄┄┄┄┄┄┄┄┄┄┄┄┄┄┄┄┄┄
    0.80 │█                     ██
    0.60 │                      ██

pH
    7.60 │┄┄┄┄┄┄┄┄┄┄┄┄┄┄┄┄┄┄┄┄┄┄┄┄┄┄┄┄┄┄┄┄┄┄┄┄┄┄┄┄┄┄┄┄┄┄┄┄┄┄┄┄┄┄┄┄┄┄┄┄┄┄┄
    7.55 │
    7.50 │••••
    7.45 │   ░••••░░•••░░░••••••••░•••••••••░•••••••••░░░░░•░░░░░░░░░░░░░
    7.40 │     ░░░••░░░•••    ░░░░•    ░░░░░•░    ░░░░•••••░•••••••••••••
    7.35 │
    7.30 │
    7.25 │
    7.20 │┄┄┄┄┄┄┄┄┄┄┄┄┄┄┄┄┄┄┄┄┄┄┄┄┄┄┄┄┄┄┄┄┄┄┄┄┄┄┄┄┄┄┄┄┄┄┄┄┄┄┄┄┄┄┄┄┄┄┄┄┄┄┄

Chlorine │▄▃▁    ▁▁▁▂▁▂▂▃▃▂▁▂▂▂▁▁▂▄▃▂▁▁▂▁▁▁▂▂▂▂▂▁▁ ▁   ▁ ▁     ▁  ▁     ▁
    Acid │▂▂▂▂▁▁▁▁▁▁▁▁▁ ▁▁▁ ▁▁▁ ▁▁▁▁▁▁▁▁▁▁▁▁▁▁▁▁▁▁▁▁▁▁▁▁▁▁▁▁▁▁▁▁▁▁▁▁▁▁▁▁
Both due │+++            +    +         + +    +
 No flow │                xx   xx
Visitors │    ▁▂▂▂▂▂▃███▄▂▂▂▂▂▆███▂▂▂▂▂▂▂▆▇▇▇▇▂▂▁                       ▁
     Sun │  ▁▁▂▃▃▄▅▅▆▇▇▇███████████▇▇▆▆▅▄▄▃▂▂▁                        ▁▂▂
    Open │    ━━━━━━━━━━━━━━━━━━━━━━━━━━━━━━━━━━━                       ━
 Failing │                      !!!
         └┬───────────┬───────────┬───────────┬───────────┬───────────┬──
          05:00       10:00       15:00       20:00       01:00       06:00

While open  Chlorine        pH
shallow     0.639 to 2.609  7.397 to 7.456
middle      0.986 to 2.570  7.412 to 7.452
deep        1.239 to 2.502  7.421 to 7.464
(sensor)    0.986 to 2.687  7.412 to 7.467

Outside from  For  Zone     Fault         Worst  Sensor then
day 1 14:16   46m  shallow  chlorine low  0.639        1.877
day 1 14:49    1m  middle   chlorine low  0.995        1.796
day 1 14:54    1m  middle   chlorine low  0.986        1.763
day 1 15:03    1m  shallow  chlorine low  0.982        1.031

Pump         Used    Ran  Waited for the other
chlorine  32.80 L  2h44m                    7m
acid      16.80 L  1h24m                    1m

Recovery before opening on day 1 07:00: 48m early
Recovery before opening on day 2 07:00: not needed

FAIL: some zone was outside the limits for 47m of opening hours.
For 47m of that, the sensor showed nothing wrong.
