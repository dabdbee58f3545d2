Setting: school
Chlorine: target 2, band 3.
pH: target 7.5, band 0.6.
When both pumps are due, they take turns.
Boosts: 09:40 to 09:45, 10:25 to 10:30, 13:40 to 13:45, 14:25 to 14:30.
From day 1 05:00 to day 2 07:00.
Limits: chlorine 1 to 3 mg/L, pH 7.2 to 7.6.

Free chlorine, mg/L      ░ zones   █ zones past a limit   • sensor   ┄ limit
    3.00 │┄┄┄┄┄┄┄┄┄┄┄┄┄┄┄┄┄┄┄┄┄┄┄┄┄┄┄┄┄┄┄┄┄┄┄┄┄┄┄┄┄┄┄┄┄┄┄┄┄┄┄┄┄┄┄┄┄┄┄┄┄┄┄
    2.80 │
    2.60 │ ░░
    2.40 │ ░░•
    2.20 │ ░░░••               ░                ░░░
    2.00 │ ░•  ░•    ░•       ░░              ░░░••••••••••••••••••••••••
    1.80 │░░    ░••░░░░░  ░  ░░░•   ░░░░•░• ░░░░•░░                     ░
    1.60 │░░     ░░•••░•• ░░•░••░░░░░•••░•░•░░░•░
    1.40 │░           ░░░•░░░•░░░••░•     ░░•••░
    1.20 │░•          ░░░░••    ░░░•
    1.00 │•┄┄┄┄┄┄┄┄┄┄┄░░░░┄┄┄┄┄┄░░░┄┄┄┄┄┄┄┄┄┄┄┄┄┄┄┄┄┄┄┄┄┄┄┄┄┄┄┄┄┄┄┄┄┄┄┄┄┄
    0.80 │█

pH
    7.60 │┄┄┄┄┄┄┄┄┄┄┄┄┄┄┄┄┄┄┄┄┄┄┄┄┄┄┄┄┄┄┄┄┄┄┄┄┄┄┄┄┄┄┄┄┄┄┄┄┄┄┄┄┄┄┄┄┄┄┄┄┄┄┄
    7.55 │░░••••    ░░•░░ ░░•••••░░░░••••░░  ░░•••••░░░░░░░░░░  ░░░   ░
    7.50 │••  ░░••••••░•••••░░░░░••••░░░░••••••░░░░░•••••••••••••••••••••
    7.45 │
    7.40 │
    7.35 │
    7.30 │
    7.25 │
    7.20 │┄┄┄┄┄┄┄┄┄┄┄┄┄┄┄┄┄┄┄┄┄┄┄┄┄┄┄┄┄┄┄┄┄┄┄┄┄┄┄┄┄┄┄┄┄┄┄┄┄┄┄┄┄┄┄┄┄┄┄┄┄┄┄

Chlorine │▃▂▁     ▁▁▁▃▁▃▂▂▂▁▂▂▃▂▂▂▂▂▂▁▁▁▁▁▁▁▂▂▂▁▁▁▁   ▁  ▁      ▁    ▁
    Acid │  ▁▁▁▁▁ ▁ ▁▁▁ ▁▁  ▁▁▁▁▁▁ ▁▁▁▁▁▁▁▁▁▁▁▁▁▁▁▁▁▁▁▁▁▁▁▁ ▁▁▁▁ ▁▁▁▁ ▁▁
Both due │               +    +    ++       +
 No flow │                xx
Visitors │    ▁▂▂▂▂▂▃███▄▂▂▂▂▂▆███▂▂▂▂▂▂▂▆▇▇▇▇▂▂▁                       ▁
     Sun │  ▁▁▂▃▃▄▅▅▆▇▇▇███████████▇▇▆▆▅▄▄▃▂▂▁                        ▁▂▂
    Open │    ━━━━━━━━━━━━━━━━━━━━━━━━━━━━━━━━━━━                       ━
 Failing │
         └┬───────────┬───────────┬───────────┬───────────┬───────────┬──
          05:00       10:00       15:00       20:00       01:00       06:00

While open  Chlorine        pH
shallow     1.003 to 2.185  7.494 to 7.541
middle      1.225 to 2.167  7.507 to 7.540
deep        1.280 to 2.130  7.511 to 7.541
(sensor)    1.225 to 2.262  7.507 to 7.540

Pump         Used    Ran  Waited for the other
chlorine  29.60 L  2h28m                    5m
acid      11.20 L    56m                    0m

Recovery before opening on day 1 07:00: 1h54m early
Recovery before opening on day 2 07:00: not needed

PASS: every zone stayed within the limits throughout opening hours.
