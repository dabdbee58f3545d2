Setting: steady
Trial: late
Chlorine: target 2.4, band 3.
pH: target 7.4, band 0.6.
When both pumps are due, they take turns.
From day 1 05:00 to day 2 07:00.
Limits: chlorine 1 to 3 mg/L, pH 7.2 to 7.6.

Free chlorine, mg/L      ░ zones   █ zones past a limit   • sensor   ┄ limit
    3.20 │  █
    3.00 │┄██░┄┄┄┄┄┄┄┄┄┄┄┄┄┄┄┄┄┄┄┄┄┄┄┄┄┄┄┄┄┄┄┄┄┄┄┄┄┄┄┄┄┄┄┄┄┄┄┄┄┄┄┄┄┄┄┄┄┄┄
    2.80 │ ░░••                                       ░░
    2.60 │ ░░░░•                               ░░     ░░•••
    2.40 │ ░•  ░•                             ░░░     ░• ░░••••••••••••••
    2.20 │░░    ░•░░░░    ░   ░     ░░░░░░░ ░░░░••   ░░                 ░
    2.00 │░░     ░•••••  ░░░░░░    ░░•••••••░░░•░░•░░░•
    1.80 │░░         ░░░░░░░•░••• ░░• ░░  ░░•••░ ░░░░░
    1.60 │░          ░░•░•••░• ░░•░•       ░░░   ░░•░░
    1.40 │░•          ░░•░     ░░░•              ░░░••
    1.20 │░           ░░░       ░░░              ░░░░
    1.00 │•┄┄┄┄┄┄┄┄┄┄┄┄┄┄┄┄┄┄┄┄┄┄┄┄┄┄┄┄┄┄┄┄┄┄┄┄┄┄┄███┄┄┄┄┄┄┄┄┄┄┄┄┄┄┄┄┄┄┄┄
    0.80 │█                                       ███

pH
    7.60 │┄┄┄┄┄┄┄┄┄┄┄┄┄┄┄┄┄┄┄┄┄┄┄┄┄┄┄┄┄┄┄┄┄┄┄┄┄┄┄┄┄┄┄┄┄┄┄┄┄┄┄┄┄┄┄┄┄┄┄┄┄┄┄
    7.55 │
    7.50 │••••
    7.45 │   ░••••░░•••░░░░••••••░░░•••••••••••••••░░░••••••••░░░░░░░░░░•
    7.40 │     ░░░••░░░••••    ░░•••  ░░░░░░░░  ░░░•••   ░░░░░••••••••••░
    7.35 │
    7.30 │
    7.25 │
    7.20 │┄┄┄┄┄┄┄┄┄┄┄┄┄┄┄┄┄┄┄┄┄┄┄┄┄┄┄┄┄┄┄┄┄┄┄┄┄┄┄┄┄┄┄┄┄┄┄┄┄┄┄┄┄┄┄┄┄┄┄┄┄┄┄

Chlorine │▄▃▁    ▁▁▁▂▁▂▂▃▃▂▁▂▂▂▂▂▃▃▃▂▂▁▁▂▁▁▂▂▂▂▁▁▁▁▂▃▃▂            ▁  ▁
    Acid │▂▂▂▂▁▁▁▁▁▁▁▁▁▁ ▁▁ ▁▁▁▁▁▁▁▁▁▁▁▁▁▁▁▁▁▁▁▁▁▁▁▁ ▁▁▁▁▁▁▁▁▁▁▁ ▁▁▁▁▁▁▁
Both due │+++          +    ++    + + +            + +
 No flow │                xx
Visitors │    ▁▁▁▁▁▁▂▅▅▅▃▁▁▁▁▁▄▅▅▅▁▁▁▁▁▁▁▄▅▅▅▅▁▁▆███                    ▁
     Sun │  ▁▁▂▃▃▄▅▅▆▇▇▇███████████▇▇▆▆▅▄▄▃▂▂▁                        ▁▂▂
    Open │    ━━━━━━━━━━━━━━━━━━━━━━━━━━━━━━━━━━━                       ━
 Failing │
         └┬───────────┬───────────┬───────────┬───────────┬───────────┬──
          05:00       10:00       15:00       20:00       01:00       06:00

While open  Chlorine        pH
shallow     1.169 to 2.592  7.398 to 7.446
middle      1.452 to 2.565  7.413 to 7.451
deep        1.613 to 2.514  7.421 to 7.463
(sensor)    1.452 to 2.681  7.413 to 7.467

Pump         Used    Ran  Waited for the other
chlorine  38.20 L  3h11m                   11m
acid      17.00 L  1h25m                    1m

Recovery before opening on day 1 07:00: 51m early
Recovery before opening on day 2 07:00: 8h19m early

Warning: people swim outside opening hours, when the water isn't judged (late).

PASS: every zone stayed within the limits throughout opening hours.
