Setting: night
Trial: two days
Chlorine: target 0, on/off.
pH: target 0, on/off.
When both pumps are due, acid goes first.
Boosts: 22:00 to 00:00, 03:00 to 03:30.
From day 1 00:00 to day 3 00:00.
Limits: chlorine 0 to 100 mg/L, pH 0 to 14.

Free chlorine, mg/L      ░ zones   █ zones past a limit   • sensor   ┄ limit
  100.00 │┄┄┄┄┄┄┄┄┄┄┄┄┄┄┄┄┄┄┄┄┄┄┄┄┄┄┄┄┄┄┄┄┄┄┄┄┄┄┄┄┄┄┄┄┄┄┄┄┄┄┄┄┄┄┄┄┄┄┄┄┄┄┄┄┄
   90.00 │
   80.00 │
   70.00 │
   60.00 │
   50.00 │
   40.00 │
   30.00 │
   20.00 │
   10.00 │
    0.00 │•••••••••••••••••••••••••••••••••••••••••••••••••••••••••••••••••

pH
   14.00 │┄┄┄┄┄┄┄┄┄┄┄┄┄┄┄┄┄┄┄┄┄┄┄┄┄┄┄┄┄┄┄┄┄┄┄┄┄┄┄┄┄┄┄┄┄┄┄┄┄┄┄┄┄┄┄┄┄┄┄┄┄┄┄┄┄
   13.00 │
   12.00 │
   11.00 │
   10.00 │
    9.00 │
    8.00 │          ░••••••••••••••••••••••••••••••••••••••••••••••••••••••
    7.00 │•••••••••••
    6.00 │
    5.00 │
    4.00 │
    3.00 │
    2.00 │
    1.00 │
    0.00 │┄┄┄┄┄┄┄┄┄┄┄┄┄┄┄┄┄┄┄┄┄┄┄┄┄┄┄┄┄┄┄┄┄┄┄┄┄┄┄┄┄┄┄┄┄┄┄┄┄┄┄┄┄┄┄┄┄┄┄┄┄┄┄┄┄

Chlorine │    ▆                        ▆██    ▆                        ▆██
    Acid │████▃████████████████████████▃  ████▃████████████████████████▃
Both due │    +                        +++    +                        +++
 No flow │
Visitors │
     Sun │
    Open │━━━━━━━━━━━━━━━━━━━━━━━━━━━━━━━━━━━━━━━━━━━━━━━━━━━━━━━━━━━━━━━━━
 Failing │
         └┬───────────┬───────────┬───────────┬───────────┬───────────┬────
          00:00       09:00       18:00       03:00       12:00       21:00
          day 1       day 1       day 1       day 2       day 2       day 2

While open  Chlorine        pH
pool        0.906 to 2.000  7.400 to 7.893
(sensor)    0.906 to 2.000  7.400 to 7.891

Pump          Used     Ran  Waited for the other
chlorine   30.00 L   5h00m                    0m
acid      258.00 L  43h00m                 5h00m

PASS: every zone stayed within the limits throughout opening hours.
