Setting: thrifty
Trial: empty
Chlorine: target 1.8, band 3.
pH: target 7.5, band 0.6.
When both pumps are due, they take turns.
Boosts: 04:55 to 05:05.
From day 1 05:00 to day 2 07:00.
Limits: chlorine 1 to 3 mg/L, pH 7.2 to 7.6.

Free chlorine, mg/L      ░ zones   █ zones past a limit   • sensor   ┄ limit
    3.20 │                                                         █
    3.00 │┄┄┄┄┄┄┄┄┄┄┄┄┄┄┄┄┄┄┄┄┄┄┄┄┄┄┄┄┄┄┄┄┄┄┄┄┄┄┄┄┄┄┄┄┄┄┄┄┄┄┄┄┄┄┄┄┄██┄┄┄┄
    2.80 │                                                         ░░░
    2.60 │                                                         ░░••••
    2.40 │ ░░                                                      ░░░ ░░
    2.20 │░░░••                                                    ░
    2.00 │░░•░░••                                                  ░•
    1.80 │░░   ░░•                    ░░░░░░••••••••••••••••••••••••
    1.60 │░•     ░••••••░•░ •░░░•░░░░•••••••░░
    1.40 │░       ░░  ░░•░••░░••░••••░░░
    1.20 │░                ░░•
    1.00 │•┄┄┄┄┄┄┄┄┄┄┄┄┄┄┄┄┄┄┄┄┄┄┄┄┄┄┄┄┄┄┄┄┄┄┄┄┄┄┄┄┄┄┄┄┄┄┄┄┄┄┄┄┄┄┄┄┄┄┄┄┄┄
    0.80 │█

pH
    7.60 │┄┄┄┄┄┄┄┄┄┄┄┄┄┄┄┄┄┄┄┄┄┄┄┄┄┄┄┄┄┄┄┄┄┄┄┄┄┄┄┄┄┄┄┄┄┄┄┄┄┄┄┄┄┄┄┄┄┄┄┄┄┄┄
    7.55 │░░•••░░    ░      ░░░•░░░░•••••••░•░░░░░░░░░░░░░ ░░░░  ░░░••••
    7.50 │•• ░░••••••••••••••••░••••░░░░░░░•░••••••••••••••••••••••• ░░░•
    7.45 │
    7.40 │
    7.35 │
    7.30 │
    7.25 │
    7.20 │┄┄┄┄┄┄┄┄┄┄┄┄┄┄┄┄┄┄┄┄┄┄┄┄┄┄┄┄┄┄┄┄┄┄┄┄┄┄┄┄┄┄┄┄┄┄┄┄┄┄┄┄┄┄┄┄┄┄┄┄┄┄┄

Chlorine │▄▁      ▁▁▁▁▁▁▁▁▁▁▁▂▂▁▁▁▁▁▁▁▁▁▁▁▁▁▁▁ ▁     ▁     ▁     ▁ ▄
    Acid │  ▁▁▁▁▁▁ ▁ ▁▁▁ ▁▁ ▁▁▁▁▁▁▁▁▁▁▁▁▁▁▁▁▁▁▁ ▁▁▁▁▁▁ ▁▁▁▁ ▁▁▁▁ ▁▁▁▁▁▁▁
Both due │                       +++   +                           +
 No flow │                xx
Visitors │
     Sun │  ▁▁▂▃▃▄▅▅▆▇▇▇███████████▇▇▆▆▅▄▄▃▂▂▁                        ▁▂▂
    Open │    ━━━━━━━━━━━━━━━━━━━━━━━━━━━━━━━━━━━                       ━
 Failing │
         └┬───────────┬───────────┬───────────┬───────────┬───────────┬──
          05:00       10:00       15:00       20:00       01:00       06:00

While open  Chlorine        pH
shallow     1.246 to 2.410  7.502 to 7.533
middle      1.254 to 2.414  7.509 to 7.530
deep        1.260 to 2.414  7.513 to 7.531
(sensor)    1.254 to 2.512  7.509 to 7.530

Pump         Used    Ran  Waited for the other
chlorine  17.80 L  1h29m                    4m
acid      11.20 L    56m                    3m

Recovery before opening on day 1 07:00: 1h58m early
Recovery before opening on day 1 12:01: not needed
Recovery before opening on day 2 07:00: 1h48m early

Warning: the run starts partway through a boost, so day 1 gets only part of it (thrifty).

PASS: every zone stayed within the limits throughout opening hours.
