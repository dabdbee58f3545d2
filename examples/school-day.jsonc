// A 25 m outdoor pool on a sunny day, with two school sessions and an evening club.
// A field that's marked optional shows the value that it has if you leave it out.
{
  // When the water tests below were taken. The run starts here.
  "tested_at": "05:00",

  // Every period comes round daily, and may cross midnight.
  "opening_hours": [{ "from": "07:00", "to": "21:00" }],

  // Every zone has to stay within these while the pool is open. Chlorine is free chlorine in mg/L.
  "limits": {
    "chlorine": { "min": 1.0, "max": 3.0 },
    "ph": { "min": 7.2, "max": 7.6 }
  },

  // A zone's flow is the treated water that it gets, and as much goes back to the plant.
  // Its sun exposure is from 0 (indoors, and the default) to 1 (no shade).
  // Alkalinity is total alkalinity, in mg/L as calcium carbonate.
  "zones": [
    {
      "name": "shallow", "volume_m3": 70, "flow_m3_per_hour": 45, "sun_exposure": 1.0,
      "water_test": { "chlorine": 0.8, "ph": 7.5, "alkalinity": 80 }
    },
    {
      "name": "middle", "volume_m3": 110, "flow_m3_per_hour": 40, "sun_exposure": 0.8,
      "water_test": { "chlorine": 0.9, "ph": 7.5, "alkalinity": 80 }
    },
    {
      "name": "deep", "volume_m3": 150, "flow_m3_per_hour": 40, "sun_exposure": 0.6,
      "water_test": { "chlorine": 1.1, "ph": 7.5, "alkalinity": 80 }
    }
  ],

  // Water that neighbouring zones swap, even while the circulation is stopped. May be left out.
  // A link works both ways, so a pair that's listed twice, in either order, is refused.
  "mixing": [
    { "between": ["shallow", "middle"], "m3_per_hour": 120 },
    { "between": ["middle", "deep"], "m3_per_hour": 120 }
  ],

  // A filter backwash. May be left out.
  "circulation_stops": [{ "from": "12:00", "to": "12:20" }],

  // People in the water. Groups add up, and one with no zone spreads out by volume.
  // May be left out.
  "visitors": [
    { "from": "07:00", "to": "21:00", "count": 12 },
    { "from": "09:30", "to": "11:00", "count": 60, "zone": "shallow" },
    { "from": "13:30", "to": "15:00", "count": 60, "zone": "shallow" },
    { "from": "18:00", "to": "20:00", "count": 50 }
  ],

  // The sun peaks halfway through. A loss of 0.5 per hour halves chlorine in 83 minutes.
  // Leave this out for an indoor pool. A loss above 0 is refused unless some zone has a
  // sun_exposure above 0.
  "sunlight": { "from": "06:00", "to": "20:00", "peak_loss_per_hour": 0.5 },

  "rates": {
    "chlorine_g_per_visitor_hour": 4.0,  // optional
    "chlorine_decay_per_hour": 0.02,     // optional: the loss in the dark, with nobody in
    "degassing_per_hour": 0.04           // optional: escaping carbon dioxide, which raises the pH
  },

  // The sampling line draws from one zone, or with no zone, from all that returns to the plant.
  "sensor": {
    "zone": "middle",
    "delay_minutes": 25,
    "response_minutes": 0  // optional: how long the probes take to show 63% of a change
  },

  // Sodium hypochlorite, in grams of available chlorine, and a strong acid, in moles of acidity.
  // 10% hydrochloric acid has 2.9 mol/L, 32% has 10.2, and 15% sulphuric acid has 3.4.
  "chlorine_pump": { "litres_per_hour": 12, "strength_g_per_litre": 140 },
  "acid_pump": { "litres_per_hour": 12, "strength_mol_per_litre": 2.9 },

  // The controller settings to compare. With only a target, a controller is on/off.
  // With a band, its pump runs flat out that far from the target, and less often when it's nearer.
  // With reset_minutes too, an error that lasts for that long counts twice, and so on.
  // When both pumps are due, priority goes to "chlorine", to "acid", or by default to "alternate".
  //
  // A setting may also have boosts, to dose by the timetable before the sensor notices a crowd:
  //   "boosts": [{ "from": "09:40", "to": "09:45" }, { "from": "13:40", "to": "13:45" }]
  // In those periods the chlorine pump runs flat out, whatever the sensor shows, and the acid
  // waits, whatever the priority. Boosts that overlap count as one. A circulation stop halts them.
  "settings": [
    {
      "name": "on-off",
      "chlorine": { "target": 2.0 },
      "ph": { "target": 7.4 },
      "priority": "chlorine"
    },
    {
      "name": "eager",
      "chlorine": { "target": 2.0, "band": 1.5, "reset_minutes": 15 },
      "ph": { "target": 7.4, "band": 0.4, "reset_minutes": 15 },
      "priority": "acid"
    },
    {
      "name": "steady",
      "chlorine": { "target": 2.4, "band": 3.0 },
      "ph": { "target": 7.4, "band": 0.6 }
    },
    {
      "name": "thrifty",
      "chlorine": { "target": 1.8, "band": 3.0 },
      "ph": { "target": 7.5, "band": 0.6 }
    }
  ],

  // Harder days, which `stress` tries every setting on. May be left out.
  // Each trial starts from the scenario above, and changes only what it names.
  // Percentages are whole numbers from 0 to 1000, and 100 changes nothing.
  "trials": [
    // Scales each group's count, rounding up.
    { "name": "busy", "visitors_percent": 110 },

    // Scales the sun's peak loss.
    { "name": "heatwave", "sun_percent": 130 },

    // Scales the chlorine's strength, which fades in storage.
    { "name": "stale stock", "chlorine_strength_percent": 85 },

    // Replaces the sensor's delay.
    { "name": "slow line", "delay_minutes": 30 },

    // Scales every zone's flow, but not the mixing, and adds a second backwash.
    // A low flow doesn't slow the sample, so a flow_percent of 50 or less is refused without
    // delay_minutes. Enter a pump that has failed as a stop.
    {
      "name": "dirty filter", "flow_percent": 90,
      "extra_stops": [{ "from": "16:30", "to": "16:50" }]
    },

    // Adds groups, which visitors_percent doesn't scale.
    {
      "name": "party",
      "extra_visitors": [{ "from": "16:00", "to": "17:00", "count": 40, "zone": "shallow" }]
    },

    // Runs for 1 (the default) to 7 days, and then until the next opening. Everything carries on
    // overnight, and nothing tops up the water or its alkalinity.
    { "name": "week", "days": 7 }
  ]
}
