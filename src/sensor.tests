const first = Reading { chlorine: 2.0, ph: 7.4 }

type ShortDelay = u8 where it < 6

test "a sample is shown after exactly the delay" (delay: ShortDelay, samples: List<(u16, u16)>) {
  readings = samples.map(((chlorine, ph)) => {
    Reading { chlorine: water.Level.units(chlorine), ph: water.Level.units(ph) }
  })

  var sensor = Sensor(Sampling { zone: none, delay_minutes: delay }, first)
  for step, reading in readings {
    sensor.draw(reading)
    expect sensor.shown() == if step < delay { first } else { readings[step - delay] }
  }
}

test "slow probes show 63% of a change after their response time" {
  var sensor = Sensor(Sampling { zone: none, delay_minutes: 3, response_minutes: 5.0 }, first)
  for _ in 0..8 { sensor.draw(Reading { chlorine: 3.0, ph: 6.4 }) }
  expect sensor.shown() == Reading { chlorine: 2.632, ph: 6.768 }
}
