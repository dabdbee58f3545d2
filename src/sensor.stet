// The sampling line, and the probes at the end of it.
import ./scenario { Sampling }
import ./water { Reading, level }

pub type Sensor {
  delay_minutes: u32,
  response: F64,         // the share of a change that the probes follow in one step
  line: Deque<Reading>,  // the samples that are on their way, oldest first
  at_probes: Reading,
  chlorine: F64,
  ph: F64,
}

// The line starts full of the first sample, and the probes have settled on it.
pub fn Sensor.new(sampling: Sampling, first: Reading) -> Sensor {
  minutes = sampling.response_minutes
  Sensor {
    delay_minutes: sampling.delay_minutes,
    response: if minutes == 0.0 { 1.0 } else { water.share_per_minute(60.0 / minutes) },
    line: Deque(),
    at_probes: first,
    chlorine: water.to_float(first.chlorine),
    ph: water.to_float(first.ph),
  }
}

// Moves the line along by a minute's flow.
pub fn Sensor.draw(edit self, sample: Reading) {
  @line.push_back(sample)
  if @line.size > @delay_minutes {
    @at_probes = @line.pop_front() else panic("one was just added")
  }

  @chlorine += (water.to_float(@at_probes.chlorine) - @chlorine) * @response
  @ph += (water.to_float(@at_probes.ph) - @ph) * @response
}

pub fn Sensor.shown(self) -> Reading { Reading { chlorine: level(@chlorine), ph: level(@ph) } }
