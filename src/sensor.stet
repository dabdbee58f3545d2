// The sampling line, and the probes at the end of it.
import ./scenario { Sampling }
import ./water { Reading, level }

pub type Sensor {
  delay_minutes: u32,
  response: F64,         // the share of a change that the probes follow in one step
  line: Deque<Reading>,  // the samples that are on their way, oldest first
  at_probes: Reading,
  chlorine: F64,
  ph: F64,
  drawn: ProofOnly<List<Reading>>,  // every sample so far, after the one that the line began with
}
  // The line holds the latest samples, and the probes have the one from exactly the delay ago.
  claim @drawn.size > 0 and @line.size == min(@drawn.size - 1, Int(@delay_minutes))
  claim @line.items() == @drawn[@drawn.size - @line.size..]
  claim @at_probes == @drawn[@drawn.size - @line.size - 1]

// The line starts full of the first sample, and the probes have settled on it.
pub fn Sensor.new(sampling: Sampling, first: Reading) -> Sensor {
  claim result.delay_minutes == sampling.delay_minutes and result.drawn == [first]

  minutes = sampling.response_minutes
  Sensor {
    delay_minutes: sampling.delay_minutes,
    response: if minutes == 0.0 { 1.0 } else { water.share_per_minute(60.0 / minutes) },
    line: Deque(),
    at_probes: first,
    chlorine: water.to_float(first.chlorine),
    ph: water.to_float(first.ph),
    drawn: proof_only([first]),
  }
}

// Moves the line along by a minute's flow.
pub fn Sensor.draw(edit self, sample: Reading) {
  claim @drawn == old @drawn + [sample] and @delay_minutes == old @delay_minutes

  @drawn = proof_only(@drawn + [sample])
  @line.push_back(sample)
  if @line.size > @delay_minutes {
    @at_probes = @line.pop_front() else panic("one was just added")
  }

  @chlorine += (water.to_float(@at_probes.chlorine) - @chlorine) * @response
  @ph += (water.to_float(@at_probes.ph) - @ph) * @response
}

// The sensor one draw later, for claims, which can't call `draw` themselves.
pub fn Sensor.after_draw(self, sample: Reading) -> Sensor {
  var next = copy self
  next.draw(sample)
  next
}

pub fn Sensor.shown(self) -> Reading { Reading { chlorine: level(@chlorine), ph: level(@ph) } }

// What goes into the line makes no difference to the reading while it's still on its way.
pub proof fn a_new_sample_is_unseen(sensor: Sensor, a: Reading, b: Reading) {
  require sensor.delay_minutes > 0

  claim if sensor.after_draw(a) returns one and sensor.after_draw(b) returns other {
    identical((one.chlorine, one.ph), (other.chlorine, other.ph))
  }
}
