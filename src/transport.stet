// Where the circulation and the mixing take each zone's water, and a dose, in half a minute.
//
// All of the currents run at once. Taking them in turn would make the answer depend on their order,
// and would misread a zone whose water is replaced within the minute. So they're worked out for a
// moment in which hardly any water moves, and that moment is doubled until it's long enough.
import ./scenario { Scenario }
import ./water { Water }

const half_minute_in_hours = 0.5 / 60.0

// In that first moment, no zone swaps more than this share of its water.
const first_share = 1.0e-6

// A row and a column for each zone, in the scenario's order.
type Grid = List<List<F64>>

pub type Transport {
  volumes: List<F64>,
  swapped_m3: Grid,        // the same in both directions, and on the diagonal, what a zone keeps
  dose_shares: List<F64>,  // where a dose that's fed in steadily has got to by the end
}

pub fn Transport.new(plan: Scenario, is_circulating: Bool) -> Transport {
  volumes = plan.zones.map(zone => F64(zone.volume_m3))
  rates = swap_rates(plan, is_circulating)
  var hours = half_minute_in_hours, doublings = 0
  for index, row in rates {
    while row.sum() * hours > volumes[index] * first_share {
      hours /= 2.0
      doublings += 1
    }
  }

  var transport = Transport {
    volumes,
    swapped_m3: with_rest_kept(rates.map(row => row.map(rate => rate * hours)), volumes),
    dose_shares: plan.flow_shares(),
  }

  for _ in 0..doublings { transport.double() }
  transport
}

// In m³ an hour. The plant shares each zone's water out by flow, so it amounts to a swap too.
fn swap_rates(plan: Scenario, is_circulating: Bool) -> Grid {
  shares = plan.flow_shares()
  var rates = plan.zones.map(zone => {
    shares.map(share => if is_circulating { zone.flow_m3_per_hour * share } else { 0.0 })
  })

  for link in plan.mixing {
    (a, b) = (plan.zone_index(link.between.0), plan.zone_index(link.between.1))
    rates[a][b] += link.m3_per_hour
    rates[b][a] += link.m3_per_hour
  }

  rates
}

// A zone keeps just what it doesn't swap. Setting that afresh stops rounding errors from doubling.
fn with_rest_kept(take swapped_m3: Grid, volumes: [F64]) -> Grid {
  for index, volume in volumes {
    swapped_m3[index][index] = 0.0
    swapped_m3[index][index] = volume - swapped_m3[index].sum()
  }

  swapped_m3
}

// Lets the same currents run for twice as long.
fn Transport.double(edit self) {
  // Half of the dose goes in during the first half of the time, and is then carried further.
  carried = @carry(@dose_shares)
  for index, share in carried { @dose_shares[index] = (@dose_shares[index] + share) / 2.0 }
  @swapped_m3 = with_rest_kept(@swapped_m3.map(row => @carry(row)), @volumes)
}

// Where these amounts end up, if one starts in each zone.
fn Transport.carry(self, amounts: [F64]) -> List<F64> {
  var carried = List.filled(amounts.size, 0.0)
  for from, row in @swapped_m3 {
    per_m3 = amounts[from] / @volumes[from]
    for to, m3 in row { carried[to] += per_m3 * m3 }
  }

  carried
}

// The zones' waters half a minute later, if the plant feeds in this much of a chemical.
pub fn Transport.moved(self, waters: [Water], chemical: Water, dose_m3: F64) -> List<Water> {
  claim result.size == waters.size

  List.filled_by(waters.size, index => {
    var contents = Water {}.plus(chemical, dose_m3 * @dose_shares[index])
    for from, m3 in @swapped_m3[index] { contents = contents.plus(waters[from], m3) }
    Water {}.plus(contents, 1.0 / @volumes[index])
  })
}
