// Puts the clocks in order, and decides whether one of them stands out.
import ./round { Comparison }
import ./station { Station, max_stations }
import ./unsteadiness { Estimate }

// To be singled out, a clock has to be this many times as unsteady as any other,
const lead = 3

// and its estimate has to be this many standard errors above zero.
const certainty = 4

// `estimates` has the least steady first, so the unresolved come last.
pub data Ranking { estimates: List<Estimate>, wandering: Station? }

pub fn rank(rounds: [List<Comparison>]) -> Ranking {
  // No clock is ranked or singled out unless it was in a triangle that closed.
  claim every each in result.estimates { was_compared(each.station, rounds) }
  claim if result.wandering is some(station) { was_compared(station, rounds) }

  // Nor is one singled out whose estimate is unresolved.
  claim if result.wandering is some(station) {
    any each in result.estimates { each.station == station and each.total.value() > 0 }
  }

  samples = unsteadiness.samples(rounds)
  var estimates = List<Estimate>()
  for station in 0..max_stations {
    estimates.push(unsteadiness.estimate(station, samples) else continue)
  }

  estimates.sort_with((x, y) => x.variance().compare(y.variance()) > 0)
  wandering = singled_out(estimates)
  Ranking { estimates, wandering }
}

pub spec fn was_compared(station: Station, rounds: [List<Comparison>]) -> Bool {
  any round in rounds {
    any closed in round { closed.triangle.has(station) }
  }
}

fn singled_out(ranked: [Estimate]) -> Station? {
  claim if result is some(station) {
    ranked.size > 0 and ranked[0].station == station and ranked[0].total.value() > 0
  }

  worst = try ranked.first()
  if is_certain(worst) and ranked[1..].all(other => is_far_above(worst, other)) {
    worst.station
  } else {
    none
  }
}

// With few samples or noisy links, one estimate is often well above the rest by chance.
fn is_certain(estimate: Estimate) -> Bool {
  claim if result { estimate.total.value() > 0 }

  needed = estimate.squares.mul_int(certainty * certainty)
  not estimate.total.negative
    and not estimate.total.is_zero()
    and estimate.total.mul(estimate.total).compare(needed) > 0
}

// A negative estimate is wrong by at least its own size, so that's the size that has to be beaten.
fn is_far_above(estimate: Estimate, other: Estimate) -> Bool {
  estimate.variance().compare(other.variance().abs().mul_int(lead * lead)) > 0
}
