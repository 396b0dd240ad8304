// Puts the clocks in order, and decides whether one of them stands out.
import ./path_estimates
import ./round { Comparison }
import ./sampling { Sample }
import ./station { Station, max_stations }
import ./unsteadiness { Estimate, exact_share }

// To be singled out, a clock has to be this many times as unsteady as any other, and as its path,
const lead = 3

// and its estimate has to be this many standard errors above zero.
const certainty = 4

// `estimates` has the least steady first, so the unresolved come last.
pub data Ranking { estimates: List<Estimate>, wandering: Station? }

pub fn rank(rounds: [List<Comparison>]) -> Ranking {
  spec all = sampling.samples(rounds)

  // No clock is ranked or singled out unless it was in a triangle that closed.
  claim every each in result.estimates { was_compared(each.station, rounds) }
  claim if result.wandering is some(station) { was_compared(station, rounds) }

  // Nor is one singled out whose estimate is unresolved.
  claim if result.wandering is some(station) {
    any each in result.estimates { each.station == station and each.total.value() > 0 }
  }

  // Nor one that's no more than three times as unsteady as its own path.
  claim if result.wandering is some(station) { beats_its_path(station, all) }

  // Each clock that has a sample is ranked once, by its own samples, with the least steady first.
  claim every each in result.estimates { each.is_from(all) }
  claim every station: Station {
    result.estimates.any(each => each.station == station)
      == all.any(each => each.triangle.has(station))
  }

  claim is_ranked(result.estimates)

  // The verdict names a clock just when that clock stands out.
  claim every each in result.estimates {
    (result.wandering == each.station) == stands_out(each, result.estimates)
  }

  samples = sampling.samples(rounds)
  var estimates = List<Estimate>()
  for station in 0..max_stations {
    invariant every each in estimates { each.station < station and each.is_from(samples) }
    invariant every j in 0..estimates.size {
      every i in 0..j { estimates[i].station != estimates[j].station }
    }

    invariant every done: Station {
      if done < station and samples.any(each => each.triangle.has(done)) {
        estimates.any(each => each.station == done)
      }
    }

    estimates.push(unsteadiness.estimate(station, samples) else continue)
  }

  prove every each in estimates { was_compared(each.station, rounds) }
  ranked = least_steady_first(estimates)
  wandering = singled_out(ranked)
  Ranking { estimates: ranked, wandering }
}

fn least_steady_first(estimates: [Estimate]) -> List<Estimate> {
  claim is_permutation(result, estimates)
  claim every j in 0..result.size {
    every i in 0..j { result[i].exact_variance() >= result[j].exact_variance() }
  }

  var keyed = estimates.map(each => (each.variance(), each))
  keyed.sort_with((x, y) => x.0.compare(y.0) > 0)
  keyed.map(((_, each)) => each)
}

pub spec fn was_compared(station: Station, rounds: [List<Comparison>]) -> Bool {
  any round in rounds {
    any closed in round { closed.triangle.has(station) }
  }
}

// By both estimates, with no rounding. One is of the path as it really was, whatever its partners'
// paths did.
pub spec fn beats_its_path(station: Station, all: [Sample]) -> Bool {
  path_estimates.is_beaten_in(all, station, all.sum(each => exact_share(each, station)), 9)
}

pub spec fn is_ranked(estimates: [Estimate]) -> Bool {
  every j in 0..estimates.size {
    every i in 0..j {
      estimates[i].station != estimates[j].station
        and estimates[i].exact_variance() >= estimates[j].exact_variance()
    }
  }
}

// Four standard errors and three times the deviation, both squared. Both estimates of its path, and
// that of each other clock, have to be beaten whichever their signs are.
pub spec fn stands_out(clock: Estimate, all: [Estimate]) -> Bool {
  total = clock.total.value()
  total > 0
    and total * total > 16 * clock.squares.value()
    and clock.path.is_beaten(total, 9)
    and every other in all {
      other.station == clock.station
        or -clock.exact_variance() < 9 * other.exact_variance() < clock.exact_variance()
    }
}

fn singled_out(ranked: [Estimate]) -> Station? {
  proved require is_ranked(ranked)
  claim every each in ranked { (result == each.station) == stands_out(each, ranked) }
  claim if result is some(station) {
    ranked.size > 0 and ranked[0].station == station and ranked[0].total.value() > 0
  }

  worst = try ranked.first()
  if is_certain(worst)
      and is_far_above_its_path(worst)
      and ranked[1..].all(other => is_far_above(worst, other)) {
    worst.station
  } else {
    none
  }
}

// However wild they are, sixteen samples can't get a clock singled out if its others show nothing.
pub proof fn a_few_samples_are_not_enough(clock: Estimate, ranked: [Estimate], all: [Sample]) {
  require clock.is_from(all), stands_out(clock, ranked)
  claim all.count(each => exact_share(each, clock.station) != 0) > 16

  cauchy_schwarz(all, clock.station)
}

proof fn cauchy_schwarz(all: [Sample], station: Station) {
  spec total = all.sum(each => exact_share(each, station))
  spec squares = all.sum(each => exact_share(each, station) * exact_share(each, station))
  claim squares >= 0
  claim total * total <= all.count(each => exact_share(each, station) != 0) * squares

  if all.last() is some(last) {
    earlier = all[..all.size - 1]
    cauchy_schwarz(earlier, station)
    one_more_term(
      earlier.sum(each => exact_share(each, station)),
      earlier.sum(each => exact_share(each, station) * exact_share(each, station)),
      earlier.count(each => exact_share(each, station) != 0),
      exact_share(last, station),
    )
  }
}

proof fn one_more_term(total: Int, squares: Int, count: Int, x: Int) {
  require count >= 0, squares >= 0, total * total <= count * squares
  claim (total + x) * (total + x) <= (count + 1) * (squares + x * x)

  // Multiplied by `count`, the two sides differ by at least this square.
  prove (total - count * x) * (total - count * x) >= 0
}

// With few samples or noisy links, one estimate is often well above the rest by chance.
fn is_certain(estimate: Estimate) -> Bool {
  claim if result { estimate.total.value() > 0 }

  needed = estimate.squares.mul_int(certainty * certainty)
  not estimate.total.negative
    and not estimate.total.is_zero()
    and estimate.total.mul(estimate.total).compare(needed) > 0
}

// A negative estimate is wrong by at least its own size, so that's the size that has to be beaten.
fn is_far_above(estimate: Estimate, other: Estimate) -> Bool {
  estimate.variance().compare(other.variance().abs().mul_int(lead * lead)) > 0
}

// The two are from the same samples, so their totals compare as their variances would unrounded.
fn is_far_above_its_path(estimate: Estimate) -> Bool {
  estimate.path.is_far_below(estimate.total, lead * lead)
}
