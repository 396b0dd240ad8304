// Estimates each clock's own unsteadiness from the triangles that it was in.
//
// When a clock's rate changes, both of its links show the change, and the third link doesn't. So
// the mean product of the changes on its two links is its own variance, and the other clocks' parts
// average away. This is the three-cornered hat in its covariance form (Groslambert's). Where loops
// add up it equals the usual (AB + AC - BC) / 2, but it doesn't charge a link's noise to a clock.
import big { Integer }
import ./path_estimates { PathEstimates }
import ./sampling { Sample }
import ./station { Station }

// The product of the changes on a corner's two links. They run opposite ways, so the sign is
// flipped.
fn share(sample: Sample, corner: Station) -> Integer {
  proved require sample.triangle.has(corner)
  claim result.value() == exact_share(sample, corner)

  (toward, away) = sample.offsets.beside(corner, sample.triangle)
  Integer.from_i128(-toward).mul(Integer.from_i128(away))
}

// A station has no share in a sample of other clocks.
pub spec fn exact_share(sample: Sample, station: Station) -> Int {
  if station == sample.triangle.a { return -sample.offsets.ca * sample.offsets.ab }
  if station == sample.triangle.b { return -sample.offsets.ab * sample.offsets.bc }
  if station == sample.triangle.c { return -sample.offsets.bc * sample.offsets.ca }
  0
}

// Where the loop adds up, a share is just what the usual three-cornered hat gives.
pub proof fn is_the_three_cornered_hat(s: Sample) {
  require s.offsets.ab + s.offsets.bc + s.offsets.ca == 0

  spec ab = s.offsets.ab
  spec bc = s.offsets.bc
  spec ca = s.offsets.ca

  claim 2 * share(s, s.triangle.a).value() == ab * ab + ca * ca - bc * bc
  claim 2 * share(s, s.triangle.b).value() == ab * ab + bc * bc - ca * ca
  claim 2 * share(s, s.triangle.c).value() == bc * bc + ca * ca - ab * ab
}

// If a clock agrees with either of the others, the third can do anything without harming it.
pub proof fn a_steady_pair_is_not_blamed(s: Sample) {
  claim if s.offsets.ab == 0 {
    share(s, s.triangle.a).value() == 0 and share(s, s.triangle.b).value() == 0
  }

  claim if s.offsets.bc == 0 {
    share(s, s.triangle.b).value() == 0 and share(s, s.triangle.c).value() == 0
  }

  claim if s.offsets.ca == 0 {
    share(s, s.triangle.c).value() == 0 and share(s, s.triangle.a).value() == 0
  }
}

// The sums are big integers, so a clock that jumps by centuries overflows nothing, and rounding
// never decides whether an estimate is negative.
pub data Estimate {
  station: Station,
  samples: SampleCount,
  total: Integer,       // the sum of its shares
  squares: Integer,     // the sum of their squares
  path: PathEstimates,  // from the same samples
}

pub type SampleCount = Size where it > 0

// Returns none if the station is in no sample.
pub fn estimate(station: Station, all: [Sample]) -> Estimate? {
  claim (result is not none) == all.any(each => each.triangle.has(station))
  claim if result is some(made) { made.station == station and made.is_from(all) }

  with_station = all.filter(each => each.triangle.has(station))
  if with_station.is_empty() { return none }
  var total = Integer.from_int(0), squares = Integer.from_int(0)
  for at, each in with_station {
    invariant total.value() == with_station[..at].sum(done => exact_share(done, station))
    invariant squares.value()
      == with_station[..at].sum(done => exact_share(done, station) * exact_share(done, station))

    term = share(each, station)
    total = total.add(term)
    squares = squares.add(term.mul(term))
  }

  path = path_estimates.estimate(station, with_station)
  Estimate { station, samples: with_station.size, total, squares, path }
}

// Whether the estimate counts each of its station's samples once, and nothing else.
pub spec fn Estimate.is_from(self, all: [Sample]) -> Bool {
  @samples == all.count(each => each.triangle.has(@station))
    and @total.value() == all.sum(each => exact_share(each, @station))
    and @squares.value()
      == all.sum(each => exact_share(each, @station) * exact_share(each, @station))
    and @path.is_from(@station, all)
}

// Half the mean of the shares, rounded down.
pub spec fn Estimate.exact_variance(self) -> Int { @total.value().floor_div(2 * @samples) }

pub fn Estimate.variance(self) -> Integer {
  claim (result.value() < 0) == (@total.value() < 0)
  claim result.value() == @exact_variance()

  allan_variance(@total, @samples)
}

pub fn Estimate.deviation(self) -> big.Nat? {
  claim (result is none) == (@total.value() < 0)
  claim if result is some(root) { root == @variance().magnitude.sqrt() }

  allan_deviation(@total, @samples)
}

pub fn Estimate.path_deviation(self) -> big.Nat? {
  claim (result is none) == @path.is_unresolved()
  claim if result is some(root) {
    root == allan_variance(@path.total(), @samples).magnitude.sqrt()
  }

  allan_deviation(@path.total(), @samples)
}

// In parts per 10^36. It's rounded down, so it's negative if the total is.
fn allan_variance(total: Integer, samples: SampleCount) -> Integer {
  claim result.value() == total.value().floor_div(2 * samples)

  division = total.div_rem_floor(Integer.from_int(2 * samples)) else panic("samples isn't 0")
  division.quotient
}

// In parts per 10^18. Nothing can have a negative variance, so such an estimate gives none, and not
// a zero that would pass for perfect.
fn allan_deviation(total: Integer, samples: SampleCount) -> big.Nat? {
  variance = allan_variance(total, samples)
  if variance.negative { none } else { variance.magnitude.sqrt() }
}
