// Estimates each clock's own unsteadiness from the triangles that it was in.
//
// When a clock's rate changes, both of its links show the change, and the third link doesn't. So
// the mean product of the changes on its two links is its own variance, and the other clocks' parts
// average away. This is the three-cornered hat in its covariance form (Groslambert's). Where loops
// add up it equals the usual (AB + AC - BC) / 2, but it doesn't charge a link's noise to a clock.
//
// A delay on one way of a station's path moves both of its offsets too. But it also shows in the
// exchanges' delays, which a clock's change doesn't, so those give the path an estimate of its own.
// The same product does for one, and also catches partners' paths that vary together. But it can
// come to nothing, by chance or if they vary by turns, so a second is made from the station's own
// delay, and the larger counts.
import big { Integer }
import ./sampling { Changes, Sample }
import ./station { Station }

// The product of the changes on a corner's two links. They run opposite ways, so the sign is
// flipped.
fn share(sample: Sample, corner: Station) -> Integer {
  require sample.triangle.has(corner)
  claim result.value() == exact_share(sample, corner)

  (toward, away) = sample.offsets.beside(corner, sample.triangle)
  Integer.from_i128(-toward).mul(Integer.from_i128(away))
}

// A delay has no direction, so here the sign isn't flipped.
fn path_share(sample: Sample, corner: Station) -> Integer {
  require sample.triangle.has(corner)
  claim result.value() == exact_path_share(sample, corner)

  (toward, away) = sample.half_delays.beside(corner, sample.triangle)
  Integer.from_i128(toward).mul(Integer.from_i128(away))
}

fn own_square(sample: Sample, corner: Station) -> big.Nat {
  require sample.triangle.has(corner)
  claim result.value() == exact_own_square(sample, corner)

  (toward, away) = sample.half_delays.beside(corner, sample.triangle)
  opposite = sample.half_delays.ab + sample.half_delays.bc + sample.half_delays.ca - toward - away
  doubled = Integer.from_i128(toward + away - opposite).magnitude
  doubled.mul(doubled)
}

// A station has no share in a sample of other clocks.
pub spec fn exact_share(sample: Sample, station: Station) -> Int {
  if station == sample.triangle.a { return -sample.offsets.ca * sample.offsets.ab }
  if station == sample.triangle.b { return -sample.offsets.ab * sample.offsets.bc }
  if station == sample.triangle.c { return -sample.offsets.bc * sample.offsets.ca }
  0
}

pub spec fn exact_path_share(sample: Sample, station: Station) -> Int {
  if station == sample.triangle.a { return sample.half_delays.ca * sample.half_delays.ab }
  if station == sample.triangle.b { return sample.half_delays.ab * sample.half_delays.bc }
  if station == sample.triangle.c { return sample.half_delays.bc * sample.half_delays.ca }
  0
}

// The square of twice the change in a station's own delay, which is the half delays of its two
// links, less that of the third, all halved. Doubling it keeps it whole.
pub spec fn exact_own_square(sample: Sample, station: Station) -> Int {
  Changes { ab, bc, ca } = sample.half_delays
  if station == sample.triangle.a { return (ca + ab - bc) * (ca + ab - bc) }
  if station == sample.triangle.b { return (ab + bc - ca) * (ab + bc - ca) }
  if station == sample.triangle.c { return (bc + ca - ab) * (bc + ca - ab) }
  0
}

// Starts from what really happened. However the three paths changed, and however those changes are
// related, each station's square has its own path's change and nothing of its partners'.
pub proof fn finds_each_path_alone(s: Sample, a: Int, b: Int, c: Int) {
  require s.half_delays.ab == a + b, s.half_delays.bc == b + c, s.half_delays.ca == c + a

  claim exact_own_square(s, s.triangle.a) == 4 * a * a
  claim exact_own_square(s, s.triangle.b) == 4 * b * b
  claim exact_own_square(s, s.triangle.c) == 4 * c * c
}

// Where the loop adds up, a share is just what the usual three-cornered hat gives.
pub proof fn is_the_three_cornered_hat(s: Sample) {
  require s.offsets.ab + s.offsets.bc + s.offsets.ca == 0

  spec ab = s.offsets.ab
  spec bc = s.offsets.bc
  spec ca = s.offsets.ca

  claim 2 * share(s, s.triangle.a).value() == ab * ab + ca * ca - bc * bc
  claim 2 * share(s, s.triangle.b).value() == ab * ab + bc * bc - ca * ca
  claim 2 * share(s, s.triangle.c).value() == bc * bc + ca * ca - ab * ab
}

// If a clock agrees with either of the others, the third can do anything without harming it.
pub proof fn a_steady_pair_is_not_blamed(s: Sample) {
  claim if s.offsets.ab == 0 {
    share(s, s.triangle.a).value() == 0 and share(s, s.triangle.b).value() == 0
  }

  claim if s.offsets.bc == 0 {
    share(s, s.triangle.b).value() == 0 and share(s, s.triangle.c).value() == 0
  }

  claim if s.offsets.ca == 0 {
    share(s, s.triangle.c).value() == 0 and share(s, s.triangle.a).value() == 0
  }
}

// The sums are big integers, so a clock that jumps by centuries overflows nothing, and rounding
// never decides whether an estimate is negative.
pub data Estimate {
  station: Station,
  samples: Size,
  total: Integer,        // the sum of its shares
  squares: Integer,      // the sum of their squares
  path_total: Integer,   // the sum of its path's shares, in the same samples
  own_squares: big.Nat,  // and of the squares of twice the change in its own delay
} where samples > 0

// Returns none if the station is in no sample.
pub fn estimate(station: Station, all: [Sample]) -> Estimate? {
  claim (result is not none) == all.any(each => each.triangle.has(station))
  claim if result is some(made) { made.station == station and made.is_from(all) }

  own = all.filter(each => each.triangle.has(station))
  if own.is_empty() { return none }
  var total = Integer.from_int(0), squares = Integer.from_int(0)
  var path_total = Integer.from_int(0), own_squares = big.Nat.from_u64(0)
  for at, each in own {
    invariant total.value() == own[..at].sum(done => exact_share(done, station))
    invariant squares.value()
      == own[..at].sum(done => exact_share(done, station) * exact_share(done, station))
    invariant path_total.value() == own[..at].sum(done => exact_path_share(done, station))
    invariant own_squares.value() == own[..at].sum(done => exact_own_square(done, station))

    term = share(each, station)
    total = total.add(term)
    squares = squares.add(term.mul(term))
    path_total = path_total.add(path_share(each, station))
    own_squares = own_squares.add(own_square(each, station))
  }

  Estimate { station, samples: own.size, total, squares, path_total, own_squares }
}

// Whether the estimate counts each of its station's samples once, and nothing else.
pub spec fn Estimate.is_from(self, all: [Sample]) -> Bool {
  @samples == all.count(each => each.triangle.has(@station))
    and @total.value() == all.sum(each => exact_share(each, @station))
    and @squares.value()
      == all.sum(each => exact_share(each, @station) * exact_share(each, @station))
    and @path_total.value() == all.sum(each => exact_path_share(each, @station))
    and @own_squares.value() == all.sum(each => exact_own_square(each, @station))
}

// Half the mean of the shares, rounded down.
pub spec fn Estimate.exact_variance(self) -> Int { @total.value().floor_div(2 * @samples) }

pub fn Estimate.variance(self) -> Integer {
  claim (result.value() < 0) == (@total.value() < 0)
  claim result.value() == @exact_variance()

  allan_variance(@total, @samples)
}

pub fn Estimate.deviation(self) -> big.Nat? {
  claim (result is none) == (@total.value() < 0)
  claim if result is some(root) { root == @variance().magnitude.sqrt() }

  allan_deviation(@total, @samples)
}

// Whether the path's first estimate is negative, and larger in size than its second.
pub spec fn Estimate.has_unresolved_path(self) -> Bool {
  4 * @path_total.value() < -@own_squares.value()
}

// Four times the total of whichever of the path's two estimates is larger in size. A tie goes to
// the second.
pub fn Estimate.path_quarters(self) -> Integer {
  spec first = 4 * @path_total.value()
  spec second = @own_squares.value()
  claim result.value() == if first > second or -first > second { first } else { second }

  shared = @path_total.mul_int(4)
  own = Integer.from_sign_and_magnitude(false, @own_squares)
  if shared.abs().compare(own) > 0 { shared } else { own }
}

pub fn Estimate.path_deviation(self) -> big.Nat? {
  claim (result is none) == @has_unresolved_path()
  claim if result is some(root) {
    root == allan_variance(@path_quarters(), 4 * @samples).magnitude.sqrt()
  }

  allan_deviation(@path_quarters(), 4 * @samples)
}

// A number of samples, or four times that for a total that's in quarters.
type Count = Int where 0 < it <= 4 << 56

// In parts per 10^36. It's rounded down, so it's negative if the total is.
fn allan_variance(total: Integer, samples: Count) -> Integer {
  claim result.value() == total.value().floor_div(2 * samples)

  division = total.div_rem_floor(Integer.from_int(2 * samples)) else panic("samples isn't 0")
  division.quotient
}

// In parts per 10^18. Nothing can have a negative variance, so such an estimate gives none, and not
// a zero that would pass for perfect.
fn allan_deviation(total: Integer, samples: Count) -> big.Nat? {
  variance = allan_variance(total, samples)
  if variance.negative { none } else { variance.magnitude.sqrt() }
}
