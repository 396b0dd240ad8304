// Estimates each clock's own unsteadiness from the triangles that it was in.
//
// When a clock's rate changes, both of its links show the change, and the third link doesn't. So
// the mean product of the changes on its two links is its own variance, and the other clocks' parts
// average away. This is the three-cornered hat in its covariance form (Groslambert's). Where loops
// add up it equals the usual (AB + AC - BC) / 2, but it doesn't charge a link's noise to a clock.
//
// A delay on one way of a station's path moves both of its offsets too. But it also shows in the
// exchanges' delays, which a clock's change doesn't, so those give the path an estimate of its own.
// The same product does for one, and also catches partners' paths that vary together. But it can
// come to nothing, by chance or if they vary by turns, so a second is made from the station's own
// delay, and the larger counts.
import big { Integer }
import ./exchange { Reading }
import ./round { Comparison }
import ./station { Station }
import ./triangle { Triangle }

// A difference between two clocks' rates, or a change in one, in parts per 10^18.
type Rate = i128 where -(1 << 120) <= it <= 1 << 120

// How much each side's rate changed, over three rounds in a row.
pub data Changes { ab: Rate, bc: Rate, ca: Rate }

// `paths` has half of each exchange's delay in place of its offset.
pub data Sample { triangle: Triangle, offsets: Changes, paths: Changes }

// Uses the real times between the readings, so a round that's late doesn't make a fast clock look
// unsteady. Returns none unless the times are in order.
fn rate_change(first: Reading, second: Reading, third: Reading) -> Rate? {
  spec rise_1 = second.offset - first.offset
  spec span_1 = second.at - first.at
  spec rise_2 = third.offset - second.offset
  spec span_2 = third.at - second.at
  claim (result is not none) == (first.at < second.at < third.at)

  // It's rise_2 / span_2 - rise_1 / span_1, but for rounding each rate by under one part. A
  // picosecond in a microsecond is 10^12 parts.
  spec exact = 1_000_000_000_000 * (rise_2 * span_1 - rise_1 * span_2)
  claim if result is some(change) {
    -2 * span_1 * span_2 < change * span_1 * span_2 - exact < 2 * span_1 * span_2
  }

  // A clock that's wrong, or steadily fast, shows no change at all, however uneven the rounds.
  claim if result is some(change) and rise_2 * span_1 == rise_1 * span_2 { change == 0 }

  if not (first.at < second.at < third.at) { return none }
  before = (second.offset - first.offset) * 1_000_000_000_000 / (second.at - first.at)
  after = (third.offset - second.offset) * 1_000_000_000_000 / (third.at - second.at)
  proof quotients_differ(rise_1 * 1_000_000_000_000, span_1, rise_2 * 1_000_000_000_000, span_2)
  after - before
}

// Rounding two quotients moves their difference by less than 2, and keeps equal ones equal.
proof fn quotients_differ(a: Int, m: Int, b: Int, n: Int) {
  require m > 0, n > 0
  claim -2 * m * n < (b / n - a / m) * m * n - (b * m - a * n) < 2 * m * n
  claim if b * m == a * n { b / n == a / m }
}

fn changes(first: Comparison, second: Comparison, third: Comparison) -> Changes? {
  spec ab = rate_change(first.ab, second.ab, third.ab)
  spec bc = rate_change(first.bc, second.bc, third.bc)
  spec ca = rate_change(first.ca, second.ca, third.ca)
  claim match result {
    some(made) => ab == made.ab and bc == made.bc and ca == made.ca
    none => ab is none or bc is none or ca is none
  }

  Changes {
    ab: try rate_change(first.ab, second.ab, third.ab),
    bc: try rate_change(first.bc, second.bc, third.bc),
    ca: try rate_change(first.ca, second.ca, third.ca),
  }
}

// Puts half of each side's delay in place of its offset.
fn as_paths(closed: Comparison) -> Comparison {
  claim is_path_of(result.ab, closed.ab)
  claim is_path_of(result.bc, closed.bc)
  claim is_path_of(result.ca, closed.ca)

  Comparison {
    triangle: closed.triangle,
    ab: Reading { ..closed.ab, offset: closed.ab.delay / 2 },
    bc: Reading { ..closed.bc, offset: closed.bc.delay / 2 },
    ca: Reading { ..closed.ca, offset: closed.ca.delay / 2 },
  }
}

// A measured delay is a whole number of nanoseconds, so half of it is exact.
spec fn is_path_of(path: Reading, side: Reading) -> Bool {
  path.at == side.at and -1 <= side.delay - 2 * path.offset <= 1
}

fn sample(first: Comparison, second: Comparison, third: Comparison) -> Sample? {
  require first.triangle == third.triangle, second.triangle == third.triangle
  spec offsets = changes(first, second, third)
  spec paths = changes(as_paths(first), as_paths(second), as_paths(third))

  // No sample is left out because of its delays.
  claim match result {
    some(made) =>
      made.triangle == third.triangle and offsets == made.offsets and paths == made.paths
    none => offsets is none
  }

  Sample {
    triangle: third.triangle,
    offsets: try changes(first, second, third),
    paths: try changes(as_paths(first), as_paths(second), as_paths(third)),
  }
}

// Returns a sample for each time that a triangle closed in three rounds in a row.
pub fn samples(rounds: [List<Comparison>]) -> List<Sample> {
  claim every each in result { has_closed(each.triangle, rounds) }
  claim result == range_list(2, rounds.size).flat_map(at => samples_ending(rounds, at))

  var found = List<Sample>()
  for at in 2..rounds.size {
    invariant found == range_list(2, at).flat_map(each => samples_ending(rounds, each))

    spec earlier = found
    for i, third in rounds[at] {
      invariant found
        == earlier
          + rounds[at][..i].filter_map(each => sample_ending(rounds[at - 2], rounds[at - 1], each))

      first = rounds[at - 2].first_where(each => each.triangle == third.triangle) else continue
      second = rounds[at - 1].first_where(each => each.triangle == third.triangle) else continue
      found.push(sample(first, second, third) else continue)
    }
  }

  found
}

// The samples whose third round is this one.
spec fn samples_ending(rounds: [List<Comparison>], at: Int) -> [Sample] {
  if not (2 <= at < rounds.size) { return [] }
  rounds[at].filter_map(each => sample_ending(rounds[at - 2], rounds[at - 1], each))
}

spec fn sample_ending(first: [Comparison], second: [Comparison], third: Comparison) -> Sample? {
  sample(try closing_of(third.triangle, first), try closing_of(third.triangle, second), third)
}

spec fn closing_of(triangle: Triangle, round: [Comparison]) -> Comparison? {
  round[try round.find_where(each => each.triangle == triangle)]
}

// Dropping a clock's triangles drops its samples, and leaves every other sample just as it was.
pub proof fn only_shared_samples_are_lost(
  before: [List<Comparison>],
  after: [List<Comparison>],
  gone: Station,
) {
  require after == before.map(round => round.filter(each => not each.triangle.has(gone)))
  claim has_lost_only(gone, before, after)

  rounds_lose_shared_samples(before, after, gone, before.size)
}

pub spec fn has_lost_only(
  gone: Station,
  before: [List<Comparison>],
  after: [List<Comparison>],
) -> Bool {
  samples(after) == samples(before).filter(each => not each.triangle.has(gone))
}

proof fn rounds_lose_shared_samples(
  before: [List<Comparison>],
  after: [List<Comparison>],
  gone: Station,
  end: Int,
) {
  require after == before.map(round => round.filter(each => not each.triangle.has(gone)))
  require end <= before.size
  claim range_list(2, end).flat_map(at => samples_ending(after, at))
    == range_list(2, end)
      .flat_map(at => samples_ending(before, at))
      .filter(each => not each.triangle.has(gone))

  if end > 2 {
    rounds_lose_shared_samples(before, after, gone, end - 1)
    round_loses_shared_samples(before[end - 3], before[end - 2], before[end - 1], gone)
    prove samples_ending(after, end - 1)
      == samples_ending(before, end - 1).filter(each => not each.triangle.has(gone))
    prove range_list(2, end) == range_list(2, end - 1) + [end - 1]
  }
}

spec fn without(gone: Station, round: [Comparison]) -> [Comparison] {
  round.filter(each => not each.triangle.has(gone))
}

proof fn round_loses_shared_samples(
  first: [Comparison],
  second: [Comparison],
  third: [Comparison],
  gone: Station,
) {
  claim without(gone, third)
      .filter_map(each => sample_ending(without(gone, first), without(gone, second), each))
    == third
      .filter_map(each => sample_ending(first, second, each))
      .filter(each => not each.triangle.has(gone))

  if third.last() is some(last) {
    round_loses_shared_samples(first, second, third[..third.size - 1], gone)
    prove third == third[..third.size - 1] + [last]
    if not last.triangle.has(gone) {
      closing_is_kept(last.triangle, first, gone)
      closing_is_kept(last.triangle, second, gone)
    }
  }
}

proof fn closing_is_kept(triangle: Triangle, round: [Comparison], gone: Station) {
  require not triangle.has(gone)
  claim closing_of(triangle, without(gone, round)) == closing_of(triangle, round)

  if round.last() is some(last) { closing_is_kept(triangle, round[..round.size - 1], gone) }
}

pub spec fn has_closed(triangle: Triangle, rounds: [List<Comparison>]) -> Bool {
  any round in rounds {
    any closed in round { closed.triangle == triangle }
  }
}

// The changes on the link that runs toward a corner, and on the one that runs away from it.
fn Changes.beside(self, corner: Station, triangle: Triangle) -> (Rate, Rate) {
  require triangle.has(corner)

  if corner == triangle.a { return (@ca, @ab) }
  if corner == triangle.b { return (@ab, @bc) }
  (@bc, @ca)
}

// The product of the changes on a corner's two links. They run opposite ways, so the sign is
// flipped.
fn Sample.share(self, corner: Station) -> Integer {
  require @triangle.has(corner)
  claim result.value() == @exact_share(corner)

  (toward, away) = @offsets.beside(corner, @triangle)
  Integer.from_i128(-toward).mul(Integer.from_i128(away))
}

// A delay has no direction, so here the sign isn't flipped.
fn Sample.path_share(self, corner: Station) -> Integer {
  require @triangle.has(corner)
  claim result.value() == @exact_path_share(corner)

  (toward, away) = @paths.beside(corner, @triangle)
  Integer.from_i128(toward).mul(Integer.from_i128(away))
}

fn Sample.own_square(self, corner: Station) -> big.Nat {
  require @triangle.has(corner)
  claim result.value() == @exact_own_square(corner)

  (toward, away) = @paths.beside(corner, @triangle)
  opposite = @paths.ab + @paths.bc + @paths.ca - toward - away
  doubled = Integer.from_i128(toward + away - opposite).magnitude
  doubled.mul(doubled)
}

// A station has no share in a sample of other clocks.
pub spec fn Sample.exact_share(self, station: Station) -> Int {
  if station == @triangle.a { return -@offsets.ca * @offsets.ab }
  if station == @triangle.b { return -@offsets.ab * @offsets.bc }
  if station == @triangle.c { return -@offsets.bc * @offsets.ca }
  0
}

pub spec fn Sample.exact_path_share(self, station: Station) -> Int {
  if station == @triangle.a { return @paths.ca * @paths.ab }
  if station == @triangle.b { return @paths.ab * @paths.bc }
  if station == @triangle.c { return @paths.bc * @paths.ca }
  0
}

// The square of twice the change in a station's own delay, which is the half delays of its two
// links, less that of the third, all halved. Doubling it keeps it whole.
pub spec fn Sample.exact_own_square(self, station: Station) -> Int {
  Changes { ab, bc, ca } = @paths
  if station == @triangle.a { return (ca + ab - bc) * (ca + ab - bc) }
  if station == @triangle.b { return (ab + bc - ca) * (ab + bc - ca) }
  if station == @triangle.c { return (bc + ca - ab) * (bc + ca - ab) }
  0
}

// Starts from what really happened. However the three paths changed, and however those changes are
// related, each station's square has its own path's change and nothing of its partners'.
pub proof fn finds_each_path_alone(s: Sample, a: Int, b: Int, c: Int) {
  require s.paths.ab == a + b, s.paths.bc == b + c, s.paths.ca == c + a

  claim s.exact_own_square(s.triangle.a) == 4 * a * a
  claim s.exact_own_square(s.triangle.b) == 4 * b * b
  claim s.exact_own_square(s.triangle.c) == 4 * c * c
}

// Where the loop adds up, a share is just what the usual three-cornered hat gives.
pub proof fn is_the_three_cornered_hat(s: Sample) {
  require s.offsets.ab + s.offsets.bc + s.offsets.ca == 0

  spec ab = s.offsets.ab
  spec bc = s.offsets.bc
  spec ca = s.offsets.ca

  claim 2 * s.share(s.triangle.a).value() == ab * ab + ca * ca - bc * bc
  claim 2 * s.share(s.triangle.b).value() == ab * ab + bc * bc - ca * ca
  claim 2 * s.share(s.triangle.c).value() == bc * bc + ca * ca - ab * ab
}

// If a clock agrees with either of the others, the third can do anything without harming it.
pub proof fn a_steady_pair_is_not_blamed(s: Sample) {
  claim if s.offsets.ab == 0 {
    s.share(s.triangle.a).value() == 0 and s.share(s.triangle.b).value() == 0
  }

  claim if s.offsets.bc == 0 {
    s.share(s.triangle.b).value() == 0 and s.share(s.triangle.c).value() == 0
  }

  claim if s.offsets.ca == 0 {
    s.share(s.triangle.c).value() == 0 and s.share(s.triangle.a).value() == 0
  }
}

// The sums are big integers, so a clock that jumps by centuries overflows nothing, and rounding
// never decides whether an estimate is negative.
pub data Estimate {
  station: Station,
  samples: Size,
  total: Integer,        // the sum of its shares
  squares: Integer,      // the sum of their squares
  path_total: Integer,   // the sum of its path's shares, in the same samples
  own_squares: big.Nat,  // and of the squares of twice the change in its own delay
} where samples > 0

// Returns none if the station is in no sample.
pub fn estimate(station: Station, all: [Sample]) -> Estimate? {
  claim (result is not none) == all.any(each => each.triangle.has(station))
  claim if result is some(made) { made.station == station and made.is_from(all) }

  own = all.filter(each => each.triangle.has(station))
  if own.is_empty() { return none }
  var total = Integer.from_int(0), squares = Integer.from_int(0)
  var path_total = Integer.from_int(0), own_squares = big.Nat.from_u64(0)
  for at, each in own {
    invariant total.value() == own[..at].sum(done => done.exact_share(station))
    invariant squares.value()
      == own[..at].sum(done => done.exact_share(station) * done.exact_share(station))
    invariant path_total.value() == own[..at].sum(done => done.exact_path_share(station))
    invariant own_squares.value() == own[..at].sum(done => done.exact_own_square(station))

    share = each.share(station)
    total = total.add(share)
    squares = squares.add(share.mul(share))
    path_total = path_total.add(each.path_share(station))
    own_squares = own_squares.add(each.own_square(station))
  }

  Estimate { station, samples: own.size, total, squares, path_total, own_squares }
}

// Whether the estimate counts each of its station's samples once, and nothing else.
pub spec fn Estimate.is_from(self, all: [Sample]) -> Bool {
  @samples == all.count(each => each.triangle.has(@station))
    and @total.value() == all.sum(each => each.exact_share(@station))
    and @squares.value() == all.sum(each => each.exact_share(@station) * each.exact_share(@station))
    and @path_total.value() == all.sum(each => each.exact_path_share(@station))
    and @own_squares.value() == all.sum(each => each.exact_own_square(@station))
}

// Half the mean of the shares, rounded down.
pub spec fn Estimate.exact_variance(self) -> Int { @total.value().floor_div(2 * @samples) }

pub fn Estimate.variance(self) -> Integer {
  claim (result.value() < 0) == (@total.value() < 0)
  claim result.value() == @exact_variance()

  allan_variance(@total, @samples)
}

pub fn Estimate.deviation(self) -> big.Nat? {
  claim (result is none) == (@total.value() < 0)
  claim if result is some(root) { root == @variance().magnitude.sqrt() }

  allan_deviation(@total, @samples)
}

// Whether the path's first estimate is negative, and larger in size than its second.
pub spec fn Estimate.has_unresolved_path(self) -> Bool {
  4 * @path_total.value() < -@own_squares.value()
}

// Four times the total of whichever of the path's two estimates is larger in size. A tie goes to
// the second.
pub fn Estimate.path_quarters(self) -> Integer {
  spec first = 4 * @path_total.value()
  spec second = @own_squares.value()
  claim result.value() == if first > second or -first > second { first } else { second }

  shared = @path_total.mul_int(4)
  own = Integer.from_sign_and_magnitude(false, @own_squares)
  if shared.abs().compare(own) > 0 { shared } else { own }
}

pub fn Estimate.path_deviation(self) -> big.Nat? {
  claim (result is none) == @has_unresolved_path()
  claim if result is some(root) {
    root == allan_variance(@path_quarters(), 4 * @samples).magnitude.sqrt()
  }

  allan_deviation(@path_quarters(), 4 * @samples)
}

// A number of samples, or four times that for a total that's in quarters.
type Count = Int where 0 < it <= 4 << 56

// In parts per 10^36. It's rounded down, so it's negative if the total is.
fn allan_variance(total: Integer, samples: Count) -> Integer {
  claim result.value() == total.value().floor_div(2 * samples)

  division = total.div_rem_floor(Integer.from_int(2 * samples)) else panic("samples isn't 0")
  division.quotient
}

// In parts per 10^18. Nothing can have a negative variance, so such an estimate gives none, and not
// a zero that would pass for perfect.
fn allan_deviation(total: Integer, samples: Count) -> big.Nat? {
  variance = allan_variance(total, samples)
  if variance.negative { none } else { variance.magnitude.sqrt() }
}
