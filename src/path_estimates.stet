// Estimates how unsteady a station's path to the relay is.
//
// A delay on one way of a station's path moves both of its offsets, as a change in its clock would.
// But it also shows in the exchanges' delays, which give two estimates. The larger in size counts.
//
// - `shared` is what the station's two links have in common, and is worked out as a clock's
//   estimate is. It also catches partners' paths that vary together. But it can come to nothing, by
//   chance or if they vary by turns.
// - `own` is from the station's own delay, which is the half delays of its two links, less that of
//   the third, all halved. It has nothing of its partners' paths.
//
// That last halving would have to round. So it's left out, which makes each square four times as
// large, and both totals are kept in quarters. The methods work in the units of a clock's total.
import big { Integer }
import ./sampling { Changes, Sample }
import ./station { Station }

// Each is a total over a station's samples, in quarters.
pub data PathEstimates { shared: Integer, own: big.Nat }

pub fn estimate(station: Station, samples: [Sample]) -> PathEstimates {
  proved require every each in samples { each.triangle.has(station) }
  claim result.is_from(station, samples)

  var shared = Integer.from_int(0), own = big.Nat.zero()
  for each in samples {
    added = terms(each, station)
    shared = shared.add(added.shared)
    own = own.add(added.own)
  }

  PathEstimates { shared, own }
}

pub spec fn PathEstimates.is_from(self, station: Station, samples: [Sample]) -> Bool {
  @shared.value() == samples.sum(each => exact_shared(each, station))
    and @own.value() == samples.sum(each => exact_own(each, station))
}

// What one sample adds to each total. A delay has no direction, so no sign is flipped as it is in a
// clock's share.
fn terms(sample: Sample, corner: Station) -> PathEstimates {
  proved require sample.triangle.has(corner)
  claim result.shared.value() == exact_shared(sample, corner)
  claim result.own.value() == exact_own(sample, corner)

  Changes { ab, bc, ca } = sample.half_delays
  (toward, away) = sample.half_delays.beside(corner, sample.triangle)
  opposite = ab + bc + ca - toward - away
  own_doubled = Integer.from_i128(toward + away - opposite).magnitude
  PathEstimates {
    shared: Integer.from_i128(4 * toward).mul(Integer.from_i128(away)),
    own: own_doubled.mul(own_doubled),
  }
}

// A station has no part in a sample of other clocks.
pub spec fn exact_shared(sample: Sample, station: Station) -> Int {
  Changes { ab, bc, ca } = sample.half_delays
  if station == sample.triangle.a { return 4 * ca * ab }
  if station == sample.triangle.b { return 4 * ab * bc }
  if station == sample.triangle.c { return 4 * bc * ca }
  0
}

pub spec fn exact_own(sample: Sample, station: Station) -> Int {
  Changes { ab, bc, ca } = sample.half_delays
  if station == sample.triangle.a { return (ca + ab - bc) * (ca + ab - bc) }
  if station == sample.triangle.b { return (ab + bc - ca) * (ab + bc - ca) }
  if station == sample.triangle.c { return (bc + ca - ab) * (bc + ca - ab) }
  0
}

// Starts from what really happened. However the three paths changed, and however those changes are
// related, each station's `own` has its own path's change and nothing of its partners'.
pub proof fn finds_each_path_alone(s: Sample, a: Int, b: Int, c: Int) {
  require s.half_delays.ab == a + b, s.half_delays.bc == b + c, s.half_delays.ca == c + a

  claim exact_own(s, s.triangle.a) == 4 * a * a
  claim exact_own(s, s.triangle.b) == 4 * b * b
  claim exact_own(s, s.triangle.c) == 4 * c * c
}

// Whichever estimate is larger in size, in quarters. A tie goes to `own`.
fn PathEstimates.larger(self) -> Integer {
  claim result.value() == @exact_larger()

  if @shared.magnitude.compare(@own) > 0 { @shared } else { @own.to_integer() }
}

spec fn PathEstimates.exact_larger(self) -> Int {
  shared = @shared.value()
  own = @own.value()
  if shared > own or -shared > own { shared } else { own }
}

// The total that counts, rounded down to whole units.
pub fn PathEstimates.total(self) -> Integer {
  claim (result.value() < 0) == @is_unresolved()

  // A mean that's taken from it and rounded down is just as it would have been without that.
  claim every count: Int {
    if count > 0 {
      result.value().floor_div(count) == @exact_larger().floor_div(4 * count)
    }
  }

  @larger().shr(2)
}

// Whether `shared` is negative, and larger in size than `own`.
pub spec fn PathEstimates.is_unresolved(self) -> Bool { @shared.value() < -@own.value() }

// Whether a clock's total is over `times` the size of each estimate, with no rounding.
pub fn PathEstimates.is_far_below(self, total: Integer, times: Size) -> Bool {
  claim result == @is_beaten(total.value(), times)

  total.mul_int(4).compare(@larger().abs().mul_int(times)) > 0
}

pub spec fn PathEstimates.is_beaten(self, total: Int, times: Int) -> Bool {
  -4 * total < times * @shared.value() < 4 * total and times * @own.value() < 4 * total
}

// The same, said of the samples themselves, and with each estimate's sign.
pub spec fn is_beaten_in(samples: [Sample], station: Station, total: Int, times: Int) -> Bool {
  4 * total > times * samples.sum(each => exact_shared(each, station))
    and 4 * total > times * samples.sum(each => exact_own(each, station))
}
