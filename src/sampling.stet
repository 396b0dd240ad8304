// Takes samples of how much each link's rate changes, from triangles that close round after round.
part proofs/forgetting

import ./exchange { Picoseconds, Reading, RelayTime }
import ./round { Comparison }
import ./station { Station }
import ./triangle { Triangle }

// A difference between two clocks' rates, or a change in one, in parts per 10^18.
pub type Rate = i128 where -(1 << 120) <= it <= 1 << 120

// How much each side's rate changed, over three rounds in a row.
pub data Changes { ab: Rate, bc: Rate, ca: Rate }

pub data Sample { triangle: Triangle, offsets: Changes, half_delays: Changes }

// What a sample follows on each link. The offset shows the clocks, and the delay shows their paths.
type Quantity = offset | half_delay

data Point { value: Picoseconds, at: RelayTime }

fn point(reading: Reading, quantity: Quantity) -> Point {
  claim result.at == reading.at

  // A measured delay is a whole number of nanoseconds, so half of it is exact.
  claim match quantity {
    :offset => result.value == reading.offset
    :half_delay => -1 <= reading.delay - 2 * result.value <= 1
  }

  match quantity {
    :offset => Point { value: reading.offset, at: reading.at }
    :half_delay => Point { value: reading.delay / 2, at: reading.at }
  }
}

// Uses the real times between the readings, so a round that's late doesn't make a fast clock look
// unsteady. Returns none unless the times are in order.
fn rate_change(first: Point, second: Point, third: Point) -> Rate? {
  spec rise_1 = second.value - first.value
  spec span_1 = second.at - first.at
  spec rise_2 = third.value - second.value
  spec span_2 = third.at - second.at
  claim (result is not none) == (first.at < second.at < third.at)

  // It's rise_2 / span_2 - rise_1 / span_1, but for rounding each rate by under one part. A
  // picosecond in a microsecond is 10^12 parts.
  spec exact = 1_000_000_000_000 * (rise_2 * span_1 - rise_1 * span_2)
  claim if result is some(change) {
    -2 * span_1 * span_2 < change * span_1 * span_2 - exact < 2 * span_1 * span_2
  }

  // A clock that's wrong, or steadily fast, shows no change at all, however uneven the rounds.
  claim if result is some(change) and rise_2 * span_1 == rise_1 * span_2 { change == 0 }

  if not (first.at < second.at < third.at) { return none }
  before = (second.value - first.value) * 1_000_000_000_000 / (second.at - first.at)
  after = (third.value - second.value) * 1_000_000_000_000 / (third.at - second.at)
  proof quotients_differ(rise_1 * 1_000_000_000_000, span_1, rise_2 * 1_000_000_000_000, span_2)
  after - before
}

// Rounding two quotients moves their difference by less than 2, and keeps equal ones equal.
proof fn quotients_differ(a: Int, m: Int, b: Int, n: Int) {
  require m > 0, n > 0
  claim -2 * m * n < (b / n - a / m) * m * n - (b * m - a * n) < 2 * m * n
  claim if b * m == a * n { b / n == a / m }
}

fn side_change(first: Reading, second: Reading, third: Reading, quantity: Quantity) -> Rate? {
  claim result
    == rate_change(point(first, quantity), point(second, quantity), point(third, quantity))

  rate_change(point(first, quantity), point(second, quantity), point(third, quantity))
}

fn changes(
  first: Comparison,
  second: Comparison,
  third: Comparison,
  quantity: Quantity,
) -> Changes? {
  spec ab = side_change(first.ab, second.ab, third.ab, quantity)
  spec bc = side_change(first.bc, second.bc, third.bc, quantity)
  spec ca = side_change(first.ca, second.ca, third.ca, quantity)
  claim match result {
    some(made) => ab == made.ab and bc == made.bc and ca == made.ca
    none => ab is none or bc is none or ca is none
  }

  Changes {
    ab: try side_change(first.ab, second.ab, third.ab, quantity),
    bc: try side_change(first.bc, second.bc, third.bc, quantity),
    ca: try side_change(first.ca, second.ca, third.ca, quantity),
  }
}

fn sample(first: Comparison, second: Comparison, third: Comparison) -> Sample? {
  require first.triangle == third.triangle, second.triangle == third.triangle
  spec offsets = changes(first, second, third, :offset)
  spec half_delays = changes(first, second, third, :half_delay)

  // No sample is left out because of its delays.
  claim match result {
    some(made) => made.triangle == third.triangle
      and offsets == made.offsets
      and half_delays == made.half_delays
    none => offsets is none
  }

  Sample {
    triangle: third.triangle,
    offsets: try changes(first, second, third, :offset),
    half_delays: try changes(first, second, third, :half_delay),
  }
}

// Returns a sample for each time that a triangle closed in three rounds in a row.
pub fn samples(rounds: [List<Comparison>]) -> List<Sample> {
  claim every each in result { has_closed(each.triangle, rounds) }
  claim result == range_list(2, rounds.size).flat_map(at => samples_ending(rounds, at))

  var found = List<Sample>()
  for at in 2..rounds.size {
    invariant found == range_list(2, at).flat_map(each => samples_ending(rounds, each))

    spec earlier = found
    for i, third in rounds[at] {
      invariant found
        == earlier
          + rounds[at][..i].filter_map(each => sample_ending(rounds[at - 2], rounds[at - 1], each))

      first = rounds[at - 2].first_where(each => each.triangle == third.triangle) else continue
      second = rounds[at - 1].first_where(each => each.triangle == third.triangle) else continue
      found.push(sample(first, second, third) else continue)
    }
  }

  found
}

// The samples whose third round is this one.
spec fn samples_ending(rounds: [List<Comparison>], at: Int) -> [Sample] {
  if not (2 <= at < rounds.size) { return [] }
  rounds[at].filter_map(each => sample_ending(rounds[at - 2], rounds[at - 1], each))
}

spec fn sample_ending(first: [Comparison], second: [Comparison], third: Comparison) -> Sample? {
  sample(try closing_of(third.triangle, first), try closing_of(third.triangle, second), third)
}

spec fn closing_of(triangle: Triangle, round: [Comparison]) -> Comparison? {
  round[try round.find_where(each => each.triangle == triangle)]
}

pub spec fn has_closed(triangle: Triangle, rounds: [List<Comparison>]) -> Bool {
  any round in rounds {
    any closed in round { closed.triangle == triangle }
  }
}

// The changes on the link that runs toward a corner, and on the one that runs away from it.
pub fn Changes.beside(self, corner: Station, triangle: Triangle) -> (Rate, Rate) {
  require triangle.has(corner)

  if corner == triangle.a { return (@ca, @ab) }
  if corner == triangle.b { return (@ab, @bc) }
  (@bc, @ca)
}
