import big { Integer }
import random
import ./laboratory { Laboratory, path_with }

fn rank_after(rounds: Size, jitter: [F64], link_jitter: F64 = 0.0, seed: Int = 0) -> Ranking {
  var lab = Laboratory { rng: random.new(seed), jitter: copy jitter, link_jitter }
  lab.run(rounds)
  rank(lab.rounds)
}

test "the wandering clock is found, wherever it is in the roster" {
  count = each(3, 4, 7)
  culprit = each(0..count)
  jitter = List.filled_by(count, i => if i == culprit { 1e4 } else { 1e3 })
  expect rank_after(200, jitter, link_jitter: 3e3).wandering == culprit
}

test "two wandering clocks lead the ranking, and neither is singled out" {
  ranking = rank_after(400, [1e2, 1e4, 1e2, 1.5e4, 1e2])
  expect ranking.estimates[..2].map(each => each.station) == [3, 1]
  expect ranking.wandering is none
}

test "two clocks alone are never ranked, however much they disagree" {
  expect rank_after(200, [1.0, 1e9]) == Ranking { estimates: [], wandering: none }
}

test "nobody is singled out among perfect clocks, or on the first few samples" {
  expect rank_after(100, [0.0, 0.0, 0.0]).wandering is none
  early = rank_after(18, [0.0, 1e6, 0.0])
  expect early.estimates[0].station == 1 and early.wandering is none
}

// A station's estimate, with this variance and no spread.
fn certain(station: Station, variance: Int, shared: Int = 0, own: Size = 0) -> Estimate {
  total = Integer.from_int(200 * variance)
  squares = Integer.from_int(400 * variance * variance)
  Estimate { station, samples: 100, total, squares, path: path_with(200 * shared, 200 * own) }
}

test "a negative estimate blocks a verdict just as a positive one of the same size would" {
  sign = each(1, -1)
  others =
    [certain(1, 0), certain(2, sign * 100)].sorted_by(other => -(other.total.to_int() else 0))
  expect singled_out([certain(0, 900)] + others) is none
  expect singled_out([certain(0, 901)] + others) == 0
}

test "a clock has to have over nine times its path's larger variance, whichever that one's sign is" {
  (shared, own) = each((100, 0), (-100, 0), (-100, 99), (0, 100), (-99, 100), (100, 100))
  others = [certain(1, 0), certain(2, 0)]
  expect singled_out([certain(0, 900, shared, own)] + others) is none
  expect singled_out([certain(0, 901, shared, own)] + others) == 0
}

test "rounding doesn't name a clock that's just three times as unsteady as its path" {
  // The variances are 904.5 and 100.5.
  clock = Estimate {
    ..certain(0, 904),
    total: Integer.from_int(180_900),
    path: path_with(shared: 20_100),
  }

  expect singled_out([clock, certain(1, 0), certain(2, 0)]) is none
}

test "another clock's path blocks no verdict" {
  expect singled_out([certain(0, 900), certain(1, 0, shared: 9000), certain(2, 0)]) == 0
}

test "bad links that make one estimate very negative don't get another clock singled out" {
  var lab = Laboratory { rng: random.new(0), jitter: [0.0, 0.0, 0.0] }
  lab.run(200)

  // These swings give clocks 0, 1 and 2 estimates in the ratio of 40 to 2 to -20.
  for at, edit round in lab.rounds {
    swing = i128(at % 2) * 1000
    round[0].ab.offset += 2 * swing
    round[0].bc.offset -= swing
    round[0].ca.offset -= 20 * swing
  }

  ranking = rank(lab.rounds)
  expect ranking.estimates.map(each => each.total.sign()) == [1, 1, -1]
  expect ranking.wandering is none
}

test "equal clocks aren't singled out by chance" {
  (jitter, link_jitter) = each((1e3, 0.0), (0.0, 1e3), (1e3, 1e3))
  rounds = each(25, 60)
  for seed in 0..100 {
    expect rank_after(rounds, [jitter; 3], link_jitter, seed).wandering is none
  }
}

test "a newcomer isn't blamed for its noisy first samples" {
  for seed in 0..20 {
    var lab = Laboratory { rng: random.new(seed), jitter: [0.0, 0.0, 0.0], link_jitter: 1e4 }
    lab.run(400)
    lab.jitter.push(0.0)
    lab.run(16)
    expect rank(lab.rounds).wandering is none
  }
}

test "one wild reading of a link isn't blamed on a clock" {
  var lab = Laboratory { rng: random.new(0), jitter: [1e3, 1e3, 1e3, 1e3], link_jitter: 1e3 }
  lab.run(100)
  lab.rounds[each(50..58)][0].ab.offset += 1_000_000_000
  expect rank(lab.rounds).wandering is none
}

test "a single jump puts a clock first, but gets no verdict" {
  count = each(3, 4, 5)
  var lab = Laboratory { rng: random.new(0), jitter: List.filled(count, each(0.0, 1e3)) }
  lab.run(100)
  for edit round in lab.rounds[each(50..54)..] {
    for edit closed in round {
      if closed.triangle.a != 0 { continue }
      closed.ab.offset -= 1_000_000_000
      closed.ca.offset += 1_000_000_000
    }
  }

  ranking = rank(lab.rounds)
  expect ranking.estimates[0].station == 0 and ranking.wandering is none
}
