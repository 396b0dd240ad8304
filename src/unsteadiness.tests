import random
import ./laboratory { path_with, round_at }
import ./round { Comparison }
import ./sampling { samples }

fn deviation_of(station: Station, rounds: [List<Comparison>]) -> Int? {
  Int(try (try (try estimate(station, samples(rounds))).deviation()).to_u64())
}

test "one clock's change of rate is charged to it alone" {
  // A change of 2 ns a second and then none have an Allan deviation of 1 ns a second.
  rounds = [
    round_at(0, 0, 0, 0),
    round_at(1, 0, 0, 0),
    round_at(2, 0, 2000, 0),
    round_at(3, 0, 4000, 0),
  ]
  expect [0, 1, 2].map(station => deviation_of(station, rounds)) == [0, 1_000_000_000, 0]
  expect estimate(3, samples(rounds)) is none
}

test "a clock that's wrong and fast is steady, however uneven the rounds" (
  start: i32,
  rate: i32,
  gaps: [u8],
) {
  var rounds = List<List<Comparison>>(), second = 0
  for gap in [0, 1, 2] + gaps {
    second += 1 + Int(gap)
    rounds.push(round_at(second, i128(rate) * second + start, 0, 5 * second))
  }

  for station in 0..3 { expect deviation_of(station, rounds) == 0 }
}

test "a negative estimate has no deviation" {
  rounds = [round_at(0, 0, 0, 0), round_at(1, 0, 0, 0), round_at(2, 0, 1, -1)]
  expect estimate(0, samples(rounds)) is some(made) and made.deviation() is none
}

test "a change that slows both of a clock's links is its path's, and one that's split is negative" {
  // A change on one link alone is half of it in each station's own delay.
  (ab, bc, expected) = each(
    (4000, 4000, ["0", "1414213562", "0"]),
    (4000, 0, ["707106781"; 3]),
    (4000, -4000, ["1414213562", "unresolved", "1414213562"]),
  )
  var rounds = List.filled_by(3, second => round_at(second, 0, 0, 0))
  for edit round in rounds { round[0].bc.delay = 9000 }
  rounds[2][0].ab.delay += ab
  rounds[2][0].bc.delay += bc
  paths = [0, 1, 2].filter_map(station => estimate(station, samples(rounds)))
  expect paths.map(made => made.path_deviation()?.decimal() else "unresolved")
    == expected[..].map(text => Text(text))
  expect paths.all(made => made.total.is_zero())
}

test "a path has whichever estimate is larger in size, and that of its own delay on a tie" {
  (shared, own, expected) =
    each((9, 4, 3), (4, 9, 3), (-4, 9, 3), (-9, 9, 3), (-10, 9, none), (0, 0, 0))
  zero = Integer.from_int(0)
  made = Estimate {
    station: 0,
    samples: 1,
    total: zero,
    squares: zero,
    path: path_with(2 * shared, 2 * own),
  }

  expect made.path_deviation()?.to_u64() == expected
}

test "the largest jump overflows nothing" {
  far = i128(Int.max_value()) * 1000
  rounds = [round_at(0, 0, 0, far), round_at(1, 0, 0, -far), round_at(2, 0, 0, far)]
  expect estimate(2, samples(rounds))?.deviation()?.decimal() == "26087635650665564421870716487"
}

test "three noisy clocks are told apart, through links that are noisy too" {
  var rng = random.new(1), rounds = List<List<Comparison>>()
  for second in 0..20_000 {
    [a, b, c, on_link] = [1e3, 2e3, 3e3, 2e3].map(size => (rng.normal() * size).to_int() else 0)[..]
      else panic("four draws")
    var round = round_at(second, a, b, c)
    round[0].ab.offset += on_link
    rounds.push(round)
  }

  // White noise of x seconds in a clock's readings has an Allan deviation of x * sqrt(3) at 1 s.
  for station in 0..3 {
    expected = 1e9 * F64(station + 1) * F64(3).sqrt()
    expect (F64(deviation_of(station, rounds) else 0) / expected - 1.0).abs() < 0.1
  }
}
