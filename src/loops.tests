import random
import ./exchange { Reading }
import ./laboratory { Laboratory }

// Rounds of one triangle, whose offsets have these sums.
fn rounds_with(sums: [Int]) -> List<List<Comparison>> {
  sums.map(sum => [
    Comparison {
      triangle: Triangle { a: 0, b: 1, c: 2 },
      ab: Reading { offset: 700, delay: 0, at: 0 },
      bc: Reading { offset: -300, delay: 0, at: 0 },
      ca: Reading { offset: i128(sum) - 400, delay: 0, at: 0 },
    },
  ])
}

fn is_reported(sums: [Int]) -> Bool { not bad_links(rounds_with(sums), 10).is_empty() }

test "a loop that fails brings up all three of its links" {
  expect bad_links(rounds_with([11, -15, 12]), 10)
    == [(0, 1), (0, 2), (1, 2)].map(((low, high)) => BadLink {
      link: Link { low, high },
      failed: 1,
      passed: 0,
      largest_miss: 15,
    })
}

test "a loop may be out by the tolerance, and no more" {
  expect not is_reported([each(10, -10); 3])
  expect is_reported([each(11, -11); 3])
}

test "a loop fails if three of its latest five rounds do" (sums: [i8]) {
  misses = sums.last_items(5).count(sum => sum < -10 or sum > 10)
  expect is_reported(sums.map(sum => Int(sum))) == (misses >= 3)
  expect failing_triangles(rounds_with(sums.map(sum => Int(sum))), 10).is_empty() == (misses < 3)
}

test "a link that's mended is no longer reported" {
  expect is_reported([99, 99, 99, 99, 0, 0])
  expect not is_reported([99, 99, 99, 99, 0, 0, 0])
}

test "wandering clocks leave every loop adding up" {
  var lab = Laboratory { rng: random.new(0), jitter: [1e12, 1e3, 1e9, 0.0] }
  lab.run(100)
  expect bad_links(lab.rounds, 3).is_empty()  // The laboratory rounds each reading.
}

test "with a fourth clock, the one bad link comes first, and alone passes in no loop" {
  low = each(0..3)
  high = each(low + 1..4)
  var lab = Laboratory { rng: random.new(0), jitter: [0.0, 0.0, 0.0, 0.0] }
  lab.run(40)
  for edit round in lab.rounds {
    for edit closed in round {
      Triangle { a, b, c } = closed.triangle
      if (a, b) == (low, high) { closed.ab.offset += 50 }
      if (b, c) == (low, high) { closed.bc.offset += 50 }
      if (a, c) == (low, high) { closed.ca.offset -= 50 }
    }
  }

  found = bad_links(lab.rounds, 10)
  expect found[0] == BadLink { link: Link { low, high }, failed: 2, passed: 0, largest_miss: 50 }
  expect found[1..].map(bad => (bad.failed, bad.passed)) == [(1, 1); 4]
}

test "a link that passes in no loop comes before one that fails in more, and passes in one" {
  // Link 0-1 fails with 2 and with 3, and passes with 4. The others are in one loop each.
  round = [(2, 99), (3, 99), (4, 0)].map(((c, sum)) => Comparison {
    ..rounds_with([sum])[0][0],
    triangle: Triangle { a: 0, b: 1, c },
  })

  expect bad_links(List.filled(3, round), 10).map(bad => (bad.link.low, bad.link.high, bad.failed))
    == [(0, 2, 1), (0, 3, 1), (1, 2, 1), (1, 3, 1), (0, 1, 2)]
}
