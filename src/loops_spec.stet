// The terms that `bad_links` is claimed in. Their numbers are README.md's, and not the code's.
part of loops

pub spec fn was_in_a_miss(link: Link, rounds: [List<Comparison>], tolerance: Int) -> Bool {
  any round in rounds {
    any closed in round {
      is_side(link, closed.triangle) and miss_of(closed) > tolerance
    }
  }
}

spec fn is_side(link: Link, triangle: Triangle) -> Bool {
  triangle.has(link.low) and triangle.has(link.high)
}

spec fn miss_of(closed: Comparison) -> Int {
  sum = closed.ab.offset + closed.bc.offset + closed.ca.offset
  max(sum, -sum)
}

// What the loop was out by in each of the latest five rounds in which it closed, newest first.
spec fn latest_misses(triangle: Triangle, rounds: [List<Comparison>]) -> [Int] {
  claim result.size <= 5
  claim every miss in result {
    any round in rounds {
      any closed in round { closed.triangle == triangle and miss_of(closed) == miss }
    }
  }

  oldest = rounds.first() else return []
  with_older(latest_misses(triangle, rounds[1..]), triangle, oldest)
}

spec fn with_older(newer: [Int], triangle: Triangle, round: [Comparison]) -> [Int] {
  claim result.size <= max(newer.size, 5)
  claim every miss in result {
    newer.has(miss)
      or any closed in round { closed.triangle == triangle and miss_of(closed) == miss }
  }

  closed = round.last() else return newer
  found = with_older(newer, triangle, round[..round.size - 1])
  if closed.triangle == triangle and found.size < 5 { found + [miss_of(closed)] } else { found }
}

pub spec fn is_failing(triangle: Triangle, rounds: [List<Comparison>], tolerance: Int) -> Bool {
  latest_misses(triangle, rounds).count(miss => miss > tolerance) >= 3
}

spec fn is_passing(triangle: Triangle, rounds: [List<Comparison>], tolerance: Int) -> Bool {
  latest_misses(triangle, rounds).count(miss => miss <= tolerance) >= 3
}

pub spec fn failing_loops(link: Link, rounds: [List<Comparison>], tolerance: Int) -> Int {
  count_loops(link, each => is_failing(each, rounds, tolerance))
}

pub spec fn passing_loops(link: Link, rounds: [List<Comparison>], tolerance: Int) -> Int {
  count_loops(link, each => is_passing(each, rounds, tolerance))
}

// A link has one loop for each third station.
spec fn count_loops(link: Link, test: fn(Triangle) -> Bool) -> Int {
  range_list(0, max_stations).count(third => loop_through(link, third) is some(each) and test(each))
}

spec fn loop_through(link: Link, third: Int) -> Triangle? {
  if 0 <= third < link.low { return Triangle { a: third, b: link.low, c: link.high } }
  if link.low < third < link.high { return Triangle { a: link.low, b: third, c: link.high } }
  if link.high < third < max_stations { return Triangle { a: link.low, b: link.high, c: third } }
  none
}

// Whether this is the most that any of the link's failing loops was lately out by.
pub spec fn is_largest_miss(
  largest: Int,
  link: Link,
  rounds: [List<Comparison>],
  tolerance: Int,
) -> Bool {
  is_reached = any each: Triangle {
    is_side(link, each)
      and is_failing(each, rounds, tolerance)
      and latest_misses(each, rounds).has(largest)
  }

  is_reached and every each: Triangle {
    if is_side(link, each) and is_failing(each, rounds, tolerance) {
      every miss in latest_misses(each, rounds) { miss <= largest }
    }
  }
}

// A sound link can fail in any number of loops, through its neighbors, but a bad one can hardly
// pass in any. So passes count first.
pub spec fn is_likelier(one: BadLink, other: BadLink) -> Bool {
  if one.passed != other.passed { return one.passed < other.passed }
  if one.failed != other.failed { return one.failed > other.failed }
  if one.link.low != other.link.low { return one.link.low < other.link.low }
  one.link.high < other.link.high
}
