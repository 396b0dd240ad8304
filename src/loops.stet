// Finds the links whose offsets don't add up around a loop.
//
// Whatever the clocks do, the offsets around a triangle sum to zero, so anything left over is an
// error in a link. One loop can't say which of its three. A link that fails in all of its loops,
// while its neighbors pass in others, is the likely one.
import ./round { Comparison }
import ./triangle { Link, Triangle }

// A loop is judged by the majority of its latest rounds, so one delayed datagram doesn't fail it.
const rounds_judged = 5
const majority = 3

// `largest_miss` is in picoseconds, as a tolerance is.
type Tally { failed: Size = 0, passed: Size = 0, largest_miss: i128 = 0 }

// How many of a link's loops fail and pass, and the most that one of them is out by.
pub data BadLink { link: Link, failed: Size, passed: Size, largest_miss: i128 }

// Returns every link of a loop that fails, with the likeliest to be at fault first.
pub fn bad_links(rounds: [List<Comparison>], tolerance: i128) -> List<BadLink> {
  claim every bad in result { was_in_a_miss(bad.link, rounds, tolerance) }

  var found = List<BadLink>()
  for link, loops in tally_links(rounds, tolerance) {
    Tally { failed, passed, largest_miss } = loops
    if failed > 0 { found.push(BadLink { link, failed, passed, largest_miss }) }
  }

  found.sort_by(bad => (bad.passed, -bad.failed, bad.link.low, bad.link.high))
  found
}

pub spec fn was_in_a_miss(link: Link, rounds: [List<Comparison>], tolerance: Int) -> Bool {
  any round in rounds {
    any closed in round {
      closed.triangle.has(link.low) and closed.triangle.has(link.high) and misses(closed, tolerance)
    }
  }
}

spec fn misses(closed: Comparison, tolerance: Int) -> Bool {
  not (-tolerance <= closed.ab.offset + closed.bc.offset + closed.ca.offset <= tolerance)
}

// Counts each link's loops.
fn tally_links(rounds: [List<Comparison>], tolerance: i128) -> Map<Link, Tally> {
  claim every link, loops in result { loops.failed == 0 or was_in_a_miss(link, rounds, tolerance) }

  var links = Map<Link, Tally>()
  for triangle, latest in tally_loops(rounds, tolerance) {
    invariant every link, loops in links {
      loops.failed == 0 or was_in_a_miss(link, rounds, tolerance)
    }

    for side in triangle.links() {
      invariant every link, loops in links {
        loops.failed == 0 or was_in_a_miss(link, rounds, tolerance)
      }

      edit tally = links.get_or_insert(side, Tally {})
      if latest.failed >= majority { tally.add_miss(latest.largest_miss) }
      if latest.passed >= majority { tally.passed += 1 }
    }
  }

  links
}

// Counts each loop's latest rounds.
fn tally_loops(rounds: [List<Comparison>], tolerance: i128) -> Map<Triangle, Tally> {
  claim every triangle, latest in result {
    latest.failed == 0 or has_missed(triangle, rounds, tolerance)
  }

  var loops = Map<Triangle, Tally>()
  for round in reverse rounds {
    invariant every triangle, latest in loops {
      latest.failed == 0 or has_missed(triangle, rounds, tolerance)
    }

    for closed in round {
      invariant every triangle, latest in loops {
        latest.failed == 0 or has_missed(triangle, rounds, tolerance)
      }

      edit tally = loops.get_or_insert(closed.triangle, Tally {})
      if tally.failed + tally.passed == rounds_judged { continue }
      miss = (closed.ab.offset + closed.bc.offset + closed.ca.offset).abs()
      if miss > tolerance { tally.add_miss(miss) } else { tally.passed += 1 }
    }
  }

  loops
}

spec fn has_missed(triangle: Triangle, rounds: [List<Comparison>], tolerance: Int) -> Bool {
  any round in rounds {
    any closed in round { closed.triangle == triangle and misses(closed, tolerance) }
  }
}

fn Tally.add_miss(edit self, miss: i128) {
  @failed += 1
  @largest_miss = max(@largest_miss, miss)
}
