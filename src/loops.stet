// Finds the links whose offsets don't add up around a loop.
//
// At any one instant, the offsets around a triangle sum to zero. So what's left over is an error in
// a link, or the clocks' drift between the three exchanges, which the tolerance has to cover. One
// loop can't say which of its three links is at fault. One that fails in all of its loops, while
// its neighbors pass in others, is the likely one.
part loops_spec, proofs/loops

import ./round { Comparison }
import ./station { max_stations }
import ./triangle { Link, Triangle }

// A loop is judged by the majority of its latest rounds, so one delayed datagram doesn't fail it.
const rounds_judged = 5
const majority = 3

// `largest_miss` is in picoseconds, as a tolerance is.
type Tally { failed: Size = 0, passed: Size = 0, largest_miss: i128 = 0 }

// How many of a link's loops fail and pass, and the most that one of them is out by.
pub data BadLink { link: Link, failed: Size, passed: Size, largest_miss: i128 }

// Returns every link of a loop that fails, with the likeliest to be at fault first.
pub fn bad_links(rounds: [List<Comparison>], tolerance: i128) -> List<BadLink> {
  claim every bad in result { was_in_a_miss(bad.link, rounds, tolerance) }

  // A link is listed just when one of its loops fails, with the right numbers and in order.
  claim every link: Link {
    result.any(bad => bad.link == link) == (failing_loops(link, rounds, tolerance) > 0)
  }

  claim every bad in result {
    bad.failed == failing_loops(bad.link, rounds, tolerance)
      and bad.passed == passing_loops(bad.link, rounds, tolerance)
      and is_largest_miss(bad.largest_miss, bad.link, rounds, tolerance)
  }

  claim every j in 0..result.size {
    every i in 0..j { is_likelier(result[i], result[j]) }
  }

  tallies = tally_links(rounds, tolerance)
  var found = List<BadLink>()
  for link, loops in tallies {
    invariant every bad in found { not _rest.has(bad.link) and is_taken_from(bad, tallies) }
    invariant all_differ(found.map(bad => bad.link))
    invariant every each, tally in tallies {
      if tally.failed > 0 and not _rest.has(each) { found.any(bad => bad.link == each) }
    }

    Tally { failed, passed, largest_miss } = loops
    if failed > 0 { found.push(BadLink { link, failed, passed, largest_miss }) }
  }

  found.sort_by(bad => (bad.passed, -bad.failed, bad.link.low, bad.link.high))
  found
}

pub fn failing_triangles(rounds: [List<Comparison>], tolerance: i128) -> List<Triangle> {
  claim every each: Triangle { result.has(each) == is_failing(each, rounds, tolerance) }

  var loops = tally_loops(rounds, tolerance)
  loops.retain((_, latest) => latest.failed >= majority)
  loops.keys()
}

// Counts each link's loops.
fn tally_links(rounds: [List<Comparison>], tolerance: i128) -> Map<Link, Tally> {
  claim every link: Link {
    tally_of(result, link).failed == failing_loops(link, rounds, tolerance)
      and tally_of(result, link).passed == passing_loops(link, rounds, tolerance)
  }

  claim every link, tally in result {
    if tally.failed > 0 {
      was_in_a_miss(link, rounds, tolerance)
        and is_largest_miss(tally.largest_miss, link, rounds, tolerance)
    }
  }

  loops = tally_loops(rounds, tolerance)
  var links = Map<Link, Tally>()
  spec var done = List<Triangle>()
  for triangle, latest in loops {
    invariant all_differ(done)
    invariant every each: Triangle { done.has(each) == (loops.has(each) and not _rest.has(each)) }
    invariant every link: Link { is_link_tally(tally_of(links, link), link, done, loops) }

    add_loop(edit links, triangle, latest)
    spec done = done + [triangle]
  }

  proof links_are_tallied(links, done, loops, rounds, tolerance)
  links
}

// Adds a loop to the tallies of its three links.
fn add_loop(edit links: Map<Link, Tally>, triangle: Triangle, latest: Tally) {
  claim has_added(old links, latest, triangle.links(), links)

  for at, side in triangle.links() {
    invariant has_added(old links, latest, triangle.links()[..at], links)

    edit tally = links.get_or_insert(side, Tally {})
    if latest.failed >= majority { tally.add_miss(latest.largest_miss) }
    if latest.passed >= majority { tally.passed += 1 }
  }
}

// Counts each loop's latest rounds.
fn tally_loops(rounds: [List<Comparison>], tolerance: i128) -> Map<Triangle, Tally> {
  claim are_loop_tallies(result, rounds, [], tolerance)

  var loops = Map<Triangle, Tally>()
  for at, round in reverse rounds {
    invariant are_loop_tallies(loops, rounds[at..], [], tolerance)

    for i, closed in round {
      invariant are_loop_tallies(loops, rounds[at + 1..], round[..i], tolerance)

      edit tally = loops.get_or_insert(closed.triangle, Tally {})
      if tally.failed + tally.passed == rounds_judged { continue }
      miss = (closed.ab.offset + closed.bc.offset + closed.ca.offset).abs()
      if miss > tolerance { tally.add_miss(miss) } else { tally.passed += 1 }
    }
  }

  loops
}

fn Tally.add_miss(edit self, miss: i128) {
  @failed += 1
  @largest_miss = max(@largest_miss, miss)
}
