// What the tallies hold partway through, and why they end up as `bad_links` claims.
part of loops

spec fn tally_of(links: Map<Link, Tally>, link: Link) -> Tally { links.get(link) else Tally {} }

spec fn rounds_of(loops: Map<Triangle, Tally>, triangle: Triangle) -> Tally {
  loops.get(triangle) else Tally {}
}

spec fn all_differ<T: Exact>(items: [T]) -> Bool {
  every j in 0..items.size {
    every i in 0..j { not identical(items[i], items[j]) }
  }
}

spec fn is_taken_from(bad: BadLink, links: Map<Link, Tally>) -> Bool {
  BadLink { link, failed, passed, largest_miss } = bad
  failed > 0 and links.get(link) == Tally { failed, passed, largest_miss }
}

// Whether each loop's tally is of the `newer` rounds, and of part of the one before them.
spec fn are_loop_tallies(
  loops: Map<Triangle, Tally>,
  newer: [List<Comparison>],
  older: [Comparison],
  tolerance: Int,
) -> Bool {
  every each: Triangle {
    is_loop_tally(
      rounds_of(loops, each),
      with_older(latest_misses(each, newer), each, older),
      tolerance,
    )
  }
}

spec fn is_loop_tally(tally: Tally, misses: [Int], tolerance: Int) -> Bool {
  tally.failed == misses.count(miss => miss > tolerance)
    and tally.passed == misses.count(miss => miss <= tolerance)
    and tally.failed + tally.passed == misses.size
    and tally.largest_miss >= 0
    and if tally.failed == 0 {
      tally.largest_miss == 0
    } else {
      misses.has(tally.largest_miss) and every miss in misses { miss <= tally.largest_miss }
    }
}

// Whether a loop has been added to the tallies of these sides, and of no other link.
spec fn has_added(
  before: Map<Link, Tally>,
  latest: Tally,
  sides: [Link],
  after: Map<Link, Tally>,
) -> Bool {
  every link: Link {
    was = tally_of(before, link)
    now = tally_of(after, link)
    has_failed = sides.has(link) and latest.failed >= 3
    has_passed = sides.has(link) and latest.passed >= 3
    now.failed == was.failed + (if has_failed { 1 } else { 0 })
      and now.passed == was.passed + (if has_passed { 1 } else { 0 })
      and now.largest_miss
        == if has_failed { max(was.largest_miss, latest.largest_miss) } else { was.largest_miss }
  }
}

// Whether the link's tally is of the loops that are `done`.
spec fn is_link_tally(
  tally: Tally,
  link: Link,
  done: [Triangle],
  loops: Map<Triangle, Tally>,
) -> Bool {
  tally.failed == done.count(each => is_side(link, each) and rounds_of(loops, each).failed >= 3)
    and tally.passed
      == done.count(each => is_side(link, each) and rounds_of(loops, each).passed >= 3)
    and (every each in done {
      if is_side(link, each) and rounds_of(loops, each).failed >= 3 {
        rounds_of(loops, each).largest_miss <= tally.largest_miss
      }
    })
    and if tally.failed == 0 {
      tally.largest_miss == 0
    } else {
      any each in done {
        is_side(link, each)
          and rounds_of(loops, each).failed >= 3
          and rounds_of(loops, each).largest_miss == tally.largest_miss
      }
    }
}

proof fn links_are_tallied(
  links: Map<Link, Tally>,
  done: [Triangle],
  loops: Map<Triangle, Tally>,
  rounds: [List<Comparison>],
  tolerance: Int,
) {
  require are_loop_tallies(loops, rounds, [], tolerance), all_differ(done)
  require every each: Triangle { done.has(each) == loops.has(each) }
  require every link: Link { is_link_tally(tally_of(links, link), link, done, loops) }

  claim every link: Link {
    tally_of(links, link).failed == failing_loops(link, rounds, tolerance)
  } by {
    counts_in_list(link, done, each => rounds_of(loops, each).failed >= 3)
  }

  claim every link: Link {
    tally_of(links, link).passed == passing_loops(link, rounds, tolerance)
  } by {
    counts_in_list(link, done, each => rounds_of(loops, each).passed >= 3)
  }
}

// Counting a link's loops by their third stations is the same as counting them in a list.
proof fn counts_in_list(link: Link, listed: [Triangle], test: fn(Triangle) -> Bool) {
  require all_differ(listed)
  claim listed.count(each => is_side(link, each) and test(each))
    == count_loops(link, each => listed.has(each) and test(each))

  if listed.last() is some(last) {
    earlier = listed[..listed.size - 1]
    counts_in_list(link, earlier, test)
    if is_side(link, last) {
      corner = last.a + last.b + last.c - link.low - link.high
      sum_differs_at(
        range_list(0, max_stations),
        corner,
        third => if loop_through(link, third) is some(each) and listed.has(each) and test(each) {
          1
        } else {
          0
        },
        third => if loop_through(link, third) is some(each) and earlier.has(each) and test(each) {
          1
        } else {
          0
        },
      )
    }
  }
}
