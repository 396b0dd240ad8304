// Which links are listed, and how their failing loops are tried again.
import random
import server/scenarios
import ../fixtures { first_stations, numbered }
import ../planner { Planner }
import ../triangle { Link, Triangle }
import ./findings { after_idle_round, link_lines, sides_of, started }
import ./site { Site, with_site }

with scenarios

// Plays a plan's eight rounds. Each has to have the triangles that `ordinary` would have chosen
// with no failing loops, and at most one other. Returns them all.
fn play_plan(edit site: Site, edit ordinary: Planner) -> List<Triangle> {
  var plan = ordinary.plan(first_stations(site.names.size))
  expect Set.of(plan.flat_map(chosen => copy chosen.corners()[..])).size == site.names.size

  var openers = site.starts.map(start => start.opener)
  for chosen in plan {
    for corner in chosen.corners() { openers.remove(openers.find(corner) else panic("left out")) }
  }

  if openers is [a, b, c] {
    expect not plan.has(Triangle { a, b, c })
    plan.push(Triangle { a, b, c })
  }

  for _ in 0..8 {
    expect started(site) == sides_of(plan)
    site.play_steady_rounds(1)
  }

  plan
}

// Each is counted in the lines of its three links.
fn failing_loops(site: Site) -> Int {
  link_lines(site).sum(line => {
    failed = line.words().get(3)?.strip_prefix("failed=")?.to_int()
    failed else panic("no count in {line}")
  }) / 3
}

test "a link that stays bad is listed first, and keeps no pair from meeting" {
  with_site(numbered(6), site => {
    var ordinary = after_idle_round(), met = Set<Link>(), sizes = Set<Int>()
    site.bad_links = [Link { low: 1, high: 4 }]
    for _ in 0..400 / 8 {
      plan = play_plan(edit site, edit ordinary)
      sizes.add(plan.size)
      for chosen in plan { met.extend(chosen.links()) }
    }

    expect sizes == Set.of([2, 3]) and met.size == 15
    expect link_lines(site)[0] == "link s01 s04 failed=4 passed=0 miss_ps=5000000000"
  })
}

test "a mended link leaves the report once each of its loops has had a plan" {
  set_time_limit(120s)
  with_site(numbered(24), site => {
    var ordinary = after_idle_round()
    site.bad_links = [Link { low: 3, high: 7 }]
    while not link_lines(site).any(line => line.starts_with("link s03 s07 failed=6 ")) {
      _ = play_plan(edit site, edit ordinary)
    }

    site.bad_links = []
    for _ in 0..56 / 8 { _ = play_plan(edit site, edit ordinary) }
    expect link_lines(site) == []
  })
}

test "whichever links were bad, and for however long, each plan after a repair clears a loop" (
  seed: Int,
) {
  var rng = random.new(seed)
  count = 4 + rng.below(9)
  with_site(numbered(count), site => {
    for _ in 0..=rng.below(4) {
      low = rng.below(count - 1)
      site.bad_links.push(Link { low, high: low + 1 + rng.below(count - 1 - low) })
    }

    site.play_steady_rounds(8 + rng.below(60))
    site.bad_links = []

    // This finishes the plan that's under way.
    site.play_steady_rounds(8 - site.rounds_played % 8)
    for left in reverse 0..failing_loops(site) {
      site.play_steady_rounds(8)
      expect failing_loops(site) <= left
    }

    expect link_lines(site) == []
  })
}
