// What the team is told about clocks and networks whose true behavior is known.
import math { tau }
import random
import server/scenarios
import ./fixtures { dial_relay, first_stations, numbered }
import ./jitter
import ./planner { Planner }
import ./site { Conditions, Site, read_page, with_site }
import ./station { Station }
import ./triangle { Link, Triangle }

with scenarios

const trio: List<Text> = ["ann", "bob", "cy"]
const ann = 0
const cy = 2

test "a perfect clock isn't named because its way to the relay varies" {
  lines = report_when_alternating([calm, calm, slow_to_relay], [calm; 3])
  expect lines[..2]
    == ["verdict none", "clock cy 2.82e-3 samples=58 present path=2.82e-3 impossible=0"]
}

test "a path that's long but steady blocks no verdict" {
  far = Conditions { to_relay: 20ms, from_relay: 20ms }
  lines = report_when_alternating([calm, calm, Conditions { ..far, ahead: 2ms }], [calm, calm, far])
  expect lines[..2]
    == ["verdict wandering cy", "clock cy 2.82e-3 samples=58 present path=0 impossible=0"]
}

test "a clock is named if it's over three times as unsteady as its path, and not otherwise" {
  (ahead, value, verdict) = each((7ms, "9.89e-3", "wandering cy"), (5ms, "7.07e-3", "none"))
  lines = report_when_alternating([calm, calm, Conditions { ..slow_each_way, ahead }], [calm; 3])
  expect lines[..2]
    == ["verdict {verdict}", "clock cy {value} samples=58 present path=2.82e-3 impossible=0"]
}

test "a perfect clock isn't named, whichever ways a passing load slows its path" (seed: Int) {
  (to_relay, from_relay) = each((1, 0), (0, 1), (3, 1), (1, 2), (1, 1))
  var rng = random.new(seed)
  count = 3 + rng.below(3)
  victim = rng.below(count)
  most = 10.pow(1 + rng.below(4))
  with_site(numbered(count), site => {
    for _ in 0..100 {
      load = 1us * rng.below(most)
      slowed = Conditions { to_relay: load * to_relay, from_relay: load * from_relay }
      site.play_round(station => if station == victim { slowed } else { Conditions {} })
    }

    expect site.report()[0] == "verdict none"
  })
}

// The two numbers of a line such as
// `clock cy 6.08e-3 samples=58 present path=4.50e-3 impossible=0`.
fn value_and_path(line: Str) -> (F64, F64)? {
  [_, _, value, _, _, path, _] = line.words().list()[..] else return none
  (try value.to_float(), try path.strip_prefix("path=")?.to_float())
}

test "a perfect clock isn't named because each of its datagrams has a random delay" {
  with_site(trio, site => {
    for at in 0..100 {
      for start in replace(edit site.starts, []) {
        (up, down) = if start.opener == cy {
          (jitter.up_probe[at], jitter.down_echo[at])
        } else {
          (jitter.up_echo[at], jitter.down_probe[at])
        }

        delayed = Conditions { to_relay: 1us * up, from_relay: 1us * down }
        site.play_exchange(
          start,
          station => if station == cy { delayed } else { Conditions {} },
          () => {},
        )
      }

      site.play_steady_rounds(1)
      if site.rounds_played is 60 | 80 | 100 {
        lines = site.report()
        expect lines[0] == "verdict none" and lines[1].starts_with("clock cy ")
        expect value_and_path(lines[1]) is some((value, path))
          and 5e-3 < value < 7e-3
          and 4e-3 < path < 5e-3
      }
    }
  })
}

// Plays 60 rounds, and returns the report. Each list has the conditions of ann, bob and cy.
fn report_when_alternating(odd: [Conditions; 3], even: [Conditions; 3]) -> List<Text> {
  var lines = List<Text>()
  with_site(trio, site => {
    site.play_through(61, (round, station) => if round % 2 == 1 {
      odd[station]
    } else {
      even[station]
    })

    lines = site.report()
  })

  lines
}

const calm = Conditions {}
const slow_to_relay = Conditions { to_relay: 4ms }
const slow_each_way = Conditions { to_relay: 2ms, from_relay: 2ms }

test "a perfect clock isn't named because its path and a partner's are slow by turns" {
  expect report_when_alternating([calm, calm, slow_to_relay], [slow_each_way, calm, calm]) == [
    "verdict none",
    "clock cy 2.82e-3 samples=58 present path=2.82e-3 impossible=0",
    "clock ann 0 samples=58 present path=2.82e-3 impossible=0",
    "clock bob 0 samples=58 present path=unresolved impossible=0",
  ]
}

test "nor because its path and both of its partners' are" {
  expect report_when_alternating([calm, calm, slow_to_relay], [slow_to_relay, slow_to_relay, calm])
    == [
      "verdict none",
      "clock cy 5.65e-3 samples=58 present path=2.82e-3 impossible=0",
      "clock ann 0 samples=58 present path=2.82e-3 impossible=0",
      "clock bob 0 samples=58 present path=2.82e-3 impossible=0",
    ]
}

test "nor because its partners' paths are slow together, while its own is steady" {
  expect report_when_alternating([slow_to_relay, slow_to_relay, calm], [calm; 3])[..2]
    == ["verdict none", "clock cy 2.82e-3 samples=58 present path=2.82e-3 impossible=0"]
}

test "a clock has to beat its own path, though a partner's is slow in the other rounds" {
  (ahead, value, verdict) = each((7ms, "9.89e-3", "wandering cy"), (5ms, "7.07e-3", "none"))
  odd = [calm, calm, Conditions { ..slow_each_way, ahead }]
  expect report_when_alternating(odd, [slow_each_way, calm, calm])[..2]
    == ["verdict {verdict}", "clock cy {value} samples=58 present path=2.82e-3 impossible=0"]
}

test "its partners' paths can raise a wandering clock's path, and so withhold the verdict" {
  slow = Conditions { to_relay: 3ms, from_relay: 3ms }
  expect report_when_alternating([slow, slow, Conditions { ahead: 5ms }], [calm; 3]) == [
    "verdict none",
    "clock cy 7.07e-3 samples=58 present path=4.24e-3 impossible=0",
    "clock ann 0 samples=58 present path=6.00e-3 impossible=0",
    "clock bob 0 samples=58 present path=6.00e-3 impossible=0",
  ]
}

test "a steady clock is named if its two partners wander alike, as the README warns" {
  ahead = Conditions { ahead: 5ms }
  expect report_when_alternating([ahead, ahead, calm], [calm; 3])[..2]
    == ["verdict wandering cy", "clock cy 7.07e-3 samples=58 present path=0 impossible=0"]
}

test "whatever the three paths do, a named clock is over three times as unsteady as its own" {
  set_time_limit(120s)

  // Each station's round trip is this much longer in odd rounds than in even ones.
  swings = [each(-4ms, 0ms, 4ms), each(-4ms, 0ms, 4ms), each(-4ms, 0ms, 4ms)]
  is_one_way = each(false, true)
  even = Conditions { to_relay: 4ms, from_relay: 4ms }
  var odd = [even; 3]
  for at, swing in swings {
    odd[at].to_relay += if is_one_way { swing } else { swing / 2 }
    if not is_one_way { odd[at].from_relay += swing / 2 }
  }

  odd[each(0..3)].ahead = each(0ms, 5ms)
  lines = report_when_alternating(odd, [even; 3])
  for at, name in trio {
    if lines[0] != "verdict wandering {name}" { continue }

    // What alternates by x seconds has an Allan deviation of x * sqrt(2) at 1 s.
    true_path = (swings[at] / 2).float_seconds().abs() * F64(2).sqrt()
    expect lines[1].words().get(2)?.to_float() is some(value) and value > 3.0 * true_path
  }
}

test "paths that are slow by turns get no perfect clock named at a span" {
  with_site(trio, "10", site => {
    site.play_through(600, (round, station) => {
      paths = if round / 10 % 2 == 1 {
        [calm, calm, slow_to_relay]
      } else {
        [slow_each_way, calm, calm]
      }

      paths[station]
    })

    expect site.report()[0] == "verdict none"
    expect lines_at(10, site)[..2] == ["verdict none", "clock cy 2.82e-4 samples=58 path=2.82e-4"]
  })
}

fn link_lines(site: Site) -> List<Text> { site.report().filter(line => line.starts_with("link ")) }

// The relay's first round has a plan too, and plans' numbers go into the choice of triangles.
fn after_idle_round() -> Planner {
  var planner = Planner.new()
  _ = planner.plan([])
  planner
}

fn started(site: Site) -> List<(Station, Station)> {
  site.starts.map(start => (start.opener, start.responder)).sorted()
}

fn sides_of(plan: [Triangle]) -> List<(Station, Station)> {
  plan.flat_map(each => [(each.a, each.b), (each.b, each.c), (each.c, each.a)]).sorted()
}

// Plays a plan's eight rounds. Each has to have the triangles that `ordinary` would have chosen
// with no failing loops, and at most one other. Returns them all.
fn play_plan(edit site: Site, edit ordinary: Planner) -> List<Triangle> {
  var plan = ordinary.plan(first_stations(site.names.size))
  expect Set.of(plan.flat_map(chosen => copy chosen.corners()[..])).size == site.names.size

  var openers = site.starts.map(start => start.opener)
  for chosen in plan {
    for corner in chosen.corners() { openers.remove(openers.find(corner) else panic("left out")) }
  }

  if openers is [a, b, c] {
    expect not plan.has(Triangle { a, b, c })
    plan.push(Triangle { a, b, c })
  }

  for _ in 0..8 {
    expect started(site) == sides_of(plan)
    site.play_steady_rounds(1)
  }

  plan
}

test "a mended link leaves the report once each of its loops has had a plan" {
  set_time_limit(120s)
  with_site(numbered(24), site => {
    var ordinary = after_idle_round()
    site.bad_links = [Link { low: 3, high: 7 }]
    while not link_lines(site).any(line => line.starts_with("link s03 s07 failed=6 ")) {
      _ = play_plan(edit site, edit ordinary)
    }

    site.bad_links = []
    for _ in 0..56 / 8 { _ = play_plan(edit site, edit ordinary) }
    expect link_lines(site) == []
  })
}

test "a link that stays bad is listed first, and keeps no pair from meeting" {
  with_site(numbered(6), site => {
    var ordinary = after_idle_round(), met = Set<Link>(), sizes = Set<Int>()
    site.bad_links = [Link { low: 1, high: 4 }]
    for _ in 0..400 / 8 {
      plan = play_plan(edit site, edit ordinary)
      sizes.add(plan.size)
      for chosen in plan { met.extend(chosen.links()) }
    }

    expect sizes == Set.of([2, 3]) and met.size == 15
    expect link_lines(site)[0] == "link s01 s04 failed=4 passed=0 miss_ps=5000000000"
  })
}

test "whichever links were bad, and for however long, each plan after a repair clears a loop" (
  seed: Int,
) {
  var rng = random.new(seed)
  count = 4 + rng.below(9)
  with_site(numbered(count), site => {
    for _ in 0..=rng.below(4) {
      low = rng.below(count - 1)
      site.bad_links.push(Link { low, high: low + 1 + rng.below(count - 1 - low) })
    }

    site.play_steady_rounds(8 + rng.below(60))
    site.bad_links = []

    // This finishes the plan that's under way.
    site.play_steady_rounds(8 - site.rounds_played % 8)
    for left in reverse 0..failing_loops(site) {
      site.play_steady_rounds(8)
      expect failing_loops(site) <= left
    }

    expect link_lines(site) == []
  })
}

// Each is counted in the lines of its three links.
fn failing_loops(site: Site) -> Int {
  link_lines(site).sum(line => {
    failed = line.words().get(3)?.strip_prefix("failed=")?.to_int()
    failed else panic("no count in {line}")
  }) / 3
}

test "a stopped clock shows in the counts of impossible exchanges, until its rounds are too old" {
  set_time_limit(120s)
  with_site(trio, site => {
    for _ in 0..10 {
      site.play_round(station => Conditions { is_stopped: station == cy })
    }

    expect site.report() == [
      "verdict none",
      "clock ann unmeasured samples=0 present path=unmeasured impossible=10",
      "clock bob unmeasured samples=0 present path=unmeasured impossible=0",
      "clock cy unmeasured samples=0 present path=unmeasured impossible=10",
    ]

    for (rounds, samples, count) in [(995, 993, 5), (5, 998, 0)] {
      site.play_steady_rounds(rounds)
      expect site.report() == [
        "verdict none",
        "clock ann 0 samples={samples} present path=0 impossible={count}",
        "clock bob 0 samples={samples} present path=0 impossible=0",
        "clock cy 0 samples={samples} present path=0 impossible={count}",
      ]
    }
  })
}

// Plays 240 rounds of six stations, each off by a drawn amount, with one link that's bad.
fn play_bad_link(edit site: Site, seed: Int) {
  var rng = random.new(seed)
  site.bad_links = [Link { low: 1, high: 4 }]
  while site.round() <= 240 {
    errors = site.names.map(_ => 1us * rng.below(200))
    site.play_round(station => Conditions { ahead: errors[station] })
  }
}

test "spans change nothing in the one-round clock lines or the link lines" {
  seed = each(0..3)
  var reports = List<List<Text>>()
  spans = each("3", "2,3,4,8")
  for setting in ["", spans] {
    with_site(numbered(6), setting, site => {
      play_bad_link(edit site, seed)
      reports.push(site.report().filter(line => not line.starts_with("span ")))
    })
  }

  expect reports[0].any(line => line.starts_with("link s01 s04 failed=4 "))
  expect reports[0] == reports[1]
}

test "a span's triangles are started in just the rounds that it reads, and every pair meets there" {
  with_site(numbered(6), "3", site => {
    var own = after_idle_round(), of_span = Planner.new(), met = Set<Link>()
    var own_plan = List<Triangle>(), span_plan = List<Triangle>()
    everyone = first_stations(6)
    while site.round() <= 240 {
      if site.round() % 8 == 2 { own_plan = own.plan(everyone) }
      if site.round() % 24 == 3 { span_plan = of_span.plan(everyone) }
      var wanted = Set.of(own_plan)
      if site.round() % 3 == 0 { wanted.extend(span_plan) }
      expect started(site) == sides_of(wanted.keys())
      for chosen in span_plan { met.extend(chosen.links()) }
      site.play_steady_rounds(1)
    }

    expect met.size == 15
  })
}

test "an impossible exchange counts once, whichever plans wanted its triangle" {
  with_site(numbered(each(3, 4, 7)), "2,5", site => {
    var counts = site.names.map(_ => 0)
    for _ in 0..40 {
      for start in site.starts.filter(start => start.opener == 2) {
        for end in [start.opener, start.responder] { counts[end] += 1 }
      }

      site.play_round(station => Conditions { is_stopped: station == 2 })
    }

    lines = site.report()
    for at, name in site.names {
      expect lines.any(
        line => line.starts_with("clock {name} ") and line.ends_with(" impossible={counts[at]}")
      )
    }
  })
}

fn lines_at(span: Int, site: Site) -> List<Text> {
  site.report().filter_map(line => Text(try line.strip_prefix("span {span} ")))
}

fn samples_at(span: Int, site: Site) -> List<Int> {
  lines_at(span, site).filter_map(line => line.words().get(3)?.strip_prefix("samples=")?.to_int())
}

fn cy_saws(round: Int, station: Int) -> Conditions {
  Conditions { ahead: if station == cy { 1ms * (round % 20 - 10).abs() } else { 0s } }
}

// A busy path hides cy's wander from one round to the next, but not in even rounds alone.
fn cy_saws_beside_a_busy_path(round: Int, station: Int) -> Conditions {
  to_relay = if station == ann and round % 2 == 1 { 4ms } else { 0s }
  Conditions { ..cy_saws(round, station), to_relay }
}

test "a slow wander is named at a span, once that has 17 samples, but not at its own period" {
  with_site(trio, "20,10", site => {
    site.play_through(189, cy_saws_beside_a_busy_path)
    expect site.report()[0] == "verdict none" and samples_at(10, site) == [16; 3]
    site.play_through(190, cy_saws_beside_a_busy_path)
    expect site.report()[0] == "verdict wandering cy span=10"
    site.play_through(300, cy_saws_beside_a_busy_path)
    expect site.report()[4..] == [
      "span 10 verdict wandering cy",
      "span 10 clock cy 1.41e-3 samples=28 path=0",
      "span 10 clock ann 0 samples=28 path=0",
      "span 10 clock bob 0 samples=28 path=0",
      "span 20 verdict none",
      "span 20 clock ann 0 samples=13 path=0",
      "span 20 clock bob 0 samples=13 path=0",
      "span 20 clock cy 0 samples=13 path=0",
    ]

    site.play_through(2500, cy_saws_beside_a_busy_path)
    expect samples_at(10, site) == [198; 3] and samples_at(20, site) == [123; 3]
  })
}

test "a one-round verdict keeps the first line, though a span names another clock" {
  with_site(trio, "10", site => {
    site.play_through(190, (round, station) => {
      if station == ann and round % 2 == 1 {
        Conditions { ahead: 10ms }
      } else {
        cy_saws(round, station)
      }
    })

    expect site.report()[0] == "verdict wandering ann"
    expect lines_at(10, site)[0] == "verdict wandering cy"
  })
}

test "among six jittery clocks, one that swings over 300 rounds is named at a span, and no other" {
  set_time_limit(120s)
  (swing, verdict) = each((5000.0, "verdict wandering s01 span=30"), (0.0, "verdict none"))
  var rng = random.new(0)
  with_site(numbered(6), "30", site => {
    while site.round() <= 3000 {
      var errors = site.names.map(_ => 100.0 * rng.normal())
      errors[1] += swing * (tau * F64(site.round()) / 300.0).sin()
      site.play_round(station => Conditions {
        ahead: 1us * (errors[station].to_int() else panic("it's small")),
      })
    }

    expect site.report()[0] == verdict
  })
}

test "a large jump withholds a span's verdict until its readings are too old" {
  with_site(trio, "10", site => {
    for (last, verdict) in [
      (299, "wandering cy"),
      (310, "none"),
      (2280, "none"),
      (2290, "wandering cy"),
    ] {
      site.play_through(last, (round, station) => {
        if station == ann and round >= 300 {
          Conditions { ahead: 1s }
        } else {
          cy_saws(round, station)
        }
      })

      expect lines_at(10, site)[0] == "verdict {verdict}"
    }
  })
}

test "a clock's path is judged at the span too" {
  with_site(trio, "10", site => {
    site.play_through(300, (round, station) => {
      Conditions { to_relay: if station == cy and round % 20 >= 10 { 4ms } else { 0s } }
    })

    expect site.report()[0] == "verdict none"
    expect lines_at(10, site)[..2] == ["verdict none", "clock cy 2.82e-4 samples=28 path=2.82e-4"]
  })
}

test "a lost reading costs a span three samples, and a loss between readings costs it none" {
  with_site(trio, "10", site => {
    for round in [100, 205] {
      site.play_through(round - 1, cy_saws)
      site.lose_an_exchange()
    }

    site.play_through(300, cy_saws)
    expect samples_at(10, site) == [25, 25, 25]
    expect lines_at(10, site)[1] == "clock cy 1.41e-3 samples=25 path=0"
  })
}

test "a triangle that three plans want is measured once, and a stopped clock gives no span a sample" {
  with_site(trio, "2,5", site => {
    for _ in 0..10 {
      expect site.starts.size == 3
      site.play_round(station => Conditions { is_stopped: station == cy })
    }

    expect site.report()[1..4].map(line => Text(line.words().last() else ""))
      == ["impossible=10", "impossible=0", "impossible=10"]
    for span in [2, 5] {
      expect lines_at(span, site)
        == ["verdict none"] + trio.map(name => "clock {name} unmeasured samples=0 path=unmeasured")
    }
  })
}

test "each of a span's plans gives every clock six samples" {
  with_site(numbered(6), "3", site => {
    play_bad_link(edit site, 0)
    expect samples_at(3, site) == [60; 6]
  })
}

test "four spans of 64 stations are all measured and reported" {
  set_time_limit(120s)
  with_site(numbered(64), "2,4,8,16", site => {
    site.play_through(160, (_, _) => Conditions {})
    expect site.report().count(line => line.starts_with("span ")) == 260
    expect samples_at(16, site).count(samples => samples >= 6) == 64
  })
}

test "a round that reads four spans starts its own triangles at once, and the rest in batches" {
  with_site(numbered(64), "2,4,8,16", site => {
    var own = after_idle_round()
    everyone = first_stations(64)
    for _ in 0..5 { _ = own.plan(everyone) }

    // By round 48, the plans have come to differ.
    site.play_through(47, (_, _) => Conditions {})
    starts = site.starts.sorted_by(start => start.came)
    began = starts[0].came
    expect starts.size > 250 and starts.all(start => start.came - began <= 25ms)
    expect every at in 69..starts.size { starts[at].came - starts[at - 69].came >= 4ms }
    at_once = starts
      .filter(start => start.came - began <= 1ms)
      .map(start => (start.opener, start.responder))
    expect sides_of(own.plan(everyone)).all(side => at_once.has(side))
  })
}

// Returns a number from each clock's line, in the order of their names.
fn counts_of(label: Str, site: Site) -> List<Int> {
  lines = site.report().filter(line => line.starts_with("clock ")).sorted()
  lines.filter_map(
    line => line.words().filter_map(word => word.strip_prefix("{label}=")?.to_int()).first()
  )
}

test "a forgotten clock leaves the report at once, and is judged afresh from the next round" {
  with_site(trio, "10", site => {
    site.play_into(205, cy_saws)
    expect site.report()[0] == "verdict wandering cy"
    expect lines_at(10, site)[0] == "verdict wandering cy"
    site.forget("cy")
    expect site.report()
      == ["verdict none"]
        + trio.map(name => "clock {name} unmeasured samples=0 present path=unmeasured impossible=0")
        + ["span 10 verdict none"]
        + trio.map(name => "span 10 clock {name} unmeasured samples=0 path=unmeasured")

    for (last, samples) in [(207, 0), (208, 1)] {
      site.play_through(last, cy_saws)
      expect counts_of("samples", site) == [samples; 3]
    }

    for (last, samples) in [(229, 0), (230, 1)] {
      site.play_through(last, cy_saws)
      expect samples_at(10, site) == [samples; 3]
    }

    site.play_through(389, cy_saws)
    expect lines_at(10, site)[0] == "verdict none"
    site.play_through(390, cy_saws)
    expect lines_at(10, site)[..2] == ["verdict wandering cy", "clock cy 1.41e-3 samples=17 path=0"]
  })
}

test "each span forgets the reading that's under way too" {
  with_site(trio, "2,5", site => {
    site.play_into(20, cy_saws)
    site.forget("cy")
    for (last, at_2, at_5) in [(25, 0, 0), (26, 1, 0), (34, 5, 0), (35, 5, 1)] {
      site.play_through(last, cy_saws)
      expect samples_at(2, site) == [at_2; 3] and samples_at(5, site) == [at_5; 3]
    }
  })
}

fn s01_wanders_and_s04_steps(round: Int, station: Int) -> Conditions {
  if station == 1 and round % 2 == 1 { return Conditions { ahead: 10ms } }
  Conditions { ahead: if station == 4 and round >= 204 { 1s } else { 0s } }
}

test "forgetting a clock that was stepped shows the wanderer, and costs others only what they shared" {
  with_site(numbered(6), site => {
    site.play_through(297, s01_wanders_and_s04_steps)
    expect site.report()[0] == "verdict none" and site.report()[1].starts_with("clock s04 ")
    expect counts_of("samples", site) == [222; 6]
    site.play_into(298, s01_wanders_and_s04_steps)
    site.forget("s04")
    lines = site.report()
    expect lines[0] == "verdict wandering s01" and lines[1].starts_with("clock s01 1.41e-2 ")
    expect lines[6].starts_with("clock s04 unmeasured ")
    expect counts_of("samples", site) == [138, 132, 132, 132, 0, 132]
    site.play_through(305, s01_wanders_and_s04_steps)
    expect counts_of("samples", site)[4] == 5
  })
}

// Returns the words of a page's heading that have its round and its report's id.
fn round_and_id(page: Str) -> (Text, Text) {
  ["report", round, _, _, id] =
    page.lines()[0].words().list()[..] else panic("no id in {page.lines()[0]}")
  (round, id)
}

test "the reports from before and after a clock is forgotten have one round, but different ids" {
  with_site(numbered(42), site => {
    site.play_into(6, steady)
    expect site.report()[1].starts_with("clock s00 ") and counts_of("samples", site) == [2; 42]
    (reader, other, new_port) = (dial_relay(), dial_relay(), dial_relay())
    (round, id) = round_and_id(read_page(reader, 1))
    site.forget("s00")
    later = round_and_id(read_page(other, 1))
    expect later.0 == round and later.1 != id
    expect round_and_id(read_page(reader, 2)) == (round, id)
    expect round_and_id(read_page(new_port, 2)) == later
  })
}

fn cy_is_stopped(_round: Int, station: Int) -> Conditions {
  Conditions { is_stopped: station == cy }
}

test "a forgotten clock's impossible exchanges leave both ends' counts, and no others do" {
  with_site(trio, site => {
    site.play_through(11, cy_is_stopped)
    expect counts_of("impossible", site) == [10, 0, 10]
    site.play_into(12, cy_is_stopped)
    site.forget("bob")
    site.play_through(12, cy_is_stopped)
    expect counts_of("impossible", site) == [11, 0, 11]
    site.play_into(13, cy_is_stopped)
    site.forget(each("cy", "ann"))
    expect counts_of("impossible", site) == [0, 0, 0]
    site.play_through(13, cy_is_stopped)
    expect counts_of("impossible", site) == [0, 0, 0]
    site.play_through(16, cy_is_stopped)
    expect counts_of("impossible", site) == [3, 0, 3]
  })
}

fn steady(_round: Int, _station: Int) -> Conditions { Conditions {} }

test "forgetting a clock changes no link line, and no round's pairs" {
  (count, spans) = each((4, ""), (7, "3"))
  var runs = List<List<(List<Text>, List<(Station, Station)>)>>()
  for is_forgotten in [false, true] {
    with_site(numbered(count), spans, site => {
      site.bad_links = [Link { low: 0, high: 1 }]
      site.play_into(100, steady)
      if is_forgotten { site.forget("s00") }
      var seen = [(link_lines(site), started(site))].list()
      for round in 100..=130 {
        site.play_through(round, steady)
        seen.push((link_lines(site), started(site)))
      }

      runs.push(seen)
    })
  }

  expect runs[0].all(((links, _)) => links[0].starts_with("link s00 s01 "))
  expect runs[0] == runs[1]
}

test "an exchange that's under way finishes but doesn't count, and asking again forgets again" {
  with_site(trio, site => {
    site.play_through(49, steady)
    to_cy = site.starts.remove(
      site.starts.find_where(start => start.responder == cy) else panic("no probe to cy")
    )
    site.play_exchange(to_cy, _ => Conditions {}, () => site.forget("cy"))
    for (last, samples) in [(52, 0), (53, 1), (59, 7)] {
      site.play_through(last, steady)
      expect counts_of("samples", site) == [samples; 3]
    }

    site.play_into(60, steady)
    site.forget("cy")
    for (last, samples) in [(62, 0), (63, 1)] {
      site.play_through(last, steady)
      expect counts_of("samples", site) == [samples; 3]
    }
  })
}
