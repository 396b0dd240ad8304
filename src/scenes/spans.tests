// What the longer averaging times measure, and which clocks they name.
import math { tau }
import random
import server/scenarios
import ../fixtures { first_stations, numbered }
import ../planner { Planner }
import ../triangle { Link, Triangle }
import ./findings {
  after_idle_round, ann, calm, cy, cy_saws, lines_at, samples_at, sides_of, slow_each_way,
  slow_to_relay, started, steady, trio,
}
import ./site { Conditions, Site, with_site }

with scenarios

// Plays 240 rounds of six stations, each off by a drawn amount, with one link that's bad.
fn play_bad_link(edit site: Site, seed: Int) {
  var rng = random.new(seed)
  site.bad_links = [Link { low: 1, high: 4 }]
  while site.round() <= 240 {
    errors = site.names.map(_ => 1us * rng.below(200))
    site.play_round(station => Conditions { ahead: errors[station] })
  }
}

// A busy path hides cy's wander from one round to the next, but not in even rounds alone.
fn cy_saws_beside_a_busy_path(round: Int, station: Int) -> Conditions {
  to_relay = if station == ann and round % 2 == 1 { 4ms } else { 0s }
  Conditions { ..cy_saws(round, station), to_relay }
}

test "a span's triangles are started in just the rounds that it reads, and every pair meets there" {
  with_site(numbered(6), "3", site => {
    var own = after_idle_round(), of_span = Planner.new(), met = Set<Link>()
    var own_plan = List<Triangle>(), span_plan = List<Triangle>()
    everyone = first_stations(6)
    while site.round() <= 240 {
      if site.round() % 8 == 2 { own_plan = own.plan(everyone) }
      if site.round() % 24 == 3 { span_plan = of_span.plan(everyone) }
      var wanted = Set.of(own_plan)
      if site.round() % 3 == 0 { wanted.extend(span_plan) }
      expect started(site) == sides_of(wanted.keys())
      for chosen in span_plan { met.extend(chosen.links()) }
      site.play_steady_rounds(1)
    }

    expect met.size == 15
  })
}

test "a round that reads four spans starts its own triangles at once, and the rest in batches" {
  with_site(numbered(64), "2,4,8,16", site => {
    var own = after_idle_round()
    everyone = first_stations(64)
    for _ in 0..5 { _ = own.plan(everyone) }

    // By round 48, the plans have come to differ.
    site.play_through(47, steady)
    starts = site.starts.sorted_by(start => start.came)
    began = starts[0].came
    expect starts.size > 250 and starts.all(start => start.came - began <= 25ms)
    expect every at in 69..starts.size { starts[at].came - starts[at - 69].came >= 4ms }
    at_once = starts
      .filter(start => start.came - began <= 1ms)
      .map(start => (start.opener, start.responder))
    expect sides_of(own.plan(everyone)).all(side => at_once.has(side))
  })
}

test "each of a span's plans gives every clock six samples" {
  with_site(numbered(6), "3", site => {
    play_bad_link(edit site, 0)
    expect samples_at(3, site) == [60; 6]
  })
}

test "a lost reading costs a span three samples, and a loss between readings costs it none" {
  with_site(trio, "10", site => {
    for round in [100, 205] {
      site.play_through(round - 1, cy_saws)
      site.lose_an_exchange()
    }

    site.play_through(300, cy_saws)
    expect samples_at(10, site) == [25, 25, 25]
    expect lines_at(10, site)[1] == "clock cy 1.41e-3 samples=25 path=0"
  })
}

test "a triangle that three plans want is measured once, and a stopped clock gives no span a sample" {
  with_site(trio, "2,5", site => {
    for _ in 0..10 {
      expect site.starts.size == 3
      site.play_round(station => Conditions { is_stopped: station == cy })
    }

    expect site.report()[1..4].map(line => Text(line.words().last() else ""))
      == ["impossible=10", "impossible=0", "impossible=10"]
    for span in [2, 5] {
      expect lines_at(span, site)
        == ["verdict none"] + trio.map(name => "clock {name} unmeasured samples=0 path=unmeasured")
    }
  })
}

test "four spans of 64 stations are all measured and reported" {
  set_time_limit(120s)
  with_site(numbered(64), "2,4,8,16", site => {
    site.play_through(160, steady)
    expect site.report().count(line => line.starts_with("span ")) == 260
    expect samples_at(16, site).count(samples => samples >= 6) == 64
  })
}

test "spans change nothing in the one-round clock lines or the link lines" {
  seed = each(0..3)
  var reports = List<List<Text>>()
  spans = each("3", "2,3,4,8")
  for setting in ["", spans] {
    with_site(numbered(6), setting, site => {
      play_bad_link(edit site, seed)
      reports.push(site.report().filter(line => not line.starts_with("span ")))
    })
  }

  expect reports[0].any(line => line.starts_with("link s01 s04 failed=4 "))
  expect reports[0] == reports[1]
}

test "a slow wander is named at a span, once that has 17 samples, but not at its own period" {
  with_site(trio, "20,10", site => {
    site.play_through(189, cy_saws_beside_a_busy_path)
    expect site.report()[0] == "verdict none" and samples_at(10, site) == [16; 3]
    site.play_through(190, cy_saws_beside_a_busy_path)
    expect site.report()[0] == "verdict wandering cy span=10"
    site.play_through(300, cy_saws_beside_a_busy_path)
    expect site.report()[4..] == [
      "span 10 verdict wandering cy",
      "span 10 clock cy 1.41e-3 samples=28 path=0",
      "span 10 clock ann 0 samples=28 path=0",
      "span 10 clock bob 0 samples=28 path=0",
      "span 20 verdict none",
      "span 20 clock ann 0 samples=13 path=0",
      "span 20 clock bob 0 samples=13 path=0",
      "span 20 clock cy 0 samples=13 path=0",
    ]

    site.play_through(2500, cy_saws_beside_a_busy_path)
    expect samples_at(10, site) == [198; 3] and samples_at(20, site) == [123; 3]
  })
}

test "among six jittery clocks, one that swings over 300 rounds is named at a span, and no other" {
  set_time_limit(120s)
  (swing, verdict) = each((5000.0, "verdict wandering s01 span=30"), (0.0, "verdict none"))
  var rng = random.new(0)
  with_site(numbered(6), "30", site => {
    while site.round() <= 3000 {
      var errors = site.names.map(_ => 100.0 * rng.normal())
      errors[1] += swing * (tau * F64(site.round()) / 300.0).sin()
      site.play_round(station => Conditions {
        ahead: 1us * (errors[station].to_int() else panic("it's small")),
      })
    }

    expect site.report()[0] == verdict
  })
}

test "a one-round verdict keeps the first line, though a span names another clock" {
  with_site(trio, "10", site => {
    site.play_through(190, (round, station) => {
      if station == ann and round % 2 == 1 {
        Conditions { ahead: 10ms }
      } else {
        cy_saws(round, station)
      }
    })

    expect site.report()[0] == "verdict wandering ann"
    expect lines_at(10, site)[0] == "verdict wandering cy"
  })
}

test "a large jump withholds a span's verdict until its readings are too old" {
  with_site(trio, "10", site => {
    for (last, verdict) in [
      (299, "wandering cy"),
      (310, "none"),
      (2280, "none"),
      (2290, "wandering cy"),
    ] {
      site.play_through(last, (round, station) => {
        if station == ann and round >= 300 {
          Conditions { ahead: 1s }
        } else {
          cy_saws(round, station)
        }
      })

      expect lines_at(10, site)[0] == "verdict {verdict}"
    }
  })
}

test "a clock has to beat its own path to be named at a span" {
  with_site(trio, "10", site => {
    site.play_through(300, (round, station) => {
      Conditions { to_relay: if station == cy and round % 20 >= 10 { 4ms } else { 0s } }
    })

    expect site.report()[0] == "verdict none"
    expect lines_at(10, site)[..2] == ["verdict none", "clock cy 2.82e-4 samples=28 path=2.82e-4"]
  })
}

test "paths that are slow by turns get no perfect clock named at a span" {
  with_site(trio, "10", site => {
    site.play_through(600, (round, station) => {
      paths = if round / 10 % 2 == 1 {
        [calm, calm, slow_to_relay]
      } else {
        [slow_each_way, calm, calm]
      }

      paths[station]
    })

    expect site.report()[0] == "verdict none"
    expect lines_at(10, site)[..2] == ["verdict none", "clock cy 2.82e-4 samples=58 path=2.82e-4"]
  })
}
