// What the team is told about clocks and networks whose true behavior is known.
import random
import server/scenarios
import ./site { Conditions, Site, with_site }
import ./triangle { Link }

with scenarios

const trio: List<Text> = ["ann", "bob", "cy"]
const cy = 2

fn numbered(count: Size) -> List<Text> { List.filled_by(count, i => "s{i.zero_pad(2)}") }

// Plays 60 rounds, in which only cy's conditions change, and returns the report.
fn report_when_cy_alternates(even: Conditions, odd: Conditions) -> List<Text> {
  var lines = List<Text>()
  with_site(trio, site => {
    for round in 0..60 {
      site.play_round(station => if station != cy {
        Conditions {}
      } else if round % 2 == 0 {
        even
      } else {
        odd
      })
    }

    lines = site.report()
  })

  lines
}

test "a perfect clock isn't named because its way to the relay varies" {
  lines = report_when_cy_alternates(Conditions {}, Conditions { to_relay: 4ms })
  expect lines[..2] == ["verdict none", "clock cy 2.82e-3 samples=58 present path=2.82e-3"]
}

test "a path that's long but steady blocks no verdict" {
  far = Conditions { to_relay: 20ms, from_relay: 20ms }
  lines = report_when_cy_alternates(far, Conditions { ..far, ahead: 2ms })
  expect lines[..2] == ["verdict wandering cy", "clock cy 2.82e-3 samples=58 present path=0"]
}

test "a clock is named if it's over three times as unsteady as its path, and not otherwise" {
  (ahead, value, verdict) = each((7ms, "9.89e-3", "wandering cy"), (5ms, "7.07e-3", "none"))
  lines =
    report_when_cy_alternates(Conditions {}, Conditions { ahead, to_relay: 2ms, from_relay: 2ms })
  expect lines[..2] == ["verdict {verdict}", "clock cy {value} samples=58 present path=2.82e-3"]
}

test "a perfect clock isn't named, whichever ways a passing load slows its path" (seed: Int) {
  (to_relay, from_relay) = each((1, 0), (0, 1), (3, 1), (1, 2), (1, 1))
  var rng = random.new(seed)
  count = 3 + rng.below(3)
  victim = rng.below(count)
  most = 10.pow(1 + rng.below(4))
  with_site(numbered(count), site => {
    for _ in 0..100 {
      load = 1us * rng.below(most)
      slowed = Conditions { to_relay: load * to_relay, from_relay: load * from_relay }
      site.play_round(station => if station == victim { slowed } else { Conditions {} })
    }

    expect site.report()[0] == "verdict none"
  })
}

fn link_lines(site: Site) -> List<Text> { site.report().filter(line => line.starts_with("link ")) }

test "a mended link leaves the report once each of its loops has had a plan" {
  with_site(numbered(24), site => {
    site.bad_links = [Link { low: 3, high: 7 }]
    while not link_lines(site).any(line => line.starts_with("link s03 s07 failed=6 ")) {
      site.play_steady_rounds(8)
    }

    site.bad_links = []
    site.play_steady_rounds(56)
    expect link_lines(site) == []
  })
}

test "whichever links were bad, and for however long, each plan after a repair clears a loop" (
  seed: Int,
) {
  var rng = random.new(seed)
  count = 4 + rng.below(9)
  with_site(numbered(count), site => {
    for _ in 0..=rng.below(4) {
      low = rng.below(count - 1)
      site.bad_links.push(Link { low, high: low + 1 + rng.below(count - 1 - low) })
    }

    site.play_steady_rounds(8 + rng.below(60))
    site.bad_links = []

    // This finishes the plan that's under way.
    site.play_steady_rounds(8 - site.rounds_played % 8)
    for left in reverse 0..failing_loops(site) {
      site.play_steady_rounds(8)
      expect failing_loops(site) <= left
    }

    expect link_lines(site) == []
  })
}

// Each is counted in the lines of its three links.
fn failing_loops(site: Site) -> Int {
  link_lines(site).sum(line => {
    failed = line.words().get(3)?.strip_prefix("failed=")?.to_int()
    failed else panic("no count in {line}")
  }) / 3
}
