// Which clock is named for one round, when clocks and paths behave in known ways.
import random
import server/scenarios
import ../fixtures { numbered }
import ./findings { calm, cy, slow_each_way, slow_to_relay, trio }
import ./jitter
import ./site { Conditions, with_site }

with scenarios

// Plays 60 rounds, and returns the report. Each list has the conditions of ann, bob and cy.
fn report_when_alternating(odd: [Conditions; 3], even: [Conditions; 3]) -> List<Text> {
  var lines = List<Text>()
  with_site(trio, site => {
    site.play_through(61, (round, station) => if round % 2 == 1 {
      odd[station]
    } else {
      even[station]
    })

    lines = site.report()
  })

  lines
}

// The two numbers of a line such as
// `clock cy 6.08e-3 samples=58 present path=4.50e-3 impossible=0`.
fn value_and_path(line: Str) -> (F64, F64)? {
  [_, _, value, _, _, path, _] = line.words().list()[..] else return none
  (try value.to_float(), try path.strip_prefix("path=")?.to_float())
}

test "a path that's long but steady blocks no verdict" {
  far = Conditions { to_relay: 20ms, from_relay: 20ms }
  lines = report_when_alternating([calm, calm, Conditions { ..far, ahead: 2ms }], [calm, calm, far])
  expect lines[..2]
    == ["verdict wandering cy", "clock cy 2.82e-3 samples=58 present path=0 impossible=0"]
}

test "a clock is named if it's over three times as unsteady as its path, and not otherwise" {
  (ahead, value, verdict) = each((7ms, "9.89e-3", "wandering cy"), (5ms, "7.07e-3", "none"))
  lines = report_when_alternating([calm, calm, Conditions { ..slow_each_way, ahead }], [calm; 3])
  expect lines[..2]
    == ["verdict {verdict}", "clock cy {value} samples=58 present path=2.82e-3 impossible=0"]
}

test "a clock has to beat its own path, though a partner's is slow in the other rounds" {
  (ahead, value, verdict) = each((7ms, "9.89e-3", "wandering cy"), (5ms, "7.07e-3", "none"))
  odd = [calm, calm, Conditions { ..slow_each_way, ahead }]
  expect report_when_alternating(odd, [slow_each_way, calm, calm])[..2]
    == ["verdict {verdict}", "clock cy {value} samples=58 present path=2.82e-3 impossible=0"]
}

test "whatever the three paths do, a named clock is over three times as unsteady as its own" {
  set_time_limit(120s)

  // Each station's round trip is this much longer in odd rounds than in even ones.
  swings = [each(-4ms, 0ms, 4ms), each(-4ms, 0ms, 4ms), each(-4ms, 0ms, 4ms)]
  is_one_way = each(false, true)
  even = Conditions { to_relay: 4ms, from_relay: 4ms }
  var odd = [even; 3]
  for at, swing in swings {
    odd[at].to_relay += if is_one_way { swing } else { swing / 2 }
    if not is_one_way { odd[at].from_relay += swing / 2 }
  }

  odd[each(0..3)].ahead = each(0ms, 5ms)
  lines = report_when_alternating(odd, [even; 3])
  for at, name in trio {
    if lines[0] != "verdict wandering {name}" { continue }

    // What alternates by x seconds has an Allan deviation of x * sqrt(2) at 1 s.
    true_path = (swings[at] / 2).float_seconds().abs() * F64(2).sqrt()
    expect lines[1].words().get(2)?.to_float() is some(value) and value > 3.0 * true_path
  }
}

test "a wandering clock's path can be raised by its partners', which withholds the verdict" {
  slow = Conditions { to_relay: 3ms, from_relay: 3ms }
  expect report_when_alternating([slow, slow, Conditions { ahead: 5ms }], [calm; 3]) == [
    "verdict none",
    "clock cy 7.07e-3 samples=58 present path=4.24e-3 impossible=0",
    "clock ann 0 samples=58 present path=6.00e-3 impossible=0",
    "clock bob 0 samples=58 present path=6.00e-3 impossible=0",
  ]
}

test "a perfect clock isn't named because its way to the relay varies" {
  lines = report_when_alternating([calm, calm, slow_to_relay], [calm; 3])
  expect lines[..2]
    == ["verdict none", "clock cy 2.82e-3 samples=58 present path=2.82e-3 impossible=0"]
}

test "a perfect clock isn't named, whichever ways a passing load slows its path" (seed: Int) {
  (to_relay, from_relay) = each((1, 0), (0, 1), (3, 1), (1, 2), (1, 1))
  var rng = random.new(seed)
  count = 3 + rng.below(3)
  victim = rng.below(count)
  most = 10.pow(1 + rng.below(4))
  with_site(numbered(count), site => {
    for _ in 0..100 {
      load = 1us * rng.below(most)
      slowed = Conditions { to_relay: load * to_relay, from_relay: load * from_relay }
      site.play_round(station => if station == victim { slowed } else { Conditions {} })
    }

    expect site.report()[0] == "verdict none"
  })
}

test "a perfect clock isn't named because each of its datagrams has a random delay" {
  with_site(trio, site => {
    for at in 0..100 {
      for start in replace(edit site.starts, []) {
        (up, down) = if start.opener == cy {
          (jitter.up_probe[at], jitter.down_echo[at])
        } else {
          (jitter.up_echo[at], jitter.down_probe[at])
        }

        delayed = Conditions { to_relay: 1us * up, from_relay: 1us * down }
        site.play_exchange(
          start,
          station => if station == cy { delayed } else { Conditions {} },
          () => {},
        )
      }

      site.play_steady_rounds(1)
      if site.rounds_played is 60 | 80 | 100 {
        lines = site.report()
        expect lines[0] == "verdict none" and lines[1].starts_with("clock cy ")
        expect value_and_path(lines[1]) is some((value, path))
          and 5e-3 < value < 7e-3
          and 4e-3 < path < 5e-3
      }
    }
  })
}

test "a perfect clock isn't named because its path and a partner's are slow by turns" {
  expect report_when_alternating([calm, calm, slow_to_relay], [slow_each_way, calm, calm]) == [
    "verdict none",
    "clock cy 2.82e-3 samples=58 present path=2.82e-3 impossible=0",
    "clock ann 0 samples=58 present path=2.82e-3 impossible=0",
    "clock bob 0 samples=58 present path=unresolved impossible=0",
  ]
}

test "a perfect clock isn't named because its path and both partners' are slow by turns" {
  expect report_when_alternating([calm, calm, slow_to_relay], [slow_to_relay, slow_to_relay, calm])
    == [
      "verdict none",
      "clock cy 5.65e-3 samples=58 present path=2.82e-3 impossible=0",
      "clock ann 0 samples=58 present path=2.82e-3 impossible=0",
      "clock bob 0 samples=58 present path=2.82e-3 impossible=0",
    ]
}

test "a perfect clock on a steady path isn't named because its partners' are slow together" {
  expect report_when_alternating([slow_to_relay, slow_to_relay, calm], [calm; 3])[..2]
    == ["verdict none", "clock cy 2.82e-3 samples=58 present path=2.82e-3 impossible=0"]
}

test "a steady clock is named if its two partners wander alike, as the README warns" {
  ahead = Conditions { ahead: 5ms }
  expect report_when_alternating([ahead, ahead, calm], [calm; 3])[..2]
    == ["verdict wandering cy", "clock cy 7.07e-3 samples=58 present path=0 impossible=0"]
}
