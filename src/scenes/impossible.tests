// How exchanges whose stamps can't be true are answered and counted.
import server/scenarios
import ../fixtures { numbered }
import ./findings { cy, trio }
import ./site { Conditions, with_site }

with scenarios

test "a stopped clock shows in the counts of impossible exchanges, until its rounds are too old" {
  set_time_limit(120s)
  with_site(trio, site => {
    for _ in 0..10 {
      site.play_round(station => Conditions { is_stopped: station == cy })
    }

    expect site.report() == [
      "verdict none",
      "clock ann unmeasured samples=0 present path=unmeasured impossible=10",
      "clock bob unmeasured samples=0 present path=unmeasured impossible=0",
      "clock cy unmeasured samples=0 present path=unmeasured impossible=10",
    ]

    for (rounds, samples, count) in [(995, 993, 5), (5, 998, 0)] {
      site.play_steady_rounds(rounds)
      expect site.report() == [
        "verdict none",
        "clock ann 0 samples={samples} present path=0 impossible={count}",
        "clock bob 0 samples={samples} present path=0 impossible=0",
        "clock cy 0 samples={samples} present path=0 impossible={count}",
      ]
    }
  })
}

test "an impossible exchange counts once, whichever plans wanted its triangle" {
  with_site(numbered(each(3, 4, 7)), "2,5", site => {
    var counts = site.names.map(_ => 0)
    for _ in 0..40 {
      for start in site.starts.filter(start => start.opener == 2) {
        for end in [start.opener, start.responder] { counts[end] += 1 }
      }

      site.play_round(station => Conditions { is_stopped: station == 2 })
    }

    lines = site.report()
    for at, name in site.names {
      expect lines.any(
        line => line.starts_with("clock {name} ") and line.ends_with(" impossible={counts[at]}")
      )
    }
  })
}
