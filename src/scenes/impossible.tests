// How exchanges whose stamps can't be true are answered and counted.
import server/scenarios { wait }
import ../fixtures { numbered, token }
import ./findings { cy, trio }
import ./site { Conditions, with_site }
import ./wire { receive, send, start_triangle, with_relay }

with scenarios

fn impossible_counts() -> List<Text> {
  report = send("stranger", "report {token("tess")}")
  report.lines().filter_map(line => Text(try line.cut_text(" impossible=").1))
}

test "both ends are told of stamps that can't be true" {
  with_relay(() => {
    id = start_triangle()
    _ = send("ann", "probe {id} 1000")
    _ = send("bob", "echo {id} 0 500")
    _ = receive("ann")
    expect send("ann", "done {id} 1001") == "impossible {id}\n"
    expect receive("bob") == "impossible {id}\n"
  })
}

test "an exchange counts as impossible just if it was answered so, and once its round has ended" {
  with_relay(() => {
    id = start_triangle()
    _ = send("ann", "probe {id} 1000")
    _ = send("bob", "echo {id} 0 500")
    _ = receive("ann")
    fate = each("answered", "answered and moved", "lost", "late", "moved")
    if fate == "late" { wait(5s) }
    if fate == "moved" { _ = send("di", "hello {token("bob")}") }
    if fate != "lost" {
      for _ in 0..2 { _ = send("ann", "done {id} 1001") }
    }

    if fate == "answered and moved" { _ = send("di", "hello {token("bob")}") }
    expect impossible_counts() == ["0"; 4]
    wait(10s)
    count = if fate.starts_with("answered") { "1" } else { "0" }
    expect impossible_counts() == [count, count, "0", "0"]
  })
}

test "a stopped clock shows in the counts of impossible exchanges, until its rounds are too old" {
  set_time_limit(120s)
  with_site(trio, site => {
    for _ in 0..10 {
      site.play_round(station => Conditions { is_stopped: station == cy })
    }

    expect site.report() == [
      "verdict none",
      "clock ann unmeasured samples=0 present path=unmeasured impossible=10",
      "clock bob unmeasured samples=0 present path=unmeasured impossible=0",
      "clock cy unmeasured samples=0 present path=unmeasured impossible=10",
    ]

    for (rounds, samples, count) in [(995, 993, 5), (5, 998, 0)] {
      site.play_steady_rounds(rounds)
      expect site.report() == [
        "verdict none",
        "clock ann 0 samples={samples} present path=0 impossible={count}",
        "clock bob 0 samples={samples} present path=0 impossible=0",
        "clock cy 0 samples={samples} present path=0 impossible={count}",
      ]
    }
  })
}

test "an impossible exchange counts once, whichever plans wanted its triangle" {
  with_site(numbered(each(3, 4, 7)), "2,5", site => {
    var counts = site.names.map(_ => 0)
    for _ in 0..40 {
      for start in site.starts.filter(start => start.opener == 2) {
        for end in [start.opener, start.responder] { counts[end] += 1 }
      }

      site.play_round(station => Conditions { is_stopped: station == 2 })
    }

    lines = site.report()
    for at, name in site.names {
      expect lines.any(
        line => line.starts_with("clock {name} ") and line.ends_with(" impossible={counts[at]}")
      )
    }
  })
}
