import random
import ./laboratory { Laboratory, report_of }
import ./roster { Roster }

fn report_text(history: History) -> Text {
  report_of(history, Roster.new(["ann", "bob", "cy"])).join("\n")
}

fn lines_starting(word: Str, history: History, roster: Roster) -> List<Text> {
  report_of(history, roster).filter(line => line.starts_with(word))
}

test "a round counts until a thousand more have ended" {
  var lab = Laboratory { rng: random.new(0), jitter: [0.0, 0.0, 0.0] }, history = History.new(0)
  lab.run(3)
  for round in lab.rounds { history.add_round(round, []) }
  for _ in 3..1000 { history.add_round([], []) }
  expect report_text(history).contains("clock ann 0 samples=1 ")
  history.add_round([], [])
  expect report_text(history).contains("clock ann unmeasured samples=0 ")
}

test "impossible exchanges count for both ends, and change nothing else in the report" {
  var lab = Laboratory { rng: random.new(0), jitter: [1e3, 1e3, 1e6], link_jitter: 1e3 }
  var plain = History.new(0), troubled = History.new(0)
  lab.run(100)
  for round in lab.rounds {
    plain.add_round(round, [])
    troubled.add_round(round, [(0, 2), (1, 2), (0, 2)].map(((low, high)) => Link { low, high }))
  }

  before = report_text(plain)
  expect before.contains("verdict wandering cy") and before.contains("\nlink ")
  expect report_text(troubled).lines().map(line => Text(line)) == before.lines().map(line => {
    count = match line.words().list()[..2] {
      ["clock", "ann"] => 200
      ["clock", "bob"] => 100
      else => 300
    }

    line.replace("impossible=0", "impossible={count}")
  })
}

test "clocks are judged as if what's forgotten was never measured, and links as if it was kept" (
  seed: Int,
) {
  var rng = random.new(seed)
  count = 3 + rng.below(5)
  roster = Roster.new(List.filled_by(count, i => "s{i}"))
  var lab = Laboratory { rng: random.new(seed), jitter: List.filled(count, 1e6), link_jitter: 1e3 }
  lab.run(24)
  impossible = lab.rounds.map(round => round.map(each => each.triangle.links()[rng.below(3)]))

  // `through` has the last round in which each clock was forgotten.
  var history = History.new(1000), kept = History.new(1000), through = List.filled(count, 0)
  for at, round in lab.rounds {
    while rng.below(4) == 0 {
      station = rng.below(count)
      history.forget(station)
      through[station] = at + 1
    }

    var unmeasured = History.new(1000)
    for i, closed in lab.rounds[..at] {
      unmeasured.add_round(
        closed.filter(each => each.triangle.corners().all(corner => through[corner] < i + 1)),
        impossible[i].filter(link => max(through[link.low], through[link.high]) < i + 1),
      )
    }

    for word in ["verdict", "clock"] {
      expect lines_starting(word, history, roster) == lines_starting(word, unmeasured, roster)
    }

    expect lines_starting("link", history, roster) == lines_starting("link", kept, roster)
    expect history.failing_triangles() == kept.failing_triangles()
    history.add_round(round, impossible[at])
    kept.add_round(round, impossible[at])
  }
}
