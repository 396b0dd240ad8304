import random
import ./laboratory { Laboratory }

fn page(
  edit history: History,
  number: Size,
  reader: u16 = 0,
  roster: Roster = Roster.new(["ann", "bob", "cy"]),
) -> Text {
  address = net.fake_sender([10, 0, 0, 1], reader)
  history.report_page(address, number, roster, [], Clock.monotonic(), ReportId(0))
}

test "a round counts until a thousand more have ended" {
  var lab = Laboratory { rng: random.new(0), jitter: [0.0, 0.0, 0.0] }, history = History.new(0)
  lab.run(3)
  for round in lab.rounds { history.add_round(round, []) }
  for _ in 3..1000 { history.add_round([], []) }
  expect page(edit history, 1).contains("clock ann 0 samples=1 ")
  history.add_round([], [])
  expect page(edit history, 1).contains("clock ann unmeasured samples=0 ")
}

test "impossible exchanges count for both ends, and change nothing else in the report" {
  var lab = Laboratory { rng: random.new(0), jitter: [1e3, 1e3, 1e6], link_jitter: 1e3 }
  var plain = History.new(0), troubled = History.new(0)
  lab.run(100)
  for round in lab.rounds {
    plain.add_round(round, [])
    troubled.add_round(round, [(0, 2), (1, 2), (0, 2)].map(((low, high)) => Link { low, high }))
  }

  before = page(edit plain, 1)
  expect before.contains("verdict wandering cy") and before.contains("\nlink ")
  expect page(edit troubled, 1).lines().map(line => Text(line)) == before.lines().map(line => {
    count = match line.words().list()[..2] {
      ["clock", "ann"] => 200
      ["clock", "bob"] => 100
      else => 300
    }

    line.replace("impossible=0", "impossible={count}")
  })
}

test "later pages are of the same report as page 1" {
  var history = History.new(0)
  expect page(edit history, 1).starts_with("report round=0 ")
  history.add_round([], [])
  expect page(edit history, 2).starts_with("report round=0 ")
  expect page(edit history, 1).starts_with("report round=1 ")
}

test "a reader whose address changes from page to page gets the latest report that was made" {
  var history = History.new(0)
  _ = page(edit history, 1)
  history.add_round([], [])
  expect page(edit history, 2, reader: 1).starts_with("report round=0 ")
}

test "a reader keeps its report until 64 others have asked since it last did" {
  var history = History.new(0)
  _ = page(edit history, 1)
  history.add_round([], [])
  for others in [63, 63, 64] {
    for other in 1..=others { _ = page(edit history, 1, reader: u16(other)) }
    expect page(edit history, 2).starts_with("report round={if others < 64 { 0 } else { 1 }} ")
  }
}

test "one who is partway through also keeps it until 64 of those others are partway through too" {
  // With these names, the report takes three pages.
  roster = Roster.new(List.filled_by(24, i => "station-{i.zero_pad(24)}"))
  var history = History.new(0)
  _ = page(edit history, 1, 0, roster)
  history.add_round([], [])
  for other in 1..=200 {
    for number in 1..=3 { _ = page(edit history, number, u16(other), roster) }
  }

  others = each(63, 64)
  for other in 1..=others { _ = page(edit history, 1, u16(200 + other), roster) }
  expect page(edit history, 2, 0, roster)
    .starts_with("report round={if others < 64 { 0 } else { 1 }} ")
}

test "after a clock is forgotten, a reader finishes its report, and all others get a new one" {
  // With these names, the report takes three pages.
  roster = Roster.new(List.filled_by(24, i => "station-{i.zero_pad(24)}"))
  var lab = Laboratory { rng: random.new(0), jitter: List.filled(24, 0.0) }
  var history = History.new(0)
  lab.run(3)
  for round in lab.rounds { history.add_round(round, []) }
  before = [1, 2, 3].map(number => page(edit history, number, 0, roster))
  expect before.join("").count(" samples=1 ") == 24

  expect page(edit history, 1, 1, roster) == before[0]
  history.forget(0)
  last_page = page(edit history, 3, 2, roster)
  after = [1, 2, 3].map(number => page(edit history, number, 0, roster))
  expect after.join("").count(" samples=1 ") == 21 and last_page == after[2]
  expect [2, 3].map(number => page(edit history, number, 1, roster)) == before[1..]
  expect page(edit history, 1, 1, roster) == after[0]
}

test "forgetting a clock again in the same round doesn't have the report made again" {
  var history = History.new(0)
  history.forget(0)
  _ = page(edit history, 1)
  history.forget(0)
  expect history.latest is not none
}

fn lines_starting(word: Str, edit history: History, roster: Roster) -> List<Text> {
  pages = List.filled_by(4, i => page(edit history, i + 1, 0, roster))
  pages.join("").lines().filter(line => line.starts_with(word)).map(line => Text(line))
}

test "clocks are judged as if what's forgotten was never measured, and links as if it was kept" (
  seed: Int,
) {
  var rng = random.new(seed)
  count = 3 + rng.below(5)
  roster = Roster.new(List.filled_by(count, i => "s{i}"))
  var lab = Laboratory { rng: random.new(seed), jitter: List.filled(count, 1e6), link_jitter: 1e3 }
  lab.run(24)
  impossible = lab.rounds.map(round => round.map(each => each.triangle.links()[rng.below(3)]))

  // `through` has the last round in which each clock was forgotten.
  var history = History.new(1000), kept = History.new(1000), through = List.filled(count, 0)
  for at, round in lab.rounds {
    while rng.below(4) == 0 {
      station = rng.below(count)
      history.forget(station)
      through[station] = at + 1
    }

    var unmeasured = History.new(1000)
    for i, closed in lab.rounds[..at] {
      unmeasured.add_round(
        closed.filter(each => each.triangle.corners().all(corner => through[corner] < i + 1)),
        impossible[i].filter(link => max(through[link.low], through[link.high]) < i + 1),
      )
    }

    for word in ["verdict", "clock"] {
      expect lines_starting(word, edit history, roster)
        == lines_starting(word, edit unmeasured, roster)
    }

    expect lines_starting("link", edit history, roster) == lines_starting("link", edit kept, roster)
    expect history.failing_triangles() == kept.failing_triangles()
    history.add_round(round, impossible[at])
    kept.add_round(round, impossible[at])
  }
}
