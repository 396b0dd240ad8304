import random
import ./laboratory { Laboratory }

fn page(edit history: History, number: Size, reader: u16 = 0) -> Text {
  address = net.fake_sender([10, 0, 0, 1], reader)
  history.report_page(address, number, Roster.new(["ann", "bob", "cy"]), [], Clock.monotonic())
}

test "a round counts until a thousand more have ended" {
  var lab = Laboratory { rng: random.new(0), jitter: [0.0, 0.0, 0.0] }, history = History.new(0)
  lab.run(3)
  for round in lab.rounds { history.add_round(round, []) }
  for _ in 3..1000 { history.add_round([], []) }
  expect page(edit history, 1).contains("clock ann 0 samples=1 ")
  history.add_round([], [])
  expect page(edit history, 1).contains("clock ann unmeasured samples=0 ")
}

test "impossible exchanges count for both ends, and change nothing else in the report" {
  var lab = Laboratory { rng: random.new(0), jitter: [1e3, 1e3, 1e6], link_jitter: 1e3 }
  var plain = History.new(0), troubled = History.new(0)
  lab.run(100)
  for round in lab.rounds {
    plain.add_round(round, [])
    troubled.add_round(round, [(0, 2), (1, 2), (0, 2)].map(((low, high)) => Link { low, high }))
  }

  before = page(edit plain, 1)
  expect before.contains("verdict wandering cy") and before.contains("\nlink ")
  expect page(edit troubled, 1).lines().map(line => Text(line)) == before.lines().map(line => {
    count = match line.words().list()[..2] {
      ["clock", "ann"] => 200
      ["clock", "bob"] => 100
      else => 300
    }

    line.replace("impossible=0", "impossible={count}")
  })
}

test "later pages are of the same report as page 1" {
  var history = History.new(0)
  expect page(edit history, 1).starts_with("report round=0 ")
  history.add_round([], [])
  expect page(edit history, 2).starts_with("report round=0 ")
  expect page(edit history, 1).starts_with("report round=1 ")
}

test "a reader whose address changes from page to page gets the latest report that was made" {
  var history = History.new(0)
  _ = page(edit history, 1)
  history.add_round([], [])
  expect page(edit history, 2, reader: 1).starts_with("report round=0 ")
}

test "a reader keeps its report until 64 others have asked since it last did" {
  var history = History.new(0)
  _ = page(edit history, 1)
  history.add_round([], [])
  for others in [63, 63, 64] {
    for other in 1..=others { _ = page(edit history, 1, reader: u16(other)) }
    expect page(edit history, 2).starts_with("report round={if others < 64 { 0 } else { 1 }} ")
  }
}
