import random
import ./laboratory { Laboratory }

fn page(edit history: History, number: Size, reader: u16 = 0) -> Text {
  address = net.fake_sender([10, 0, 0, 1], reader)
  history.report_page(address, number, Roster.new(["ann", "bob", "cy"]), Clock.monotonic())
}

test "a round counts until a thousand more have ended" {
  var lab = Laboratory { rng: random.new(0), jitter: [0.0, 0.0, 0.0] }, history = History.new(0)
  lab.run(3)
  for round in lab.rounds { history.add_round(round) }
  for _ in 3..1000 { history.add_round([]) }
  expect page(edit history, 1).contains("clock ann 0 samples=1 ")
  history.add_round([])
  expect page(edit history, 1).contains("clock ann unmeasured samples=0 ")
}

test "later pages are of the same report as page 1" {
  var history = History.new(0)
  expect page(edit history, 1).starts_with("report round=0 ")
  history.add_round([])
  expect page(edit history, 2).starts_with("report round=0 ")
  expect page(edit history, 1).starts_with("report round=1 ")
}

test "a reader whose address changes from page to page gets the latest report that was made" {
  var history = History.new(0)
  _ = page(edit history, 1)
  history.add_round([])
  expect page(edit history, 2, reader: 1).starts_with("report round=0 ")
}

test "a reader keeps its report until 64 others have asked since it last did" {
  var history = History.new(0)
  _ = page(edit history, 1)
  history.add_round([])
  for others in [63, 63, 64] {
    for other in 1..=others { _ = page(edit history, 1, reader: u16(other)) }
    expect page(edit history, 2).starts_with("report round={if others < 64 { 0 } else { 1 }} ")
  }
}
