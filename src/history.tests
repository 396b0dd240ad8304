import random
import ./laboratory { Laboratory }

fn page(edit history: History, number: Size) -> Text {
  history.report_page(number, Roster.new(["ann", "bob", "cy"]), Clock.monotonic())
}

test "a round counts until a thousand more have ended" {
  var lab = Laboratory { rng: random.new(0), jitter: [0.0, 0.0, 0.0] }, history = History.new(0)
  lab.run(3)
  for round in lab.rounds { history.add_round(round) }
  for _ in 3..1000 { history.add_round([]) }
  expect page(edit history, 1).contains("clock ann 0 samples=1 ")
  history.add_round([])
  expect page(edit history, 1).contains("clock ann unmeasured samples=0 ")
}

test "later pages are of the same report as page 1" {
  var history = History.new(0)
  expect page(edit history, 1).starts_with("report round=0 ")
  history.add_round([])
  expect page(edit history, 2).starts_with("report round=0 ")
  expect page(edit history, 1).starts_with("report round=1 ")
}
