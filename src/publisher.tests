import random
import ./fixtures { long_names }
import ./laboratory { Laboratory, report_of }
import ./roster { Roster }

// The part of a relay that answers readers.
data Desk {
  roster: Roster = Roster.new(["ann", "bob", "cy"]),
  history: History = History.new(0),
  publisher: Publisher = Publisher.new(),
}

fn three_page_desk() -> Desk { Desk { roster: Roster.new(long_names(24)) } }

fn Desk.page(edit self, number: Size, reader: u16 = 0) -> Text {
  if @publisher.needs_report(@history, number) {
    @publisher.publish(@history, paging.ReportId(0), report_of(@history, @roster))
  }

  @publisher.page(net.fake_sender([10, 0, 0, 1], reader), number)
}

test "later pages are of the same report as page 1" {
  var desk = Desk {}
  expect desk.page(1).starts_with("report round=0 ")
  desk.history.add_round([], [])
  expect desk.page(2).starts_with("report round=0 ")
  expect desk.page(1).starts_with("report round=1 ")
}

test "a reader whose address changes from page to page gets the latest report that was made" {
  var desk = Desk {}
  _ = desk.page(1)
  desk.history.add_round([], [])
  expect desk.page(2, reader: 1).starts_with("report round=0 ")
}

test "a reader keeps its report until 64 others have asked since it last did" {
  var desk = Desk {}
  _ = desk.page(1)
  desk.history.add_round([], [])
  for others in [63, 63, 64] {
    for other in 1..=others { _ = desk.page(1, reader: u16(other)) }
    expect desk.page(2).starts_with("report round={if others < 64 { 0 } else { 1 }} ")
  }
}

test "a reader who is partway through keeps its report until 64 others are partway through too" {
  var desk = three_page_desk()
  _ = desk.page(1)
  desk.history.add_round([], [])
  for other in 1..=200 {
    for number in 1..=3 { _ = desk.page(number, reader: u16(other)) }
  }

  others = each(63, 64)
  for other in 1..=others { _ = desk.page(1, reader: u16(200 + other)) }
  expect desk.page(2).starts_with("report round={if others < 64 { 0 } else { 1 }} ")
}

test "after a clock is forgotten, a reader finishes its report, and all others get a new one" {
  var lab = Laboratory { rng: random.new(0), jitter: List.filled(24, 0.0) }
  var desk = three_page_desk()
  lab.run(3)
  for round in lab.rounds { desk.history.add_round(round, []) }
  before = [1, 2, 3].map(number => desk.page(number))
  expect before.join("").count(" samples=1 ") == 24

  expect desk.page(1, reader: 1) == before[0]
  desk.history.forget(0)
  last_page = desk.page(3, reader: 2)
  after = [1, 2, 3].map(number => desk.page(number))
  expect after.join("").count(" samples=1 ") == 21 and last_page == after[2]
  expect [2, 3].map(number => desk.page(number, reader: 1)) == before[1..]
  expect desk.page(1, reader: 1) == after[0]
}

test "forgetting a clock again in the same round doesn't have the report made again" {
  var desk = Desk {}
  desk.history.forget(0)
  _ = desk.page(1)
  desk.history.forget(0)
  expect not desk.publisher.needs_report(desk.history, 1)
}
