import random

fn reader(number: Int) -> net.Peer { net.fake_sender([10, 0, 0, 1], u16(number)) }

// Has one reader ask until it's refused, and returns how many pages it got.
fn take_all(edit turns: Turns, number: Int, now: MonotonicTime) -> Int {
  var pages = 0
  while turns.try_take(reader(number), now) { pages += 1 }
  pages
}

test "a lone reader gets all 200 pages of each second" {
  began = Clock.monotonic()
  var turns = Turns.new(began)
  expect [0s, 500ms, 1500ms, 1m].map(later => take_all(edit turns, 0, began + later))
    == [200, 100, 200, 200]
}

test "a page is kept for a reader who was refused, for 10 s" {
  began = Clock.monotonic()
  var turns = Turns.new(began)
  _ = take_all(edit turns, 0, began)
  (later, is_kept) = each((1s, true), (10s, true), (10.001s, false))
  expect take_all(edit turns, 1, began + later) == if is_kept { 199 } else { 200 }
  expect turns.try_take(reader(0), began + later) == is_kept
}

test "of 64 readers, none is refused for over a third of a second, and the limit holds" (
  seed: Int,
) {
  var rng = random.new(seed)
  began = Clock.monotonic()
  var turns = Turns.new(began), now = began, pages = 0
  var refused_since = Map<Int, MonotonicTime>()
  for _ in 0..5000 {
    now += 1us * rng.below(2000)

    // The lower its number, the more often a reader asks.
    number = rng.below(1 + rng.below(64))
    if turns.try_take(reader(number), now) {
      pages += 1
      refused_since.swap_remove(number)
    } else {
      expect now - refused_since.get_or_insert(number, now) < 1s / 3
    }

    expect pages <= 200 + (now - began).ms() / 5
  }
}
