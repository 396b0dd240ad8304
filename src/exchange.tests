fn held(micros: RelayTime) -> Hold { Hold { arrived: 0, left: micros } }

fn measure_unheld(t1: Stamp, t2: Stamp, t3: Stamp, t4: Stamp) -> Reading? {
  measure(Probe { t1, hold: held(0) }, Echo { t2, t3, hold: held(0) }, t4)
}

test "the relay's holding time is removed from each way" {
  // The responder is 7 ns ahead, and each way takes 100 ns beside the hold.
  probe = Probe { t1: 1000, hold: Hold { arrived: 10, left: 40 } }
  echo = Echo { t2: 31_107, t3: 32_007, hold: Hold { arrived: 42, left: 44 } }
  expect measure(probe, echo, 34_100) == Reading { offset: 7000, delay: 200_000, at: 41 }
}

test "half a nanosecond isn't rounded away" {
  expect measure_unheld(0, 1, 1, 1)?.offset == 500
  expect measure_unheld(0, 0, 0, 1)?.offset == -500
}

test "clocks can be as far apart as stamps allow" {
  last = Int.max_value()
  expect measure_unheld(0, last, last, 0)?.offset == i128(last) * 1000
  expect measure_unheld(last, 0, 0, last)?.offset == i128(last) * -1000
}

test "an echo can't leave before its probe came, or travel in less than no time" {
  expect measure_unheld(0, 5, 4, 10) is none
  expect measure_unheld(0, 0, 11, 10) is none
  expect measure(Probe { t1: 0, hold: held(1) }, Echo { t2: 0, t3: 0, hold: held(0) }, 999) is none
}

test "stamps that are early, repeated or from the wrong station change nothing" {
  var exchange = Exchange.new(0, 1)
  expect exchange.accept(1, :probe(99), held(0)) == :ignored
  expect exchange.accept(1, :echo(99, 99), held(0)) == :ignored
  expect exchange.accept(0, :probe(10), held(0)) == :pass_to(1)

  expect exchange.accept(0, :probe(99), held(0)) == :ignored
  expect exchange.accept(0, :done(99), held(0)) == :ignored
  expect exchange.accept(2, :echo(99, 99), held(0)) == :ignored
  expect exchange.accept(1, :echo(15, 16), held(0)) == :pass_to(0)
  expect exchange.reading() is none

  reading = Reading { offset: 3000, delay: 4000, at: 0 }
  expect exchange.accept(1, :done(99), held(0)) == :ignored
  expect exchange.accept(0, :done(15), held(0)) == :measured(reading)
  expect exchange.accept(0, :done(99), held(0)) == :ignored
  expect exchange.reading() == reading
}

test "an impossible exchange gets no second try" {
  var exchange = Exchange.new(0, 1)
  _ = exchange.accept(0, :probe(10), held(0))
  _ = exchange.accept(1, :echo(15, 16), held(0))
  expect exchange.accept(0, :done(9), held(0)) == :impossible
  expect exchange.accept(0, :done(15), held(0)) == :ignored
  expect exchange.reading() is none
}
