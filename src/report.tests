import big { Integer }
import ./laboratory { path_with }
import ./triangle { Link }

fn estimate(station: Station, total: Int, path_total: Int) -> Estimate {
  Estimate {
    station,
    samples: 2,
    total: Integer.from_int(total),
    squares: Integer.from_int(0),
    path: path_with(shared: path_total),
  }
}

test "a report has the verdict, every clock, and then the bad links" {
  clocks = Ranking {
    estimates: [estimate(1, 4_000_000_000_000, 0), estimate(3, 0, -1), estimate(0, -1, 3600)],
    wandering: 1,
  }

  links = [BadLink { link: Link { low: 0, high: 3 }, failed: 2, passed: 1, largest_miss: 500 }]
  var impossible = [0; max_stations]
  for station in 0..4 { impossible[station] = 10 * station }
  expect lines(Roster.new(["di", "cy", "bob", "ann"]), [0, 1], clocks, impossible, links, []) == [
    "verdict wandering bob",
    "clock bob 1.00e-12 samples=2 present path=0 impossible=10",
    "clock di 0 samples=2 absent path=unresolved impossible=30",
    "clock ann unresolved samples=2 present path=3.00e-17 impossible=0",
    "clock cy unmeasured samples=0 absent path=unmeasured impossible=20",
    "link ann di failed=2 passed=1 miss_ps=500",
  ]
}

test "after the links, each span has its verdict and every clock, in an order of its own" {
  unranked = Ranking { estimates: [], wandering: none }
  clocks = Ranking {
    estimates: [estimate(2, 4_000_000_000_000, 0), estimate(0, -1, -1)],
    wandering: 2,
  }

  spans = [SpanRanking { length: 10, clocks }, SpanRanking { length: 1000, clocks: unranked }]
  links = [BadLink { link: Link { low: 0, high: 1 }, failed: 2, passed: 1, largest_miss: 500 }]
  expect lines(Roster.new(["cy", "bob", "ann"]), [], unranked, [0; max_stations], links, spans)[4..]
    == [
      "link ann bob failed=2 passed=1 miss_ps=500",
      "span 10 verdict wandering cy",
      "span 10 clock cy 1.00e-12 samples=2 path=0",
      "span 10 clock ann unresolved samples=2 path=unresolved",
      "span 10 clock bob unmeasured samples=0 path=unmeasured",
      "span 1000 verdict none",
      "span 1000 clock ann unmeasured samples=0 path=unmeasured",
      "span 1000 clock bob unmeasured samples=0 path=unmeasured",
      "span 1000 clock cy unmeasured samples=0 path=unmeasured",
    ]
}

table expected_verdict(one_round: Bool, short: Bool, long: Bool) -> Str {
  true  | _     | _     => "verdict wandering ann"
  false | true  | _     => "verdict wandering bob span=10"
  false | false | true  => "verdict wandering cy span=100"
  false | false | false => "verdict none"
}

test "the first line has the one-round verdict, or else that of the shortest span that has one" {
  is_named = [each(true, false), each(true, false), each(true, false)]
  found = List.filled_by(3, at => Ranking {
    estimates: [],
    wandering: if is_named[at] { Station(at) } else { none },
  })

  spans = [
    SpanRanking { length: 10, clocks: found[1] },
    SpanRanking { length: 100, clocks: found[2] },
  ]
  expect lines(Roster.new(["ann", "bob", "cy"]), [], found[0], [0; max_stations], [], spans)[0]
    == expected_verdict(is_named[0], is_named[1], is_named[2])
}

expect scientific(big.Nat.from_u64(7)) == "7.00e-18"
expect scientific(big.Nat.from_u64(1_239_000_000)) == "1.23e-9"
expect scientific(big.Nat.from_u64(12_000_000_000_000_000_000)) == "1.20e1"
