import ./laboratory { round_at }

test "a sample needs three rounds in a row, at rising times" {
  expect samples([]).is_empty()
  expect samples([round_at(0, 0, 0, 0), round_at(1, 0, 0, 0), [], round_at(3, 0, 0, 0)]).is_empty()
  expect samples([round_at(0, 0, 0, 0), round_at(1, 0, 0, 0), round_at(1, 0, 0, 0)]).is_empty()
}

test "a sample follows its own triangle, wherever that is in each round" {
  other = Triangle { a: 0, b: 1, c: 3 }
  var rounds = List<List<Comparison>>()
  for second, ahead in [0, 0, 2] {
    steady = Comparison { ..round_at(second, 0, 7, 0)[0], triangle: other }
    rounds.push(round_at(second, 0, ahead, 0))
    rounds[second].insert(each(0, 1), steady)
  }

  still = Changes { ab: 0, bc: 0, ca: 0 }
  expect samples(rounds).sorted_by(made => made.triangle.c) == [
    Sample {
      triangle: Triangle { a: 0, b: 1, c: 2 },
      offsets: Changes { ab: 2_000_000, bc: -2_000_000, ca: 0 },
      half_delays: still,
    },
    Sample { triangle: other, offsets: still, half_delays: still },
  ]
}
