const corners = Triangle { a: 0, b: 1, c: 2 }
const deadline = 500

fn at(time: RelayTime) -> Hold { Hold { arrived: time, left: time } }

fn new_round(plan: [Triangle] = [corners]) -> Round {
  var next = 0
  Round.new(plan, deadline, () => {
    next += 1
    ExchangeId(next)
  })
}

// Plays an exchange in which the responder is `ahead` by that many nanoseconds.
fn play(edit round: Round, side: Side, ahead: Size, ends: RelayTime = 0) -> Outcome {
  _ = round.accept(side.id, side.exchange.opener, :probe(0), at(0))
  _ = round.accept(side.id, side.exchange.responder, :echo(ahead, ahead), at(0))
  round.accept(side.id, side.exchange.opener, :done(0), at(ends))
}

test "a triangle closes only when all three of its sides are complete" {
  var round = new_round()
  for side in round.sides() {
    expect round.comparisons([corners]).is_empty()
    expect play(edit round, side, 1 + side.exchange.opener) is :measured(_)
  }

  expect round.comparisons([corners])
      .map(closed => (closed.ab.offset, closed.bc.offset, closed.ca.offset))
    == [(1000, 2000, 3000)]
}

test "a plan gets its own triangles, and no others that the round measured" {
  other = Triangle { a: 0, b: 1, c: 3 }
  var round = new_round([corners, other])
  for side in round.sides() { _ = play(edit round, side, 0) }
  plan = each<List<Triangle>>([], [corners], [other], [corners, other])
  expect round.comparisons(plan).map(closed => closed.triangle) == plan
}

test "stamps count only for the exchange that has their id" {
  var round = new_round()
  expect round.accept(ExchangeId(99), 0, :probe(0), at(0)) == :ignored
  expect round.accept(ExchangeId(2), 0, :probe(0), at(0)) == :ignored
  expect round.accept(ExchangeId(1), 0, :probe(0), at(0)) == :pass_to(1)
}

test "an exchange has to finish by the deadline" {
  var round = new_round()
  sides = round.sides()
  expect play(edit round, sides[0], 0, ends: deadline) is :measured(_)
  expect play(edit round, sides[1], 0, ends: deadline + 1) == :ignored
}

test "giving up on a station spares what's finished, and other stations' exchanges" {
  var round = new_round()
  sides = round.sides()
  _ = play(edit round, sides[0], 0)
  round.abandon(0)
  expect round.find(sides[0].id)?.stage is some(:complete(_))
  expect play(edit round, sides[1], 0) is :measured(_)
  expect play(edit round, sides[2], 0) == :ignored
}

type Fate = measured | impossible | lost | late | abandoned

test "just the exchanges that were answered impossible are listed, and they close no triangle" {
  var round = new_round(), expected = List<Link>()
  fates = [each(Fate.all), each(Fate.all), each(Fate.all)]
  for i, side in round.sides() {
    Exchange { opener, responder, .. } = side.exchange
    _ = round.accept(side.id, opener, :probe(0), at(0))

    // This echo leaves before its probe came.
    _ = round.accept(side.id, responder, :echo(5, if fates[i] is :measured { 5 } else { 4 }), at(0))
    if fates[i] is :lost | :abandoned { continue }

    // The last stamp comes twice.
    ends = at(if fates[i] is :late { deadline + 1 } else { 0 })
    for _ in 0..2 { _ = round.accept(side.id, opener, :done(0), ends) }
    if fates[i] is :impossible {
      expected.push(Link { low: min(opener, responder), high: max(opener, responder) })
    }
  }

  // Giving up on a station changes nothing that was answered.
  for i, side in round.sides() {
    if fates[i] is not :abandoned { continue }
    round.abandon(side.exchange.opener)
    _ = round.accept(side.id, side.exchange.opener, :done(0), at(0))
  }

  expect round.impossible_links() == expected
  expect round.comparisons([corners]).is_empty() == fates.any(fate => fate is not :measured)
}
