import random
import ./exchange { Hold }
import ./fixtures { first_stations }
import ./planner { Planner }
import ./round { ExchangeId }

// A round in which each of these triangles closed. Its readings are timed by its number.
fn measured(triangles: [Triangle], number: Int) -> Round {
  var next = 0
  var round = Round.new(triangles, number, () => {
    next += 1
    ExchangeId(next)
  })

  hold = Hold { arrived: number, left: number }
  for side in round.sides() {
    _ = round.accept(side.id, side.exchange.opener, :probe(0), hold)
    _ = round.accept(side.id, side.exchange.responder, :echo(0, 0), hold)
    _ = round.accept(side.id, side.exchange.opener, :done(0), hold)
  }

  round
}

test "a span's plan lasts eight readings, whoever comes and goes between them" {
  var span = Span.new(3)
  for number in 1..27 {
    present = first_stations(if number % 3 != 0 { 0 } else if number == 3 { 3 } else { 4 })
    expect span.begin_round(number, present)
      == [Triangle { a: 0, b: 1, c: 2 }][..if number % 3 == 0 { 1 } else { 0 }]
  }

  expect span.begin_round(27, first_stations(4)).any(chosen => chosen.has(3))
}

test "a span keeps its latest 200 readings, empty ones too, and makes up none that's lost" {
  var span = Span.new(2)
  for number in 1..=500 {
    _ = span.begin_round(number, first_stations(3))
    closed = [Triangle { a: 0, b: 1, c: 2 }].filter(_ => number % 10 != 0)
    span.end_round(number, measured(closed, number))
  }

  expect span.readings.rounds.map(reading => reading.map(closed => Int(closed.ab.at)))
    == List.filled_by(200, i => [102 + 2 * i].filter(number => number % 10 != 0))
}

// A span as README.md words it. Each reading is the triangles that closed.
data Model {
  length: Int,
  planner: Planner = Planner.new(),
  plan: List<Triangle> = [],
  age: Int = 0,
  readings: List<List<Triangle>> = [],
}

fn Model.read(edit self, present: [Station], lost: Station) {
  @plan.retain(kept => present.count(station => kept.has(station)) == 3)
  if @plan.is_empty() or @age == 8 {
    @plan = @planner.plan(present)
    @age = 0
  }

  @age += 1
  @readings.push(@plan.filter(chosen => not chosen.has(lost)).sorted_by(chosen => chosen.corners()))
}

test "spans agree with a plain model, and share a round without measuring anything twice" (
  seed: Int,
) {
  var rng = random.new(seed), schedule = Schedule.new()
  count = 3 + rng.below(6)
  var spans = [2, 3, 4, 6 + rng.below(7)].map(length => Span.new(length))
  var models = spans.map(span => Model { length: span.length })
  var present = first_stations(count)
  for number in 1..=120 {
    if rng.below(8) == 0 {
      present = first_stations(count).filter(_ => rng.below(5) > 0)
    }

    lost = rng.below(4 * count)
    own = schedule.next_round(present)
    var wanted = Set.of(own)
    for edit model in models {
      if number % model.length != 0 { continue }
      model.read(present, lost)
      wanted.extend(model.plan)
    }

    all = plan_round(edit spans, number, present, own)
    expect all[..own.size] == own and Set.of(all) == wanted and all.size == wanted.size
    round = measured(all.filter(chosen => not chosen.has(lost)), number)
    for edit span in spans { span.end_round(number, round) }
  }

  for at, span in spans {
    expect models[at].readings == span.readings.rounds.map(
      reading => reading.map(closed => closed.triangle).sorted_by(chosen => chosen.corners())
    )
  }
}

test "a span forgets a clock's triangles through the round of the request, and no others" {
  asked_in = each(1..=12)
  var span = Span.new(3)
  for number in 1..=12 {
    round = measured(span.begin_round(number, first_stations(6)), number)
    if number == asked_in { span.forget(4) }
    span.end_round(number, round)
  }

  both = [Triangle { a: 0, b: 1, c: 2 }, Triangle { a: 3, b: 4, c: 5 }]
  expect span.readings.rounds.map(reading => reading.map(closed => closed.triangle))
    == [3, 6, 9, 12].map(number => copy both[..if number <= asked_in { 1 } else { 2 }])
}
