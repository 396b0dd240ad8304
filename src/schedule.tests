import random
import ./fixtures { first_stations }

fn triangles_of(count: Size) -> List<Triangle> {
  var all = List<Triangle>()
  for a in 0..count {
    for b in a + 1..count {
      for c in b + 1..count { all.push(Triangle { a, b, c }) }
    }
  }

  all
}

fn is_present(chosen: Triangle, present: [Station]) -> Bool {
  present.count(station => chosen.has(station)) == 3
}

test "the schedule agrees with a plain queue, as stations come and go and loops fail and pass" (
  seed: Int,
) {
  var rng = random.new(seed), schedule = Schedule.new()
  count = 3 + rng.below(6)
  all = triangles_of(count)

  // The model's planner never hears of a failing loop. Its queue has the longest wait first.
  var planner = Planner.new(), queue = copy all, plan = List<Triangle>(), age = 0
  var present = first_stations(count), failing = List<Triangle>()
  for _ in 0..300 {
    if rng.below(12) == 0 { failing = all.filter(_ => rng.below(4) == 0) }
    if rng.below(12) == 0 {
      present = first_stations(count).filter(_ => rng.below(5) > 0)
    }

    plan.retain(kept => is_present(kept, present))
    if plan.is_empty() or age == 8 {
      plan = planner.plan(present)
      waiting = queue.filter(each => failing.has(each) and is_present(each, present))
      if waiting.filter(each => not plan.has(each)).first() is some(extra) { plan.push(extra) }
      queue = queue.filter(each => not plan.has(each)) + all.filter(each => plan.has(each))
      age = 0
    }

    age += 1
    expect schedule.next_round(present, failing.reversed()) == plan
  }
}

test "an extra triangle is stopped when one of its own stations leaves, and not before" {
  extra = Triangle { a: 1, b: 2, c: 4 }
  var schedule = Schedule.new()
  ordinary = [Triangle { a: 0, b: 1, c: 2 }, Triangle { a: 3, b: 4, c: 5 }]
  expect schedule.next_round([0, 1, 2, 3, 4, 5], [extra]) == ordinary[..] + [extra]
  if each(true, false) {
    expect schedule.next_round([0, 1, 2, 3], [extra]) == [ordinary[0]]
  } else {
    expect schedule.next_round([1, 2, 4, 5], [extra]) == [extra]
  }
}
