// Decides which triangles each round measures.
import ./planner { Planner, covers, has_no_repeats, is_among }
import ./station { Station, is_rising }
import ./triangle { Triangle }

// Unsteadiness shows only over three rounds in a row, so a plan has to last longer than that.
const rounds_per_plan = 8

pub type Schedule {
  planner: Planner,
  pub readonly plan: List<Triangle> = [],
  rounds_left: Size = 0,
}
  claim @rounds_left < 8
  claim has_no_repeats(@plan)

pub fn Schedule.new() -> Schedule { Schedule { planner: Planner.new() } }

// Whether the next round begins a new plan. A newcomer waits for that, so that one that comes and
// goes can't keep breaking this one.
pub fn Schedule.needs_plan(self, present: [Station]) -> Bool {
  claim result == (@rounds_left == 0 or not @plan.any(chosen => is_among(chosen, present)))

  @rounds_left == 0 or not @plan.any(chosen => can_meet(chosen, present))
}

fn can_meet(chosen: Triangle, present: [Station]) -> Bool {
  chosen.corners().all(corner => present.has(corner))
}

// `failing` has the loops that a new plan may retry. It's only read if the schedule needs one.
pub fn Schedule.next_round(
  edit self,
  present: [Station],
  failing: [Triangle] = [],
) -> List<Triangle> {
  require is_rising(present)
  spec surviving = (old @plan).filter(chosen => is_among(chosen, present))
  spec is_kept = old @rounds_left > 0 and not surviving.is_empty()
  claim @plan == result

  // Nobody who is absent is paired, and no round is idle if three stations are present.
  claim every chosen in result { is_among(chosen, present) }
  claim result.is_empty() == (present.size < 3)

  // A plan is kept for eight rounds, or while any of it can be. A new one leaves nobody out.
  claim if is_kept {
    result == surviving and @rounds_left == old @rounds_left - 1
  } else {
    @rounds_left == 7 and (present.size < 3 or covers(result, present))
  }

  // A new plan has all of its ordinary triangles, and then at most one failing loop that they lack.
  claim if not is_kept {
    last Planner.plan returned ordinary
      and (result == ordinary
        or (result.last() is some(extra)
          and result == ordinary + [extra]
          and failing.has(extra)
          and not ordinary.has(extra)))
  }

  // A failing loop whose stations are present is left out only for one whose turn is sooner.
  claim every each: Triangle {
    if not is_kept and failing.has(each) and is_among(each, present) and not result.has(each) {
      (last Planner.plan returned ordinary and result.size > ordinary.size)
        and result.last() is some(extra)
        and failing.has(extra)
        and (old @planner).is_sooner(extra, each)
    }
  }

  // Each triangle of a new plan goes to the back of that line, and nothing else moves in it.
  claim if is_kept {
    identical(@planner, old @planner)
  } else {
    @planner.has_planned(old @planner, result)
  }

  if @needs_plan(present) {
    @plan = @planner.plan(present)
    if @planner.retry(@plan, present, failing) is some(extra) { @plan.push(extra) }

    @rounds_left = rounds_per_plan
  } else {
    @plan.retain(kept => can_meet(kept, present))
  }

  @rounds_left -= 1
  @plan
}

// Nothing calls this, which is here for its claim. Whoever else comes and goes, and whichever loops
// fail, a station that's present with two others for eight rounds in a row is in a triangle in one.
pub fn leaves_nobody_out(
  edit schedule: Schedule,
  station: Station,
  rounds: [List<Station>],
  failing: [List<Triangle>; 8],
) -> Bool {
  proved require rounds.size == 8
  proved require every present in rounds {
    is_rising(present) and present.size >= 3 and present.has(station)
  }

  claim result

  for waited, present in rounds {
    invariant waited + schedule.rounds_left < 8

    if schedule.next_round(present, failing[waited]).any(chosen => chosen.has(station)) {
      return true
    }
  }

  false
}

test "a plan lasts for eight rounds, and then takes in a newcomer" {
  var schedule = Schedule.new()
  expect schedule.next_round([0, 1]).is_empty()
  expect schedule.next_round([0, 1, 2]) == [Triangle { a: 0, b: 1, c: 2 }]
  for _ in 1..8 {
    expect schedule.next_round([0, 1, 2, 3]) == [Triangle { a: 0, b: 1, c: 2 }]
  }

  expect schedule.next_round([0, 1, 2, 3]).any(chosen => chosen.has(3))
}

test "a station that leaves ends its own triangle, and no other" {
  var schedule = Schedule.new()
  _ = schedule.next_round([0, 1, 2, 3, 4, 5])
  expect schedule.next_round([1, 2, 3, 4, 5]) == [Triangle { a: 3, b: 4, c: 5 }]
  expect schedule.next_round([1, 2, 3]) == [Triangle { a: 1, b: 2, c: 3 }]
}
