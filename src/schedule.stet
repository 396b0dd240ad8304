// Decides which triangles each round measures.
import ./planner { Planner }
import ./station { Station, is_rising }
import ./triangle { Triangle }

// Unsteadiness shows only over three rounds in a row, so a plan has to last longer than that.
const rounds_per_plan = 8

pub type Schedule { planner: Planner, plan: List<Triangle> = [], rounds_left: Size = 0 }

pub fn Schedule.new() -> Schedule { Schedule { planner: Planner.new() } }

// A newcomer waits for the next plan, so that one that comes and goes can't keep breaking this one.
pub fn Schedule.next_round(edit self, present: [Station]) -> List<Triangle> {
  require is_rising(present)

  @plan.retain(kept => kept.corners().all(corner => present.has(corner)))
  if @rounds_left == 0 or @plan.is_empty() {
    @plan = @planner.plan(present)
    @rounds_left = rounds_per_plan
  }

  @rounds_left -= 1
  @plan
}

test "a plan lasts for eight rounds, and then takes in a newcomer" {
  var schedule = Schedule.new()
  expect schedule.next_round([0, 1]).is_empty()
  expect schedule.next_round([0, 1, 2]) == [Triangle { a: 0, b: 1, c: 2 }]
  for _ in 1..8 {
    expect schedule.next_round([0, 1, 2, 3]) == [Triangle { a: 0, b: 1, c: 2 }]
  }

  expect schedule.next_round([0, 1, 2, 3]).any(chosen => chosen.has(3))
}

test "a station that leaves ends its own triangle, and no other" {
  var schedule = Schedule.new()
  _ = schedule.next_round([0, 1, 2, 3, 4, 5])
  expect schedule.next_round([1, 2, 3, 4, 5]) == [Triangle { a: 3, b: 4, c: 5 }]
  expect schedule.next_round([1, 2, 3]) == [Triangle { a: 1, b: 2, c: 3 }]
}
