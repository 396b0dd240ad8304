// Chooses the pairs to compare, always as the three sides of a triangle.
import ./station { Station, is_rising }
import ./triangle { Link, Triangle }

// Remembers the number of the last plan that used each triangle and each link. Retries are kept
// apart, so that they don't change how the ordinary triangles rotate.
pub type Planner {
  plans: Int = 0,
  triangle_used: Map<Triangle, Int> = Map(),
  link_used: Map<Link, Int> = Map(),
  retried: Map<Triangle, Int> = Map(),
}
  claim @plans >= 0
  claim every _, number in @triangle_used { number <= @plans }
  claim every _, number in @retried { number <= @plans }

pub fn Planner.new() -> Planner { Planner {} }

// Puts every station in a triangle. If they don't divide by three, one or two are in a second.
pub fn Planner.plan(edit self, present: [Station]) -> List<Triangle> {
  require is_rising(present)
  claim every chosen in result { is_among(chosen, present) }
  claim if present.size >= 3 { covers(result, present) }
  claim has_no_repeats(result)
  claim @plans == old @plans + 1
  claim @has_planned(old self, result)

  @plans += 1
  var plan = List<Triangle>()
  for station in present {
    if plan.any(chosen => chosen.has(station)) { continue }
    busy = Set.of(plan.flat_map(chosen => copy chosen.corners()[..]))
    best = triangles_with(station, present).min_by(each => @cost(each, busy)) else continue
    @note_used(best)
    plan.push(best)
  }

  plan
}

// Chooses a failing loop to add to the latest plan, so that a repair soon shows in the report.
pub fn Planner.retry(
  edit self,
  plan: [Triangle],
  present: [Station],
  failing: [Triangle],
) -> Triangle? {
  // Of those that could be added, it's the one whose turn is first. That one then goes to the back.
  claim if result is some(extra) {
    failing.has(extra) and is_among(extra, present) and not plan.has(extra)
  }

  claim every each in failing {
    if is_among(each, present) and not plan.has(each) {
      result is some(extra) and (extra == each or (old self).is_sooner(extra, each))
    }
  }

  claim @has_planned(old self, if result is some(extra) { [extra] } else { [] })
  claim identical(self, Planner { ..old self, retried: @retried })

  waiting =
    failing.filter(each => each.corners().all(corner => present.has(corner)) and not plan.has(each))
  extra = try waiting.min_by(each => (@last_planned(each), each.a, each.b, each.c))
  @retried[extra] = @plans
  extra
}

fn Planner.last_planned(self, triangle: Triangle) -> Int {
  max(@triangle_used.get(triangle) else 0, @retried.get(triangle) else 0)
}

// Whether just these triangles have been noted as being in the latest plan.
pub spec fn Planner.has_planned(self, before: Planner, chosen: [Triangle]) -> Bool {
  every each: Triangle {
    @last_planned(each) == if chosen.has(each) { @plans } else { before.last_planned(each) }
  }
}

// Stations are numbered in the order of their names.
pub spec fn Planner.is_sooner(self, one: Triangle, other: Triangle) -> Bool {
  if @last_planned(one) != @last_planned(other) { return @last_planned(one) < @last_planned(other) }
  if one.a != other.a { return one.a < other.a }
  if one.b != other.b { return one.b < other.b }
  one.c < other.c
}

pub spec fn is_among(chosen: Triangle, stations: [Station]) -> Bool {
  stations.has(chosen.a) and stations.has(chosen.b) and stations.has(chosen.c)
}

pub spec fn covers(plan: [Triangle], stations: [Station]) -> Bool {
  every station in stations { plan.any(chosen => chosen.has(station)) }
}

pub spec fn has_no_repeats(plan: [Triangle]) -> Bool {
  every j in 0..plan.size {
    every i in 0..j { plan[i] != plan[j] }
  }
}

fn triangles_with(station: Station, present: [Station]) -> List<Triangle> {
  require is_rising(present), present.has(station)
  claim every each in result { each.has(station) and is_among(each, present) }
  claim if present.size >= 3 { result.size > 0 }

  var found = List<Triangle>()
  for j in 0..present.size {
    invariant if j >= 2 and present[0] != station and present[1] != station { found.size > 0 }

    for i in 0..j {
      invariant every k in 0..i {
        found.size > 0 or Triangle.of(station, present[k], present[j]) is none
      }

      if Triangle.of(station, present[i], present[j]) is some(made) { found.push(made) }
    }
  }

  found
}

// Prefers stations that are still free, and then what has waited longest. Partners have to change,
// so that a bad link is seen in several loops, and a silent station doesn't block the same others.
fn Planner.cost(self, candidate: Triangle, busy: Set<Station>) -> (Int, Int, i128) {
  (
    candidate.corners().count(corner => busy.has(corner)),
    @triangle_used.get(candidate) else 0,
    candidate.links().sum(link => i128(@link_used.get(link) else 0)),
  )
}

fn Planner.note_used(edit self, chosen: Triangle) {
  @triangle_used[chosen] = @plans
  for link in chosen.links() { @link_used[link] = @plans }
}
