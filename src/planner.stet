// Chooses the pairs to compare, always as the three sides of a triangle.
import ./station { Station, is_rising }
import ./triangle { Link, Triangle }

// Remembers the number of the last plan that used each triangle and each link.
pub type Planner {
  plans: Int = 0,
  triangle_used: Map<Triangle, Int> = Map(),
  link_used: Map<Link, Int> = Map(),
}

pub fn Planner.new() -> Planner { Planner {} }

// Puts every station in a triangle. If they don't divide by three, one or two are in a second.
pub fn Planner.plan(edit self, present: [Station]) -> List<Triangle> {
  require is_rising(present)
  claim every chosen in result { is_among(chosen, present) }
  claim if present.size >= 3 { covers(result, present) }

  @plans += 1
  var plan = List<Triangle>()
  for station in present {
    if plan.any(chosen => chosen.has(station)) { continue }
    busy = Set.of(plan.flat_map(chosen => copy chosen.corners()[..]))
    best = triangles_with(station, present).min_by(each => @cost(each, busy)) else continue
    @note_used(best)
    plan.push(best)
  }

  plan
}

pub spec fn is_among(chosen: Triangle, stations: [Station]) -> Bool {
  stations.has(chosen.a) and stations.has(chosen.b) and stations.has(chosen.c)
}

pub spec fn covers(plan: [Triangle], stations: [Station]) -> Bool {
  every station in stations { plan.any(chosen => chosen.has(station)) }
}

fn triangles_with(station: Station, present: [Station]) -> List<Triangle> {
  require is_rising(present), present.has(station)
  claim every each in result { each.has(station) and is_among(each, present) }
  claim if present.size >= 3 { result.size > 0 }

  var found = List<Triangle>()
  for j in 0..present.size {
    invariant if j >= 2 and present[0] != station and present[1] != station { found.size > 0 }

    for i in 0..j {
      invariant every k in 0..i {
        found.size > 0 or Triangle.of(station, present[k], present[j]) is none
      }

      if Triangle.of(station, present[i], present[j]) is some(made) { found.push(made) }
    }
  }

  found
}

// Prefers stations that are still free, and then what has waited longest. Partners have to change,
// so that a bad link is seen in several loops, and a silent station doesn't block the same others.
fn Planner.cost(self, candidate: Triangle, busy: Set<Station>) -> (Int, Int, i128) {
  (
    candidate.corners().count(corner => busy.has(corner)),
    @triangle_used.get(candidate) else 0,
    candidate.links().sum(link => i128(@link_used.get(link) else 0)),
  )
}

fn Planner.note_used(edit self, chosen: Triangle) {
  @triangle_used[chosen] = @plans
  for link in chosen.links() { @link_used[link] = @plans }
}
