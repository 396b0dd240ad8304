import ./fixtures { first_stations }
import ./station { max_stations }

test "fewer than three stations aren't paired" {
  var planner = Planner.new()
  expect planner.plan(first_stations(each(0..3))).is_empty()
}

test "a plan covers whoever is present, with as few triangles as it can" (visits: [Set<Station>]) {
  var planner = Planner.new()
  for visit in visits {
    present = visit.keys().sorted()
    plan = planner.plan(present)
    if present.size < 3 { continue }
    expect plan.size == present.size.ceil_div(3)
    expect Set.of(plan.flat_map(chosen => copy chosen.corners()[..])) == visit
  }
}

test "in a small laboratory, every triangle soon has its turn" {
  count = each(3..=8)
  all_triangles = count * (count - 1) * (count - 2) / 6
  var planner = Planner.new(), seen = Set<Triangle>()
  for _ in 0..all_triangles { seen.extend(planner.plan(first_stations(count))) }
  expect seen.size == all_triangles
}

test "every pair soon has its turn" {
  count = each(4, 9, 20, max_stations)
  var planner = Planner.new(), seen = Set<Link>()
  for _ in 0..count {
    for chosen in planner.plan(first_stations(count)) { seen.extend(chosen.links()) }
  }

  expect seen.size == count * (count - 1) / 2
}
