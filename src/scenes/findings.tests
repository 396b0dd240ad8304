// What the scenes of whole rounds share: some clocks, and ways to read what the relay found.
import ../planner { Planner }
import ../station { Station }
import ../triangle { Triangle }
import ./site { Conditions, Site }

pub const trio: List<Text> = ["ann", "bob", "cy"]
pub const ann = 0
pub const cy = 2

pub const calm = Conditions {}
pub const slow_to_relay = Conditions { to_relay: 4ms }
pub const slow_each_way = Conditions { to_relay: 2ms, from_relay: 2ms }

pub fn steady(_round: Int, _station: Int) -> Conditions { calm }

pub fn cy_saws(round: Int, station: Int) -> Conditions {
  Conditions { ahead: if station == cy { 1ms * (round % 20 - 10).abs() } else { 0s } }
}

pub fn link_lines(site: Site) -> List<Text> {
  site.report().filter(line => line.starts_with("link "))
}

pub fn lines_at(span: Int, site: Site) -> List<Text> {
  site.report().filter_map(line => Text(try line.strip_prefix("span {span} ")))
}

pub fn samples_at(span: Int, site: Site) -> List<Int> {
  lines_at(span, site).filter_map(line => line.words().get(3)?.strip_prefix("samples=")?.to_int())
}

pub fn started(site: Site) -> List<(Station, Station)> {
  site.starts.map(start => (start.opener, start.responder)).sorted()
}

pub fn sides_of(plan: [Triangle]) -> List<(Station, Station)> {
  plan.flat_map(each => [(each.a, each.b), (each.b, each.c), (each.c, each.a)]).sorted()
}

// The relay's first round has a plan too, and plans' numbers go into the choice of triangles.
pub fn after_idle_round() -> Planner {
  var planner = Planner.new()
  _ = planner.plan([])
  planner
}
