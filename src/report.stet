// The text that the team gets, cut into pages that each fit in a datagram.
import big
import ./loops { BadLink }
import ./ranking { Ranking }
import ./roster { Roster }
import ./station { Station }
import ./unsteadiness { Estimate }

// With its heading, a page is under 1,200 bytes, so no ordinary network has to fragment it.
const max_page_size = 1100

pub type Report { pub readonly round: Int, pages: List<Text> }

pub fn Report.new(round: Int, lines: [Text]) -> Report {
  var pages = List<Text>(), page = ""
  for line in lines {
    if page.size + line.size + 1 > max_page_size { pages.push(replace(edit page, "")) }
    page.add("{line}\n")
  }

  pages.push(page)
  Report { round, pages }
}

// Pages count from 1. One that's past the end has only the heading.
pub fn Report.page(self, number: Size) -> Text {
  heading = "report round={@round} page={number} pages={@pages.size}\n"
  if @pages.get(number - 1) is some(body) { heading + body } else { heading }
}

pub fn lines(roster: Roster, present: [Station], clocks: Ranking, links: [BadLink]) -> List<Text> {
  var all = List<Text>()
  all.push(match clocks.wandering {
    some(station) => "verdict wandering {roster.name(station)}"
    none => "verdict none"
  })

  for each in clocks.estimates {
    all.push(clock_line(roster, present, each.station, deviation_text(each), each.samples))
  }

  for station in roster.stations() {
    if clocks.estimates.any(each => each.station == station) { continue }
    all.push(clock_line(roster, present, station, "unmeasured", 0))
  }

  for bad in links {
    ends = "{roster.name(bad.link.low)} {roster.name(bad.link.high)}"
    all.push("link {ends} failed={bad.failed} passed={bad.passed} miss_ps={bad.largest_miss}")
  }

  all
}

fn clock_line(
  roster: Roster,
  present: [Station],
  station: Station,
  value: Str,
  samples: Size,
) -> Text {
  presence = if present.has(station) { "present" } else { "absent" }
  "clock {roster.name(station)} {value} samples={samples} {presence}"
}

fn deviation_text(estimate: Estimate) -> Text {
  claim if estimate.total.value() < 0 { result == "unresolved" }

  scientific(estimate.deviation() else return "unresolved")
}

// Writes a number of parts per 10^18 as a plain ratio, by its first three digits.
fn scientific(parts: big.Nat) -> Text {
  if parts.is_zero() { return "0" }
  digits = parts.decimal()
  padded = digits.pad_end(3, '0')
  "{padded[..1]}.{padded[1..3]}e{digits.size - 1 - 18}"
}
