// Words the lines of the team's report.
import big
import ./loops { BadLink }
import ./ranking { Ranking }
import ./roster { Roster }
import ./span { SpanRanking }
import ./station { Station, max_stations }
import ./unsteadiness { Estimate }

// What a clock's line says of its estimate.
data Figures { value: Text, samples: Size, path: Text }

data Row { station: Station, figures: Figures }

const no_figures = Figures { value: "unmeasured", samples: 0, path: "unmeasured" }

// `impossible` has each station's count of impossible exchanges.
pub fn lines(
  roster: Roster,
  present: [Station],
  clocks: Ranking,
  impossible: [Int; max_stations],
  links: [BadLink],
  spans: [SpanRanking],
) -> List<Text> {
  spec rows = rows_of(roster, clocks)
  spec spans_begin = 1 + rows.size + links.size

  // The lines are the verdict, the clocks, the bad links and the spans, and no more.
  claim result.size >= spans_begin
  claim is_first_line(result[0], roster, clocks, spans)
  claim every i, row in rows {
    result[1 + i] == clock_text(roster, present, impossible, row)
  }

  claim every i, bad in links { result[1 + rows.size + i] == link_text(roster, bad) }
  claim result[spans_begin..] == spans.flat_map(each => span_lines(roster, each))

  // Whatever else is wrong with a report, a negative estimate isn't shown as a number.
  claim every i, each in clocks.estimates {
    if each.total.value() < 0 {
      figures = Figures { ..figures_of(each), value: "unresolved" }
      shown = Row { station: each.station, figures }
      result[1 + i] == clock_text(roster, present, impossible, shown)
    }
  }

  var all: List<Text> = [first_line(roster, clocks, spans)]
  all.append(rows_of(roster, clocks).map(row => clock_line(roster, present, impossible, row)))
  all.append(links.map(bad => link_line(roster, bad)))
  all.append(spans.flat_map(each => span_lines(roster, each)))
  all
}

// Returns the ranked clocks in their order, and then the other stations.
fn rows_of(roster: Roster, clocks: Ranking) -> List<Row> {
  spec ranked = clocks.estimates
  spec unranked =
    roster.stations().filter(station => not ranked.any(each => each.station == station))

  claim result.size == ranked.size + unranked.size
  claim every i, each in ranked {
    result[i] == Row { station: each.station, figures: figures_of(each) }
  }

  claim every i, station in unranked {
    figures = Figures { value: "unmeasured", samples: 0, path: "unmeasured" }
    result[ranked.size + i] == Row { station, figures }
  }

  unmeasured =
    roster.stations().filter(station => not clocks.estimates.any(each => each.station == station))
  var rows = clocks.estimates.map(each => Row { station: each.station, figures: figures_of(each) })
  rows.append(unmeasured.map(station => Row { station, figures: no_figures }))
  rows
}

// Most readers see only this line, so it falls back on the shortest span that names a clock.
fn first_line(roster: Roster, clocks: Ranking, spans: [SpanRanking]) -> Text {
  claim is_first_line(result, roster, clocks, spans)

  decided = spans.filter(each => each.clocks.wandering is not none)
  if clocks.wandering is none and decided.min_by(each => each.length) is some(shortest) {
    return "{verdict_line(roster, shortest.clocks)} span={shortest.length}"
  }

  verdict_line(roster, clocks)
}

spec fn is_first_line(line: Text, roster: Roster, clocks: Ranking, spans: [SpanRanking]) -> Bool {
  if clocks.wandering is not none or spans.all(each => each.clocks.wandering is none) {
    return line == verdict_text(roster, clocks)
  }

  any shortest in spans {
    shortest.clocks.wandering is not none
      and spans.all(each => each.clocks.wandering is none or each.length >= shortest.length)
      and line == verdict_text(roster, shortest.clocks) + " span={shortest.length}".bytes
  }
}

spec fn verdict_text(roster: Roster, clocks: Ranking) -> [u8] {
  match clocks.wandering {
    some(station) => "verdict wandering ".bytes + roster.name_of(station)
    none => "verdict none".bytes
  }
}

fn verdict_line(roster: Roster, clocks: Ranking) -> Text {
  claim result == verdict_text(roster, clocks)

  match clocks.wandering {
    some(station) => "verdict wandering {roster.name(station)}"
    none => "verdict none"
  }
}

fn span_lines(roster: Roster, at_span: SpanRanking) -> List<Text> {
  spec rows = rows_of(roster, at_span.clocks)

  // The lines are the span's verdict and its clocks, and no more.
  claim result.size == 1 + rows.size
  claim result[0] == "span {at_span.length} ".bytes + verdict_text(roster, at_span.clocks)
  claim every i, row in rows {
    result[1 + i] == span_clock_text(roster, at_span.length, row)
  }

  SpanRanking { length, clocks } = at_span
  var all: List<Text> = ["span {length} {verdict_line(roster, clocks)}"]
  all.append(rows_of(roster, clocks).map(row => span_clock_line(roster, length, row)))
  all
}

spec fn span_clock_text(roster: Roster, length: Int, row: Row) -> [u8] {
  Row { station, figures } = row
  "span {length} clock ".bytes
    + roster.name_of(station)
    + " ".bytes
    + figures.value.bytes
    + " samples={figures.samples} path=".bytes
    + figures.path.bytes
}

fn span_clock_line(roster: Roster, length: Int, row: Row) -> Text {
  claim result == span_clock_text(roster, length, row)

  Figures { value, samples, path } = row.figures
  "span {length} clock {roster.name(row.station)} {value} samples={samples} path={path}"
}

spec fn clock_text(
  roster: Roster,
  present: [Station],
  impossible: [Int; max_stations],
  row: Row,
) -> [u8] {
  Row { station, figures } = row
  "clock ".bytes
    + roster.name_of(station)
    + " ".bytes
    + figures.value.bytes
    + " samples={figures.samples} ".bytes
    + (if present.has(station) { "present".bytes } else { "absent".bytes })
    + " path=".bytes
    + figures.path.bytes
    + " impossible={impossible[station]}".bytes
}

fn clock_line(
  roster: Roster,
  present: [Station],
  impossible: [Int; max_stations],
  row: Row,
) -> Text {
  claim result == clock_text(roster, present, impossible, row)

  Row { station, figures: Figures { value, samples, path } } = row
  presence = if present.has(station) { "present" } else { "absent" }
  count = impossible[station]
  "clock {roster.name(station)} {value} samples={samples} {presence} path={path} impossible={count}"
}

spec fn link_text(roster: Roster, bad: BadLink) -> [u8] {
  "link ".bytes
    + roster.name_of(bad.link.low)
    + " ".bytes
    + roster.name_of(bad.link.high)
    + " failed={bad.failed} passed={bad.passed} miss_ps={bad.largest_miss}".bytes
}

fn link_line(roster: Roster, bad: BadLink) -> Text {
  claim result == link_text(roster, bad)

  ends = "{roster.name(bad.link.low)} {roster.name(bad.link.high)}"
  "link {ends} failed={bad.failed} passed={bad.passed} miss_ps={bad.largest_miss}"
}

fn figures_of(estimate: Estimate) -> Figures {
  claim result.value == deviation_text(estimate.deviation())
  claim result.samples == estimate.samples
  claim result.path == deviation_text(estimate.path_deviation())
  claim if estimate.total.value() < 0 { result.value == "unresolved" }
  claim if estimate.path.is_unresolved() { result.path == "unresolved" }

  Figures {
    value: deviation_text(estimate.deviation()),
    samples: estimate.samples,
    path: deviation_text(estimate.path_deviation()),
  }
}

fn deviation_text(deviation: big.Nat?) -> Text {
  claim if deviation is none { result == "unresolved" }
  claim if deviation is some(parts) { result == scientific_text(parts.value()) }

  scientific(deviation else return "unresolved")
}

// Writes a number of parts per 10^18 as a plain ratio, by its first three digits.
fn scientific(parts: big.Nat) -> Text {
  claim result == scientific_text(parts.value())

  if parts.is_zero() { return "0" }
  digits = parts.decimal()
  padded = digits.pad_end(3, '0')
  "{padded[..1]}.{padded[1..3]}e{digits.size - 1 - 18}"
}

spec fn scientific_text(parts: Int) -> [u8] {
  if parts <= 0 { return "0".bytes }
  shown = decimal(parts) + "00".bytes
  exponent = decimal(parts).size - 19
  shown[..1] + ".".bytes + shown[1..3] + "e".bytes + signed_decimal(exponent)
}
