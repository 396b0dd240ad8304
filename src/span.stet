// A longer averaging time. A span of N rounds takes a reading in every Nth, by plans of its own.
import ./history { History }
import ./ranking { Ranking }
import ./round { Comparison, Round }
import ./schedule { Schedule }
import ./station { Station, is_rising }
import ./triangle { Triangle }

const readings_kept = 200
const max_spans = 4

// In rounds.
pub type Length = Int where 2 <= it <= 100_000

// The setting, as in `10,100,1000`.
pub type Lengths { pub readonly shortest_first: List<Length> }

pub Lengths is Shown {
  fn text(self) -> Text { @shortest_first.map(length => "{length}").join(",") }
}

pub Lengths is FromText {
  misfit = "must be one to four different numbers from 2 to 100000, as in 10,100"

  fn read(text: Str) -> Lengths? {
    var lengths = List<Length>()
    for word in text.split(',') {
      length = try Length.of(try word.to_u64())
      if lengths.has(length) or lengths.size == max_spans { return none }
      lengths.push(length)
    }

    Lengths { shortest_first: lengths.sorted() }
  }
}

// `readings` has the triangles that closed in each of the latest readings, even if none did.
pub type Span {
  pub readonly length: Length,
  pub readonly schedule: Schedule = Schedule.new(),
  pub readonly readings: List<List<Comparison>> = [],
}
  claim @readings.size <= 200

pub fn Span.new(length: Length) -> Span { Span { length } }

fn Span.reads_in(self, number: Int) -> Bool { number % @length == 0 }

// Returns the triangles that the span wants measured in the round with this number.
pub fn Span.begin_round(edit self, number: Int, present: [Station]) -> List<Triangle> {
  require is_rising(present)

  if not @reads_in(number) { return [] }

  // No loop fails in an empty history, so none is retried.
  @schedule.next_round(present, History.new(0))
}

pub fn Span.end_round(edit self, number: Int, round: Round) {
  if not @reads_in(number) { return }
  if @readings.size == readings_kept { _ = @readings.remove(0) }
  @readings.push(round.comparisons(@schedule.plan))
}

pub data SpanRanking { length: Length, clocks: Ranking }

pub fn Span.rank(self) -> SpanRanking {
  SpanRanking { length: @length, clocks: ranking.rank(@readings) }
}

// Returns what a round has to measure: its own plan, and then what only the spans want.
pub fn plan_round(
  edit spans: [Span],
  number: Int,
  present: [Station],
  own: [Triangle],
) -> List<Triangle> {
  require is_rising(present)

  var all = copy own
  for edit span in spans {
    for wanted in span.begin_round(number, present) { all.push_unique(wanted) }
  }

  all
}
