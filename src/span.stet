// A longer averaging time. A span of N rounds takes a reading in every Nth, by plans of its own.
import ./planner { has_no_repeats, is_among }
import ./ranking { Ranking }
import ./round { Comparison, Round }
import ./sampling
import ./schedule { Schedule }
import ./station { Station, is_rising }
import ./triangle { Triangle }
import ./window { Window }

const readings_kept = 200
const max_spans = 4

// In rounds.
pub type Length = Int where 2 <= it <= 100_000

// The setting, as in `10,100,1000`.
pub type Lengths { pub readonly shortest_first: List<Length> }

pub Lengths is Shown {
  fn text(self) -> Text { @shortest_first.map(length => "{length}").join(",") }
}

pub Lengths is FromText {
  misfit = "must be one to four different numbers from 2 to 100000, as in 10,100"

  fn read(text: Str) -> Lengths? {
    var lengths = List<Length>()
    for word in text.split(',') {
      length = try Length.of(try word.to_u64())
      if lengths.has(length) or lengths.size == max_spans { return none }
      lengths.push(length)
    }

    Lengths { shortest_first: lengths.sorted() }
  }
}

pub type Span {
  pub readonly length: Length,
  pub readonly schedule: Schedule = Schedule.new(),
  pub readonly readings: Window<Comparison>,  // the triangles that closed in each
}
  claim @readings.limit == 200

pub fn Span.new(length: Length) -> Span {
  claim result.length == length
  claim result.readings.rounds.is_empty() and result.readings.forgotten.is_empty()

  Span { length, readings: Window.new(readings_kept) }
}

fn Span.reads_in(self, number: Int) -> Bool { number % @length == 0 }

// Returns the triangles that the span wants measured in the round with this number.
pub fn Span.begin_round(edit self, number: Int, present: [Station]) -> List<Triangle> {
  require is_rising(present)
  claim @length == old @length and @readings == old @readings

  // Only presence at a reading matters.
  claim if number % @length != 0 {
    result.is_empty() and identical(self, old self)
  } else {
    result == @schedule.plan
      and Schedule.next_round.calls.size == 1
      and (every chosen in result { is_among(chosen, present) })
      and result.is_empty() == (present.size < 3)
  }

  // A reading takes the place of a round in the span's own schedule, where no loop is retried.
  claim before Schedule.next_round(schedule, given, failing) {
    identical(schedule, old @schedule) and given == present and failing.is_empty()
  }

  if not @reads_in(number) { return [] }
  @schedule.next_round(present)
}

pub fn Span.end_round(edit self, number: Int, round: Round) {
  // A reading has the whole triangles of the span's own plan. No other round adds anything.
  claim if number % @length == 0 {
    @readings.has_added(old @readings, round.comparisons((old @schedule).plan))
  } else {
    @readings.rounds == (old @readings).rounds and @readings.forgotten.is_empty()
  }

  claim @length == old @length and identical(@schedule, old @schedule)
  claim every gone in (old @readings).forgotten { not ranking.was_compared(gone, @readings.rounds) }

  if @reads_in(number) {
    @readings.add_round(round.comparisons(@schedule.plan))
  } else {
    @readings.skip_round()
  }
}

pub fn Span.forget(edit self, station: Station) {
  claim @has_forgotten(old self, station)

  // Nothing that the clock measured is left to count, and no other loses a sample but a shared one.
  claim not ranking.was_compared(station, @readings.rounds)
  claim sampling.has_lost_only(station, (old @readings).rounds, @readings.rounds) by {
    sampling.only_shared_samples_are_lost((old @readings).rounds, @readings.rounds, station)
  }

  @readings.forget(station)
}

// The plans stay as they were.
pub spec fn Span.has_forgotten(self, before: Span, station: Station) -> Bool {
  @readings.has_forgotten(before.readings, station)
    and @length == before.length
    and identical(@schedule, before.schedule)
}

pub data SpanRanking { length: Length, clocks: Ranking }

pub fn Span.rank(self) -> SpanRanking {
  spec all = sampling.samples(@readings.rounds)
  claim result.length == @length and result.clocks == ranking.rank(@readings.rounds)

  // A clock is named only from this span's readings, and only if it's over three times as unsteady
  // as its own path and as every other clock there.
  claim if result.clocks.wandering is some(station) {
    ranking.was_compared(station, @readings.rounds)
      and ranking.beats_its_path(station, all)
      and any named in result.clocks.estimates {
        named.station == station and every other in result.clocks.estimates {
          other.station == station or named.exact_variance() > 9 * other.exact_variance()
        }
      }
  }

  SpanRanking { length: @length, clocks: ranking.rank(@readings.rounds) }
}

pub spec fn Span.wants(self, triangle: Triangle, number: Int) -> Bool {
  number % @length == 0 and @schedule.plan.has(triangle)
}

// Returns what a round has to measure: its own plan, and then what only the spans want.
pub fn plan_round(
  edit spans: [Span],
  number: Int,
  present: [Station],
  own: [Triangle],
) -> List<Triangle> {
  require is_rising(present)

  // The round's own triangles keep their places, and none is measured twice.
  claim result.size >= own.size and result[..own.size] == own
  claim if has_no_repeats(own) { has_no_repeats(result) }

  // The others are just those of the spans that read in this round.
  claim every each: Triangle {
    result.has(each) == (own.has(each) or spans.any(span => span.wants(each, number)))
  }

  claim every at, span in spans {
    span.length == (old spans)[at].length and span.readings == (old spans)[at].readings
  }

  claim every at, span in spans {
    if number % span.length != 0 {
      identical(span, (old spans)[at])
    } else {
      (every chosen in span.schedule.plan { is_among(chosen, present) })
        and span.schedule.plan.is_empty() == (present.size < 3)
    }
  }

  var all = copy own
  for edit span in spans {
    for wanted in span.begin_round(number, present) { all.push_unique(wanted) }
  }

  all
}
