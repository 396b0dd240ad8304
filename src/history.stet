// What recent rounds measured and found impossible, and the report that's made from them.
import net
import ./loops
import ./ranking
import ./readers { Readers }
import ./report { Report, ReportId }
import ./roster { Roster }
import ./round { Comparison }
import ./span { Span }
import ./station { Station, max_stations }
import ./triangle { Link, Triangle }
import ./unsteadiness

// Old rounds are dropped for all clocks at once. If each kept its own, a jump in one clock could
// outlast that clock's record in its partners', and be blamed on them.
const rounds_kept = 1000

// `tolerance` is how many picoseconds a loop may be out by. Mending a clock mends no link, so loops
// are judged by all of `rounds`, and clocks only by what hasn't been forgotten.
pub type History {
  tolerance: i128,
  rounds: List<List<Comparison>> = [],
  counted: List<List<Comparison>> = [],  // those rounds, without what's been forgotten
  impossible: List<List<Link>> = [],     // their impossible exchanges, likewise
  forgotten: List<Station> = [],         // in the round that's under way
  rounds_ended: Size = 0,
  latest: Frozen<Report>? = none,
  readers: Readers = Readers.new(),
}
  claim @rounds.size <= 1000 and @counted.size == @rounds.size and @impossible.size == @rounds.size
  // So once another round has ended, the latest report can't pass for a current one.
  claim if @latest is some(made) { made.round <= @rounds_ended }
  claim every gone in @forgotten { has_no_record(gone, @counted, @impossible) }

spec fn has_no_record(
  station: Station,
  counted: [List<Comparison>],
  impossible: [List<Link>],
) -> Bool {
  not ranking.was_compared(station, counted) and every round in impossible {
    every link in round { not link.has(station) }
  }
}

pub fn History.new(tolerance: i128) -> History { History { tolerance } }

// The number of the round that's under way. The first is 1.
pub fn History.current_round(self) -> Int { @rounds_ended + 1 }

pub fn History.add_round(edit self, take closed: List<Comparison>, impossible: [Link]) {
  claim @rounds == (old @rounds).last_items(999) + [old closed]
  claim @rounds_ended == old @rounds_ended + 1 and @forgotten.is_empty()
  claim @tolerance == old @tolerance and @latest == old @latest and @readers == old @readers

  // All that the round measured counts, but for what it had of a clock that was forgotten in it.
  claim @counted
    == (old @counted).last_items(999)
      + [(old closed).filter(each => not (old @forgotten).any(gone => each.triangle.has(gone)))]
  claim @impossible
    == (old @impossible).last_items(999)
      + [impossible.filter(link => not (old @forgotten).any(gone => link.has(gone)))]

  claim every gone in old @forgotten { has_no_record(gone, @counted, @impossible) }

  if @rounds.size == rounds_kept {
    _ = @rounds.remove(0)
    _ = @counted.remove(0)
    _ = @impossible.remove(0)
  }

  @counted.push(closed.filter(each => not each.triangle.has_any(@forgotten)))
  @impossible.push(
    impossible.filter(link => not @forgotten.has(link.low) and not @forgotten.has(link.high))
  )
  @rounds.push(closed)
  @forgotten.clear()
  @rounds_ended += 1
}

// Drops the clock's triangles and impossible exchanges, up to the end of the round that's under
// way. A reader who is partway through a report can still finish it.
pub fn History.forget(edit self, station: Station) {
  // Just the clock's own record goes. The links, the retries and the readers keep all that they
  // had.
  claim @counted
    == (old @counted).map(round => round.filter(each => not each.triangle.has(station)))
  claim @impossible == (old @impossible).map(round => round.filter(link => not link.has(station)))
  claim every each: Station {
    @forgotten.has(each) == (each == station or (old @forgotten).has(each))
  }

  claim @rounds == old @rounds
    and @tolerance == old @tolerance
    and @rounds_ended == old @rounds_ended
    and @readers == old @readers

  // No report that was made before this round first forgot the clock is given to a new reader.
  claim @latest == if (old @forgotten).has(station) { old @latest } else { none }

  // Nothing that the clock measured is left to count, and no other loses a sample but a shared one.
  claim has_no_record(station, @counted, @impossible)
  claim unsteadiness.samples(@counted)
      == unsteadiness.samples(old @counted).filter(each => not each.triangle.has(station)) by {
    unsteadiness.only_shared_samples_are_lost(old @counted, @counted, station)
  }

  // There's nothing more to drop, so a request that's resent doesn't cost another report.
  if @forgotten.has(station) { return }

  for edit round in @counted { round.retain(closed => not closed.triangle.has(station)) }
  for edit round in @impossible {
    round.retain(link => link.low != station and link.high != station)
  }

  @forgotten.push(station)
  @latest = none
}

pub fn History.failing_triangles(self) -> List<Triangle> {
  claim every each: Triangle { result.has(each) == @is_failing(each) }

  loops.failing_triangles(@rounds, @tolerance)
}

pub spec fn History.is_failing(self, triangle: Triangle) -> Bool {
  loops.is_failing(triangle, @rounds, @tolerance)
}

// Returns how many impossible exchanges each station was an end of.
fn count_ends(impossible: [List<Link>]) -> [Int; max_stations] {
  claim every station: Station {
    result[station] == impossible.sum(round => round.count(link => link.has(station)))
  }

  var counts = [0; max_stations]
  for round in impossible {
    for link in round {
      counts[link.low] += 1
      counts[link.high] += 1
    }
  }

  counts
}

// A reader's later pages are of the report that it began, so it can take its time over them. One
// that isn't known, as when its address has changed, gets the latest. That's kept, however often
// it's asked for, until a clock is forgotten or page 1 is asked for after a round has ended.
// `new_id` is for the report that's made then.
pub fn History.report_page(
  edit self,
  reader: net.Peer,
  number: Size,
  roster: Roster,
  spans: [Span],
  now: MonotonicTime,
  new_id: ReportId,
) -> Text {
  spec own = if number == 1 { none } else { (old @readers).report_of(reader) }
  spec is_kept = old @latest is some(made) and (number != 1 or made.round == old @rounds_ended)
  claim self == History { ..old self, latest: @latest, readers: @readers }
  claim (own else @latest) is some(made)
    and result == made.page(number)
    and @readers.has_noted(old @readers, reader, made, number)

  claim @latest
    == if is_kept {
      old @latest
    } else {
      Frozen.of(
        Report.new(
          @rounds_ended,
          new_id,
          report.lines(
            roster,
            roster.present(now),
            ranking.rank(@counted),
            count_ends(@impossible),
            loops.bad_links(@rounds, @tolerance),
            spans.map(each => each.rank()),
          ),
        )
      )
    }

  latest = if @latest is some(made) and (number != 1 or made.round == @rounds_ended) {
    made
  } else {
    links = loops.bad_links(@rounds, @tolerance)
    impossible = count_ends(@impossible)
    clocks = ranking.rank(@counted)
    at_spans = spans.map(each => each.rank())
    lines = report.lines(roster, roster.present(now), clocks, impossible, links, at_spans)
    Frozen.of(Report.new(@rounds_ended, new_id, lines))
  }

  @latest = latest
  chosen = if number == 1 { latest } else { @readers.report_of(reader) else latest }
  @readers.note(reader, chosen, number)
  chosen.page(number)
}
