// The triangles that closed in recent rounds, and the report that's made from them.
import ./loops
import ./ranking
import ./report { Report }
import ./roster { Roster }
import ./round { Comparison }

// Old rounds are dropped for all clocks at once. If each kept its own, a jump in one clock could
// outlast that clock's record in its partners', and be blamed on them.
const rounds_kept = 1000

// `tolerance` is how many picoseconds a loop may be out by.
pub type History {
  tolerance: i128,
  rounds: List<List<Comparison>> = [],
  rounds_ended: Int = 0,
  latest: Report? = none,
}
  claim @rounds.size <= 1000
  // So once another round has ended, the latest report can't pass for a current one.
  claim if @latest is some(made) { made.round <= @rounds_ended }

pub fn History.new(tolerance: i128) -> History { History { tolerance } }

pub fn History.add_round(edit self, take closed: List<Comparison>) {
  claim @rounds == (old @rounds).last_items(999) + [old closed]
  claim @rounds_ended == old @rounds_ended + 1
  claim @tolerance == old @tolerance and @latest == old @latest

  if @rounds.size == rounds_kept { _ = @rounds.remove(0) }
  @rounds.push(closed)
  @rounds_ended += 1
}

// Only asking for page 1 makes a new report, so a reader can take its time over the rest. One is
// made at most once a round, however often it's asked for.
pub fn History.report_page(edit self, number: Size, roster: Roster, now: MonotonicTime) -> Text {
  spec is_kept = old @latest is some(made) and (number != 1 or made.round == old @rounds_ended)
  claim self == History { ..old self, latest: @latest }
  claim @latest is some(made) and result == made.page(number)
  claim @latest
    == if is_kept {
      old @latest
    } else {
      Report.new(
        @rounds_ended,
        report.lines(
          roster,
          roster.present(now),
          ranking.rank(@rounds),
          loops.bad_links(@rounds, @tolerance),
        ),
      )
    }

  if @latest is some(made) and (number != 1 or made.round == @rounds_ended) {
    return made.page(number)
  }

  links = loops.bad_links(@rounds, @tolerance)
  made = Report.new(
    @rounds_ended,
    report.lines(roster, roster.present(now), ranking.rank(@rounds), links),
  )
  @latest = made
  made.page(number)
}
