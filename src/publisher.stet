// Keeps the latest report, since making one is slow, and chooses which report each page is from.
import net
import ./history { History }
import ./paging
import ./readers { Readers }
import ./report

// `forgets` is the history's count of them when the report was made.
type Edition { report: Frozen<paging.Report>, forgets: Size }

pub type Publisher { latest: Edition? = none, readers: Readers = Readers.new() }

pub fn Publisher.new() -> Publisher {
  claim not result.has_report()

  Publisher {}
}

pub spec fn Publisher.has_report(self) -> Bool { @latest is not none }

// A history's counts only rise. So if this holds, a report that's out of date can't come to pass
// for a current one.
pub spec fn Publisher.is_not_ahead_of(self, history: History) -> Bool {
  @latest is not some(made)
    or (made.report.round <= history.rounds_ended and made.forgets <= history.forgets)
}

// A report is kept, however often it's asked for, until a clock is forgotten or page 1 is asked for
// after a round has ended.
pub fn Publisher.needs_report(self, history: History, page: Size) -> Bool {
  spec is_kept = @latest is some(made)
    and made.forgets == history.forgets
    and (page != 1 or made.report.round == history.rounds_ended)
  claim result == not is_kept

  Edition { report, forgets } = @latest else return true
  forgets != history.forgets or (page == 1 and report.round != history.rounds_ended)
}

// The lines have to be from the history as it is now.
pub fn Publisher.publish(edit self, history: History, id: paging.ReportId, lines: [Text]) {
  claim @latest is some(made)
    and made.report == Frozen.of(paging.Report.new(history.rounds_ended, id, lines))
    and made.forgets == history.forgets
  claim @readers == old @readers

  report = Frozen.of(paging.Report.new(history.rounds_ended, id, lines))
  @latest = Edition { report, forgets: history.forgets }
}

// A reader's later pages are of the report that it began, so it can take its time over them. One
// that isn't known, as when its address has changed, gets the latest.
pub fn Publisher.page(edit self, reader: net.Peer, number: Size) -> Text {
  proved require @has_report()
  spec own = if number == 1 { none } else { (old @readers).report_of(reader) }
  claim @latest == old @latest
  claim (own else @latest?.report) is some(made)
    and result == made.page(number)
    and @readers.has_noted(old @readers, reader, made, number)

  latest = (@latest else panic("a report has been published")).report
  chosen = if number == 1 { latest } else { @readers.report_of(reader) else latest }
  @readers.note(reader, chosen, number)
  chosen.page(number)
}
