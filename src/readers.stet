// The report that each reader is partway through. If they all shared one, a reader who began again
// would send the others back to page 1, and they could keep each other from ever finishing.
import net
import ./paging
import ./report

// The longest report takes about 280 KB.
const max_readers = 64

type Reader { address: net.Peer, report: Frozen<paging.Report> }

// In each list, the reader who asked last is at the end. `recent` has even those who were sent
// their last page, since that can be lost. `unfinished` doesn't, so they can't crowd out a slow
// reader.
pub type Readers { recent: List<Reader> = [], unfinished: List<Reader> = [] }
  claim @recent.size <= 64 and @unfinished.size <= 64

pub fn Readers.new() -> Readers { Readers {} }

pub fn Readers.report_of(self, address: net.Peer) -> Frozen<paging.Report>? {
  // A reader who is in either list gets a report of its own.
  spec known = @recent + @unfinished
  claim match result {
    some(report) => known.has(Reader { address, report })
    none => not known.any(reader => reader.address == address)
  }

  @recent.last_where(reader => reader.address == address)?.report
    else @unfinished.last_where(reader => reader.address == address)?.report
}

// Notes that the reader was sent this page of the report.
pub fn Readers.note(edit self, address: net.Peer, report: Frozen<paging.Report>, page: Size) {
  claim @has_noted(old self, address, report, page)
  claim @report_of(address) == report

  @recent.retain(reader => reader.address != address)
  @unfinished.retain(reader => reader.address != address)
  add_latest(edit @recent, Reader { address, report })
  if page < report.pages.size { add_latest(edit @unfinished, Reader { address, report }) }
}

fn add_latest(edit readers: List<Reader>, take reader: Reader) {
  if readers.size == max_readers { _ = readers.remove(0) }
  readers.push(reader)
}

// Nobody's report is changed by anyone else, and only whoever asked longest ago can leave a list.
pub spec fn Readers.has_noted(
  self,
  before: Readers,
  address: net.Peer,
  report: Frozen<paging.Report>,
  page: Size,
) -> Bool {
  others = before.recent.filter(reader => reader.address != address)
  still_reading = before.unfinished.filter(reader => reader.address != address)
  @recent == others.last_items(63) + [Reader { address, report }]
    and @unfinished
      == if page < report.pages.size {
        still_reading.last_items(63) + [Reader { address, report }]
      } else {
        still_reading
      }
}
