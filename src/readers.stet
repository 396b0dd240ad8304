// The report that each reader is partway through. If they all shared one, a reader who began again
// would send the others back to page 1, and they could keep each other from ever finishing.
import net
import ./report { Report }

// The longest report takes about 280 KB.
const max_readers = 64

type Reader { address: net.Peer, report: Frozen<Report> }

// The reader who asked last is at the end.
pub type Readers { recent: List<Reader> = [] }
  claim @recent.size <= 64

pub fn Readers.new() -> Readers { Readers {} }

pub fn Readers.report_of(self, address: net.Peer) -> Frozen<Report>? {
  @recent.last_where(reader => reader.address == address)?.report
}

pub fn Readers.note(edit self, address: net.Peer, take report: Frozen<Report>) {
  claim @has_noted(old self, address, old report)
  claim @report_of(address) == old report

  @recent.retain(reader => reader.address != address)
  if @recent.size == max_readers { _ = @recent.remove(0) }
  @recent.push(Reader { address, report })
}

// Nobody's report is changed by anyone else, and only whoever asked longest ago can be forgotten.
pub spec fn Readers.has_noted(
  self,
  before: Readers,
  address: net.Peer,
  report: Frozen<Report>,
) -> Bool {
  others = before.recent.filter(reader => reader.address != address)
  @recent == others.last_items(63) + [Reader { address, report }]
}
