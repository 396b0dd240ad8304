// Cuts a report's lines into pages that each fit in a datagram.

// With its heading, a page is under 1,200 bytes, so no ordinary network has to fragment it.
const max_page_size = 1100

// An id is random, so it tells apart two reports of one round, or of two runs.
pub type ReportId = distinct Int

pub type Report { pub readonly round: Int, id: ReportId, pub readonly pages: List<Text> }

pub fn Report.new(round: Int, id: ReportId, lines: [Text]) -> Report {
  // The pages have each line once and in order, and none is too long unless a line is.
  claim result.round == round and result.id == id
  claim joined(result.pages) == lines.flat_map(line => "{line}\n".bytes)
  claim if every line in lines { line.size < 1100 } {
    every page in result.pages { page.size <= 1100 }
  }

  var pages = List<Text>(), page = ""
  for line in lines {
    if page.size + line.size + 1 > max_page_size { pages.push(replace(edit page, "")) }
    page.add("{line}\n")
  }

  pages.push(page)
  Report { round, id, pages }
}

spec fn joined(pages: [Text]) -> [u8] { pages.flat_map(page => page.bytes) }

// Pages count from 1. One that's past the end has only the heading.
pub fn Report.page(self, number: Size) -> Text {
  claim result
    == "report round={@round} page={number} pages={@pages.size} id={Int(@id)}\n".bytes
      + if 1 <= number <= @pages.size { @pages[number - 1].bytes } else { [] }

  heading = "report round={@round} page={number} pages={@pages.size} id={Int(@id)}\n"
  if @pages.get(number - 1) is some(body) { heading + body } else { heading }
}
