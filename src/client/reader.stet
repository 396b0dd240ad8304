// Fetches a report a page at a time.
import net
import settings
import ./inbox { Failure, Patience }

const max_attempts = 5

// Each request for page 1 can move the reader to a newer report. So it isn't sent again while the
// reply to the last could still come, and a round trip can take 3 s.
const for_first_page = Patience { wait: 3.5s }

// A busy relay can refuse a request or two, on top of that round trip and of any that are lost.
const for_later_page = Patience { sends: 15 }

data Page { id: Text, number: Int, pages: Int, body: Text }

// Starts again if the relay has meanwhile restarted, or forgotten which report this reader is on.
pub fn fetch_report(socket: net.Socket, token: settings.Secret) -> Text {
  for _ in 0..max_attempts {
    if fetch_pages(socket, token) is some(text) { return text }
  }

  fail Failure.report_kept_changing
}

// Returns none unless all of the pages are of the same report.
fn fetch_pages(socket: net.Socket, token: settings.Secret) -> Text? {
  first = fetch_page(socket, token, 1)
  var text = copy first.body
  for number in 2..=first.pages {
    page = fetch_page(socket, token, number)
    if page.id != first.id { return none }
    text.add(page.body)
  }

  text
}

fn fetch_page(socket: net.Socket, token: settings.Secret, number: Int) -> Page {
  patience = if number == 1 { for_first_page } else { for_later_page }
  inbox.ask(socket, "report {token.expose()} {number}\n", patience, message => {
    page = try parse_page(message)
    if page.number == number { page } else { none }
  })
}

fn parse_page(message: Str) -> Page? {
  (heading, body) = message.cut('\n')
  ["report", _, number, pages, id] = heading.words().list()[..] else return none
  Page {
    id: try id.strip_prefix("id="),
    number: try number_after("page=", number),
    pages: try number_after("pages=", pages),
    body: try body,
  }
}

fn number_after(label: Str, word: Str) -> Int? { (try word.strip_prefix(label)).to_int() }
