// Fetches a report a page at a time.
import net
import settings
import ./inbox { Failure }

const max_attempts = 5

data Page { id: Text, number: Int, pages: Int, body: Text }

// Starts again if the relay has meanwhile restarted, or forgotten which report this reader is on.
pub fn fetch_report(socket: net.Socket, token: settings.Secret) -> Text {
  for _ in 0..max_attempts {
    if fetch_pages(socket, token) is some(text) { return text }
  }

  fail Failure.report_kept_changing
}

// Returns none unless all of the pages are of the same report.
fn fetch_pages(socket: net.Socket, token: settings.Secret) -> Text? {
  first = fetch_page(socket, token, 1)
  var text = copy first.body
  for number in 2..=first.pages {
    page = fetch_page(socket, token, number)
    if page.id != first.id { return none }
    text.add(page.body)
  }

  text
}

fn fetch_page(socket: net.Socket, token: settings.Secret, number: Int) -> Page {
  inbox.ask(socket, "report {token.expose()} {number}\n", message => {
    page = try parse_page(message)
    if page.number == number { page } else { none }
  })
}

fn parse_page(message: Str) -> Page? {
  (heading, body) = message.cut('\n')
  ["report", _, number, pages, id] = heading.words().list()[..] else return none
  Page {
    id: try id.strip_prefix("id="),
    number: try number_after("page=", number),
    pages: try number_after("pages=", pages),
    body: try body,
  }
}

fn number_after(label: Str, word: Str) -> Int? { (try word.strip_prefix(label)).to_int() }
