// Fetches a report a page at a time.
import net
import settings
import ./inbox { Failure }

const max_attempts = 5

data Page { round: Int, number: Int, pages: Int, body: Text }

// Starts again if the relay has meanwhile restarted, or forgotten which report this reader is on.
pub fn fetch_report(socket: net.Socket, token: settings.Secret) -> Text {
  for _ in 0..max_attempts {
    if fetch_pages(socket, token) is some(text) { return text }
  }

  fail Failure.report_kept_changing
}

// Returns none unless all of the pages are of the same report.
fn fetch_pages(socket: net.Socket, token: settings.Secret) -> Text? {
  first = fetch_page(socket, token, 1, _ => false)
  var text = copy first.body
  for number in 2..=first.pages {
    page = fetch_page(socket, token, number, other => other.replaces(first))
    if page.round != first.round or page.replaces(first) { return none }
    text.add(page.body)
  }

  text
}

// Forgetting a clock makes a second report of the same round. If the request for page 1 was resent
// meanwhile, its second reply is the only sign that the later pages will be of that one.
fn Page.replaces(self, first: Page) -> Bool {
  @number == 1 and @round == first.round and self != first
}

// Returns the page with this number, or any other that `ends_wait` accepts.
fn fetch_page(
  socket: net.Socket,
  token: settings.Secret,
  number: Int,
  ends_wait: fn(Page) -> Bool,
) -> Page {
  inbox.ask(socket, "report {token.expose()} {number}\n", message => {
    page = try parse_page(message)
    if page.number == number or ends_wait(page) { page } else { none }
  })
}

fn parse_page(message: Str) -> Page? {
  (heading, body) = message.cut('\n')
  ["report", round, number, pages] = heading.words().list()[..] else return none
  Page {
    round: try number_after("round=", round),
    number: try number_after("page=", number),
    pages: try number_after("pages=", pages),
    body: try body,
  }
}

fn number_after(label: Str, word: Str) -> Int? { (try word.strip_prefix(label)).to_int() }
