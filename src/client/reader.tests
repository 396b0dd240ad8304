// Reading a report, from near or far, alone or among others.
import random
import tasks
import server/scenarios { run_command, start_command, wait, write_bytes }
import ../fixtures { dial_relay, long_names, numbered, token }
import ./harness { command, report, tell_client, with_played_relay, with_relay }
import ./proxy { Proxy }

with scenarios

fn start_behind_proxy() -> scenarios.HostProcess {
  start_command("TOKEN={token("tess")} --relay 127.0.0.1:9000 report", program: "client")
}

// Runs a reader whose datagrams each take `delay()`, and expects it to print a whole report.
fn expect_report_from_afar(lines: Int, delay: fn() -> Duration) {
  proxy = Proxy.new()
  reader = start_behind_proxy()
  proxy.run(delay, () => reader.exit_code() is not none)
  expect reader.stderr() == "" and reader.exit_code() == 0
  expect reader.stdout().lines().size == lines and reader.stdout() == report()
}

// With these, a report has 325 lines in 27 pages.
fn with_long_report(scene: fn()) {
  with_relay(long_names(64), ["--spans=10,100,1000,10000"], scene)
}

// Reads the long report over and over, as fast as the relay allows, until it's canceled. If
// `changes_port`, each reading is from a new one, as when the sample client is run again.
fn keep_reading(resends_after: Duration, changes_port: Bool) {
  var socket = dial_relay(), number = 1
  while not tasks.is_canceled() {
    _ = Udp.write(socket, "report {token("tess")} {number}")
    if inbox.receive(socket, Clock.monotonic() + resends_after) is not none {
      number = number % 27 + 1
      if number == 1 and changes_port { socket = dial_relay() }
    }
  }
}

// A page of a report of two. All reports are of one round, so only their ids tell them apart.
fn page(id: Str, number: Int, body: Str) -> Text {
  "report round=1 page={number} pages=2 id={id}\n{body}\n"
}

type Version = a | b
type PageNumber = Int where 1 <= it <= 3

test "a report of several pages is printed whole" {
  names = List.filled_by(64, i => "station-{i.zero_pad(2)}")
  with_relay(names, () => {
    clocks =
      names.map(name => "clock {name} unmeasured samples=0 absent path=unmeasured impossible=0\n")
    expect report() == "verdict none\n" + clocks.join("")
  })
}

test "a distant reader prints a report of two pages" {
  (each_way, interval) = (each(550ms, 1500ms), each("1s", "10ms"))
  with_relay(
    numbered(24),
    ["--interval={interval}"],
    () => expect_report_from_afar(25, () => each_way),
  )
}

test "a reader whose round trips take up to 3 s prints a whole report, in any order of datagrams" (
  seed: Int,
) {
  var rng = random.new(seed)
  most = 1500 - rng.below(1100)
  least = rng.below(most + 1)
  interval = ["10ms", "300ms", "1s", "2s"][rng.below(4)]
  count = 15 + rng.below(50)
  with_relay(numbered(count), ["--interval={interval}"], () => {
    expect_report_from_afar(1 + count, () => 1ms * (least + rng.below(most - least + 1)))
  })
}

test "64 readers who start together all print a long report" {
  with_long_report(() => {
    readers = List.filled_by(64, _ => start_command(command("tess", "report"), program: "client"))
    expect readers.count(reader => reader.wait_for_exit(1m) == 0) == 64
    expect readers.all(reader => reader.stdout().lines().size == 325)
  })
}

test "a reader finishes, near or far, however many of 63 others take all the pages that they can" {
  set_time_limit(120s)
  (others, resends_after) = each((1, 1ms), (8, 7ms), (63, 53ms), (63, 1s))
  each_way = each(0ms, 1500ms)
  changes_port = each(false, true)
  with_long_report(() => {
    tasks.cancel_when(
      () => {
        wait(2s)
        expect_report_from_afar(325, () => each_way)
      },
      () => {
        _ = tasks.map_index(others, at => {
          _ = tasks.sleep(resends_after * at / others)
          keep_reading(resends_after, changes_port)
        })
      },
    )
  })
}

test "a reader gives up within 20 s if there's no relay, or it stops partway" {
  with_played_relay("tess", "report", reader => {
    if each(false, true) {
      expect tell_client("") != "" and tell_client(page("a", 1, "first")) != ""
    }

    expect reader.wait_for_exit(19.5s) == 1 and reader.stdout() == ""
    expect reader.stderr().contains("the relay didn't answer")
  })
}

test "the pages of two reports are never mixed, and a repeated page is printed once" {
  with_played_relay("tess", "report", reader => {
    ask = "report {token("tess")}"
    expect tell_client("") == "{ask} 1\n"
    expect tell_client(page("a", 1, "old")) == "{ask} 2\n"
    expect tell_client(page("b", 2, "second")) == "{ask} 1\n"
    expect tell_client(page("b", 1, "first")) == "{ask} 2\n"
    expect tell_client(page("b", 1, "first")) == ""
    expect tell_client(page("b", 2, "second")) == ""
    expect reader.wait_for_exit(1s) == 0 and reader.stdout() == "first\nsecond\n"
  })
}

test "two reports aren't mixed if a clock is forgotten between two sends of the request for page 1" {
  with_played_relay("tess", "report", reader => {
    ask = "report {token("tess")}"
    expect tell_client("") == "{ask} 1\n"
    expect write_bytes("relay", "", 3600ms).bytes() == "{ask} 1\n"

    // The first reply comes late. By the second, the relay has moved the reader to the new report.
    expect tell_client(page("a", 1, "old")) == "{ask} 2\n"
    if each(true, false) { expect tell_client(page("b", 1, "first")) == "" }
    expect tell_client(page("b", 2, "second")) == "{ask} 1\n"
    expect tell_client(page("b", 1, "first")) == "{ask} 2\n"
    expect tell_client(page("b", 2, "second")) == ""
    expect reader.wait_for_exit(1s) == 0 and reader.stdout() == "first\nsecond\n"
  })
}

test "a reader whose port changes just as a clock is forgotten prints the later report whole" {
  names = numbered(42)
  with_relay(names, ["--interval=10s"], () => {
    _stations = names.map(name => start_command(command(name, "station"), program: "client"))
    wait(42s)
    before = report()
    expect before.starts_with("verdict none\nclock s00 ") and not before.contains("unmeasured")

    var proxy = Proxy.new()
    reader = start_behind_proxy()
    expect proxy.pass_request()
    expect run_command(command("tess", "forget s00"), program: "client").exit_code == 0
    proxy.change_port()
    while proxy.pass_request() {}
    expect reader.exit_code() == 0
    expect names.all(name => reader.stdout().count("clock {name} ") == 1)
    expect reader.stdout() == report() and reader.stdout().contains("clock s00 unmeasured ")
  })
}

test "whatever pages come, in whatever order, the client prints one whole report or nothing" (
  arrivals: [(Version, PageNumber)],
) {
  with_played_relay("tess", "report", reader => {
    expect tell_client("") != ""
    for (version, number) in arrivals.first_items(30)
        + [(Version.a, 1), (Version.a, 2), (Version.a, 3)] {
      _ = tell_client(
        "report round=1 page={number} pages=3 id={version.name}\n{version.name}{number}\n"
      )
    }

    expect (reader.wait_for_exit(1m) else -1, reader.stdout()[..]) is (
      0,
      "a1\na2\na3\n" | "b1\nb2\nb3\n",
    ) | (1, "")
  })
}

test "a report that keeps changing is an error after five tries, and not a hang" {
  with_played_relay("tess", "report", reader => {
    ask = "report {token("tess")}"
    expect tell_client("") == "{ask} 1\n"
    for attempt in 1..=5 {
      expect tell_client(page("{attempt}", 1, "first")) == "{ask} 2\n"
      next = tell_client(page("{attempt + 1}", 2, "second"))
      expect next == if attempt < 5 { "{ask} 1\n" } else { "" }
    }

    expect reader.wait_for_exit(1s) == 1 and reader.stdout() == ""
    expect reader.stderr().contains("kept changing")
  })
}
