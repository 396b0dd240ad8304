// These tests run the real relay and the real client together.
import server/scenarios {
  becomes_true, checkpoint, kill, run_command, start, start_command, udp_listen_at, wait,
  write_bytes,
}
import random
import tasks
import ../fixtures { dial_relay, long_names, numbered, settings_for, token }
import ../main as relay
import ../request
import ./proxy { Proxy }

with scenarios

fn with_relay(names: [Text], options: [Text] = [], scene: fn()) {
  scenarios.run(
    relay.main,
    settings: settings_for(names, options),
    other_programs: _ => main(),
    scene,
  )
}

fn command(name: Str, rest: Str) -> Text { "TOKEN={token(name)} --relay 127.0.0.1:8090 {rest}" }

fn report() -> Text {
  run_command(command("tess", "report"), program: "client").stdout
}

test "stations that all act at once lead the team to the wandering one" {
  names: List<Text> = ["ann", "bob", "cy", "di"]
  with_relay(names, () => {
    stations = names.map(name => {
      wander = if name == "cy" { "50ms" } else { "0s" }
      start_command(command(name, "station --wander {wander}"), program: "client")
    })

    wait(80s)
    expect report().starts_with("verdict wandering cy\nclock cy ")
    expect stations.all(each => each.stdout().contains("\noffset "))
  })
}

test "a report of several pages is printed whole" {
  names = List.filled_by(64, i => "station-{i.zero_pad(2)}")
  with_relay(names, () => {
    clocks =
      names.map(name => "clock {name} unmeasured samples=0 absent path=unmeasured impossible=0\n")
    expect report() == "verdict none\n" + clocks.join("")
  })
}

test "a wrong token, or a relay that's down, is an error" {
  with_relay(["ann"], () => {
    denied = run_command(command("eve", each("station", "report", "forget ann")), program: "client")
    expect denied.exit_code == 1 and denied.stderr.contains("doesn't accept this token")
    kill()
    unanswered = run_command(command("tess", each("report", "forget ann")), program: "client")
    expect unanswered.exit_code == 1 and unanswered.stderr.contains("didn't answer")
  })
}

test "forget prints the name of any station, and any other name is an error" {
  with_relay(["cy", "-x"], () => {
    for name in ["cy", "-x"] {
      known = run_command(command("tess", "forget {name}"), program: "client")
      expect known.exit_code == 0 and known.stdout == "forgot {name}\n"
    }

    unknown = run_command(command("tess", "forget dee"), program: "client")
    expect unknown.exit_code == 1 and unknown.stdout == "" and unknown.stderr.contains("unknown")
  })
}

test "several who forget clocks at once, as stations play and others read, leave the rest measured" {
  names = long_names(24)
  with_relay(names, () => {
    _stations = names[..6].map(name => start_command(command(name, "station"), program: "client"))
    wait(6s)
    clients = [
      "report",
      "forget {names[0]}",
      "report",
      "forget {names[1]}",
      "forget {names[0]}",
    ].map(rest => start_command(command("tess", rest), program: "client"))
    expect clients.all(client => client.wait_for_exit(1s) == 0)
    for reader in [0, 2] {
      expect names.all(name => clients[reader].stdout().count("clock {name} ") == 1)
    }

    lines = report()
    for at, name in names[..6] {
      expect lines.contains("clock {name} unmeasured ") == (at < 3)
    }
  })
}

fn start_behind_proxy() -> scenarios.HostProcess {
  start_command("TOKEN={token("tess")} --relay 127.0.0.1:9000 report", program: "client")
}

test "a reader whose port changes just as a clock is forgotten prints the later report whole" {
  names = numbered(42)
  with_relay(names, ["--interval=10s"], () => {
    _stations = names.map(name => start_command(command(name, "station"), program: "client"))
    wait(42s)
    before = report()
    expect before.starts_with("verdict none\nclock s00 ") and not before.contains("unmeasured")

    var proxy = Proxy.new()
    reader = start_behind_proxy()
    expect proxy.pass_request()
    expect run_command(command("tess", "forget s00"), program: "client").exit_code == 0
    proxy.change_port()
    while proxy.pass_request() {}
    expect reader.exit_code() == 0
    expect names.all(name => reader.stdout().count("clock {name} ") == 1)
    expect reader.stdout() == report() and reader.stdout().contains("clock s00 unmeasured ")
  })
}

// Runs a reader whose datagrams each take `delay()`, and expects it to print a whole report.
fn expect_report_from_afar(lines: Int, delay: fn() -> Duration) {
  proxy = Proxy.new()
  reader = start_behind_proxy()
  proxy.run(delay, () => reader.exit_code() is not none)
  expect reader.stderr() == "" and reader.exit_code() == 0
  expect reader.stdout().lines().size == lines and reader.stdout() == report()
}

test "a distant reader prints a report of two pages" {
  (each_way, interval) = (each(550ms, 1500ms), each("1s", "10ms"))
  with_relay(
    numbered(24),
    ["--interval={interval}"],
    () => expect_report_from_afar(25, () => each_way),
  )
}

test "so does any whose round trips take up to 3 s, though its datagrams overtake each other" (
  seed: Int,
) {
  var rng = random.new(seed)
  most = 1500 - rng.below(1100)
  least = rng.below(most + 1)
  interval = ["10ms", "300ms", "1s", "2s"][rng.below(4)]
  count = 15 + rng.below(50)
  with_relay(numbered(count), ["--interval={interval}"], () => {
    expect_report_from_afar(1 + count, () => 1ms * (least + rng.below(most - least + 1)))
  })
}

// With these, a report has 325 lines in 27 pages.
fn with_long_report(scene: fn()) {
  with_relay(long_names(64), ["--spans=10,100,1000,10000"], scene)
}

test "64 readers who start together all print a long report" {
  with_long_report(() => {
    readers = List.filled_by(64, _ => start_command(command("tess", "report"), program: "client"))
    expect readers.count(reader => reader.wait_for_exit(1m) == 0) == 64
    expect readers.all(reader => reader.stdout().lines().size == 325)
  })
}

// Reads the long report over and over, as fast as the relay allows, until it's canceled. If
// `changes_port`, each reading is from a new one, as when the sample client is run again.
fn keep_reading(resends_after: Duration, changes_port: Bool) {
  var socket = dial_relay(), number = 1
  while not tasks.is_canceled() {
    _ = Udp.write(socket, "report {token("tess")} {number}")
    if inbox.receive(socket, Clock.monotonic() + resends_after) is not none {
      number = number % 27 + 1
      if number == 1 and changes_port { socket = dial_relay() }
    }
  }
}

test "a reader finishes, near or far, however many of 63 others take all the pages that they can" {
  set_time_limit(120s)
  (others, resends_after) = each((1, 1ms), (8, 7ms), (63, 53ms), (63, 1s))
  each_way = each(0ms, 1500ms)
  changes_port = each(false, true)
  with_long_report(() => {
    tasks.cancel_when(
      () => {
        wait(2s)
        expect_report_from_afar(325, () => each_way)
      },
      () => {
        _ = tasks.map_index(others, at => {
          _ = tasks.sleep(resends_after * at / others)
          keep_reading(resends_after, changes_port)
        })
      },
    )
  })
}

test "a reader gives up within 20 s if there's no relay, or it stops partway" {
  with_played_relay("tess", "report", reader => {
    if each(false, true) {
      expect answer("") != "" and answer(page("a", 1, "first")) != ""
    }

    expect reader.wait_for_exit(19.5s) == 1 and reader.stdout() == ""
    expect reader.stderr().contains("the relay didn't answer")
  })
}

test "a token of several words is an error, and not a wait for a reply that can't come" {
  scenarios.run(main, autostart: false, settings: ["TOKEN=correct horse battery staple"], () => {
    client = start_command("--relay 127.0.0.1:9000 {each("station", "report")}")
    expect client.wait_for_exit(1m) == 2 and client.stderr().contains("TOKEN has to be one word")
  })
}

// Starts the client against a relay that the test plays, by `answer`.
fn with_played_relay(name: Str, rest: Str, scene: fn(scenarios.HostProcess)) {
  scenarios.run(main, autostart: false, () => {
    udp_listen_at("relay", 9000)
    scene(start_command("TOKEN={token(name)} --relay 127.0.0.1:9000 {rest}"))
  })
}

// Sends the client a datagram, unless it's empty, and returns its next one.
fn answer(text: Str) -> Text { write_bytes("relay", text, 200ms).bytes().utf8_lossy() }

type TokenPiece = letter | accent | space | tab | line_end | long_run

test "the client refuses just the tokens that the relay couldn't read" (pieces: [TokenPiece]) {
  secret = "x"
    + pieces
      .map(piece => Text(match piece {
        :letter => "x"
        :accent => "é"
        :space => " "
        :tab => "\t"
        :line_end => "\n"
        :long_run => "x".repeat(499)
      }))
      .join("")

  // No report has a thousand pages.
  longest = "report {secret} 999\n"
  is_readable =
    longest.size <= request.max_request_size and request.parse(longest) is :report(_, 999)
  scenarios.run(main, autostart: false, settings: ["TOKEN={secret}"], () => {
    udp_listen_at("relay", 9000)
    client = start_command("--relay 127.0.0.1:9000 {each("station", "report")}")
    expect (request.parse(answer("")) is not none) == is_readable
    expect client.exit_code() == if is_readable { none } else { 2 }
  })
}

test "forget refuses a name that no station could have, or a request that's too long, unsent" {
  (token_size, name, problem) = each(
    (16, "a/b", "name has"),
    (16, "é", "name has"),
    (16, "n".repeat(33), "name has"),
    (500, "n".repeat(32), "don't fit"),
    (500, "nnnn", "don't fit"),
    (500, "nnn", ""),
    (471, "n".repeat(32), ""),
  )

  secret = "x".repeat(token_size)
  scenarios.run(main, autostart: false, settings: ["TOKEN={secret}"], () => {
    udp_listen_at("relay", 9000)
    client = start_command("--relay 127.0.0.1:9000 forget {name}")
    sent = answer("")
    if problem == "" {
      expect sent.size == 512 and request.parse(sent) == :forget(secret, name)
    } else {
      expect sent == "" and client.exit_code() == 2 and client.stderr().contains(problem)
    }
  })
}

test "forget asks five times, and takes no other message for its reply" {
  with_played_relay("tess", "forget cy", client => {
    ask = "forget {token("tess")} cy\n"
    expect answer("") == ask
    for stray in ["", "forgot c\n", "forgot cyd\n", "welcome cy\n"] {
      expect write_bytes("relay", stray, 1100ms).bytes() == ask
    }

    (reply, code, printed) = each(("forgot cy\n", 0, "forgot cy\n"), ("", 1, ""))
    expect write_bytes("relay", reply, 2s).bytes() == ""
    expect client.exit_code() == code and client.stdout() == printed
  })
}

// A page of a report of two. All reports are of one round, so only their ids tell them apart.
fn page(id: Str, number: Int, body: Str) -> Text {
  "report round=1 page={number} pages=2 id={id}\n{body}\n"
}

test "the pages of two reports are never mixed, and a repeated page is printed once" {
  with_played_relay("tess", "report", reader => {
    ask = "report {token("tess")}"
    expect answer("") == "{ask} 1\n"
    expect answer(page("a", 1, "old")) == "{ask} 2\n"
    expect answer(page("b", 2, "second")) == "{ask} 1\n"
    expect answer(page("b", 1, "first")) == "{ask} 2\n"
    expect answer(page("b", 1, "first")) == ""
    expect answer(page("b", 2, "second")) == ""
    expect reader.wait_for_exit(1s) == 0 and reader.stdout() == "first\nsecond\n"
  })
}

test "nor are they mixed if a clock is forgotten between two sends of the request for page 1" {
  with_played_relay("tess", "report", reader => {
    ask = "report {token("tess")}"
    expect answer("") == "{ask} 1\n"
    expect write_bytes("relay", "", 3600ms).bytes() == "{ask} 1\n"

    // The first reply comes late. By the second, the relay has moved the reader to the new report.
    expect answer(page("a", 1, "old")) == "{ask} 2\n"
    if each(true, false) { expect answer(page("b", 1, "first")) == "" }
    expect answer(page("b", 2, "second")) == "{ask} 1\n"
    expect answer(page("b", 1, "first")) == "{ask} 2\n"
    expect answer(page("b", 2, "second")) == ""
    expect reader.wait_for_exit(1s) == 0 and reader.stdout() == "first\nsecond\n"
  })
}

type Version = a | b
type PageNumber = Int where 1 <= it <= 3

test "whatever pages come, in whatever order, the client prints one whole report or nothing" (
  arrivals: [(Version, PageNumber)],
) {
  with_played_relay("tess", "report", reader => {
    expect answer("") != ""
    for (version, number) in arrivals.first_items(30)
        + [(Version.a, 1), (Version.a, 2), (Version.a, 3)] {
      _ = answer("report round=1 page={number} pages=3 id={version.name}\n{version.name}{number}\n")
    }

    expect (reader.wait_for_exit(1m) else -1, reader.stdout()[..]) is (
      0,
      "a1\na2\na3\n" | "b1\nb2\nb3\n",
    ) | (1, "")
  })
}

test "a report that keeps changing is an error after five tries, and not a hang" {
  with_played_relay("tess", "report", reader => {
    ask = "report {token("tess")}"
    expect answer("") == "{ask} 1\n"
    for attempt in 1..=5 {
      expect answer(page("{attempt}", 1, "first")) == "{ask} 2\n"
      next = answer(page("{attempt + 1}", 2, "second"))
      expect next == if attempt < 5 { "{ask} 1\n" } else { "" }
    }

    expect reader.wait_for_exit(1s) == 1 and reader.stdout() == ""
    expect reader.stderr().contains("kept changing")
  })
}

test "a station's stamps are the time of day, in nanoseconds" {
  with_played_relay("ann", "station", _ => {
    expect answer("") == "hello {token("ann")}\n"
    (message, verb, count) =
      each(("start 7 bob", "probe", 1), ("probe 7 1", "echo", 2), ("echo 7 1 2", "done", 1))
    earliest = checkpoint().at * 1_000_000
    reply = answer(message)
    latest = checkpoint().at * 1_000_000
    words = reply.words().list()
    expect words[..2] == [verb, "7"] and words.size == 2 + count
    expect words[2..].all(word => word.to_int() is some(stamp) and earliest <= stamp <= latest)
  })
}

// A scene's work takes no time. On this clock, a microsecond passes between any two readings.
shared type TickingClock { readings: Int = 0 }

TickingClock is Clock {
  forward monotonic, monotonic_micros

  fn now(edit self) -> Moment {
    @readings += 1
    Moment.epoch() + 1us * @readings
  }
}

test "an echo is stamped again as it leaves, so the responder's own time isn't taken for transit" {
  scenarios.run(() => with Clock = TickingClock {} { main() }, autostart: false, () => {
    udp_listen_at("relay", 9000)
    _ = start_command("TOKEN={token("ann")} --relay 127.0.0.1:9000 station")
    expect answer("") == "hello {token("ann")}\n"
    expect answer("probe 7 1") == "echo 7 1000 2000\n"
  })
}

test "the client won't run without a token" {
  scenarios.run(main, autostart: false, () => {
    result = run_command("--relay 127.0.0.1:9000 report")
    expect result.exit_code == 2 and result.stderr.contains("TOKEN isn't set")
  })
}

test "a station runs with a wander of 100 ms" {
  with_played_relay("ann", "station --wander 100ms", client => {
    expect answer("") == "hello {token("ann")}\n"
    expect answer("start 7 bob").starts_with("probe 7 ") and client.exit_code() is none
  })
}

test "a station refuses a wander of over 100 ms" {
  with_played_relay("ann", "station --wander 101ms", client => {
    expect client.wait_for_exit(1s) == 2 and client.stderr().contains("must be from 0s to 100ms")
  })
}
