// These tests run the real main on a simulated network and clock.
import net
import sim
import sockets { Datagrams, Received }
import tasks
import server/scenarios {
  checkpoint, kill, main_host, run_command, send_sigterm, start, udp_connect_to, wait, write_bytes,
}
import ./fixtures { long_names, numbered, settings_for, settings_with_tokens, token, tokens }

with scenarios

const names: List<Text> = ["ann", "bob", "cy", "di"]

// Runs the relay with a socket for each of the names, and for a stranger.
fn with_relay(settings: [Text] = settings_for(names, ["--interval", "10s"]), scene: fn()) {
  with_program(main, settings, scene)
}

fn with_program(
  program: concurrent fn() -> u8,
  settings: [Text] = settings_for(names, ["--interval", "10s"]),
  scene: fn(),
) {
  scenarios.run(program, settings: copy settings, () => {
    for client in names + ["stranger"] { udp_connect_to(client, 8090) }
    scene()
  })
}

// Expects the relay to exit with 2, and with an error that has `problem`.
fn expect_refusal(settings: [Text], problem: Str) {
  scenarios.run(main, autostart: false, () => {
    result = run_command(settings.join(" "))
    expect result.exit_code == 2 and result.stderr.contains(problem)
  })
}

// Sends a datagram, unless it's empty, and returns the next one that arrives within the limit.
fn send(client: Str, line: Str, limit: Duration = 10ms) -> Text {
  write_bytes(client, line, limit).bytes().utf8_lossy()
}

fn receive(client: Str) -> Text { send(client, "") }

fn dial_in(stations: [Text]) {
  for name in stations {
    expect send(name, "hello {token(name)}") == "welcome {name}\n"
  }
}

// Waits for the relay to have `opener` probe `responder`, and returns the exchange's id.
fn await_start(opener: Str, responder: Str) -> Text {
  ["start", id, name] = send(opener, "", 11s).words().list()[..] else panic("no start")
  expect name == responder
  id
}

// Begins a round of ann, bob and cy. Returns the id of the exchange from ann to bob.
fn start_triangle() -> Text {
  dial_in(names[..3])
  id = await_start("ann", "bob")
  _ = await_start("bob", "cy")
  _ = await_start("cy", "ann")
  id
}

test "a station dials in with its token" {
  with_relay(() => {
    expect send("ann", "hello {token("ann")}\n") == "welcome ann\n"
    expect send("stranger", "hello x") == "denied\n"
  })
}

test "a flood of wrong tokens or of report requests is answered only up to a limit" {
  with_relay(() => {
    (line, limit) = each(
      ("hello x", 30),
      ("hello {token("eve")}", 100),
      ("report {token("tess")}", 200),
      ("forget x cy", 30),
      ("forget {token("eve")} cy", 100),
    )

    // A scene's steps take time, so the relay is paused to have it meet all the requests at once.
    sim.set_max_delay(0ms)
    main_host().pause(5s)
    replies = tasks.map_index(limit + 50, i => {
      udp_connect_to("caller-{i}", 8090)
      send("caller-{i}", line, 8s)
    })

    expect replies.count(reply => reply != "") == limit
    dial_in(["ann"])
  })
}

test "a good token isn't denied because of someone else's guesses" {
  (verb, owner, reply) = each(("hello", "ann", "welcome "), ("report", "tess", "report "))

  // The limit on guesses is for short tokens, and for an IP address, which these clients share.
  with_relay(settings_with_tokens("ann:ann-secret", "tess:tess-secret"), () => {
    for _ in 0..50 { _ = send("stranger", "hello x") }
    expect send("ann", "{verb} {owner}-secret") == ""
    wait(2s)
    expect send("ann", "{verb} {owner}-secret").starts_with(reply)
  })
}

test "a datagram that isn't a request gets no reply" {
  with_relay(() => {
    expect send("stranger", each("denied\n", "hello", "hello {"x".repeat(600)}", "\0")) == ""
    expect send("ann", "hello {token("ann")}") == "welcome ann\n"
  })
}

test "an exchange goes through the relay, and both ends learn the offset" {
  with_relay(() => {
    id = start_triangle()
    expect send("ann", "probe {id} 1000") == ""
    expect receive("bob") == "probe {id} 1000\n"
    expect send("bob", "echo {id} 1400 1450") == ""
    expect receive("ann") == "echo {id} 1400 1450\n"
    expect send("ann", "done {id} 1251") == "offset {id} bob 299500 201000\n"
    expect receive("bob") == "offset {id} ann -299500 201000\n"
    expect receive("cy") == ""
  })
}

// A scene's kernel stamps a datagram as it's read. This one says that each probe and echo had been
// in the socket's queue for a while.
data SlowQueue { probe_wait: Duration, echo_wait: Duration }

SlowQueue is Datagrams {
  forward open, set_option, get_option, bind, connect, listen, accept, local_address, accept_sender
  forward set_permissions, join_multicast, leave_multicast, send, send_path, reply_from
  forward receive_local

  fn receive(self, socket: net.Socket, edit into: List<u8>, limit: Int) -> Datagrams.receive {
    outcome = Datagrams.receive(socket, edit into, limit)
    :ok(received) = outcome else return outcome
    waited = if into.starts_with("probe") {
      @probe_wait
    } else if into.starts_with("echo") {
      @echo_wait
    } else {
      0s
    }

    :ok(Received { ..received, time: Clock.now() - waited })
  }
}

fn with_slow_queue(queue: SlowQueue, scene: fn()) {
  with_program(() => with Datagrams = queue { main() }, scene)
}

// Plays an exchange in which bob is 300 ns ahead, each way takes 100 ns beside these holds, and
// expects both ends to be told just that.
fn expect_true_offset(probe_hold: Duration, echo_hold: Duration) {
  id = start_triangle()
  t2 = 1000 + 100 + probe_hold.micros() * 1000 + 300
  t3 = t2 + 50
  t4 = t3 + 100 + echo_hold.micros() * 1000 - 300
  _ = send("ann", "probe {id} 1000")
  expect receive("bob") == "probe {id} 1000\n"
  _ = send("bob", "echo {id} {t2} {t3}")
  expect receive("ann") == "echo {id} {t2} {t3}\n"
  expect send("ann", "done {id} {t4}") == "offset {id} bob 300000 200000\n"
  expect receive("bob") == "offset {id} ann -300000 200000\n"
}

test "the offset is the same, however long the probe and the echo waited in the relay's queue" {
  queue = SlowQueue { probe_wait: each(0s, 1us, 2.345678s), echo_wait: each(0s, 999us, 1s) }
  with_slow_queue(queue, () => expect_true_offset(queue.probe_wait, queue.echo_wait))
}

test "a datagram that's stamped in the future, as when the date is put back, counts as not held" {
  with_slow_queue(SlowQueue { probe_wait: -1h, echo_wait: 7us }, () => expect_true_offset(0s, 7us))
}

// A scene's machine answers from whichever address was dialed. This one is like a real machine with
// many addresses. Each client dials another, and hears only what's sent from that one.
data ManyAddresses {}

fn dialed_by(client: net.Peer) -> net.Peer {
  port_bytes = (client.endpoint() else panic("a client has a port")).port.be_bytes()
  net.fake_sender([10, 1, port_bytes[0], port_bytes[1]], 8090)
}

ManyAddresses is Datagrams {
  forward open, set_option, get_option, bind, connect, listen, accept, local_address, accept_sender
  forward set_permissions, join_multicast, leave_multicast, send, send_path, receive_local

  fn receive(self, socket: net.Socket, edit into: List<u8>, limit: Int) -> Datagrams.receive {
    outcome = Datagrams.receive(socket, edit into, limit)
    :ok(received) = outcome else return outcome
    is_told = Datagrams.get_option(socket, :packet_info) is :ok(:on)
    sent_to = if is_told { dialed_by(received.sender) } else { received.sender }
    :ok(Received { ..received, sent_to })
  }

  fn reply_from(
    self,
    socket: net.Socket,
    to: net.Peer,
    at: net.Peer,
    bytes: [u8],
  ) -> Datagrams.reply_from {
    if at == dialed_by(to) { _ = Udp.reply(socket, to, bytes) }
    :sent
  }
}

fn with_many_addresses(scene: fn()) {
  with_program(() => with Datagrams = ManyAddresses {} { main() }, scene)
}

test "a station hears from the relay, whichever of the machine's addresses it dialed" {
  with_many_addresses(() => expect_true_offset(0s, 0s))
}

test "a stranger, a reader and a station that has moved are each answered from where they dialed" {
  with_many_addresses(() => {
    dial_in(names[..3])
    expect send("stranger", "{each("hello", "report")} x") == "denied\n"
    expect send("stranger", "report {token("tess")}").starts_with("report ")
    expect send("stranger", "forget {token("tess")} cy") == "forgot cy\n"
    expect send("di", "hello {token("ann")}") == "welcome ann\n"
    _ = await_start("di", "bob")
  })
}

test "stamps from a stranger, from a third station or sent twice aren't passed on" {
  with_relay(() => {
    id = start_triangle()
    for client in ["stranger", "cy", "bob"] { expect send(client, "probe {id} 1") == "" }
    for stamp in [2, 3] { _ = send("ann", "probe {id} {stamp}") }
    expect receive("bob") == "probe {id} 2\n"
    expect receive("bob") == ""
  })
}

test "both ends are told of stamps that can't be true" {
  with_relay(() => {
    id = start_triangle()
    _ = send("ann", "probe {id} 1000")
    _ = send("bob", "echo {id} 0 500")
    _ = receive("ann")
    expect send("ann", "done {id} 1001") == "impossible {id}\n"
    expect receive("bob") == "impossible {id}\n"
  })
}

test "an exchange counts as impossible just if it was answered so, and once its round has ended" {
  with_relay(() => {
    id = start_triangle()
    _ = send("ann", "probe {id} 1000")
    _ = send("bob", "echo {id} 0 500")
    _ = receive("ann")
    fate = each("answered", "answered and moved", "lost", "late", "moved")
    if fate == "late" { wait(5s) }
    if fate == "moved" { _ = send("di", "hello {token("bob")}") }
    if fate != "lost" {
      for _ in 0..2 { _ = send("ann", "done {id} 1001") }
    }

    if fate == "answered and moved" { _ = send("di", "hello {token("bob")}") }
    expect impossible_counts() == ["0"; 4]
    wait(10s)
    count = if fate.starts_with("answered") { "1" } else { "0" }
    expect impossible_counts() == [count, count, "0", "0"]
  })
}

fn impossible_counts() -> List<Text> {
  report = send("stranger", "report {token("tess")}")
  report.lines().filter_map(line => Text(try line.cut_text(" impossible=").1))
}

test "a probe is ignored after half of its round, and in the next round" {
  with_relay(() => {
    id = start_triangle()
    wait(5s)
    _ = send("ann", "probe {id} 1")
    expect await_start("bob", "cy") != ""
    expect await_start("ann", "bob") != id
    _ = send("ann", "probe {id} 1")
    expect receive("bob") == ""
  })
}

test "a station that moves can't finish an exchange from either address, and joins the next" {
  with_relay(() => {
    id = start_triangle()
    _ = send("ann", "probe {id} 0")
    _ = send("bob", "echo {id} 0 0")
    expect receive("ann") == "echo {id} 0 0\n"
    expect send("stranger", "hello {token("ann")}") == "welcome ann\n"
    for client in ["stranger", "ann"] { expect send(client, "done {id} 5") == "" }
    _ = await_start("stranger", "bob")
    expect receive("ann") == ""
  })
}

test "an address that dials in as a second station is no longer the first" {
  with_relay(() => {
    dial_in(["ann", "bob"])
    expect send("ann", "hello {token("cy")}") == "welcome cy\n"

    // There are only two clocks, so nobody is paired until ann comes back with a third.
    expect send("bob", "", 11s) == "" and receive("ann") == ""
    expect send("stranger", "report {token("tess")}").contains("ann unmeasured samples=0 absent")
    expect send("stranger", "hello {token("ann")}") == "welcome ann\n"
    _ = await_start("stranger", "bob")
    _ = await_start("ann", "ann")
  })
}

test "one address can't play both ends of an exchange" {
  with_relay(() => {
    id = start_triangle()
    _ = send("ann", "probe {id} 0")
    expect receive("bob") == "probe {id} 0\n"
    expect send("ann", "hello {token("bob")}") == "welcome bob\n"
    for line in ["echo {id} 0 0", "done {id} 0"] { expect send("ann", line) == "" }
  })
}

test "saying hello again doesn't disturb an exchange" {
  with_relay(() => {
    id = start_triangle()
    dial_in(["ann"])
    _ = send("ann", "probe {id} 1")
    expect receive("bob") == "probe {id} 1\n"
  })
}

test "nobody is paired once silence leaves only two stations" {
  with_relay(() => {
    _ = start_triangle()
    for _ in 0..2 {
      _ = await_start("ann", "bob")
      _ = await_start("bob", "cy")
      dial_in(["ann", "bob"])
    }

    expect send("ann", "", 20s) == ""
  })
}

fn without_id(page: Str) -> Text {
  (before, id_and_body) = page.cut_text(" id=")
  "{before}\n{id_and_body?.cut('\n').1 else panic("no id")}"
}

test "only the team gets reports, and its tokens don't dial in" {
  with_relay(() => {
    expect send("stranger", "report {each("x", token("ann"))}") == "denied\n"
    expect send("stranger", "hello {token("tess")}") == "denied\n"
    dial_in(["bob"])
    expect without_id(send("stranger", "report {token("tess")}")) == """
      report round=0 page=1 pages=1
      verdict none
      clock ann unmeasured samples=0 absent path=unmeasured impossible=0
      clock bob unmeasured samples=0 present path=unmeasured impossible=0
      clock cy unmeasured samples=0 absent path=unmeasured impossible=0
      clock di unmeasured samples=0 absent path=unmeasured impossible=0

      """
  })
}

type Reader = ann | bob | cy
type ReadingStep = first_page(Reader) | later_page(Reader) | end_of_round

fn round_of_page(reader: Reader, number: Int) -> Text {
  ["report", round, ..] =
    send(reader.name, "report {token("tess")} {number}").words().list()[..] else panic("no report")
  round
}

test "page 1 is up to date, and a reader's later pages match it whatever others ask" (
  steps: [ReadingStep],
) {
  with_relay(() => {
    var rounds_ended = 0, begun = Map<Reader, Text>()

    // Each request takes about 100 ms, and together they mustn't add up to another round.
    for step in steps.first_items(30) {
      match step {
        :first_page(reader) => {
          begun[reader] = "round={rounds_ended}"
          expect round_of_page(reader, 1) == "round={rounds_ended}"
        }
        :later_page(reader) => if begun.get(reader) is some(round) {
          expect round_of_page(reader, 2) == round
        }
        :end_of_round => {
          wait(10s)
          rounds_ended += 1
        }
      }
    }
  })
}

type PageNumber = Int where 1 <= it <= 2
type Mishap = nothing | new_port | forget | end_of_round | restart

test "pages whose headings differ only in their numbers are always of one report" (
  steps: [(Mishap, Reader, PageNumber)],
) {
  // These make two pages. Each step has one more station dial in on each, so the pages of one
  // report always have the same number present, and those of two seldom do.
  roster = long_names(20)
  with_relay(settings_for(roster, ["--interval=10s"]), () => {
    for client in roster { udp_connect_to(client, 8090) }
    var present_in = Map<Text, Int>()
    for at, (mishap, reader, number) in steps.first_items(8) {
      var from = Text(reader.name)
      match mishap {
        :nothing => {}
        :new_port => {
          from = "port-{at}"
          udp_connect_to(from, 8090)
        }
        :forget => _ = send("di", "forget {token("tess")} {roster[at]}")
        :end_of_round => wait(10s)
        :restart => {
          kill()
          start([])
        }
      }

      dial_in([roster[at], roster[19 - at]])
      page = send(from, "report {token("tess")} {number}")
      heading = page.lines()[0].replace(" page={number} ", " ")
      expect heading.contains(" pages=2")
      expect present_in.get_or_insert(heading, page.count(" present ")) == page.count(" present ")
    }
  })
}

test "a report's id has 1 to 20 letters or digits, and isn't used again after a restart" {
  with_relay(() => {
    ids = List.filled_by(2, _ => {
      heading = Text(send("stranger", "report {token("tess")}").lines()[0])
      kill()
      start([])
      Text(
        heading.strip_prefix("report round=0 page=1 pages=1 id=") else panic("no id in {heading}")
      )
    })

    expect ids[0] != ids[1]
    expect ids.all(id => 1 <= id.size <= 20 and id.bytes.all(b => b.is_letter() or b.is_digit()))
  })
}

test "a stranger learns nothing, whoever is present and however close its guess" {
  with_relay(() => {
    id = if each(true, false) { start_triangle() } else { "1" }
    for guess in ["ann", token(""), token("an"), token("anne"), token("tes"), token("TESS")] {
      for request in [
        "hello {guess}",
        "report {guess}",
        "report {guess} 2",
        "forget {guess} ann",
        "forget {guess} eve",
      ] {
        expect send("stranger", request) == "denied\n"
      }
    }

    for request in ["probe {id} 1", "echo {id} 1 1", "done {id} 1"] {
      expect send("stranger", request) == ""
    }
  })
}

test "no token is logged, or put in a reply" {
  with_relay(() => {
    since = checkpoint()
    for name in ["ann", "tess", "eve"] {
      for (verb, rest) in [
        ("hello", ""),
        ("report", ""),
        ("forget", " cy"),
        ("forget", " {token(name)}"),
      ] {
        reply = send("stranger", "{verb} {token(name)}{rest}")
        expect reply != "" and not reply.contains(token(""))
      }
    }

    expect since.was_logged("dialed in") and since.places_reached(token("")).is_empty()
  })
}

// Plays an exchange in which the responder is `ahead` by that many nanoseconds. Only the way back
// takes any time, and half of that comes off the offset.
fn play(id: Str, opener: Str, responder: Str, ahead: Int, way_back: Int = 0) {
  began = 1_000_000_000
  _ = send(opener, "probe {id} {began}")
  _ = receive(responder)
  _ = send(responder, "echo {id} {began + ahead} {began + ahead}")
  _ = receive(opener)
  expect send(opener, "done {id} {began + way_back}").starts_with("offset {id} ")
  _ = receive(responder)
}

test "exchanges become a ranking, and a loop that's out by more than the tolerance is reported" {
  with_relay(() => {
    // The loop is out by the tolerance, by the least that could be more, or by a nanosecond more.
    (miss, way_back) = each((500_000, 0), (500_001, 1), (500_001, 0))
    for bob_ahead in [0, 0, 20_000] {
      dial_in(names[..3])
      ids = [await_start("ann", "bob"), await_start("bob", "cy"), await_start("cy", "ann")]
      play(ids[0], "ann", "bob", bob_ahead)
      play(ids[1], "bob", "cy", -bob_ahead)
      play(ids[2], "cy", "ann", miss, way_back)
    }

    wait(10s)
    lines = send("stranger", "report {token("tess")}").lines().map(line => Text(line))

    // Bob's rate changed by 20 us in 10 s, and the deviation is that over the square root of 2.
    expect lines[2..5] == [
      "clock bob 1.41e-6 samples=1 present path=0 impossible=0",
      "clock ann 0 samples=1 present path=0 impossible=0",
      "clock cy 0 samples=1 present path=0 impossible=0",
    ]
    miss_ps = 1000 * miss - 500 * way_back
    links =
      ["ann bob", "ann cy", "bob cy"].map(ends => "link {ends} failed=1 passed=0 miss_ps={miss_ps}")
    expect lines[6..] == links[..if miss > 500_000 { 3 } else { 0 }]
  })
}

test "a round in which nothing closes still counts, and breaks a run of three" {
  with_relay(() => {
    for is_answered in [true, true, false, true] {
      dial_in(names[..3])
      ids = [await_start("ann", "bob"), await_start("bob", "cy"), await_start("cy", "ann")]
      if not is_answered { continue }
      for at, id in ids { play(id, names[at], names[(at + 1) % 3], 0) }
    }

    wait(10s)
    report = send("stranger", "report {token("tess")}")
    expect report.starts_with("report round=5 ") and report.count("unmeasured samples=0") == 4
  })
}

test "a forget changes nothing unless it has a team token and one name, of a clock with a record" {
  with_relay(() => {
    for _ in 0..3 {
      dial_in(names[..3])
      ids = [await_start("ann", "bob"), await_start("bob", "cy"), await_start("cy", "ann")]
      for at, id in ids { play(id, names[at], names[(at + 1) % 3], 0) }
    }

    dial_in(names[..3])
    wait(10s)
    before = send("stranger", "report {token("tess")}")
    expect before.count(" samples=1 ") == 3
    for (owner, rest, reply) in [
      ("tess", " dee", "unknown\n"),
      ("tess", " a/b", "unknown\n"),
      ("tess", " tess", "unknown\n"),
      ("ann", " cy", "denied\n"),
      ("tess", "", ""),
      ("tess", " cy bob", ""),
    ] {
      expect send("stranger", "forget {token(owner)}{rest}") == reply
      expect send("stranger", "report {token("tess")}") == before
    }

    // This makes a new report, which says the same.
    expect send("stranger", "forget {token("tess")} di") == "forgot di\n"
    expect without_id(send("stranger", "report {token("tess")}")) == without_id(before)
  })
}

test "each side of each triangle is started, with an id that no other would hit by chance" {
  with_relay(() => {
    dial_in(names)
    wait(10s)
    var sides = List<Text>(), ids = Set<Int>()
    for opener in names {
      while receive(opener).words().list()[..] is ["start", id, responder] {
        sides.push("{opener}-{responder}")
        ids.add(id.to_int() else panic("no id"))
      }
    }

    expect sides.sorted() == ["ann-bob", "ann-bob", "bob-cy", "bob-di", "cy-ann", "di-ann"]
    expect ids.size == 6 and ids.all(id => id > 1 << 48)
  })
}

test "a roster that can't be used stops the relay from starting" {
  roster = each<List<Text>>(["a/b"], ["n".repeat(33)], numbered(65))
  expect_refusal(settings_for(roster), "STATIONS: ")
}

test "the relay starts with one to four spans, in any order" {
  with_relay(settings_for(names, ["--spans", each("2", "100000,2,3,4")]), () => dial_in(["ann"]))
}

test "any other spans stop the relay from starting" {
  spans = each(
    "1",
    "100001",
    "10,10",
    "2,3,4,5,6",
    "10,",
    "10s",
    "",
    ",10",
    "+10",
    "-10",
    "2.5",
    "10,010",
    "9".repeat(30),
  )

  expect_refusal(settings_for(names, ["--spans={spans}"]), "--spans")
}

test "a shutdown is prompt" {
  with_relay(() => {
    since = checkpoint()
    send_sigterm()
    expect since.exit_codes() == [0] and checkpoint().at - since.at < 1000
  })
}

test "the relay starts with the shortest or the longest interval, or with no tolerance" {
  (option, value) = each(("--interval", "10ms"), ("--interval", "24h"), ("--tolerance", "0s"))
  with_relay(settings_for(names[..3], [option, value]), () => dial_in(["ann"]))
}

test "an interval that's out of range, or a tolerance in nanoseconds, stops the relay from starting" {
  (option, problem) = each(
    ("--interval 9ms", "must be from 10ms to 24h"),
    ("--interval 24h1ms", "must be from 10ms to 24h"),
    ("--tolerance 50ns", "--tolerance"),
  )

  expect_refusal(settings_for(names[..3], [option]), problem)
}

test "a span that's written with a leading zero is reported without it" {
  with_relay(settings_for(names[..3], ["--interval", "1h", "--spans", "010"]), () => {
    (_, body) = send("stranger", "report {token("tess")}").cut('\n')
    expect body?.lines().get(4) == "span 10 verdict none"
  })
}

test "page 0 has just the heading, and a request for a negative page gets no reply" {
  with_relay(settings_for(names[..3], ["--interval", "1h", "--spans", "010"]), () => {
    first = send("stranger", "report {token("tess")}")
    id = first.lines()[0].cut_text(" id=").1 else panic("no id")
    expect send("stranger", "report {token("tess")} 0") == "report round=0 page=0 pages=1 id={id}\n"
    expect send("stranger", "report {token("tess")} -1") == ""
  })
}

test "a request of 512 bytes is answered, and one of 513 isn't" {
  (size, reply) = each((512, "welcome ann\n"), (513, ""))
  with_relay(() => {
    expect send("ann", "hello {token("ann")}".pad_end(size)) == reply
  })
}

test "one name can have two tokens, and one token can be both a station's and the team's" {
  stations = "{tokens(names[..3])},cy:{token("cy-again")}"
  with_relay(settings_with_tokens(stations, tokens(["tess", "ann"])), () => {
    for owner in ["cy", "cy-again"] { expect send("cy", "hello {token(owner)}") == "welcome cy\n" }

    dial_in(["ann"])
    expect send("ann", "forget {token("ann")} bob") == "forgot bob\n"
    report = send("ann", "report {token("ann")}")
    expect report.count("\nclock ") == 3 and report.count("\nclock cy ") == 1
  })
}
