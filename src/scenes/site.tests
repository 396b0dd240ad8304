// Stations that play whole rounds against the real main, with clocks and paths that a test chooses.
import net
import sim
import tasks
import server/scenarios
import ../fixtures { dial_relay, settings_for, token }
import ../main
import ../station { Station }
import ../triangle { Link }

// What a station's clock and its path to the relay do in one round.
pub data Conditions {
  ahead: Duration = 0s,
  to_relay: Duration = 0s,
  from_relay: Duration = 0s,
  is_stopped: Bool = false,
}

// Each way takes this long, beside what its two stations' conditions add. It has to cover the
// relay's hold, which the simulator can lengthen by 1 ms in a very busy round.
const least_transit = 2ms

// A station is known by its position in the names, which are in order.
pub data Start { id: Text, opener: Station, responder: Station, came: MonotonicTime }

pub data Site {
  names: List<Text>,
  sockets: List<net.Socket>,
  team: net.Socket,
  bad_links: List<Link> = [],  // Each of these is out by 5 ms.
  starts: List<Start> = [],    // the exchanges of the round that has just begun
  rounds_played: Size = 0,
}

// The interval is 1 s. The stations dial in during the relay's first round, which is idle.
pub fn with_site(names: [Text], spans: Str = "", scene: fn(edit Site)) {
  sim.set_max_delay(0ms)  // The stamps are made up, so the relay's holds mustn't vary.
  options: List<Text> = if spans == "" { [] } else { ["--spans={spans}"] }
  scenarios.run(main.main, settings: settings_for(names, options), () => {
    sockets = names.map(_ => dial_relay())
    var site = Site { names: copy names, sockets, team: dial_relay() }
    site.await_round()
    scene(edit site)
  })
}

// A simulated clock moves on by 1 ms in a very busy round, so a reply has to have longer than that.
fn receive(socket: net.Socket, limit: Duration = 10ms) -> Text? {
  var bytes = List<u8>()
  outcome = tasks.limit_waits(limit, () => Udp.receive(socket, edit bytes, 1200))
  if outcome is :ok(_, _) { bytes.utf8_lossy() } else { none }
}

// Sends a line, and returns the next one that `to` gets.
fn pass(from: net.Socket, line: Str, to: net.Socket) -> Text {
  _ = Udp.write(from, line)
  receive(to) else panic("no reply to {line}")
}

// Keeps the stations present, and waits for the next round to begin.
fn Site.await_round(edit self) {
  for at, name in @names {
    expect pass(@sockets[at], "hello {token(name)}", @sockets[at]) == "welcome {name}\n"
  }

  @starts = tasks.map_index(@names.size, opener => @await_starts(opener)).flat_map(own => own)
}

fn Site.await_starts(self, opener: Station) -> List<Start> {
  var starts = List<Start>()
  while receive(@sockets[opener], if starts.is_empty() { 2s } else { 50ms }) is some(line) {
    ["start", id, name] = line.words().list()[..] else panic("not a start: {line}")
    responder = @names.find_where(each => each == name) else panic("no {name}")
    starts.push(Start { id, opener, responder, came: Clock.monotonic() })
  }

  starts
}

// `midway` runs once the responder has the probe, and before it echoes.
pub fn Site.play_exchange(self, start: Start, conditions: fn(Int) -> Conditions, midway: fn()) {
  Start { id, opener, responder, came: _ } = start
  var near = conditions(opener), far = conditions(responder)
  if @bad_links.any(bad => (bad.low, bad.high) == (opener, responder)) { far.ahead += 5ms }
  if @bad_links.any(bad => (bad.high, bad.low) == (opener, responder)) { near.ahead += 5ms }
  probe_arrives = least_transit + near.to_relay + far.from_relay
  echo_leaves = probe_arrives + 10us
  echo_arrives = echo_leaves + least_transit + far.to_relay + near.from_relay
  (one, other) = (@sockets[opener], @sockets[responder])
  _ = pass(one, "probe {id} {near.stamp(0s)}", other)
  midway()
  _ = pass(other, "echo {id} {far.stamp(probe_arrives)} {far.stamp(echo_leaves)}", one)
  verb = if near.is_stopped { "impossible " } else { "offset " }
  expect pass(one, "done {id} {near.stamp(echo_arrives)}", one).starts_with(verb)
  expect receive(other) is some(answer) and answer.starts_with(verb)
}

// Plays what's left of this round's exchanges.
pub fn Site.play_exchanges(edit self, conditions: fn(Int) -> Conditions) {
  for start in replace(edit @starts, []) {
    @play_exchange(start, conditions, () => {})
  }
}

// Does the same, and waits for the round to end.
pub fn Site.play_round(edit self, conditions: fn(Int) -> Conditions) {
  @play_exchanges(conditions)
  @rounds_played += 1
  @await_round()
}

// The relay's number for the round that has just begun.
pub fn Site.round(self) -> Int { @rounds_played + 2 }

// Plays until the round with this number has ended. `conditions` gets the round and the station.
pub fn Site.play_through(edit self, last: Int, conditions: fn(Int, Int) -> Conditions) {
  for round in @round()..=last { @play_round(station => conditions(round, station)) }
}

// Plays until this round's exchanges are over, and stops before it ends.
pub fn Site.play_into(edit self, round: Int, conditions: fn(Int, Int) -> Conditions) {
  @play_through(round - 1, conditions)
  @play_exchanges(station => conditions(round, station))
}

// The relay hears no more of this round's first exchange.
pub fn Site.lose_an_exchange(edit self) { _ = @starts.remove(0) }

pub fn Site.play_steady_rounds(edit self, rounds: Size) {
  for _ in 0..rounds { @play_round(_ => Conditions {}) }
}

// What the clock reads, this long into an exchange.
fn Conditions.stamp(self, elapsed: Duration) -> Int {
  (if @is_stopped { 1h } else { 1h + elapsed + @ahead }).micros() * 1000
}

pub fn read_page(reader: net.Socket, number: Int) -> Text {
  pass(reader, "report {token("tess")} {number}", reader)
}

pub fn Site.report(self) -> List<Text> {
  var lines = List<Text>(), number = 0
  loop {
    number += 1
    page = read_page(@team, number)
    lines.append(page.lines()[1..].map(line => Text(line)))
    if page.lines()[0].contains(" pages={number} ") { return lines }
  }
}

pub fn Site.forget(self, name: Str) {
  expect pass(@team, "forget {token("tess")} {name}", @team) == "forgot {name}\n"
}
