// Stations that play whole rounds against the real main, with clocks and paths that a test chooses.
import net
import sim
import tasks
import server/scenarios
import ./main

// What a station's clock and its path to the relay do in one round.
pub data Conditions { ahead: Duration = 0s, to_relay: Duration = 0s, from_relay: Duration = 0s }

// Each way takes this long, beside what its two stations' conditions add.
const least_transit = 1ms

// A station is known by its position in `names`.
pub type Site { names: List<Text>, sockets: List<net.Socket>, team: net.Socket }

fn token(name: Str) -> Text { "the-secret-token-of-{name}" }

// The interval is 1 s. The stations dial in during the relay's first round, which is idle.
pub fn with_site(names: [Text], scene: fn(Site)) {
  sim.set_max_delay(0ms)  // The stamps are made up, so the relay's holds mustn't vary.
  stations = names.map(name => "{name}:{token(name)}").join(",")
  scenarios.run(
    main.main,
    settings: ["--listen", "127.0.0.1:8090", "STATIONS={stations}", "TEAM=tess:{token("tess")}"],
    () => {
      site = Site { names: copy names, sockets: names.map(_ => connect()), team: connect() }
      site.dial_in()
      scene(site)
    },
  )
}

fn connect() -> net.Socket {
  :ok(socket) = Udp.connect("127.0.0.1", 8090) else panic("the relay is listening")
  socket
}

fn receive(socket: net.Socket, limit: Duration = 1ms) -> Text? {
  var bytes = List<u8>()
  outcome = tasks.limit_waits(limit, () => Udp.receive(socket, edit bytes, 1200))
  if outcome is :ok(_, _) { bytes.utf8_lossy() } else { none }
}

// Sends a line, and returns the next one that `to` gets.
fn pass(from: net.Socket, line: Str, to: net.Socket) -> Text {
  _ = Udp.write(from, line)
  receive(to) else panic("no reply to {line}")
}

fn Site.dial_in(self) {
  for at, name in @names {
    expect pass(@sockets[at], "hello {token(name)}", @sockets[at]) == "welcome {name}\n"
  }
}

// Waits for the next round, and plays all of its exchanges.
pub fn Site.play_round(self, conditions: fn(Int) -> Conditions) {
  var starts = List<(Text, Int, Int)>()
  for opener, socket in @sockets {
    while receive(socket, if starts.is_empty() { 2s } else { 1us }) is some(line) {
      ["start", id, name] = line.words().list()[..] else panic("not a start: {line}")
      starts.push((id, opener, @names.find_where(each => each == name) else panic("no {name}")))
    }
  }

  for (id, opener, responder) in starts {
    (near, far) = (conditions(opener), conditions(responder))
    probe_arrives = least_transit + near.to_relay + far.from_relay
    echo_leaves = probe_arrives + 10us
    echo_arrives = echo_leaves + least_transit + far.to_relay + near.from_relay
    (one, other) = (@sockets[opener], @sockets[responder])
    _ = pass(one, "probe {id} {near.stamp(0s)}", other)
    _ = pass(other, "echo {id} {far.stamp(probe_arrives)} {far.stamp(echo_leaves)}", one)
    expect pass(one, "done {id} {near.stamp(echo_arrives)}", one).starts_with("offset ")
    _ = receive(other)
  }

  @dial_in()
}

// What the clock reads, this long into an exchange.
fn Conditions.stamp(self, elapsed: Duration) -> Int { (1h + elapsed + @ahead).micros() * 1000 }

// Waits for the round to end, and returns the report's lines.
pub fn Site.report(self) -> List<Text> {
  _ = tasks.sleep(1s)
  var lines = List<Text>(), number = 0
  loop {
    number += 1
    page = pass(@team, "report {token("tess")} {number}", @team)
    lines.append(page.lines()[1..].map(line => Text(line)))
    if page.lines()[0].ends_with(" pages={number}") { return lines }
  }
}
