// Plays stations and readers against the real main, one datagram at a time.
import server/scenarios { udp_connect_to, write_bytes }
import ../fixtures { settings_for, token }
import ../main

pub const names: List<Text> = ["ann", "bob", "cy", "di"]

// Runs the relay with a socket for each of the names, and for a stranger.
pub fn with_relay(settings: [Text] = settings_for(names, ["--interval", "10s"]), scene: fn()) {
  with_program(main.main, settings, scene)
}

pub fn with_program(
  program: concurrent fn() -> u8,
  settings: [Text] = settings_for(names, ["--interval", "10s"]),
  scene: fn(),
) {
  scenarios.run(program, settings: copy settings, () => {
    for client in names + ["stranger"] { udp_connect_to(client, 8090) }
    scene()
  })
}

// Sends a datagram, unless it's empty, and returns the next one that arrives within the limit.
pub fn send(client: Str, line: Str, limit: Duration = 10ms) -> Text {
  write_bytes(client, line, limit).bytes().utf8_lossy()
}

pub fn receive(client: Str) -> Text { send(client, "") }

pub fn dial_in(stations: [Text]) {
  for name in stations {
    expect send(name, "hello {token(name)}") == "welcome {name}\n"
  }
}

// Waits for the relay to have `opener` probe `responder`, and returns the exchange's id.
pub fn await_start(opener: Str, responder: Str) -> Text {
  ["start", id, name] = send(opener, "", 11s).words().list()[..] else panic("no start")
  expect name == responder
  id
}

// Begins a round of ann, bob and cy. Returns the id of the exchange from ann to bob.
pub fn start_triangle() -> Text {
  dial_in(names[..3])
  id = await_start("ann", "bob")
  _ = await_start("bob", "cy")
  _ = await_start("cy", "ann")
  id
}

// Plays an exchange in which the responder is `ahead` by that many nanoseconds. Only the way back
// takes any time, and half of that comes off the offset.
pub fn play(id: Str, opener: Str, responder: Str, ahead: Int, way_back: Int = 0) {
  began = 1_000_000_000
  _ = send(opener, "probe {id} {began}")
  _ = receive(responder)
  _ = send(responder, "echo {id} {began + ahead} {began + ahead}")
  _ = receive(opener)
  expect send(opener, "done {id} {began + way_back}").starts_with("offset {id} ")
  _ = receive(responder)
}

pub fn without_id(page: Str) -> Text {
  (before, id_and_body) = page.cut_text(" id=")
  "{before}\n{id_and_body?.cut('\n').1 else panic("no id")}"
}
