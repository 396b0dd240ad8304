// Runs the real client, against the real relay or against one that a test plays.
import server/scenarios { run_command, start_command, udp_listen_at, write_bytes }
import ../fixtures { settings_for, token }
import ../main as relay
import ./main

pub fn with_relay(names: [Text], options: [Text] = [], scene: fn()) {
  scenarios.run(
    relay.main,
    settings: settings_for(names, options),
    other_programs: _ => main.main(),
    scene,
  )
}

pub fn command(name: Str, rest: Str) -> Text { "TOKEN={token(name)} --relay 127.0.0.1:8090 {rest}" }

pub fn report() -> Text {
  run_command(command("tess", "report"), program: "client").stdout
}

// Starts the client against a relay that the test plays, by `tell_client`.
pub fn with_played_relay(name: Str, rest: Str, scene: fn(scenarios.HostProcess)) {
  scenarios.run(main.main, autostart: false, () => {
    udp_listen_at("relay", 9000)
    scene(start_command("TOKEN={token(name)} --relay 127.0.0.1:9000 {rest}"))
  })
}

// Sends the client a datagram, unless it's empty, and returns its next one.
pub fn tell_client(text: Str) -> Text { write_bytes("relay", text, 200ms).bytes().utf8_lossy() }
