// These tests run the real main on a simulated network and clock.
import server/scenarios { checkpoint, run_command, send_sigterm, udp_connect_to, write_bytes }

with scenarios

const names: List<Text> = ["ann", "bob", "cy", "di"]

fn token(name: Str) -> Text { "the-secret-token-of-{name}" }

fn tokens(owners: [Text]) -> Text { owners.map(name => "{name}:{token(name)}").join(",") }

fn with_relay(scene: fn()) {
  scenarios.run(main, settings: ["--listen", "127.0.0.1:8090", "STATIONS={tokens(names)}"], () => {
    for client in names + ["stranger"] { udp_connect_to(client, 8090) }
    scene()
  })
}

// Sends a datagram, unless it's empty, and returns the next one that arrives within the limit.
fn send(client: Str, line: Str, limit: Duration = 10ms) -> Text {
  write_bytes(client, line, limit).bytes().utf8_lossy()
}

test "a station dials in with its token" {
  with_relay(() => {
    expect send("ann", "hello {token("ann")}\n") == "welcome ann\n"
    expect send("stranger", "hello x") == "denied\n"
  })
}

test "a datagram that isn't a request gets no reply" {
  with_relay(() => {
    expect send("stranger", each("denied\n", "hello", "hello {"x".repeat(600)}", "\0")) == ""
    expect send("ann", "hello {token("ann")}") == "welcome ann\n"
  })
}

test "a roster that can't be used stops the relay from starting" {
  scenarios.run(main, autostart: false, () => {
    roster = tokens(each(["a/b"], ["n".repeat(33)], List.filled_by(65, i => "s{i}")))
    result = run_command("STATIONS={roster} --listen 127.0.0.1:8090")
    expect result.exit_code == 2 and result.stderr.contains("STATIONS: ")
  })
}

test "a shutdown is prompt" {
  with_relay(() => {
    since = checkpoint()
    send_sigterm()
    expect since.exit_codes() == [0] and checkpoint().at - since.at < 1000
  })
}
