// The sample station's stamps and its wander.
import server/scenarios { checkpoint, start_command, udp_listen_at, wait }
import ../fixtures { token }
import ./harness { command, report, tell_client, with_played_relay, with_relay }
import ./main

with scenarios

// A scene's work takes no time. On this clock, a microsecond passes between any two readings.
shared type TickingClock { readings: Int = 0 }

TickingClock is Clock {
  forward monotonic, monotonic_micros

  fn now(edit self) -> Moment {
    @readings += 1
    Moment.epoch() + 1us * @readings
  }
}

test "a station's stamps are the time of day, in nanoseconds" {
  with_played_relay("ann", "station", _ => {
    expect tell_client("") == "hello {token("ann")}\n"
    (message, verb, count) =
      each(("start 7 bob", "probe", 1), ("probe 7 1", "echo", 2), ("echo 7 1 2", "done", 1))
    earliest = checkpoint().at * 1_000_000
    reply = tell_client(message)
    latest = checkpoint().at * 1_000_000
    words = reply.words().list()
    expect words[..2] == [verb, "7"] and words.size == 2 + count
    expect words[2..].all(word => word.to_int() is some(stamp) and earliest <= stamp <= latest)
  })
}

test "an echo is stamped again as it leaves, so the responder's own time isn't taken for transit" {
  scenarios.run(() => with Clock = TickingClock {} { main.main() }, autostart: false, () => {
    udp_listen_at("relay", 9000)
    _ = start_command("TOKEN={token("ann")} --relay 127.0.0.1:9000 station")
    expect tell_client("") == "hello {token("ann")}\n"
    expect tell_client("probe 7 1") == "echo 7 1000 2000\n"
  })
}

test "a station runs with a wander of 100 ms" {
  with_played_relay("ann", "station --wander 100ms", client => {
    expect tell_client("") == "hello {token("ann")}\n"
    expect tell_client("start 7 bob").starts_with("probe 7 ") and client.exit_code() is none
  })
}

test "a station refuses a wander of over 100 ms" {
  with_played_relay("ann", "station --wander 101ms", client => {
    expect client.wait_for_exit(1s) == 2 and client.stderr().contains("must be from 0s to 100ms")
  })
}

test "stations that all act at once lead the team to the wandering one" {
  names: List<Text> = ["ann", "bob", "cy", "di"]
  with_relay(names, () => {
    stations = names.map(name => {
      wander = if name == "cy" { "50ms" } else { "0s" }
      start_command(command(name, "station --wander {wander}"), program: "client")
    })

    wait(80s)
    expect report().starts_with("verdict wandering cy\nclock cy ")
    expect stations.all(each => each.stdout().contains("\noffset "))
  })
}
