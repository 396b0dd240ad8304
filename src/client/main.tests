// These tests run the real relay and the real client together.
import server/scenarios { becomes_true, kill, run_command, start, start_command, wait }
import ../main as relay

with scenarios

fn token(name: Str) -> Text { "the-secret-token-of-{name}" }

fn with_relay(names: [Text], scene: fn()) {
  stations = names.map(name => "{name}:{token(name)}").join(",")
  scenarios.run(
    relay.main,
    settings: ["--listen", "127.0.0.1:8090", "STATIONS={stations}", "TEAM=tess:{token("tess")}"],
    other_programs: _ => main(),
    scene,
  )
}

fn command(name: Str, rest: Str) -> Text { "TOKEN={token(name)} --relay 127.0.0.1:8090 {rest}" }

fn report() -> Text {
  run_command(command("tess", "report"), program: "client").stdout
}

test "stations that all act at once lead the team to the wandering one" {
  names: List<Text> = ["ann", "bob", "cy", "di"]
  with_relay(names, () => {
    stations = names.map(name => {
      wander = if name == "cy" { "50ms" } else { "0s" }
      start_command(command(name, "station --wander {wander}"), program: "client")
    })

    wait(80s)
    expect report().starts_with("verdict wandering cy\nclock cy ")
    expect stations.all(each => each.stdout().contains("\noffset "))
  })
}

test "a report of several pages is printed whole" {
  names = List.filled_by(64, i => "station-{i.zero_pad(2)}")
  with_relay(names, () => {
    clocks = names.map(name => "clock {name} unmeasured samples=0 absent\n")
    expect report() == "verdict none\n" + clocks.join("")
  })
}

test "a wrong token, or a relay that's down, is an error" {
  with_relay(["ann"], () => {
    denied = run_command(command("eve", each("station", "report")), program: "client")
    expect denied.exit_code == 1 and denied.stderr.contains("doesn't accept this token")
    kill()
    unanswered = run_command(command("tess", "report"), program: "client")
    expect unanswered.exit_code == 1 and unanswered.stderr.contains("didn't answer")
  })
}
