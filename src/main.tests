// The relay's settings, and how it stops. The other tests that run the real main are in scenes/.
import server/scenarios { checkpoint, run_command, send_sigterm }
import ./fixtures { numbered, settings_for, token }
import ./scenes/wire { dial_in, names, send, with_relay }

with scenarios

// Expects the relay to exit with 2, and with an error that has `problem`.
fn expect_refusal(settings: [Text], problem: Str) {
  scenarios.run(main, autostart: false, () => {
    result = run_command(settings.join(" "))
    expect result.exit_code == 2 and result.stderr.contains(problem)
  })
}

test "a roster that can't be used stops the relay from starting" {
  roster = each<List<Text>>(["a/b"], ["n".repeat(33)], numbered(65))
  expect_refusal(settings_for(roster), "STATIONS: ")
}

test "the relay starts with the shortest or the longest interval, or with no tolerance" {
  (option, value) = each(("--interval", "10ms"), ("--interval", "24h"), ("--tolerance", "0s"))
  with_relay(settings_for(names[..3], [option, value]), () => dial_in(["ann"]))
}

test "an interval that's out of range, or a tolerance in nanoseconds, stops the relay from starting" {
  (option, problem) = each(
    ("--interval 9ms", "must be from 10ms to 24h"),
    ("--interval 24h1ms", "must be from 10ms to 24h"),
    ("--tolerance 50ns", "--tolerance"),
  )

  expect_refusal(settings_for(names[..3], [option]), problem)
}

test "the relay starts with one to four spans, in any order" {
  with_relay(settings_for(names, ["--spans", each("2", "100000,2,3,4")]), () => dial_in(["ann"]))
}

test "spans that aren't one to four different numbers in range stop the relay from starting" {
  spans = each(
    "1",
    "100001",
    "10,10",
    "2,3,4,5,6",
    "10,",
    "10s",
    "",
    ",10",
    "+10",
    "-10",
    "2.5",
    "10,010",
    "9".repeat(30),
  )

  expect_refusal(settings_for(names, ["--spans={spans}"]), "--spans")
}

test "a span that's written with a leading zero is reported without it" {
  with_relay(settings_for(names[..3], ["--interval", "1h", "--spans", "010"]), () => {
    (_, body) = send("stranger", "report {token("tess")}").cut('\n')
    expect body?.lines().get(4) == "span 10 verdict none"
  })
}

test "a shutdown is prompt" {
  with_relay(() => {
    since = checkpoint()
    send_sigterm()
    expect since.exit_codes() == [0] and checkpoint().at - since.at < 1000
  })
}
