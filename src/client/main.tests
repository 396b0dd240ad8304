// The client's token, and the command `forget`.
import server/scenarios { kill, run_command, start_command, udp_listen_at, wait, write_bytes }
import ../fixtures { long_names, token }
import ../request
import ./harness { command, report, tell_client, with_played_relay, with_relay }

with scenarios

type TokenPiece = letter | accent | space | tab | line_end | long_run

test "the client won't run without a token" {
  scenarios.run(main, autostart: false, () => {
    result = run_command("--relay 127.0.0.1:9000 report")
    expect result.exit_code == 2 and result.stderr.contains("TOKEN isn't set")
  })
}

test "a token of several words is an error, and not a wait for a reply that can't come" {
  scenarios.run(main, autostart: false, settings: ["TOKEN=correct horse battery staple"], () => {
    client = start_command("--relay 127.0.0.1:9000 {each("station", "report")}")
    expect client.wait_for_exit(1m) == 2 and client.stderr().contains("TOKEN has to be one word")
  })
}

test "the client refuses just the tokens that the relay couldn't read" (pieces: [TokenPiece]) {
  secret = "x"
    + pieces
      .map(piece => Text(match piece {
        :letter => "x"
        :accent => "é"
        :space => " "
        :tab => "\t"
        :line_end => "\n"
        :long_run => "x".repeat(499)
      }))
      .join("")

  // No report has a thousand pages.
  longest = "report {secret} 999\n"
  is_readable =
    longest.size <= request.max_request_size and request.parse(longest) is :report(_, 999)
  scenarios.run(main, autostart: false, settings: ["TOKEN={secret}"], () => {
    udp_listen_at("relay", 9000)
    client = start_command("--relay 127.0.0.1:9000 {each("station", "report")}")
    expect (request.parse(tell_client("")) is not none) == is_readable
    expect client.exit_code() == if is_readable { none } else { 2 }
  })
}

test "a wrong token, or a relay that's down, is an error" {
  with_relay(["ann"], () => {
    denied = run_command(command("eve", each("station", "report", "forget ann")), program: "client")
    expect denied.exit_code == 1 and denied.stderr.contains("doesn't accept this token")
    kill()
    unanswered = run_command(command("tess", each("report", "forget ann")), program: "client")
    expect unanswered.exit_code == 1 and unanswered.stderr.contains("didn't answer")
  })
}

test "forget prints the name of any station, and any other name is an error" {
  with_relay(["cy", "-x"], () => {
    for name in ["cy", "-x"] {
      known = run_command(command("tess", "forget {name}"), program: "client")
      expect known.exit_code == 0 and known.stdout == "forgot {name}\n"
    }

    unknown = run_command(command("tess", "forget dee"), program: "client")
    expect unknown.exit_code == 1 and unknown.stdout == "" and unknown.stderr.contains("unknown")
  })
}

test "forget refuses a name that no station could have, or a request that's too long, unsent" {
  (token_size, name, problem) = each(
    (16, "a/b", "name has"),
    (16, "é", "name has"),
    (16, "n".repeat(33), "name has"),
    (500, "n".repeat(32), "don't fit"),
    (500, "nnnn", "don't fit"),
    (500, "nnn", ""),
    (471, "n".repeat(32), ""),
  )

  secret = "x".repeat(token_size)
  scenarios.run(main, autostart: false, settings: ["TOKEN={secret}"], () => {
    udp_listen_at("relay", 9000)
    client = start_command("--relay 127.0.0.1:9000 forget {name}")
    sent = tell_client("")
    if problem == "" {
      expect sent.size == 512 and request.parse(sent) == :forget(secret, name)
    } else {
      expect sent == "" and client.exit_code() == 2 and client.stderr().contains(problem)
    }
  })
}

test "forget asks five times, and takes no other message for its reply" {
  with_played_relay("tess", "forget cy", client => {
    ask = "forget {token("tess")} cy\n"
    expect tell_client("") == ask
    for stray in ["", "forgot c\n", "forgot cyd\n", "welcome cy\n"] {
      expect write_bytes("relay", stray, 1100ms).bytes() == ask
    }

    (reply, code, printed) = each(("forgot cy\n", 0, "forgot cy\n"), ("", 1, ""))
    expect write_bytes("relay", reply, 2s).bytes() == ""
    expect client.exit_code() == code and client.stdout() == printed
  })
}

test "several who forget clocks at once, as stations play and others read, leave the rest measured" {
  names = long_names(24)
  with_relay(names, () => {
    _stations = names[..6].map(name => start_command(command(name, "station"), program: "client"))
    wait(6s)
    clients = [
      "report",
      "forget {names[0]}",
      "report",
      "forget {names[1]}",
      "forget {names[0]}",
    ].map(rest => start_command(command("tess", rest), program: "client"))
    expect clients.all(client => client.wait_for_exit(1s) == 0)
    for reader in [0, 2] {
      expect names.all(name => clients[reader].stdout().count("clock {name} ") == 1)
    }

    lines = report()
    for at, name in names[..6] {
      expect lines.contains("clock {name} unmeasured ") == (at < 3)
    }
  })
}
