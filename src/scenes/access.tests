// Who is answered, and what a stranger can learn.
import sim
import tasks
import server/scenarios { checkpoint, main_host, udp_connect_to, wait }
import ../fixtures { settings_with_tokens, token, tokens }
import ./wire { dial_in, names, send, start_triangle, with_relay, without_id }

with scenarios

test "a station dials in with its token" {
  with_relay(() => {
    expect send("ann", "hello {token("ann")}\n") == "welcome ann\n"
    expect send("stranger", "hello x") == "denied\n"
  })
}

test "only the team gets reports, and its tokens don't dial in" {
  with_relay(() => {
    expect send("stranger", "report {each("x", token("ann"))}") == "denied\n"
    expect send("stranger", "hello {token("tess")}") == "denied\n"
    dial_in(["bob"])
    expect without_id(send("stranger", "report {token("tess")}")) == """
      report round=0 page=1 pages=1
      verdict none
      clock ann unmeasured samples=0 absent path=unmeasured impossible=0
      clock bob unmeasured samples=0 present path=unmeasured impossible=0
      clock cy unmeasured samples=0 absent path=unmeasured impossible=0
      clock di unmeasured samples=0 absent path=unmeasured impossible=0

      """
  })
}

test "one name can have two tokens, and one token can be both a station's and the team's" {
  stations = "{tokens(names[..3])},cy:{token("cy-again")}"
  with_relay(settings_with_tokens(stations, tokens(["tess", "ann"])), () => {
    for owner in ["cy", "cy-again"] { expect send("cy", "hello {token(owner)}") == "welcome cy\n" }

    dial_in(["ann"])
    expect send("ann", "forget {token("ann")} bob") == "forgot bob\n"
    report = send("ann", "report {token("ann")}")
    expect report.count("\nclock ") == 3 and report.count("\nclock cy ") == 1
  })
}

test "a datagram that isn't a request gets no reply" {
  with_relay(() => {
    expect send("stranger", each("denied\n", "hello", "hello {"x".repeat(600)}", "\0")) == ""
    expect send("ann", "hello {token("ann")}") == "welcome ann\n"
  })
}

test "a request of 512 bytes is answered, and one of 513 isn't" {
  (size, reply) = each((512, "welcome ann\n"), (513, ""))
  with_relay(() => {
    expect send("ann", "hello {token("ann")}".pad_end(size)) == reply
  })
}

test "a stranger learns nothing, whoever is present and however close its guess" {
  with_relay(() => {
    id = if each(true, false) { start_triangle() } else { "1" }
    for guess in ["ann", token(""), token("an"), token("anne"), token("tes"), token("TESS")] {
      for request in [
        "hello {guess}",
        "report {guess}",
        "report {guess} 2",
        "forget {guess} ann",
        "forget {guess} eve",
      ] {
        expect send("stranger", request) == "denied\n"
      }
    }

    for request in ["probe {id} 1", "echo {id} 1 1", "done {id} 1"] {
      expect send("stranger", request) == ""
    }
  })
}

test "no token is logged, or put in a reply" {
  with_relay(() => {
    since = checkpoint()
    for name in ["ann", "tess", "eve"] {
      for (verb, rest) in [
        ("hello", ""),
        ("report", ""),
        ("forget", " cy"),
        ("forget", " {token(name)}"),
      ] {
        reply = send("stranger", "{verb} {token(name)}{rest}")
        expect reply != "" and not reply.contains(token(""))
      }
    }

    expect since.was_logged("dialed in") and since.places_reached(token("")).is_empty()
  })
}

test "a flood of wrong tokens or of report requests is answered only up to a limit" {
  with_relay(() => {
    (line, limit) = each(
      ("hello x", 30),
      ("hello {token("eve")}", 100),
      ("report {token("tess")}", 200),
      ("forget x cy", 30),
      ("forget {token("eve")} cy", 100),
    )

    // A scene's steps take time, so the relay is paused to have it meet all the requests at once.
    sim.set_max_delay(0ms)
    main_host().pause(5s)
    replies = tasks.map_index(limit + 50, i => {
      udp_connect_to("caller-{i}", 8090)
      send("caller-{i}", line, 8s)
    })

    expect replies.count(reply => reply != "") == limit
    dial_in(["ann"])
  })
}

test "a good token isn't denied because of someone else's guesses" {
  (verb, owner, reply) = each(("hello", "ann", "welcome "), ("report", "tess", "report "))

  // The limit on guesses is for short tokens, and for an IP address, which these clients share.
  with_relay(settings_with_tokens("ann:ann-secret", "tess:tess-secret"), () => {
    for _ in 0..50 { _ = send("stranger", "hello x") }
    expect send("ann", "{verb} {owner}-secret") == ""
    wait(2s)
    expect send("ann", "{verb} {owner}-secret").starts_with(reply)
  })
}
