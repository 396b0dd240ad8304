// How an exchange is started and passed on, and the offset that it gives, wherever its ends are.
import net
import sockets { Datagrams, Received }
import server/scenarios { wait }
import ../fixtures { token }
import ../main
import ./wire {
  await_start, dial_in, names, receive, send, start_triangle, with_program, with_relay,
}

with scenarios

// A scene's kernel stamps a datagram as it's read. This one says that each probe and echo had been
// in the socket's queue for a while.
data SlowQueue { probe_wait: Duration, echo_wait: Duration }

SlowQueue is Datagrams {
  forward open, set_option, get_option, bind, connect, listen, accept, local_address, accept_sender
  forward set_permissions, join_multicast, leave_multicast, send, send_path, reply_from
  forward receive_local

  fn receive(self, socket: net.Socket, edit into: List<u8>, limit: Int) -> Datagrams.receive {
    outcome = Datagrams.receive(socket, edit into, limit)
    :ok(received) = outcome else return outcome
    waited = if into.starts_with("probe") {
      @probe_wait
    } else if into.starts_with("echo") {
      @echo_wait
    } else {
      0s
    }

    :ok(Received { ..received, time: Clock.now() - waited })
  }
}

fn with_slow_queue(queue: SlowQueue, scene: fn()) {
  with_program(() => with Datagrams = queue { main.main() }, scene)
}

// A scene's machine answers from whichever address was dialed. This one is like a real machine with
// many addresses. Each client dials another, and hears only what's sent from that one.
data ManyAddresses {}

fn dialed_by(client: net.Peer) -> net.Peer {
  port_bytes = (client.endpoint() else panic("a client has a port")).port.be_bytes()
  net.fake_sender([10, 1, port_bytes[0], port_bytes[1]], 8090)
}

ManyAddresses is Datagrams {
  forward open, set_option, get_option, bind, connect, listen, accept, local_address, accept_sender
  forward set_permissions, join_multicast, leave_multicast, send, send_path, receive_local

  fn receive(self, socket: net.Socket, edit into: List<u8>, limit: Int) -> Datagrams.receive {
    outcome = Datagrams.receive(socket, edit into, limit)
    :ok(received) = outcome else return outcome
    is_told = Datagrams.get_option(socket, :packet_info) is :ok(:on)
    sent_to = if is_told { dialed_by(received.sender) } else { received.sender }
    :ok(Received { ..received, sent_to })
  }

  fn reply_from(
    self,
    socket: net.Socket,
    to: net.Peer,
    at: net.Peer,
    bytes: [u8],
  ) -> Datagrams.reply_from {
    if at == dialed_by(to) { _ = Udp.reply(socket, to, bytes) }
    :sent
  }
}

fn with_many_addresses(scene: fn()) {
  with_program(() => with Datagrams = ManyAddresses {} { main.main() }, scene)
}

// Plays an exchange in which bob is 300 ns ahead, each way takes 100 ns beside these holds, and
// expects both ends to be told just that.
fn expect_true_offset(probe_hold: Duration, echo_hold: Duration) {
  id = start_triangle()
  t2 = 1000 + 100 + probe_hold.micros() * 1000 + 300
  t3 = t2 + 50
  t4 = t3 + 100 + echo_hold.micros() * 1000 - 300
  _ = send("ann", "probe {id} 1000")
  expect receive("bob") == "probe {id} 1000\n"
  _ = send("bob", "echo {id} {t2} {t3}")
  expect receive("ann") == "echo {id} {t2} {t3}\n"
  expect send("ann", "done {id} {t4}") == "offset {id} bob 300000 200000\n"
  expect receive("bob") == "offset {id} ann -300000 200000\n"
}

test "each side of each triangle is started, with an id that no other would hit by chance" {
  with_relay(() => {
    dial_in(names)
    wait(10s)
    var sides = List<Text>(), ids = Set<Int>()
    for opener in names {
      while receive(opener).words().list()[..] is ["start", id, responder] {
        sides.push("{opener}-{responder}")
        ids.add(id.to_int() else panic("no id"))
      }
    }

    expect sides.sorted() == ["ann-bob", "ann-bob", "bob-cy", "bob-di", "cy-ann", "di-ann"]
    expect ids.size == 6 and ids.all(id => id > 1 << 48)
  })
}

test "nobody is paired once silence leaves only two stations" {
  with_relay(() => {
    _ = start_triangle()
    for _ in 0..2 {
      _ = await_start("ann", "bob")
      _ = await_start("bob", "cy")
      dial_in(["ann", "bob"])
    }

    expect send("ann", "", 20s) == ""
  })
}

test "an exchange goes through the relay, and both ends learn the offset" {
  with_relay(() => {
    id = start_triangle()
    expect send("ann", "probe {id} 1000") == ""
    expect receive("bob") == "probe {id} 1000\n"
    expect send("bob", "echo {id} 1400 1450") == ""
    expect receive("ann") == "echo {id} 1400 1450\n"
    expect send("ann", "done {id} 1251") == "offset {id} bob 299500 201000\n"
    expect receive("bob") == "offset {id} ann -299500 201000\n"
    expect receive("cy") == ""
  })
}

test "stamps from a stranger, from a third station or sent twice aren't passed on" {
  with_relay(() => {
    id = start_triangle()
    for client in ["stranger", "cy", "bob"] { expect send(client, "probe {id} 1") == "" }
    for stamp in [2, 3] { _ = send("ann", "probe {id} {stamp}") }
    expect receive("bob") == "probe {id} 2\n"
    expect receive("bob") == ""
  })
}

test "a probe is ignored after half of its round, and in the next round" {
  with_relay(() => {
    id = start_triangle()
    wait(5s)
    _ = send("ann", "probe {id} 1")
    expect await_start("bob", "cy") != ""
    expect await_start("ann", "bob") != id
    _ = send("ann", "probe {id} 1")
    expect receive("bob") == ""
  })
}

test "the offset is the same, however long the probe and the echo waited in the relay's queue" {
  queue = SlowQueue { probe_wait: each(0s, 1us, 2.345678s), echo_wait: each(0s, 999us, 1s) }
  with_slow_queue(queue, () => expect_true_offset(queue.probe_wait, queue.echo_wait))
}

test "a datagram that's stamped in the future, as when the date is put back, counts as not held" {
  with_slow_queue(SlowQueue { probe_wait: -1h, echo_wait: 7us }, () => expect_true_offset(0s, 7us))
}

test "a station hears from the relay, whichever of the machine's addresses it dialed" {
  with_many_addresses(() => expect_true_offset(0s, 0s))
}

test "a stranger, a reader and a station that has moved are each answered from where they dialed" {
  with_many_addresses(() => {
    dial_in(names[..3])
    expect send("stranger", "{each("hello", "report")} x") == "denied\n"
    expect send("stranger", "report {token("tess")}").starts_with("report ")
    expect send("stranger", "forget {token("tess")} cy") == "forgot cy\n"
    expect send("di", "hello {token("ann")}") == "welcome ann\n"
    _ = await_start("di", "bob")
  })
}

test "saying hello again doesn't disturb an exchange" {
  with_relay(() => {
    id = start_triangle()
    dial_in(["ann"])
    _ = send("ann", "probe {id} 1")
    expect receive("bob") == "probe {id} 1\n"
  })
}

test "a station that moves can't finish an exchange from either address, and joins the next" {
  with_relay(() => {
    id = start_triangle()
    _ = send("ann", "probe {id} 0")
    _ = send("bob", "echo {id} 0 0")
    expect receive("ann") == "echo {id} 0 0\n"
    expect send("stranger", "hello {token("ann")}") == "welcome ann\n"
    for client in ["stranger", "ann"] { expect send(client, "done {id} 5") == "" }
    _ = await_start("stranger", "bob")
    expect receive("ann") == ""
  })
}

test "an address that dials in as a second station is no longer the first" {
  with_relay(() => {
    dial_in(["ann", "bob"])
    expect send("ann", "hello {token("cy")}") == "welcome cy\n"

    // There are only two clocks, so nobody is paired until ann comes back with a third.
    expect send("bob", "", 11s) == "" and receive("ann") == ""
    expect send("stranger", "report {token("tess")}").contains("ann unmeasured samples=0 absent")
    expect send("stranger", "hello {token("ann")}") == "welcome ann\n"
    _ = await_start("stranger", "bob")
    _ = await_start("ann", "ann")
  })
}

test "one address can't play both ends of an exchange" {
  with_relay(() => {
    id = start_triangle()
    _ = send("ann", "probe {id} 0")
    expect receive("bob") == "probe {id} 0\n"
    expect send("ann", "hello {token("bob")}") == "welcome bob\n"
    for line in ["echo {id} 0 0", "done {id} 0"] { expect send("ann", line) == "" }
  })
}
