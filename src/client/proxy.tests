// A network between one client and the relay, which a test controls. The client dials port 9000.
import net
import tasks
import ../fixtures { dial_relay }

pub data Proxy { front: net.Socket, back: net.Socket }

pub fn Proxy.new() -> Proxy {
  :ok(front) = Udp.listen("127.0.0.1", 9000) else panic("the port is free")
  Proxy { front, back: dial_relay() }
}

// From now on, the relay sees the client at another port.
pub fn Proxy.change_port(edit self) { @back = dial_relay() }

// Passes on the client's next request, and the reply. Returns false if there's none in half a
// second.
pub fn Proxy.pass_request(edit self) -> Bool {
  var request = List<u8>(), reply = List<u8>()
  :ok(_, client) =
    tasks.limit_waits(500ms, () => Udp.receive(@front, edit request, 512)) else return false
  _ = Udp.write(@back, request)
  expect tasks.limit_waits(500ms, () => Udp.receive(@back, edit reply, 1200)) is :ok(_, _)
  _ = Udp.reply(@front, client, reply)
  true
}

data Delayed { due: MonotonicTime, is_request: Bool, bytes: List<u8> }

// Passes everything on until `is_over`, each datagram after its own `delay()`, to within 10 ms.
pub fn Proxy.run(self, delay: fn() -> Duration, is_over: fn() -> Bool) {
  var in_transit = List<Delayed>(), client: net.Peer? = none
  while not is_over() {
    now = Clock.monotonic()
    while receive_now(@front) is some((bytes, sender)) {
      client = sender
      in_transit.push(Delayed { due: now + delay(), is_request: true, bytes })
    }

    while receive_now(@back) is some((bytes, _)) {
      in_transit.push(Delayed { due: now + delay(), is_request: false, bytes })
    }

    for each in in_transit.filter(each => each.due <= now) {
      if each.is_request {
        _ = Udp.write(@back, each.bytes)
      } else {
        _ = Udp.reply(@front, client else panic("a reply follows a request"), each.bytes)
      }
    }

    in_transit.retain(each => each.due > now)
    _ = tasks.sleep(10ms)
  }
}

fn receive_now(socket: net.Socket) -> (List<u8>, net.Peer)? {
  var bytes = List<u8>()
  if Udp.receive_now(socket, edit bytes, 1200) is :ok(_, sender) { (bytes, sender) } else { none }
}
