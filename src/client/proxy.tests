// A network between one client and the relay, which a test controls. The client dials port 9000.
import net
import tasks

pub data Proxy { front: net.Socket, back: net.Socket }

pub fn Proxy.new() -> Proxy {
  :ok(front) = Udp.listen("127.0.0.1", 9000) else panic("the port is free")
  Proxy { front, back: dial_relay() }
}

fn dial_relay() -> net.Socket {
  :ok(socket) = Udp.connect("127.0.0.1", 8090) else panic("the relay is listening")
  socket
}

// From now on, the relay sees the client at another port.
pub fn Proxy.change_port(edit self) { @back = dial_relay() }

// Passes on the client's next request, and the reply. Returns false if there's none in half a
// second.
pub fn Proxy.pass_request(edit self) -> Bool {
  var request = List<u8>(), reply = List<u8>()
  :ok(_, client) =
    tasks.limit_waits(500ms, () => Udp.receive(@front, edit request, 512)) else return false
  _ = Udp.write(@back, request)
  expect tasks.limit_waits(500ms, () => Udp.receive(@back, edit reply, 1200)) is :ok(_, _)
  _ = Udp.reply(@front, client, reply)
  true
}
