// A station needs no memory of its exchanges. It answers each message with a stamp.
import math { tau }
import net
import settings
import ./inbox

const hello_interval = 10s
const wander_period = 5s

// Runs until the process is stopped.
pub fn run(socket: net.Socket, token: settings.Secret, wander: Duration) {
  loop {
    _ = Udp.write(socket, "hello {token.expose()}\n")
    next_hello = Clock.monotonic() + hello_interval
    while inbox.receive(socket, next_hello) is some(message) { answer(socket, message, wander) }
  }
}

fn answer(socket: net.Socket, message: Str, wander: Duration) {
  arrived = stamp(wander)
  reply = match message.words().list() {
    ["start", id, _] => "probe {id} {stamp(wander)}\n"
    ["probe", id, _] => "echo {id} {arrived} {stamp(wander)}\n"
    ["echo", id, _, _] => "done {id} {arrived}\n"
    else => return Console.print(message.trim_end())
  }

  _ = Udp.write(socket, reply)
}

// Reads the clock, in nanoseconds since 1970.
fn stamp(wander: Duration) -> Int {
  now = Clock.now()
  turns = (now - now.round_down(wander_period)).float_seconds() / wander_period.float_seconds()
  swing = wander.float_seconds() * 1e9 * (tau * turns).sin()
  now.micros() * 1000 + (swing.to_int() else panic("the wander is at most 100 ms"))
}
