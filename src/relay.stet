// The relay's one loop, which owns the socket and all of the state.
import net
import server/auth
import server/auth_throttle
import server/config
import ./request { max_request_size }
import ./roster { Roster }

pub data Relay { socket: net.Socket, station_tokens: config.Tokens, roster: Roster }

// Returns when it's canceled, or the socket fails.
pub fn Relay.serve(edit self) {
  loop {
    var bytes = List<u8>()
    match Udp.receive(@socket, edit bytes, max_request_size) {
      :ok(_, sender) => @handle(sender, bytes)
      :refused | :timed_out => {}
      :closed | :canceled | :malformed => return
    }
  }
}

// Anything that isn't a request gets no reply, so that two servers can't keep each other busy.
fn Relay.handle(edit self, sender: net.Peer, datagram: [u8]) {
  match request.parse(datagram) else return {
    :hello(token) => @greet(sender, token)
  }
}

fn Relay.greet(edit self, sender: net.Peer, token: Str) {
  name = token_owner(sender, token, @station_tokens) else return @deny(sender)
  station = @roster.find(name) else panic("the roster has every name that has a token")
  @roster.dial_in(station, sender, Clock.monotonic())
  @send(sender, "welcome {name}")
}

fn token_owner(sender: net.Peer, token: Str, tokens: config.Tokens) -> Text? {
  source = auth_throttle.from_forwarded((try sender.endpoint()).address)
  outcome = auth_throttle.attempt(
    source.unless_long_token_text(token),
    () => auth.verify_token_text(token, tokens).map(found => copy found.subject),
  )
  if outcome is :valid(name) { name } else { none }
}

// This is all that a stranger can get. It's no longer than the shortest request, so forging a
// sender's address gains nothing for a flood.
fn Relay.deny(self, sender: net.Peer) { @send(sender, "denied") }

// A datagram that can't be sent is like one that the network loses, which the protocol allows for.
fn Relay.send(self, to: net.Peer, line: Str) { _ = Udp.reply(@socket, to, "{line}\n") }
