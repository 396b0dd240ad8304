// client --relay HOST:PORT station [--wander 5ms]
// client --relay HOST:PORT report
// client --relay HOST:PORT forget NAME
//
// A station that lends this machine's clock to the relay, and the team's requests. Each takes its
// token from TOKEN.
import cli
import io
import net
import settings
import ../request { max_request_size }
import ../station as stations
import ./inbox { Failure }
import ./reader
import ./station

// Talks to a clock relay.
data Options {
  relay: settings.Peer,  // where the relay listens
  command: Command,
}

Options is cli.Cli { command as "COMMAND" }

type Command =
  | station(StationOptions)    // take part in exchanges, and print the offsets
  | report                     // print the ranking and the bad links
  | forget(name: cli.AnyText)  // have the relay forget a clock's record

data StationOptions {
  wander: Wander = 0s,  // for a trial, swing the clock this far each way
}

type Wander = Duration where 0s <= it <= 100ms, "must be from 0s to 100ms"

// This leaves room for the rest of a request, which has at most 512 bytes.
const max_token_size = 500

// The relay doesn't answer a request that it can't read, so nothing else would point to the token.
fn fits_in_request(token: Str) -> Bool {
  token.words().count() == 1 and token.size <= max_token_size
}

fn forget_request(token: settings.Secret, name: Str) -> Text { "forget {token.expose()} {name}\n" }

fn forget(socket: net.Socket, token: settings.Secret, name: Str) {
  is_known = inbox.ask(socket, forget_request(token, name), message => {
    if message == "forgot {name}\n" { true } else if message == "unknown\n" { false } else { none }
  })

  if not is_known { fail Failure.unknown_station }
  Console.print("forgot {name}")
}

fn main() -> u8 {
  Options { relay, command } = cli.read<Options>("client") catch e { return cli.report(e) }
  token = settings.secret("TOKEN") else return io.report(2, "client: TOKEN isn't set")
  if not fits_in_request(token.expose()) {
    return io.report(2, "client: TOKEN has to be one word, of at most {max_token_size} bytes")
  }

  if command is :forget(name) {
    if stations.Name.of(name.text()) is none {
      return io.report(
        2,
        "client: a station's name has 1 to 32 letters, digits, dashes, underscores or dots",
      )
    }

    if forget_request(token, name.text()).size > max_request_size {
      return io.report(
        2,
        "client: TOKEN and the name don't fit in a request of {max_request_size} bytes",
      )
    }
  }

  :ok(socket) =
    Udp.connect(relay.host, relay.port) else return io.report(1, "client: can't reach the relay")

  match command {
    :station(options) => station.run(socket, token, options.wander)
    :report => Console.print(reader.fetch_report(socket, token).trim_end())
    :forget(name) => forget(socket, token, name.text())
  }

  0
}
