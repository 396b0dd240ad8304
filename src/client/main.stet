// client --relay HOST:PORT station [--wander 5ms]
// client --relay HOST:PORT report
//
// A station that lends this machine's clock to the relay, and a reader for the relay's report. Both
// take their token from TOKEN.
import cli
import io
import settings
import ./reader
import ./station

// Talks to a clock relay.
data Options {
  relay: settings.Peer,  // where the relay listens
  command: Command,
}

Options is cli.Cli { command as "COMMAND" }

type Command =
  | station(StationOptions)  // take part in exchanges, and print the offsets
  | report                   // print the ranking and the bad links

data StationOptions {
  wander: Wander = 0s,  // for a trial, swing the clock this far each way
}

type Wander = Duration where 0s <= it <= 100ms, "must be from 0s to 100ms"

// This leaves room for the rest of a request, which has at most 512 bytes.
const max_token_size = 500

// The relay doesn't answer a request that it can't read, so nothing else would point to the token.
fn fits_in_request(token: Str) -> Bool {
  token.words().count() == 1 and token.size <= max_token_size
}

fn main() -> u8 {
  Options { relay, command } = cli.read<Options>("client") catch e { return cli.report(e) }
  token = settings.secret("TOKEN") else return io.report(2, "client: TOKEN isn't set")
  if not fits_in_request(token.expose()) {
    return io.report(2, "client: TOKEN has to be one word, of at most {max_token_size} bytes")
  }

  :ok(socket) =
    Udp.connect(relay.host, relay.port) else return io.report(1, "client: can't reach the relay")

  match command {
    :station(options) => station.run(socket, token, options.wander)
    :report => Console.print(reader.fetch_report(socket, token).trim_end())
  }

  0
}
