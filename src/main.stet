// clock-relay --listen HOST:PORT [--interval 1s] [--tolerance 500us] [--spans 10,100,1000]
//
// Pairs laboratory clocks for two-way timing exchanges, to find the unsteady one. STATIONS has the
// stations' names and tokens, as in `ann:TOKEN,bob:TOKEN`, and TEAM has those of the people who may
// read reports and have a clock's record forgotten.

// One loop holds all of the state, so a panic anywhere would end the relay.
must only panic explicitly

import cli
import net
import serving
import sockets { Datagrams }
import tasks
import server/config
import ./history { History }
import ./relay { Interval, Relay }
import ./roster { Roster }
import ./span { Lengths, Span }

// Relays timing exchanges between clocks, and finds the unsteady one.
data Options is cli.Cli {
  listen: net.Address,           // where stations dial in, by UDP
  interval: Interval = 1s,       // the time from one round to the next
  tolerance: Tolerance = 500us,  // how much the offsets around a loop may be out by
  spans: Lengths?,               // longer averaging times, in rounds, as in 10,100,1000
}

type Tolerance = Duration where it >= 0s, "can't be negative"

// The exit code is 2 for a bad setting, and 1 for any other failure.
fn main() {
  options = cli.read<Options>("clock-relay")
  station_tokens = config.tokens_from_env("STATIONS")
  team_tokens = config.tokens_from_env("TEAM")
  roster = Roster.new(station_tokens.names()) catch e { fail config.exit_error(2, "STATIONS: {e}") }

  _serving = serving.begin()
  socket = net.listen_udp(options.listen.host, options.listen.port)
  if Datagrams.set_option(socket, :timestamps, :on) is not :done {
    fail config.exit_error(1, "this system can't say when a datagram arrived")
  }

  if Datagrams.set_option(socket, :packet_info, :on) is not :done {
    fail config.exit_error(1, "this system can't say which address a datagram was sent to")
  }

  Console.line("listening on {options.listen}")
  history = History.new(i128(options.tolerance.micros()) * 1_000_000)
  spans = options.spans?.shortest_first.map(length => Span.new(length)) else []
  var relay =
    Relay.new(socket, station_tokens, team_tokens, roster, history, spans, options.interval)
  was_told_to_stop = tasks.cancel_when(
    () => {
      relay.serve()
      tasks.is_canceled()
    },
    () => { _ = Signal.wait_for_term() },
  )
  if not was_told_to_stop { fail config.exit_error(1, "the socket failed") }
}
