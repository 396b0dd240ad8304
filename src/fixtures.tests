// The names, tokens and settings that the tests share.
import net
import ./station { Station }

pub fn first_stations(count: Size) -> List<Station> { List.filled_by(count, i => Station(i)) }

pub fn numbered(count: Size) -> List<Text> { List.filled_by(count, i => "s{i.zero_pad(2)}") }

// Each has 32 bytes, which is the most that a name may have.
pub fn long_names(count: Size) -> List<Text> {
  List.filled_by(count, i => "station-{i.zero_pad(24)}")
}

pub fn token(name: Str) -> Text { "the-secret-token-of-{name}" }

// As STATIONS and TEAM have them.
pub fn tokens(owners: [Text]) -> Text { owners.map(name => "{name}:{token(name)}").join(",") }

// The settings of a relay that has these stations, and whose team is tess.
pub fn settings_for(stations: [Text], options: [Text] = []) -> List<Text> {
  settings_with_tokens(tokens(stations), tokens(["tess"])) + options
}

pub fn settings_with_tokens(stations: Str, team: Str) -> List<Text> {
  ["STATIONS={stations}", "TEAM={team}", "--listen", "127.0.0.1:8090"]
}

pub fn dial_relay() -> net.Socket {
  :ok(socket) = Udp.connect("127.0.0.1", 8090) else panic("the relay is listening")
  socket
}
