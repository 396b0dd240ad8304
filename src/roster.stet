// The stations that may take part, and where each one last dialed in from.
import net
import ./station { Name, Station, is_rising, max_stations }

const silence_limit = 30s

// Where a datagram came from, and which of the relay's addresses it was sent to. Its sender may
// only hear a reply that's from that address.
pub data Route { sender: net.Peer, dialed: net.Peer }

type Visit { route: Route, heard: MonotonicTime }

pub type Roster { names: List<Name>, visits: Map<Station, Visit> = Map() }
  where names.size <= max_stations
  // No address is two stations, so one clock can't be two corners of a triangle.
  claim every one, visit in @visits {
    every other, other_visit in @visits {
      one == other or visit.route.sender != other_visit.route.sender
    }
  }

pub type BadRoster = too_many | bad_name

pub BadRoster is Shown {
  fn text(self) -> LogLine {
    match self {
      :too_many => "there can be at most {max_stations} stations"
      :bad_name => "a station's name has 1 to 32 letters, digits, dashes, underscores or dots"
    }
  }
}

pub fn Roster.new(names: [Text]) -> Roster fails BadRoster {
  var checked = List<Name>()
  for name in Set.of(names) { checked.push(Name.of(name) else fail :bad_name) }
  checked.sort()
  if checked.size > max_stations { fail :too_many }
  Roster { names: checked }
}

pub fn Roster.find(self, name: Str) -> Station? {
  claim (result is not none) == @names.any(each => each == name)
  claim if result is some(station) { station < @names.size and @names[station] == name }

  Station.of(try @names.find_where(each => each == name))
}

pub fn Roster.stations(self) -> List<Station> {
  claim result.size == @names.size and every i, station in result { station == i }

  List.filled_by(@names.size, i => Station(i))
}

pub fn Roster.name(self, station: Station) -> read Name {
  claim result == @name_of(station)

  @names.get(station) else panic("every station comes from the roster")
}

pub spec fn Roster.name_of(self, station: Station) -> [u8] {
  if station < @names.size { @names[station].bytes } else { [] }
}

// A station has one address, and an address has one station, so the latest to dial in wins.
pub fn Roster.dial_in(edit self, station: Station, route: Route, now: MonotonicTime) {
  claim @names == old @names
  claim @visits.get(station) == Visit { route, heard: now }
  claim every other: Station {
    other == station
      or @visits.get(other)
        == if (old self).address(other) == route.sender { none } else { (old @visits).get(other) }
  }

  @visits.retain((_, visit) => visit.route.sender != route.sender)
  @visits[station] = Visit { route, heard: now }
}

pub fn Roster.route(self, station: Station) -> Route? { @visits.get(station)?.route }

pub fn Roster.address(self, station: Station) -> net.Peer? { @route(station)?.sender }

pub fn Roster.station_at(self, address: net.Peer) -> Station? {
  claim every station: Station { (result == station) == (@address(station) == address) }

  for station, visit in @visits {
    if visit.route.sender == address { return station }
  }

  none
}

// Returns the stations that have said hello lately, in order.
pub fn Roster.present(self, now: MonotonicTime) -> List<Station> {
  claim is_rising(result)
  claim every station: Station { result.has(station) == @was_heard_lately(station, now) }

  var present = List<Station>()
  for station in 0..@names.size {
    invariant is_rising(present) and every earlier in present { earlier < station }

    if @visits.get(station) is some(visit) and now - visit.heard <= silence_limit {
      present.push(station)
    }
  }

  present
}

spec fn Roster.was_heard_lately(self, station: Station, now: MonotonicTime) -> Bool {
  station < @names.size and @visits.get(station) is some(visit) and now - visit.heard <= 30s
}
