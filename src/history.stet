// What recent rounds measured and found impossible.
import ./loops { BadLink }
import ./ranking { Ranking }
import ./round { Comparison }
import ./sampling
import ./station { Station, max_stations }
import ./triangle { Link, Triangle }
import ./window { Window }

const rounds_kept = 1000

// Mending a clock mends no link, so nothing is ever forgotten in `for_links`.
pub type History {
  tolerance: i128,                 // how many picoseconds a loop may be out by
  for_links: Window<Comparison>,   // the triangles that closed, which loops are judged by
  for_clocks: Window<Comparison>,  // the same, which clocks are judged by
  impossible: Window<Link>,        // the exchanges that were answered `impossible`
  pub readonly rounds_ended: Size = 0,
  pub readonly forgets: Size = 0,  // how often a clock was forgotten, at most once each in a round
}
  claim @for_links.limit == 1000 and @for_clocks.limit == 1000 and @impossible.limit == 1000
  claim @for_clocks.rounds.size == @for_links.rounds.size
    and @impossible.rounds.size == @for_links.rounds.size
  claim @for_links.forgotten.is_empty()
  claim every each: Station {
    @impossible.forgotten.has(each) == @for_clocks.forgotten.has(each)
  }

pub fn History.new(tolerance: i128) -> History {
  History {
    tolerance,
    for_links: Window.new(rounds_kept),
    for_clocks: Window.new(rounds_kept),
    impossible: Window.new(rounds_kept),
  }
}

// The number of the round that's under way. The first is 1.
pub fn History.current_round(self) -> Int { @rounds_ended + 1 }

pub fn History.add_round(edit self, take closed: List<Comparison>, take impossible: List<Link>) {
  claim @for_links.rounds == (old @for_links).rounds.last_items(999) + [old closed]
  claim @for_clocks.has_added(old @for_clocks, old closed)
  claim @impossible.has_added(old @impossible, old impossible)
  claim @rounds_ended == old @rounds_ended + 1
  claim @tolerance == old @tolerance and @forgets == old @forgets
  claim every gone in (old @for_clocks).forgotten { @has_no_record(gone) }

  @for_links.add_round(closed)
  @for_clocks.add_round(closed)
  @impossible.add_round(impossible)
  @rounds_ended += 1
}

// Drops the clock's triangles and impossible exchanges, up to the end of the round that's under
// way.
pub fn History.forget(edit self, station: Station) {
  spec is_repeated = (old @for_clocks).forgotten.has(station)
  claim @for_clocks.has_forgotten(old @for_clocks, station)
  claim @impossible.has_forgotten(old @impossible, station)
  claim @forgets == old @forgets + if is_repeated { 0 } else { 1 }

  // The links and the retries keep all that they had.
  claim @for_links == old @for_links
    and @tolerance == old @tolerance
    and @rounds_ended == old @rounds_ended

  // Nothing that the clock measured is left to count, and no other loses a sample but a shared one.
  claim @has_no_record(station)
  claim sampling.has_lost_only(station, (old @for_clocks).rounds, @for_clocks.rounds) by {
    sampling.only_shared_samples_are_lost((old @for_clocks).rounds, @for_clocks.rounds, station)
  }

  // A request that's resent doesn't cost another report.
  if not @for_clocks.forgotten.has(station) { @forgets += 1 }
  @for_clocks.forget(station)
  @impossible.forget(station)
}

spec fn History.has_no_record(self, station: Station) -> Bool {
  not ranking.was_compared(station, @for_clocks.rounds) and every round in @impossible.rounds {
    every link in round { not link.has(station) }
  }
}

pub fn History.failing_triangles(self) -> List<Triangle> {
  claim every each: Triangle { result.has(each) == @is_failing(each) }

  loops.failing_triangles(@for_links.rounds, @tolerance)
}

pub spec fn History.is_failing(self, triangle: Triangle) -> Bool {
  loops.is_failing(triangle, @for_links.rounds, @tolerance)
}

pub fn History.bad_links(self) -> List<BadLink> {
  claim result == loops.bad_links(@for_links.rounds, @tolerance)

  loops.bad_links(@for_links.rounds, @tolerance)
}

pub fn History.rank(self) -> Ranking {
  claim result == ranking.rank(@for_clocks.rounds)

  ranking.rank(@for_clocks.rounds)
}

// Returns how many impossible exchanges each station was an end of.
pub fn History.impossible_counts(self) -> [Int; max_stations] {
  claim every station: Station {
    result[station] == @impossible.rounds.sum(round => round.count(link => link.has(station)))
  }

  var counts = [0; max_stations]
  for round in @impossible.rounds {
    for link in round {
      counts[link.low] += 1
      counts[link.high] += 1
    }
  }

  counts
}
