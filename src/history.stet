// What recent rounds measured and found impossible.
import ./loops { BadLink }
import ./ranking { Ranking }
import ./round { Comparison }
import ./station { Station, max_stations }
import ./triangle { Link, Triangle }
import ./unsteadiness

// Old rounds are dropped for all clocks at once. If each kept its own, a jump in one clock could
// outlast that clock's record in its partners', and be blamed on them.
const rounds_kept = 1000

// `tolerance` is how many picoseconds a loop may be out by. Mending a clock mends no link, so loops
// are judged by all of `rounds`, and clocks only by what hasn't been forgotten.
pub type History {
  tolerance: i128,
  rounds: List<List<Comparison>> = [],
  counted: List<List<Comparison>> = [],  // those rounds, without what's been forgotten
  impossible: List<List<Link>> = [],     // their impossible exchanges, likewise
  forgotten: List<Station> = [],         // in the round that's under way
  pub readonly rounds_ended: Size = 0,
  pub readonly forgets: Size = 0,  // how many there have been, with none counted twice in a round
}
  claim @rounds.size <= 1000 and @counted.size == @rounds.size and @impossible.size == @rounds.size
  claim every gone in @forgotten { has_no_record(gone, @counted, @impossible) }

spec fn has_no_record(
  station: Station,
  counted: [List<Comparison>],
  impossible: [List<Link>],
) -> Bool {
  not ranking.was_compared(station, counted) and every round in impossible {
    every link in round { not link.has(station) }
  }
}

pub fn History.new(tolerance: i128) -> History { History { tolerance } }

// The number of the round that's under way. The first is 1.
pub fn History.current_round(self) -> Int { @rounds_ended + 1 }

pub fn History.add_round(edit self, take closed: List<Comparison>, impossible: [Link]) {
  claim @rounds == (old @rounds).last_items(999) + [old closed]
  claim @rounds_ended == old @rounds_ended + 1 and @forgotten.is_empty()
  claim @tolerance == old @tolerance and @forgets == old @forgets

  // All that the round measured counts, but for what it had of a clock that was forgotten in it.
  claim @counted
    == (old @counted).last_items(999)
      + [(old closed).filter(each => not (old @forgotten).any(gone => each.triangle.has(gone)))]
  claim @impossible
    == (old @impossible).last_items(999)
      + [impossible.filter(link => not (old @forgotten).any(gone => link.has(gone)))]

  claim every gone in old @forgotten { has_no_record(gone, @counted, @impossible) }

  if @rounds.size == rounds_kept {
    _ = @rounds.remove(0)
    _ = @counted.remove(0)
    _ = @impossible.remove(0)
  }

  @counted.push(closed.filter(each => not each.triangle.has_any(@forgotten)))
  @impossible.push(
    impossible.filter(link => not @forgotten.has(link.low) and not @forgotten.has(link.high))
  )
  @rounds.push(closed)
  @forgotten.clear()
  @rounds_ended += 1
}

// Drops the clock's triangles and impossible exchanges, up to the end of the round that's under
// way.
pub fn History.forget(edit self, station: Station) {
  // Just the clock's own record goes. The links and the retries keep all that they had.
  claim @counted
    == (old @counted).map(round => round.filter(each => not each.triangle.has(station)))
  claim @impossible == (old @impossible).map(round => round.filter(link => not link.has(station)))
  claim every each: Station {
    @forgotten.has(each) == (each == station or (old @forgotten).has(each))
  }

  claim @rounds == old @rounds
    and @tolerance == old @tolerance
    and @rounds_ended == old @rounds_ended

  claim @forgets == old @forgets + if (old @forgotten).has(station) { 0 } else { 1 }

  // Nothing that the clock measured is left to count, and no other loses a sample but a shared one.
  claim has_no_record(station, @counted, @impossible)
  claim unsteadiness.samples(@counted)
      == unsteadiness.samples(old @counted).filter(each => not each.triangle.has(station)) by {
    unsteadiness.only_shared_samples_are_lost(old @counted, @counted, station)
  }

  // There's nothing more to drop, so a request that's resent doesn't cost another report.
  if @forgotten.has(station) { return }

  for edit round in @counted { round.retain(closed => not closed.triangle.has(station)) }
  for edit round in @impossible {
    round.retain(link => link.low != station and link.high != station)
  }

  @forgotten.push(station)
  @forgets += 1
}

pub fn History.failing_triangles(self) -> List<Triangle> {
  claim every each: Triangle { result.has(each) == @is_failing(each) }

  loops.failing_triangles(@rounds, @tolerance)
}

pub spec fn History.is_failing(self, triangle: Triangle) -> Bool {
  loops.is_failing(triangle, @rounds, @tolerance)
}

pub fn History.bad_links(self) -> List<BadLink> {
  claim result == loops.bad_links(@rounds, @tolerance)

  loops.bad_links(@rounds, @tolerance)
}

pub fn History.rank(self) -> Ranking {
  claim result == ranking.rank(@counted)

  ranking.rank(@counted)
}

// Returns how many impossible exchanges each station was an end of.
pub fn History.impossible_counts(self) -> [Int; max_stations] {
  claim every station: Station {
    result[station] == @impossible.sum(round => round.count(link => link.has(station)))
  }

  var counts = [0; max_stations]
  for round in @impossible {
    for link in round {
      counts[link.low] += 1
      counts[link.high] += 1
    }
  }

  counts
}
