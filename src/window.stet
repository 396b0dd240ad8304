// What the latest rounds found, less what's been forgotten. A span's rounds are its readings.
import ./station { Involving, Station }

// Old rounds are dropped for all clocks at once. If each kept its own, a jump in one clock could
// outlast that clock's record in its partners', and be blamed on them.
pub type Window<T: Involving + Plain> {
  pub readonly limit: Limit,
  pub readonly rounds: List<List<T>> = [],  // the oldest first, and even those that found nothing
  pub readonly forgotten: List<Station> = [],  // in the round that's under way
}
  claim @rounds.size <= @limit
  claim every gone in @forgotten { has_no_record(gone, @rounds) }

// How many rounds are kept.
pub type Limit = Size where it > 0

pub spec fn has_no_record<T: Involving>(station: Station, rounds: [List<T>]) -> Bool {
  every round in rounds {
    every item in round { not item.involves(station) }
  }
}

pub fn Window.new(limit: Limit) -> Window<T> {
  claim result.limit == limit and result.rounds.is_empty() and result.forgotten.is_empty()

  Window { limit }
}

// Ends the round that's under way.
pub fn Window.add_round(edit self, take found: List<T>) {
  claim @has_added(old self, old found)
  claim every gone in old @forgotten { has_no_record(gone, @rounds) }

  found.retain(item => not @forgotten.any(gone => item.involves(gone)))
  if @rounds.size == @limit { _ = @rounds.remove(0) }
  @rounds.push(found)
  @forgotten.clear()
}

// All that the round found counts, but for what it had of a clock that was forgotten in it.
pub spec fn Window.has_added(self, before: Window<T>, found: [T]) -> Bool {
  kept = found.filter(item => not before.forgotten.any(gone => item.involves(gone)))
  @rounds == before.rounds.last_items(@limit - 1) + [kept]
    and @forgotten.is_empty()
    and @limit == before.limit
}

// Ends the round that's under way, and keeps no place for it.
pub fn Window.skip_round(edit self) {
  claim @rounds == old @rounds and @forgotten.is_empty() and @limit == old @limit

  @forgotten.clear()
}

// Drops all that involves the clock, up to the end of the round that's under way.
pub fn Window.forget(edit self, station: Station) {
  claim @has_forgotten(old self, station)
  claim has_no_record(station, @rounds)

  // There's nothing more to drop, so a request that's resent costs nothing.
  if @forgotten.has(station) { return }

  for edit round in @rounds { round.retain(item => not item.involves(station)) }
  @forgotten.push(station)
}

// Just the clock's own record goes.
pub spec fn Window.has_forgotten(self, before: Window<T>, station: Station) -> Bool {
  @rounds == before.rounds.map(round => round.filter(item => not item.involves(station)))
    and (every each: Station {
      @forgotten.has(each) == (each == station or before.forgotten.has(each))
    })
    and @limit == before.limit
}
