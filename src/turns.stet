// Shares out the pages that the relay may send. If they just went to whoever asked first, quick
// readers could take them all. So a reader who is refused joins a line, and a page is kept for each
// one in it, first come first.
import net
import rate_limit { Bucket, BucketLimit }

// Sending costs more than receiving, so answering all of a flood would starve the exchanges.
const page_limit = BucketLimit { n: 200, per: 1s, burst: 200 }

// The last in a full line has its page in a third of a second.
const max_waiting = 64

// This is long enough for a distant reader to ask again. One that has gone then holds nothing back.
const place_kept_for = 10s

type Waiter { address: net.Peer, refused: MonotonicTime }

pub type Turns { pages: Bucket, waiting: List<Waiter> = [] }
  claim @waiting.size <= 64

pub fn Turns.new(now: MonotonicTime) -> Turns { Turns { pages: Bucket.full(page_limit, now) } }

// Returns whether the reader may have a page now.
pub fn Turns.try_take(edit self, reader: net.Peer, now: MonotonicTime) -> Bool {
  spec line = (old @waiting).filter(each => now - each.refused <= 10s)
  spec place = line.find_where(each => each.address == reader) else line.size

  // Every page counts toward the limit, and a reader gets one just if that leaves one for each who
  // is ahead of it.
  claim result == ((old @pages).remaining(page_limit, now) > place)
  claim if result {
    @pages.is_after_take(old @pages, page_limit, now, 1)
  } else {
    @pages == old @pages
  }

  // Nobody is overtaken, and only a newcomer to a full line can cost another its place.
  claim @waiting
    == if result {
      line[..place] + line[min(place + 1, line.size)..]
    } else if place < line.size {
      line
    } else {
      line.last_items(63) + [Waiter { address: reader, refused: now }]
    }

  @waiting.retain(each => now - each.refused <= place_kept_for)
  ahead = @waiting.find_where(each => each.address == reader) else @waiting.size
  is_in_line = ahead < @waiting.size
  if @pages.remaining(page_limit, now) > ahead and @pages.try_take(page_limit, now) is :allowed {
    if is_in_line { _ = @waiting.remove(ahead) }
    return true
  }

  if not is_in_line {
    if @waiting.size == max_waiting { _ = @waiting.remove(0) }
    @waiting.push(Waiter { address: reader, refused: now })
  }

  false
}
