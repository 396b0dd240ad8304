// A made-up laboratory, for tests that need to know what the clocks really did.
import big { Integer }
import random
import ./exchange { Picoseconds, Reading }
import ./fixtures { first_stations }
import ./history { History }
import ./path_estimates { PathEstimates }
import ./report
import ./roster { Roster }
import ./round { Comparison }
import ./schedule { Schedule }
import ./triangle { Triangle }

pub data Laboratory {
  rng: random.Rng,
  jitter: List<F64>,       // each clock's, in picoseconds
  link_jitter: F64 = 0.0,  // each reading's
  schedule: Schedule = Schedule.new(),
  rounds: List<List<Comparison>> = [],
}

pub fn Laboratory.run(edit self, rounds: Size) {
  present = first_stations(@jitter.size)
  for _ in 0..rounds {
    errors = @jitter.map(size => @rng.normal() * size)
    var closed = List<Comparison>()
    for triangle in @schedule.next_round(present) {
      ab = @compare(errors[triangle.b] - errors[triangle.a])
      bc = @compare(errors[triangle.c] - errors[triangle.b])
      ca = @compare(errors[triangle.a] - errors[triangle.c])
      closed.push(Comparison { triangle, ab, bc, ca })
    }

    @rounds.push(closed)
  }
}

fn Laboratory.compare(edit self, offset: F64) -> Reading {
  measured = (offset + @rng.normal() * @link_jitter).to_int() else panic("jitter is small")
  Reading { offset: measured, delay: 0, at: @rounds.size * 1_000_000 }
}

// A round of clocks 0, 1 and 2, which are wrong by these many picoseconds at this second.
pub fn round_at(second: Int, a: Picoseconds, b: Picoseconds, c: Picoseconds) -> List<Comparison> {
  at = second * 1_000_000
  [
    Comparison {
      triangle: Triangle { a: 0, b: 1, c: 2 },
      ab: Reading { offset: b - a, delay: 0, at },
      bc: Reading { offset: c - b, delay: 0, at },
      ca: Reading { offset: a - c, delay: 0, at },
    },
  ]
}

// A path whose estimates have these totals, in the units of a clock's.
pub fn path_with(shared: Int = 0, own: Size = 0) -> PathEstimates {
  PathEstimates { shared: Integer.from_int(4 * shared), own: big.Nat.from_u64(4 * u64(own)) }
}

// The report's lines, with no spans and nobody present.
pub fn report_of(history: History, roster: Roster) -> List<Text> {
  report.lines(roster, [], history.rank(), history.impossible_counts(), history.bad_links(), [])
}
