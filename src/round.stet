// One round, in which the three sides of each planned triangle are measured at the same time.
import ./exchange { Exchange, Hold, Outcome, Reading, RelayTime, Stamps }
import ./station { Involving, Station }
import ./triangle { Link, Triangle }

// An id is random, so a datagram from an earlier round or an earlier run matches nothing.
pub type ExchangeId = distinct Int

// A triangle whose three sides were all measured in one round.
pub data Comparison { triangle: Triangle, ab: Reading, bc: Reading, ca: Reading }

pub Comparison is Involving {
  fn involves(self, station: Station) -> Bool {
    claim result == (station == @triangle.a or station == @triangle.b or station == @triangle.c)

    @triangle.has(station)
  }
}

pub data Side { id: ExchangeId, exchange: Exchange }

type Attempt { triangle: Triangle, sides: [Side; 3] }
  claim joins(@sides[0].exchange, @triangle.a, @triangle.b)
  claim joins(@sides[1].exchange, @triangle.b, @triangle.c)
  claim joins(@sides[2].exchange, @triangle.c, @triangle.a)

spec fn joins(side: Exchange, opener: Station, responder: Station) -> Bool {
  side.opener == opener and side.responder == responder
}

fn Attempt.new(triangle: Triangle, new_id: fn() -> ExchangeId) -> Attempt {
  Attempt {
    triangle,
    sides: [
      Side { id: new_id(), exchange: Exchange.new(triangle.a, triangle.b) },
      Side { id: new_id(), exchange: Exchange.new(triangle.b, triangle.c) },
      Side { id: new_id(), exchange: Exchange.new(triangle.c, triangle.a) },
    ],
  }
}

fn Attempt.comparison(self) -> Comparison? {
  claim (result is not none) == @sides.all(side => side.exchange.stage is :complete(_))
  claim if result is some(closed) {
    closed.triangle == @triangle
      and @sides[0].exchange.stage == :complete(closed.ab)
      and @sides[1].exchange.stage == :complete(closed.bc)
      and @sides[2].exchange.stage == :complete(closed.ca)
  }

  Comparison {
    triangle: @triangle,
    ab: try @sides[0].exchange.reading(),
    bc: try @sides[1].exchange.reading(),
    ca: try @sides[2].exchange.reading(),
  }
}

fn Attempt.impossible_links(self) -> List<Link> {
  claim every station: Station {
    result.count(link => link.has(station)) == @impossible_count(station)
  }

  Triangle { a, b, c } = @triangle
  var links = List<Link>()
  if @sides[0].exchange.stage is :impossible { links.push(Link { low: a, high: b }) }
  if @sides[1].exchange.stage is :impossible { links.push(Link { low: b, high: c }) }
  if @sides[2].exchange.stage is :impossible { links.push(Link { low: a, high: c }) }
  links
}

spec fn Attempt.impossible_count(self, station: Station) -> Int {
  @sides.count(
    side => side.exchange.stage is :impossible
      and (side.exchange.opener == station or side.exchange.responder == station)
  )
}

pub type Round { attempts: List<Attempt>, deadline: Int }

pub fn Round.new(plan: [Triangle], deadline: Int, new_id: fn() -> ExchangeId) -> Round {
  // A round has just the planned triangles, and begins with no stamps.
  claim result.deadline == deadline
  claim result.attempts.map(attempt => attempt.triangle) == plan
  claim every attempt in result.attempts {
    every side in attempt.sides { side.exchange.stage is :awaiting_probe }
  }

  Round { attempts: plan.map(triangle => Attempt.new(triangle, new_id)), deadline }
}

pub fn Round.empty() -> Round { Round { attempts: [], deadline: 0 } }

pub fn Round.sides(self) -> List<Side> {
  claim every side: Side {
    result.has(side) == @attempts.any(attempt => attempt.sides.has(side))
  }

  @attempts.flat_map(attempt => copy attempt.sides[..])
}

// Whether this is the side that the id names. If two ever drew the same id, the first has it.
spec fn Round.is_named(self, i: Int, at: Int, id: ExchangeId) -> Bool {
  0 <= i < @attempts.size
    and 0 <= at < 3
    and @attempts[i].sides[at].id == id
    and (every earlier in 0..at { @attempts[i].sides[earlier].id != id })
    and every earlier in 0..i { not @attempts[earlier].has_id(id) }
}

spec fn Attempt.has_id(self, id: ExchangeId) -> Bool {
  @sides[0].id == id or @sides[1].id == id or @sides[2].id == id
}

// Whether two rounds differ only in how far their exchanges have got.
spec fn Round.has_plan_of(self, other: Round) -> Bool {
  @deadline == other.deadline
    and @attempts.size == other.attempts.size
    and every i, attempt in @attempts {
      attempt.triangle == other.attempts[i].triangle
        and every at in 0..3 { attempt.sides[at].id == other.attempts[i].sides[at].id }
    }
}

pub fn Round.find(self, id: ExchangeId) -> Exchange? {
  claim (result is not none) == @attempts.any(attempt => attempt.has_id(id))
  claim every i, attempt in @attempts {
    every at, side in attempt.sides {
      if @is_named(i, at, id) { result == side.exchange }
    }
  }

  for attempt in @attempts {
    for side in attempt.sides {
      if side.id == id { return side.exchange }
    }
  }

  none
}

pub fn Round.accept(
  edit self,
  id: ExchangeId,
  from: Station,
  stamps: Stamps,
  hold: Hold,
) -> Outcome {
  spec before = old self
  spec is_in_time = hold.arrived <= before.deadline
  claim @has_plan_of(before)

  // A datagram that's late, or has no id of this round, is ignored.
  claim if not is_in_time or not before.attempts.any(attempt => attempt.has_id(id)) {
    result is :ignored
  }

  // Any other goes to the one exchange that has its id. No other exchange ever changes.
  claim every i, attempt in before.attempts {
    every at, side in attempt.sides {
      now = @attempts[i].sides[at].exchange
      if is_in_time and before.is_named(i, at, id) {
        exchange.is_step(side.exchange, from, stamps, hold, now, result)
      } else {
        now == side.exchange
      }
    }
  }

  if hold.arrived > @deadline { return :ignored }
  for edit attempt in @attempts {
    for at in 0..3 {
      if attempt.sides[at].id == id { return attempt.sides[at].exchange.accept(from, stamps, hold) }
    }
  }

  :ignored
}

// Gives up the station's unfinished exchanges.
pub fn Round.abandon(edit self, station: Station) {
  claim @has_plan_of(old self)
  claim every i, attempt in old @attempts {
    every at, side in attempt.sides {
      @attempts[i].sides[at].exchange.stage
        == if side.exchange.depends_on(station) { :abandoned } else { side.exchange.stage }
    }
  }

  for edit attempt in @attempts {
    for at in 0..3 { attempt.sides[at].exchange.abandon(station) }
  }
}

// Returns the plan's triangles that closed. A round may be measuring others, for other plans.
pub fn Round.comparisons(self, plan: [Triangle]) -> List<Comparison> {
  claim every closed in result {
    plan.has(closed.triangle) and any attempt in @attempts { attempt.comparison() == closed }
  }

  // No triangle of the plan that closed is left out, or counted twice.
  claim every attempt in @attempts {
    if plan.has(attempt.triangle) and attempt.comparison() is some(closed) { result.has(closed) }
  }

  claim result.size
    == @attempts.count(attempt => plan.has(attempt.triangle) and attempt.comparison() is not none)

  @attempts.filter_map(attempt => if plan.has(attempt.triangle) {
    attempt.comparison()
  } else {
    none
  })
}

// Whatever else a round measures, and however that goes, a plan gets the same comparisons from it.
pub proof fn other_triangles_change_nothing(alone: Round, shared_round: Round, plan: [Triangle]) {
  spec own = alone.attempts.size

  require own <= shared_round.attempts.size and shared_round.attempts[..own] == alone.attempts
  require every other in shared_round.attempts[own..] { not plan.has(other.triangle) }

  claim shared_round.comparisons(plan) == alone.comparisons(plan)
}

// A link that's in two triangles has an exchange in each, so it can be here twice.
pub fn Round.impossible_links(self) -> List<Link> {
  // Each exchange that was answered `impossible` counts once for each of its ends. No other counts.
  claim every station: Station {
    result.count(link => link.has(station)) == @attempts.sum(each => each.impossible_count(station))
  }

  @attempts.flat_map(attempt => attempt.impossible_links())
}
