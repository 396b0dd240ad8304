// One round, in which the three sides of each planned triangle are measured at the same time.
import ./exchange { Exchange, Hold, Outcome, Reading, RelayTime, Stamps }
import ./station { Station }
import ./triangle { Triangle }

// An id is random, so a datagram from an earlier round or an earlier run matches nothing.
pub type ExchangeId = distinct Int

// A triangle whose three sides were all measured in one round.
pub data Comparison { triangle: Triangle, ab: Reading, bc: Reading, ca: Reading }

pub data Side { id: ExchangeId, exchange: Exchange }

type Attempt { triangle: Triangle, sides: [Side; 3] }
  claim joins(@sides[0].exchange, @triangle.a, @triangle.b)
  claim joins(@sides[1].exchange, @triangle.b, @triangle.c)
  claim joins(@sides[2].exchange, @triangle.c, @triangle.a)

spec fn joins(side: Exchange, opener: Station, responder: Station) -> Bool {
  side.opener == opener and side.responder == responder
}

fn Attempt.new(triangle: Triangle, new_id: fn() -> ExchangeId) -> Attempt {
  Attempt {
    triangle,
    sides: [
      Side { id: new_id(), exchange: Exchange.new(triangle.a, triangle.b) },
      Side { id: new_id(), exchange: Exchange.new(triangle.b, triangle.c) },
      Side { id: new_id(), exchange: Exchange.new(triangle.c, triangle.a) },
    ],
  }
}

fn Attempt.comparison(self) -> Comparison? {
  claim (result is not none) == @sides.all(side => side.exchange.stage is :complete(_))
  claim if result is some(closed) {
    closed.triangle == @triangle
      and @sides[0].exchange.stage == :complete(closed.ab)
      and @sides[1].exchange.stage == :complete(closed.bc)
      and @sides[2].exchange.stage == :complete(closed.ca)
  }

  Comparison {
    triangle: @triangle,
    ab: try @sides[0].exchange.reading(),
    bc: try @sides[1].exchange.reading(),
    ca: try @sides[2].exchange.reading(),
  }
}

pub type Round { attempts: List<Attempt>, deadline: Int }

pub fn Round.new(plan: [Triangle], deadline: Int, new_id: fn() -> ExchangeId) -> Round {
  Round { attempts: plan.map(triangle => Attempt.new(triangle, new_id)), deadline }
}

pub fn Round.empty() -> Round { Round { attempts: [], deadline: 0 } }

pub fn Round.sides(self) -> List<Side> { @attempts.flat_map(attempt => copy attempt.sides[..]) }

pub fn Round.find(self, id: ExchangeId) -> Exchange? {
  for attempt in @attempts {
    for side in attempt.sides {
      if side.id == id { return side.exchange }
    }
  }

  none
}

pub fn Round.accept(
  edit self,
  id: ExchangeId,
  from: Station,
  stamps: Stamps,
  hold: Hold,
) -> Outcome {
  if hold.arrived > @deadline { return :ignored }
  for edit attempt in @attempts {
    for at in 0..3 {
      if attempt.sides[at].id == id { return attempt.sides[at].exchange.accept(from, stamps, hold) }
    }
  }

  :ignored
}

// Gives up the station's unfinished exchanges.
pub fn Round.abandon(edit self, station: Station) {
  for edit attempt in @attempts {
    for at in 0..3 { attempt.sides[at].exchange.abandon(station) }
  }
}

pub fn Round.comparisons(self) -> List<Comparison> {
  claim every closed in result {
    any attempt in @attempts { attempt.comparison() == closed }
  }

  @attempts.filter_map(attempt => attempt.comparison())
}
