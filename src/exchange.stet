// One two-way exchange. The opener sends a probe through the relay, and the responder echoes it.
//
//     opener          relay          responder
//       t1 -- probe --> | -- probe --> t2
//       t4 <-- echo --- | <-- echo --- t3
//          -- done -->  |
import ./station { Station }

// A reading of a station's clock, in nanoseconds.
pub type Stamp = Int where 0 <= it

// A reading of the relay's monotonic clock, in microseconds.
pub type RelayTime = Int where 0 <= it <= 1 << 53

// This has room for whatever any stamps can give.
pub type Picoseconds = i128 where -(1 << 75) <= it <= 1 << 75

// When a datagram reached the relay, and when the relay passed it on.
pub data Hold { arrived: RelayTime, left: RelayTime } where arrived <= left

pub data Probe { t1: Stamp, hold: Hold }
pub data Echo { t2: Stamp, t3: Stamp, hold: Hold }

pub data Reading {
  offset: Picoseconds,  // how far the responder's clock is ahead of the opener's
  delay: Picoseconds,   // the time in transit, there and back
  at: RelayTime,        // the middle of the exchange
}

// Returns none for stamps that no exchange could give, as when a clock is stepped during one.
pub fn measure(probe: Probe, echo: Echo, t4: Stamp) -> Reading? {
  spec there = echo.t2 - probe.t1 - 1000 * (probe.hold.left - probe.hold.arrived)
  spec back = t4 - echo.t3 - 1000 * (echo.hold.left - echo.hold.arrived)
  claim (result is none) == (echo.t3 < echo.t2 or there + back < 0)
  claim if result is some(reading) {
    2 * reading.offset == 1000 * (there - back) and reading.delay == 1000 * (there + back)
  }

  claim if result is some(reading) {
    0 <= probe.hold.left + echo.hold.arrived - 2 * reading.at <= 1
  }

  outward = transit_ns(probe.t1, echo.t2, probe.hold)
  homeward = transit_ns(echo.t3, t4, echo.hold)
  if echo.t3 < echo.t2 or outward + homeward < 0 { return none }
  Reading {
    offset: (outward - homeward) * 500,
    delay: (outward + homeward) * 1000,
    at: (probe.hold.left + echo.hold.arrived) / 2,
  }
}

// The two stamps are from different clocks, so this includes their offset.
fn transit_ns(sent: Stamp, received: Stamp, hold: Hold) -> i128 {
  i128(received) - sent - i128(hold.left - hold.arrived) * 1000
}

// Starts from what really happened. However long the relay and the responder took, the offset is
// only wrong by half the difference between the two ways, which no two-way exchange can see.
pub proof fn finds_the_true_offset(
  probe: Probe,
  echo: Echo,
  t4: Stamp,
  ahead: Int,
  way_there: Int,
  way_back: Int,
) {
  require way_there >= 0, way_back >= 0, echo.t3 >= echo.t2
  require echo.t2 == probe.t1 + way_there + 1000 * (probe.hold.left - probe.hold.arrived) + ahead
  require t4 == echo.t3 + way_back + 1000 * (echo.hold.left - echo.hold.arrived) - ahead

  claim measure(probe, echo, t4) is some(reading)
    and reading.offset == 1000 * ahead + 500 * (way_there - way_back)
}

// The stamps that one datagram carries.
pub type Stamps = probe(t1: Stamp) | echo(t2: Stamp, t3: Stamp) | done(t4: Stamp)

pub type Stage =
  | awaiting_probe
  | awaiting_echo(Probe)
  | awaiting_done(Probe, Echo)
  | complete(Reading)
  | impossible
  | abandoned

pub type Exchange {
  pub readonly opener: Station,
  pub readonly responder: Station,
  pub readonly stage: Stage = :awaiting_probe,
}

pub type Outcome = ignored | pass_to(Station) | measured(Reading) | impossible

pub fn Exchange.new(opener: Station, responder: Station) -> Exchange {
  Exchange { opener, responder }
}

// Takes each datagram once, in order, and only from the station whose turn it is.
pub fn Exchange.accept(edit self, from: Station, stamps: Stamps, hold: Hold) -> Outcome {
  claim is_step(old self, from, stamps, hold, self, result)

  match (@stage, stamps) {
    (:awaiting_probe, :probe(t1)) if from == @opener => {
      @stage = :awaiting_echo(Probe { t1, hold })
      :pass_to(@responder)
    }
    (:awaiting_echo(probe), :echo(t2, t3)) if from == @responder => {
      @stage = :awaiting_done(probe, Echo { t2, t3, hold })
      :pass_to(@opener)
    }
    (:awaiting_done(probe, echo), :done(t4)) if from == @opener => {
      reading = measure(probe, echo, t4) else {
        @stage = :impossible
        return :impossible
      }

      @stage = :complete(reading)
      :measured(reading)
    }
    else => :ignored
  }
}

// Whether a datagram rightly takes an exchange from `before` to `after`, with this outcome.
pub spec fn is_step(
  before: Exchange,
  from: Station,
  stamps: Stamps,
  hold: Hold,
  after: Exchange,
  outcome: Outcome,
) -> Bool {
  Exchange { opener, responder, stage } = before
  if after.opener != opener or after.responder != responder { return false }
  match (stage, stamps) {
    (:awaiting_probe, :probe(t1)) if from == opener =>
      after.stage == :awaiting_echo(Probe { t1, hold }) and outcome == :pass_to(responder)
    (:awaiting_echo(probe), :echo(t2, t3)) if from == responder =>
      after.stage == :awaiting_done(probe, Echo { t2, t3, hold }) and outcome == :pass_to(opener)
    (:awaiting_done(probe, echo), :done(t4)) if from == opener => match measure(probe, echo, t4) {
      some(reading) => after.stage == :complete(reading) and outcome == :measured(reading)
      none => after.stage is :impossible and outcome is :impossible
    }
    else => after.stage == stage and outcome is :ignored
  }
}

pub fn Exchange.reading(self) -> Reading? {
  if @stage is :complete(reading) { reading } else { none }
}

// Gives up, if the exchange is unfinished and the station is one of its ends.
pub fn Exchange.abandon(edit self, station: Station) {
  claim @opener == old @opener and @responder == old @responder
  claim @stage == if (old self).depends_on(station) { :abandoned } else { old @stage }

  if @stage is :complete(_) | :impossible { return }
  if station == @opener or station == @responder { @stage = :abandoned }
}

pub spec fn Exchange.depends_on(self, station: Station) -> Bool {
  not (@stage is :complete(_) | :impossible) and [@opener, @responder].has(station)
}
