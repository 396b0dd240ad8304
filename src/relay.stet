// The relay's one loop, which owns the socket and all of the state.
import clock
import net
import rate_limit { Bucket, BucketLimit }
import sockets { Datagrams }
import tasks
import server/auth
import server/auth_throttle
import server/config
import ./exchange { Hold, Reading, RelayTime, Stamps }
import ./history { History }
import ./paging { ReportId }
import ./planner { has_no_repeats }
import ./publisher { Publisher }
import ./report
import ./request { max_request_size }
import ./roster { Roster, Route }
import ./round { ExchangeId, Round }
import ./schedule { Schedule }
import ./span { Span }
import ./station { Station }
import ./triangle { Triangle }
import ./turns { Turns }

// Sending costs more than receiving, so answering all of a flood would starve the exchanges.
const denial_limit = BucketLimit { n: 100, per: 1s, burst: 100 }

// The socket's queue may not hold a probe from every exchange of four spans at once. A batch has
// room for the largest plan, of 23 triangles, so a round's own exchanges never wait.
const starts_per_batch = 3 * 23
const longest_pause = 5ms

pub type Interval = Duration where 10ms <= it <= 24h, "must be from 10ms to 24h"

pub type Relay {
  socket: net.Socket,
  station_tokens: config.Tokens,
  team_tokens: config.Tokens,
  roster: Roster,
  history: History,
  spans: List<Span>,  // the shortest first
  interval: Interval,
  denials: Bucket,
  pages: Turns,
  schedule: Schedule = Schedule.new(),
  round: Round = Round.empty(),
  publisher: Publisher = Publisher.new(),
}
  // So once a round has ended or a clock is forgotten, the latest report can't pass for a current
  // one.
  claim @publisher.is_not_ahead_of(@history)

pub fn Relay.new(
  take socket: net.Socket,
  take station_tokens: config.Tokens,
  take team_tokens: config.Tokens,
  take roster: Roster,
  take history: History,
  take spans: List<Span>,
  interval: Interval,
) -> Relay {
  denials = Bucket.full(denial_limit, Clock.monotonic())
  pages = Turns.new(Clock.monotonic())
  Relay { socket, station_tokens, team_tokens, roster, history, spans, interval, denials, pages }
}

// Returns when it's canceled, or the socket fails. The socket has to have :timestamps and
// :packet_info on.
pub fn Relay.serve(edit self) {
  // The claims below are on the functions that make these calls, so there must be no others.
  claim never uses Round.accept except [Relay.pass_on]
  claim never uses Roster.dial_in except [Relay.greet]
  claim never uses Publisher.publish except [Relay.send_report]
  claim never uses Publisher.page except [Relay.send_report]
  claim never uses Round.new except [Relay.start_round]
  claim never uses Schedule.next_round except [Relay.start_round]
  claim never uses Span.begin_round except [Relay.start_round]
  claim never uses Span.end_round except [Relay.end_round]
  claim never uses History.add_round except [Relay.end_round]
  claim never uses History.forget except [Relay.forget]
  claim never uses Span.forget except [Relay.forget]

  // On a machine with several addresses, a plain reply may leave from one that wasn't dialed.
  claim never uses Udp.reply except [Datagrams.reply_from]

  loop {
    next_round = Clock.monotonic() + @interval
    @start_round()
    if not @send_starts() or not @handle_until(next_round) { return }
    @end_round()
  }
}

// Exchanges get only the first half of a round, so that no two readings of a link are much closer
// together than the interval. That would magnify the link's noise.
fn Relay.start_round(edit self) {
  // The round's own plan is made first, and from nothing of the spans'. The later ones are theirs.
  claim before Schedule.next_round(schedule, given, _) {
    (Schedule.next_round.calls.size > 0 or identical(schedule, old @schedule))
      and (last Roster.present returned present and given == present)
  }

  // If that plan is a new one, it's offered just the loops that fail.
  claim before Schedule.next_round(schedule, given, failing) {
    if Schedule.next_round.calls.size == 0 and schedule.needs_plan(given) {
      every each: Triangle { failing.has(each) == (old @history).is_failing(each) }
    }
  }

  claim before span.plan_round(_, number, given, own) {
    number == (old @history).current_round()
      and (last Roster.present returned present and given == present)
      and Schedule.next_round.calls.size == 1
      and (last Schedule.next_round returned plan and own == plan)
  }

  claim before Round.new(given, deadline, _) {
    (last span.plan_round returned plan and given == plan)
      and has_no_repeats(given)
      and (last Clock.monotonic_micros returned now
        and deadline == now + (old @interval).micros() / 2)
  }

  claim span.plan_round.calls.size == 1 and Round.new.calls.size == 1
  claim last Round.new returned made and @round == made
  claim last span.plan_round(_, _, _, own) returned _ and @schedule.plan == own

  present = @roster.present(Clock.monotonic())

  // Finding the failing loops goes through the whole history, so it isn't done for every round.
  failing = if @schedule.needs_plan(present) { @history.failing_triangles() } else { [] }
  own = @schedule.next_round(present, failing)
  plan = span.plan_round(edit @spans, @history.current_round(), present, own)
  deadline = Clock.monotonic_micros() + @interval.micros() / 2
  @round = Round.new(plan, deadline, () => ExchangeId(clock.random_id(Int.max_value())))
}

// Handles what comes in between one batch and the next. Returns false if nothing more will come.
fn Relay.send_starts(edit self) -> Bool {
  pause = min(@interval / 50, longest_pause)
  for at, side in @round.sides() {
    is_new_batch = at > 0 and at % starts_per_batch == 0
    if is_new_batch and not @handle_until(Clock.monotonic() + pause) { return false }
    @tell(side.exchange.opener, "start {Int(side.id)} {@roster.name(side.exchange.responder)}")
  }

  true
}

fn Relay.end_round(edit self) {
  // The history gets every impossible exchange, but no triangle that only spans wanted.
  claim before History.add_round(_, closed, impossible) {
    closed == (old @round).comparisons(old @schedule.plan)
      and impossible == (old @round).impossible_links()
  }

  claim before Span.end_round(_, number, given) {
    number == (old @history).current_round() and given == old @round
  }

  claim History.add_round.calls.size == 1 and Span.end_round.calls.size == (old @spans).size

  for edit each in @spans { each.end_round(@history.current_round(), @round) }
  @history.add_round(@round.comparisons(@schedule.plan), @round.impossible_links())
}

// Returns false if there will be no more datagrams.
fn Relay.handle_until(edit self, end: MonotonicTime) -> Bool {
  claim before Relay.handle(_, route, _, arrived) {
    last arrival_time(received) returned some(time)
      and arrived == time
      and route.sender == received.sender
      and route.dialed == received.sent_to
  }

  loop {
    if tasks.is_canceled() { return false }
    time_left = end - Clock.monotonic()
    if time_left <= 0s { return true }

    var bytes = List<u8>()
    match tasks.limit_waits(
      time_left,
      () => Datagrams.receive(@socket, edit bytes, max_request_size),
    ) {
      :ok(received) => {
        route = Route { sender: received.sender, dialed: received.sent_to }
        @handle(route, bytes, arrival_time(received) else continue)
      }
      :timed_out | :canceled => {}
      :failed(_) | :malformed => return false
    }
  }
}

// A datagram is already being held while it waits in the socket's queue, so its arrival comes from
// the kernel's stamp. That's on the wall clock. If the date has just been put back, the stamp is in
// the future and the wait can't be known, so it's left to count as transit.
fn arrival_time(received: sockets.Received) -> RelayTime? {
  claim if received.time is some(stamped) {
    (last Clock.now returned date
      and (last Clock.monotonic_micros returned now
        and result == RelayTime.of(now - max(date - stamped, 0s).micros())))
  }

  queued = max(Clock.now() - try received.time, 0s)
  RelayTime.of(Clock.monotonic_micros() - queued.micros())
}

// Anything that isn't a request gets no reply, so that two servers can't keep each other busy.
fn Relay.handle(edit self, route: Route, datagram: [u8], arrived: RelayTime) {
  // Without a good token or a station's address, the only reply is "denied", so it holds no secret.
  claim before Datagrams.reply_from(_, to, _, bytes) {
    token_owner returned :valid(_)
      or (old @roster).station_at(route.sender) is not none
      or (to == route.sender and bytes == "denied\n")
  }

  // A client gives up when it's denied, so that takes a token that was checked and found wrong.
  claim before Relay.deny(_, _) { last auth_throttle.attempt<Text> returned :invalid }

  claim before Relay.pass_on(_, from, id, stamps, time) {
    from == route.sender and time == arrived and request.parse(datagram) == :stamped(id, stamps)
  }

  match request.parse(datagram) else return {
    :hello(token) => @greet(route, token)
    :stamped(id, stamps) => @pass_on(route.sender, id, stamps, arrived)
    :report(token, page) => @send_report(route, token, page)
    :forget(token, name) => @forget(route, token, name)
  }
}

fn Relay.greet(edit self, route: Route, token: Str) {
  // An address becomes only the station whose token it sent.
  claim before Roster.dial_in(_, station, given_route, _) {
    given_route == route and any token_owner(_, given, tokens) returned :valid(name) {
      given == token
        and identical(tokens, old @station_tokens)
        and name == (old @roster).name_of(station)
    }
  }

  // A station that moves first loses its unfinished exchanges.
  claim before Roster.dial_in(_, station, _, _) {
    (old @roster).address(station) == route.sender or Round.abandon(_, station) called
  }

  name = match token_owner(route.sender, token, @station_tokens) {
    :valid(owner) => owner
    :invalid => return @deny(route)
    :try_later => return
  }

  station = @roster.find(name) else panic("the roster has every name that has a token")
  if @roster.address(station) != route.sender {
    // The new address may have another clock, whose stamps mustn't be mixed with the old one's.
    @round.abandon(station)
    Log.line("{name} dialed in")
  }

  @roster.dial_in(station, route, Clock.monotonic())
  @send(route, "welcome {name}")
}

fn Relay.pass_on(edit self, sender: net.Peer, id: ExchangeId, stamps: Stamps, arrived: RelayTime) {
  // The round gets the stamps as they came, from the station at the sender's address, with a hold
  // that runs from their arrival until now.
  claim before Round.accept(_, given_id, from, given, hold) {
    given_id == id
      and given == stamps
      and (old @roster).address(from) == sender
      and hold.arrived == arrived
      and (last Clock.monotonic_micros returned now and hold.left == now)
  }

  // The only offset that's announced is the one that the round measured, between that side's ends.
  claim before Relay.announce(_, given_id, opener, responder, given) {
    given_id == id
      and (last Round.accept returned :measured(reading) and given == reading)
      and (old @round).find(id) is some(ends)
      and opener == ends.opener
      and responder == ends.responder
  }

  // Nor is any datagram from a station, or any offset, dropped on the way.
  claim if (old @roster).station_at(sender) is not none and (old @round).find(id) is not none {
    Round.accept called
  }

  claim after Round.accept returned :measured(_) { Relay.announce called }

  from = @roster.station_at(sender) else return
  ends = @round.find(id) else return
  line = request.stamped_line(id, stamps)

  // What the relay does between here and the send counts as transit, so keep that short.
  left = Clock.monotonic_micros()
  if left < arrived { panic("the monotonic clock never goes back") }
  match @round.accept(id, from, stamps, Hold { arrived, left }) {
    :ignored => {}
    :pass_to(station) => @tell(station, line)
    :measured(reading) => @announce(id, ends.opener, ends.responder, reading)
    :impossible => for end in [ends.opener, ends.responder] { @tell(end, "impossible {Int(id)}") }
  }
}

// Tells each end how far the other is ahead of it.
fn Relay.announce(self, id: ExchangeId, opener: Station, responder: Station, reading: Reading) {
  claim before Relay.tell(_, to, line) {
    if Relay.tell.calls.size == 0 {
      to == opener
        and line == offset_text(id, @roster.name_of(responder), reading.offset, reading.delay)
    } else {
      to == responder
        and line == offset_text(id, @roster.name_of(opener), -reading.offset, reading.delay)
    }
  }

  claim Relay.tell.calls.size == 2

  for (to, other, ahead) in [
    (opener, responder, reading.offset),
    (responder, opener, -reading.offset),
  ] {
    @tell(to, "offset {Int(id)} {@roster.name(other)} {ahead} {reading.delay}")
  }
}

spec fn offset_text(id: ExchangeId, other: [u8], ahead: Int, delay: Int) -> [u8] {
  "offset {Int(id)} ".bytes + other + " {ahead} {delay}".bytes
}

// A station has no address once another has dialed in from the same one.
fn Relay.tell(self, station: Station, line: Str) {
  claim before Datagrams.reply_from(_, to, from, bytes) {
    @roster.route(station) == Route { sender: to, dialed: from } and bytes == "{line}\n"
  }

  claim if @roster.address(station) is not none { Datagrams.reply_from called }

  @send(@roster.route(station) else return, line)
}

fn Relay.send_report(edit self, route: Route, token: Str, page: Size) {
  // A report takes one of the team's tokens, and goes only to whoever sent that.
  claim before Publisher.page(_, reader, number) {
    reader == route.sender
      and number == page
      and any token_owner(_, given, tokens) returned :valid(_) {
        given == token and identical(tokens, old @team_tokens)
      }
  }

  claim before Datagrams.reply_from(_, to, from, _) { to == route.sender and from == route.dialed }

  // Each page takes its reader's turn.
  claim before Publisher.page(_, reader, _) {
    last Turns.try_take(_, asker, _) returned true and asker == reader
  }

  // A report is made just when one is needed, from all that the relay knows now.
  claim before Publisher.page(_, _, _) {
    Publisher.publish.calls.size
      == if (old @publisher).needs_report(old @history, page) { 1 } else { 0 }
  }

  claim before Publisher.publish(given, history, _, lines) {
    identical(given, old @publisher)
      and identical(history, old @history)
      and (last Relay.report_lines(relay, _) returned made
        and lines == made
        and identical(relay, Relay { ..old self, pages: relay.pages }))
  }

  // So no page is chosen while the latest report is out of date, and one that isn't is kept.
  claim before Publisher.page(given, _, _) {
    not given.needs_report(old @history, page)
      and (Publisher.publish called or identical(given, old @publisher))
  }

  // Each report that's made has an id that was drawn for it alone.
  claim before Publisher.publish(_, _, id, _) {
    last clock.random_id(limit) returned drawn and limit == Int.max_value() and Int(id) == drawn
  }

  claim Publisher.publish.calls.size <= 1 and Publisher.page.calls.size <= 1

  match token_owner(route.sender, token, @team_tokens) {
    :valid(_) => {}
    :invalid => return @deny(route)
    :try_later => return
  }

  if not @pages.try_take(route.sender, Clock.monotonic()) { return }
  if @publisher.needs_report(@history, page) {
    id = ReportId(clock.random_id(Int.max_value()))
    @publisher.publish(@history, id, @report_lines(Clock.monotonic()))
  }

  text = @publisher.page(route.sender, page)
  @send(route, text.trim_end())
}

fn Relay.report_lines(self, now: MonotonicTime) -> List<Text> {
  claim result == report.lines(
    @roster,
    @roster.present(now),
    @history.rank(),
    @history.impossible_counts(),
    @history.bad_links(),
    @spans.map(each => each.rank()),
  )

  clocks = @history.rank()
  impossible = @history.impossible_counts()
  links = @history.bad_links()
  at_spans = @spans.map(each => each.rank())
  report.lines(@roster, @roster.present(now), clocks, impossible, links, at_spans)
}

// The round goes on as it would have, and what it measures with the clock is dropped as it ends.
fn Relay.forget(edit self, route: Route, token: Str, name: Str) {
  // Forgetting takes one of the team's tokens, and is of the station that was named.
  claim before History.forget(_, station) {
    name == (old @roster).name_of(station)
      and any token_owner(_, given, tokens) returned :valid(_) {
        given == token and identical(tokens, old @team_tokens)
      }
  }

  // The reply `forgot` comes only after the history and every span have forgotten it.
  claim before Datagrams.reply_from(_, to, from, bytes) {
    to == route.sender
      and from == route.dialed
      and (bytes == "denied\n"
        or bytes == "unknown\n"
        or (History.forget called and Span.forget.calls.size == (old @spans).size))
  }

  claim after token_owner returned :valid(_) {
    (old @roster).find(name) is none or History.forget called
  }

  // They forget it together, and nothing else in the relay changes.
  claim History.forget.calls.size <= 1
  claim (History.forget never called and identical(@spans, old @spans))
    or any History.forget(_, station) returned _ {
      every at, each in @spans { each.has_forgotten((old @spans)[at], station) }
    }

  claim @spans.size == (old @spans).size
  claim identical(self, Relay { ..old self, history: @history, spans: @spans, denials: @denials })

  match token_owner(route.sender, token, @team_tokens) {
    :valid(_) => {}
    :invalid => return @deny(route)
    :try_later => return
  }

  station = @roster.find(name) else return @send(route, "unknown")
  @history.forget(station)
  for edit each in @spans { each.forget(station) }
  @send(route, "forgot {name}")
}

// A short token isn't checked while its sender's address has made too many wrong guesses.
fn token_owner(sender: net.Peer, token: Str, tokens: config.Tokens) -> auth_throttle.Outcome<Text> {
  endpoint = sender.endpoint() else return :try_later
  source = auth_throttle.from_forwarded(endpoint.address)
  auth_throttle.attempt(
    source.unless_long_token_text(token),
    () => auth.verify_token_text(token, tokens).map(found => copy found.subject),
  )
}

// This is all that a stranger can get. It's no longer than the shortest request, so forging a
// sender's address gains nothing for a flood.
fn Relay.deny(edit self, route: Route) {
  if @denials.try_take(denial_limit, Clock.monotonic()) is :allowed { @send(route, "denied") }
}

// A datagram that can't be sent is like one that the network loses, which the protocol allows for.
fn Relay.send(self, route: Route, line: Str) {
  _ = Datagrams.reply_from(@socket, route.sender, route.dialed, "{line}\n")
}
