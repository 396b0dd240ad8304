# Which Clock Is Wandering

This is a UDP relay that finds the unsteady clock in a laboratory. Comparing two clocks shows that they disagree, and it takes a third to suggest which is at fault. So each clock's machine dials in as a *station*, and the relay has the stations compare their clocks in threes. The team that looks after them gets a report, which ranks the clocks, names one if it stands out, and lists any links whose measurements don't add up.

## Try it
Run this in bash, from the top of the project. It builds the relay and the sample client, runs three stations on this machine's clock, and makes cy's swing by 50 ms. After 20 s, tess of the team asks for the report.

```sh
stet build && stet build src/client/main.stet
export STATIONS=ann:ann-0123456789abcdef,bob:bob-0123456789abcdef,cy:cy-0123456789abcdef
export TEAM=tess:tess-0123456789abcdef
tmp/main --listen 127.0.0.1:9123 --interval 200ms &
sleep 1
client="tmp/client --relay 127.0.0.1:9123"
TOKEN=ann-0123456789abcdef $client station >/dev/null &
TOKEN=bob-0123456789abcdef $client station >/dev/null &
TOKEN=cy-0123456789abcdef $client station --wander 50ms >/dev/null &
sleep 20
TOKEN=tess-0123456789abcdef $client report
kill $(jobs -p)
```

The report looks like this, though its numbers vary from run to run:

```
verdict wandering cy
clock cy 7.86e-3 samples=93 present path=2.75e-4 impossible=0
clock ann 9.51e-5 samples=93 present path=5.48e-4 impossible=0
clock bob unresolved samples=93 present path=4.15e-4 impossible=0
```

It names cy, whose clock is far less steady than the other two, and than its own network path could explain.

## How it measures
In an **exchange**, one station sends a stamped probe through the relay, and another echoes it. The four stamps, less the time for which the relay held each datagram, give the **offset** between the two clocks and the **delay** in transit. Such a pair of stations is a **link**, and a station's **path** is its way to the relay and back.

A **triangle** is three stations and the three links between them. It **closes** when all three of its exchanges give an offset. Those offsets should add up to zero around its **loop**.

A **round** is one turn of measuring, and there's one every second unless you choose another interval. Each round measures the triangles of a **plan**, which has every station that was present when it was made. A plan lasts eight rounds, and then the partners rotate.

A **sample** is a triangle that closed in three rounds in a row, which is enough to show how much the rate of each link changed. When a clock's rate changes, both of its links show that and the third link doesn't. So the samples give each clock an estimate of its own.

A **span** is a longer averaging time, for a wander that's too slow to show from one round to the next. A span of 10 takes a **reading** in every tenth round, and makes its samples from three readings in a row.

## Settings
The relay takes these options and environment variables. It exits with 2 if one can't be used.

| Setting | Meaning |
|-|-|
| `--listen HOST:PORT` | Where stations dial in. With a HOST of `0.0.0.0`, each is answered from the address that it dialed |
| `--interval 1s` | The time between rounds, from 10ms to 24h. An exchange crosses the network six times, and has half of this to finish |
| `--tolerance 500us` | How much the offsets around a loop may be out by, in whole microseconds |
| `--spans 10,100,1000` | One to four spans, in any order. Each is a different number of rounds, from 2 to 100,000. There are none by default |
| `STATIONS` | `name:token` pairs for up to 64 stations. A name has 1 to 32 letters, digits, dashes, underscores or dots |
| `TEAM` | The same, for those who may read reports and have a clock forgotten |

Use random tokens of 16 to 500 bytes, with no spaces. One token may be in both STATIONS and TEAM.

The sample client takes its token from `TOKEN`, the relay's address from `--relay HOST:PORT`, and one of the commands `station`, `report` and `forget NAME`. For a trial, `station --wander 5ms` swings the station's clock that far each way, once every 5 s. The most that it allows is 100ms.

## The report
A report has a verdict, a line for each clock, a line for each suspect link, and then the lines of any spans. Apart from its spans, it covers the last 1,000 rounds. It's made at most once a round, and again if a clock is forgotten, so it may be up to a round old.

### The verdict
`verdict wandering NAME` names a clock that's over three times as unsteady as any other and as its own path, with an estimate over four standard errors above zero. That usually takes about 50 samples. If no clock passes those tests, the line is `verdict wandering NAME span=N`, from the shortest span that names one, or else `verdict none`.

### Clocks
The clocks are listed with the least steady first, as `clock NAME VALUE samples=N present path=VALUE impossible=N`. A station that hasn't dialed in for 30 s has `absent` in place of `present`.

The first value is how unsteady the clock is, so smaller is better. It's the clock's own Allan deviation over one interval, which measures how much its rate changes. A clock that's wrong, or steadily fast, isn't unsteady. The value is `unmeasured` until the clock has a sample. It's `unresolved` if the estimate is negative, which is common for a good clock beside a much worse one.

`path` is how unsteady the station's path is, and is written in the same way. A passing delay on one way moves a clock's value just as a change in the clock would, but it moves `path` as much, so the clock isn't named. A path that's long but steady blocks no verdict. If the clock's path or another clock is `unresolved`, that blocks a verdict just as a positive estimate of the same size would.

`impossible` counts the exchanges whose stamps couldn't be true, and that had the station at either end. It leaves out those that were lost, late or abandoned, and has no effect on the ranking or the verdict. A stopped clock shows here, in the exchanges that it opens. Both ends are counted, so with only three stations it ties with one partner.

### Links
A loop fails if it was out by more than the tolerance in three of its latest five rounds. Each of its links then has a line, as `link NAME NAME failed=N passed=N miss_ps=N`. That counts the link's loops that fail and pass, and gives the largest miss in picoseconds.

The likeliest culprit is first. A sound link can fail through its neighbors, but a bad one can hardly pass. So the order goes by the fewest passes, then by the most failures, and then by name.

Beside its ordinary triangles, each new plan takes one failing loop that it lacks and whose stations are present. That's the one that was last in a plan longest ago, with ties going by the stations' names. So if everyone is present, nothing is lost and no other link is bad, a mended link leaves the report within eight rounds for each of its failing loops, and eight more.

### The formulas
A clock's value comes from the three-cornered hat, in its covariance form. Its share of a sample is the product of the changes of rate on its two links, as seen from that clock. Its estimate is half the mean of its shares, and the report shows the square root of that.

A path has two estimates, from the same samples. The *shared* one is worked out as a clock's is, with half of each exchange's delay in place of its offset, and a change that slows both of the station's links counts as positive. The *own* one is half the mean square of the change of rate in the station's own delay. In a triangle, that delay is the half delays of its two links, less that of the third, all halved. `path` shows whichever estimate is larger in size, or the own one on a tie.

## Finding a slow wander
A wander that's slow beside the interval is lost in the noise of one round, and takes a span to find. Here cy swings by 30 ms over 250 rounds, and the relay also looks across 40 rounds and 1,000. This uses the programs that the first example built.

```sh
export STATIONS=ann:ann-0123456789abcdef,bob:bob-0123456789abcdef,cy:cy-0123456789abcdef
export TEAM=tess:tess-0123456789abcdef
tmp/main --listen 127.0.0.1:9123 --interval 20ms --tolerance 10ms --spans 40,1000 &
sleep 1
client="tmp/client --relay 127.0.0.1:9123"
TOKEN=ann-0123456789abcdef $client station >/dev/null &
TOKEN=bob-0123456789abcdef $client station >/dev/null &
TOKEN=cy-0123456789abcdef $client station --wander 30ms >/dev/null &
sleep 40
TOKEN=tess-0123456789abcdef $client report
kill $(jobs -p)
```

In the report, only span 40 names cy. After 40 s, the longer span has had too few readings for a sample.

```
verdict wandering cy span=40
clock cy unresolved samples=972 present path=1.45e-2 impossible=0
clock ann unresolved samples=972 present path=1.67e-2 impossible=0
clock bob unresolved samples=972 present path=1.80e-2 impossible=0
span 40 verdict wandering cy
span 40 clock cy 1.78e-2 samples=46 path=3.39e-4
span 40 clock bob 6.73e-4 samples=46 path=1.70e-4
span 40 clock ann unresolved samples=46 path=2.01e-4
span 1000 verdict none
span 1000 clock ann unmeasured samples=0 path=unmeasured
span 1000 clock bob unmeasured samples=0 path=unmeasured
span 1000 clock cy unmeasured samples=0 path=unmeasured
```

The spans come shortest first. Each has its own verdict and a line for every station, with the least steady at that span first. These are worked out just as for one round, so at span N the value is the Allan deviation over N intervals.

Rounds count from 1 as the relay starts, idle ones too. Span N takes a reading in each round whose number is a multiple of N, and covers its latest 200 readings, even empty ones. A lost reading is never made up.

Each span has plans of its own, which last eight readings and rotate as the ordinary triangles do. They retry no loops. A triangle that several plans want is measured once. One that only spans want has no effect on the one-round ranking, the links or the retries, though its offsets are sent and its impossible exchanges are counted.

A round starts 23 triangles at a time, with its own in the first batch, so that their probes don't all reach the relay at once. The batches are 5 ms apart, or a fiftieth of the interval if that's less, and share one deadline.

## Forgetting a clock
After you repair a clock or step it on purpose, have the running relay forget its record:

```sh
TOKEN=tess-0123456789abcdef tmp/client --relay 127.0.0.1:9123 forget cy
```

This prints `forgot cy`, whether or not cy is present or has a record. It exits with 1 for an unknown name, a denial or no answer. It exits with 2 for a name that no station could have, or if the token and the name have over 503 bytes between them.

Every triangle that had the clock as a corner leaves the estimates of all three corners, for one round and at every span. With only three stations, that's every sample. The clock's impossible exchanges leave the counts of both their ends. This runs up to and including the round in which the request is handled, so a new sample with the clock takes three later rounds, or readings. Asking again forgets up to the new round.

Any report that's begun after the reply is without those, even in the same round. A reader who was partway through one finishes it as it was. Link lines, plans and retries stay as they would have been, since mending a clock mends no link. The station stays present, and exchanges that are under way finish and send their offsets.

## Limits
The limits on verdicts hold for one round and at every span.

**A steady clock can be named.**
- It can be named if its two partners wander or age alike, since offsets can't tell that from the third clock's moving the other way.
- Passing delays on both partners' paths can have the same effect, if they move both offsets alike while their delays rise together at some times and by turns at others.
- A path that slows one way just as it quickens the other can't be seen, since its delay stays the same, and that can get a steady clock named.

**A verdict can be withheld, or slow to come.**
- A jump counts like any other sample, since it's a real fault in a clock. So one large jump can withhold every verdict for 1,000 rounds, and a span's for 200 readings, unless that clock is forgotten.
- One long passing delay at another station can withhold a verdict, just as a jump can.
- A clock that has only a few samples, as just after it's forgotten, can briefly withhold another's verdict.
- A clock on a jittery network has to wander more to be named, since the jitter counts in its `path`.
- A partner's path can raise a clock's `path`, and so withhold a verdict.
- A verdict takes at least 17 samples, and usually about 50. With three stations, that's 19 rounds or readings at the least, and usually about 50. With more, a plan gives six samples of each triangle, so a clock that's in one triangle of each plan needs 23, and usually about 70. At an interval of 1 s, 70 readings take 12 minutes at span 10, two hours at span 100 and 19 hours at span 1000.

**Some faults can't be seen.**
- With more than three stations, a step in a clock between two plans can be missed, since a sample needs the same triangle three times in a row.
- A wander that repeats exactly within a span can't be seen at that span, since every reading finds the clock at the same point. Spans that aren't multiples of each other have fewer such blind spots in common.
- If a station's path is always slower one way, its offsets are out by half the difference. That cancels around every loop, so no report can show it.

**The list of links can mislead.**
- It takes a fourth station to tell a loop's three links apart.
- After a link goes bad, a sound one can be listed first for a while, since the bad one's earlier passes still count.
- With 64 stations, a link can go untried for longer than the report covers, and the report doesn't say so.
- A loop is also out by however far a clock drifts between its exchanges, which can be half an interval apart, so allow for that in `--tolerance`.

**Running the relay takes some care.**
- Nothing is encrypted, so keep the relay on a network that you trust.
- Nothing is saved, so a restart empties the report.
- STATIONS accepts one name with two tokens. Two machines that use them are then one station, whose clock can seem to jump.
- Four spans of 64 stations can take five batches, so with an interval as short as 20ms, expect to lose some readings.

## The protocol
A datagram is one line of words, of at most 512 bytes. Stamps are whole nanoseconds from 0 to 2^63 - 1, from any epoch. A station needs no memory, and never resends: what's lost is measured again next round. src/client/station.stet is a whole one.

| Who | Gets | Sends |
|-|-|-|
| Any station | | `hello TOKEN`, every 10 s. It's absent after 30 s without one |
| | `welcome NAME` or `denied` | |
| The opener | `start ID RESPONDER` | `probe ID T1`, where T1 is its time of sending |
| The responder | `probe ID T1` | `echo ID T2 T3`, with when the probe came and when the echo leaves |
| The opener | `echo ID T2 T3` | `done ID T4`, with when the echo came |
| Both | `offset ID OTHER AHEAD DELAY` | |
| | or `impossible ID`, if T3 is before T2 or the delay is negative | |
| The team | | `report TOKEN`, and then `report TOKEN PAGE` for any more pages |
| | `report round=R page=P pages=N id=ID` and that page's lines, or `denied` | |
| The team | | `forget TOKEN NAME` |
| | `forgot NAME`, `unknown` if NAME is no station's, or `denied` | |

AHEAD is how far the other clock is ahead, and DELAY is the time in transit both ways. Both are in picoseconds, and may not fit in 64 bits. For the opener, AHEAD is `((T2 - T1 - probe's hold) - (T4 - T3 - echo's hold)) / 2`. The relay times each hold to the microsecond, from the kernel's receipt until just before it sends.

Asking for page 1 makes a new report if a round has ended or a clock has been forgotten since the last one. Later pages that are asked for from the same address and port are of the same report. The relay remembers that for its latest 64 readers, and for the latest 64 that haven't been sent their last page. A report's ID has 1 to 20 letters or digits. All of its pages have it, and no other report does, even after a restart, so start again if a later page has another. R isn't enough, since the reports from before and after a `forget` can have the same one. Resending the request for page 1 can also move you to a newer report, so first wait for longer than a round trip. The sample client allows for one of 3 s.

Anything else that's sent gets no reply, and nor do requests beyond 200 pages or 100 denials a second. After 30 wrong tries from an IP address, tokens under 16 bytes from it are checked only once every 2 s, and the rest get no reply.

A reader who is refused a page joins a line of up to 64, and keeps its place for 10 s. Within a third of a second there's a page for it that nobody else can take, so it only has to ask again. The sample client gives up on a page after 15 s without an answer, or 17.5 s for page 1.

## What's proved
These start from datagrams that have been parsed, and from what the token check, the kernel and the relay's clocks say. They rely on the claims of Stet's own libraries. Two gaps apply throughout:
- **Requests.** What's proved is what a `hello`, `report` or `forget` may do, given its token and name. That a good one is acted on, with the words that it came with, is only tested.
- **Verdicts.** What's proved is how the estimates are worked out and compared, and not that the clock that's named is at fault. A clock's estimate assumes that its two partners vary independently. "Limits" above says when that can mislead.

**Offsets**
- An offset is exact, and has none of the time for which the relay held the probe or the echo. If both clocks keep the relay's rate during the exchange, it's the true offset plus half the difference between the two ways' transit times.
- A hold is timed from the kernel's stamp to the relay's last reading of its clock before it passes the datagram on. If the date was put back to before that stamp, it's timed from when the relay read the datagram. How close those times are to the truth is only tested.
- An exchange takes its probe, echo and last stamp once each, in order and from the right station's address, and gives an offset only from those. A datagram changes only the exchange that has its id, and only if it arrived by the deadline, half an interval into the round. That ids don't repeat is left to chance, at 63 random bits each.
- The offset that was measured is sent to each end that still has an address, with the right sign and name.
- A triangle closes just when all three of its exchanges gave an offset. So an impossible exchange gets into no estimate or loop.

**Pairing**
- An address is never two stations, and becomes one only by that station's token. A station that moves first loses its unfinished exchanges.
- A round's own plan, which leaves out what only spans want, pairs only stations that are present. It has at least one triangle if three stations are, and a new plan has everyone who is present. A station that's present with two others for eight rounds in a row is in a triangle in one of those rounds. Sending each side's `start` is only tested.
- A new plan has all of its ordinary triangles, which leave nobody out, and at most one more, which is a failing loop that they lack. Failing loops take turns: one whose stations are present is left out only for another that has waited longer since it was in a plan, with ties going by name. That the ordinary triangles rotate as they would with no extra ones is only tested.

**The ranking**
- There's one sample for each time that a triangle closed in three rounds in a row, at rising times, unless it's been forgotten.
- A sample has each link's change of rate, to within 2 parts in 10^18. That's exactly 0 if the link's measured offset is constant or grows at a steady rate. A sample has the same for half of each link's delay, and is never left out because of a delay.
- A clock's share of a sample is the product of the changes on its two links, as seen from that clock. Where the sample's three changes add up to zero, that's what the three-cornered hat gives. Two clocks whose link was steady get no share, whatever the third did.
- A clock's estimate is half the mean of its shares, rounded down. Its path has the larger in size of the two estimates that are described above, from the same samples. The report shows their square roots, which come from a library and are only tested.
- Where the change in each link's half delay is the sum of its two ends' changes, a station's own estimate of its path has just its own change, whatever its partners' paths do. Jitter that differs from one exchange to the next is shared among all three, and that's only tested.
- Each clock that has a sample is ranked once, with the least steady first. No clock is ranked or singled out unless it was in a triangle that closed.
- A clock is singled out just when its estimate passes three tests. An estimate is the square of the report's value, so nine times here is three times there. Where it's compared with a negative estimate, that one counts by its size.
  - It's over nine times every other clock's. A clock that has no sample isn't compared.
  - It's over nine times each of its path's two estimates, before any is rounded.
  - It's over four standard errors above zero. Those are measured around zero, so a verdict takes more than 16 samples in which the clock's share isn't 0.

**Spans**
- No triangle is measured twice in a round. A round has all of its own plan, first and in order, and then just the triangles of the spans that read in it, whose stations are all present.
- The round's own plan is made without looking at any span. Only that plan's closed triangles count toward the one-round ranking, the links and the retries. So the same offsets give the same results there, with or without spans.
- A span takes readings only in rounds whose numbers are multiples of its length. It keeps its latest 200 readings, each with just the whole triangles of its own plan that haven't been forgotten. That its plans last eight readings, leave nobody out and rotate is only tested.
- A span's ranking is made from those readings alone, and all of the above about the ranking holds for it, including the three tests for a verdict.

**Links**
- A link is listed just when one of its loops was out by more than the tolerance in three of the latest five rounds in which it closed. Its counts, its largest miss and the order are as described above. That the first is really the culprit is only tested.

**The report**
- Apart from its spans, a new report is made from the latest 1,000 rounds that were recorded. Its clock lines leave out what's been forgotten.
- Its lines have the verdict, each clock, each listed link and each span, with the names and numbers that were found. A negative estimate, a clock's or its path's, is written as `unresolved`. That the spans come shortest first is only tested.
- The first line has the one-round verdict if that names a clock, and otherwise that of the shortest span that names one.
- A station's `impossible` counts just the exchanges in those 1,000 rounds that it was an end of, that were found impossible and that haven't been forgotten. A later move takes none away.
- The pages have each line once and in order. They have at most 1,100 bytes below the heading, unless a single line has more.
- Every page of a report has its id, which was drawn for that report alone. That ids don't repeat is left to chance, at 63 random bits each, and that the sample client prints only pages with one id is only tested.
- The page that's chosen is the one that was asked for. A reader's later pages are of the report that it began, whatever others ask, while it keeps its address and port and is one of the latest 64 readers, or of the latest 64 that haven't been sent their last page.
- Each page counts toward the limit. A reader is allowed one just when that leaves one for each who is ahead of it in the line, where nobody is overtaken. That it's then served within a third of a second, and that the sample client finishes, is only tested.
- A report takes one of the team's tokens, and goes only to its sender. A datagram that has no good token, and isn't from a station's address, is answered by `denied` or not at all. That says nothing of how long a reply takes, or of someone who forges a station's address.
- Only a token that was checked and found wrong is denied.

**Forgetting**
- A clock is forgotten only by a request that has one of the team's tokens and that station's name. The reply `forgot` comes only after it's been forgotten, for one round and at every span.
- None of its triangles or impossible exchanges is then left to count, and nor are those of the round that's under way, when that ends. Later rounds count in full. A report that still had them is given only to a reader who had begun it.
- Every sample and impossible exchange that the clock wasn't in stays just as it was, for one round and at every span.
- Nothing changes in the rounds that links and retries are judged by, in the plans, in who is present or in the exchanges that are under way.

**Panics**
- No index, sum or range check in the relay's own code can fail. That leaves out the overflow of a running count, such as the number of rounds, and five assumptions that are checked at run time and marked by `panic`.

## What's only tested
Besides the jobs that are named above, these are only tested:
- The relay reads its settings, parses datagrams, checks tokens, keeps them out of the log and applies its rate limits.
- It passes probes and echoes on, sends the `impossible` reply and the replies to `forget`, and answers from the address that was dialed.
- It numbers the rounds, keeps the pace of the rounds and of their batches, rotates the partners, and records every round in the history and the spans.
- It sends a page once that's been chosen, and a whole page fits in a datagram.
- The verdict tells a wandering clock from chance or from a busy path, within the limits above.
- The sample client does as this page says.

The scripts in test/ run the built relay on a bad network, with 64 stations, a full history and two readers, with 64 stations and four spans, whose clocks are then forgotten, with 64 readers at once, and frozen while it holds a datagram. The last checks the real holds to a millisecond.

To check all of this, run `stet prove --thorough` and then `stet test --thorough --scripts`.

## The code
| In src/ | What it does |
|-|-|
| main, relay, request, roster | Settings, the socket's loop, parsing, and who is at which address |
| station, triangle, planner, schedule | Choosing the pairs |
| exchange, round | From stamps to offsets, and from offsets to closed triangles |
| window | The latest rounds or readings, less what's been forgotten |
| history, span | The windows of the last 1,000 rounds, and each span's plans and window |
| sampling, unsteadiness, path_estimates, ranking | From closed triangles to samples, to each clock's and each path's estimates, and to the verdict |
| loops | From closed triangles to the failing loops and their links |
| report, paging | Wording the report's lines, and cutting them into pages |
| publisher, readers, turns | The latest report, who is reading which, and whose turn it is for a page |
| loops_spec, proofs/ | The terms of the claims about links, and the proofs about links and forgetting |
| client/ | The sample station, the report's reader, and `forget` |
| scenes/ | Tests of the real relay on a simulated network, with a file for each subject |
| fixtures.tests, laboratory.tests | The tests' names, tokens and settings, and their made-up clocks |
