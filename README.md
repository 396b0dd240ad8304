# Which Clock Is Wandering

A UDP relay that finds the unsteady clock in a laboratory. Stations dial in, and each round the relay has them exchange stamped probes in triangles. It takes its own holding time out of every offset. The team gets a ranking of the clocks, and the links whose offsets don't add up around a loop.

## Try it
Build the relay and the sample client with `stet build && stet build src/client/main.stet`. This runs three stations on this machine's clock, and makes cy's swing by 50 ms:

```sh
export STATIONS=ann:ann-0123456789abcdef,bob:bob-0123456789abcdef,cy:cy-0123456789abcdef
export TEAM=tess:tess-0123456789abcdef
tmp/main --listen 127.0.0.1:9123 --interval 200ms &
sleep 1
client="tmp/client --relay 127.0.0.1:9123"
TOKEN=ann-0123456789abcdef $client station >/dev/null &
TOKEN=bob-0123456789abcdef $client station >/dev/null &
TOKEN=cy-0123456789abcdef $client station --wander 50ms >/dev/null &
sleep 20
TOKEN=tess-0123456789abcdef $client report
kill $(jobs -p)
```

It prints something like this:

```
verdict wandering cy
clock cy 8.10e-3 samples=94 present
clock bob unresolved samples=94 present
clock ann unresolved samples=94 present
```

| Setting | Meaning |
|-|-|
| `--listen HOST:PORT` | Where stations dial in |
| `--interval 1s` | The time between rounds, from 10ms to 24h. An exchange crosses the network six times, and has half of this to finish |
| `--tolerance 500us` | How much the offsets around a loop may be out by |
| `STATIONS` | `name:token` pairs for up to 64 stations. A name has 1 to 32 letters, digits, dashes, underscores or dots |
| `TEAM` | The same, for those who may read reports |

Use random tokens of 16 bytes or more. Nothing is encrypted, so keep the relay on a network that you trust.

## The report
It covers the last 1,000 rounds, and a restart empties it.

- `verdict wandering NAME` names a clock that's over three times as unsteady as any other, with an estimate over four standard errors above zero. That usually takes about 50 samples. Otherwise it's `verdict none`.
- `clock NAME VALUE samples=N present` (or `absent`) lines have the least steady first. The value is the clock's own Allan deviation over one interval, by the three-cornered hat in its covariance form. It's `unresolved` if the estimate is negative, which is common for a good clock beside a much worse one. It's `unmeasured` until the clock has a sample, which is a triangle that closed in three rounds in a row.
- `link NAME NAME failed=N passed=N miss_ps=N` lines list each link of a loop that was out by more than the tolerance in three of its latest five rounds. They count the link's loops that fail and pass, and give the largest miss. The likeliest culprit is first. It takes a fourth station to tell a loop's three links apart.

If a station's path to the relay is always slower one way, its offsets are out by half the difference. That cancels around every loop, so no report can show it. A passing delay that hits both of a station's exchanges in a round looks just like a change in its clock. With the sample client's software stamps, that's tens of microseconds.

## The protocol
A datagram is one line of words, of at most 512 bytes. Stamps are whole nanoseconds from 0 to 2^63 - 1, from any epoch. A station needs no memory, and never resends: what's lost is measured again next round. src/client/station.stet is a whole one.

| Who | Gets | Sends |
|-|-|-|
| Any station | | `hello TOKEN`, every 10 s. It's absent after 30 s without one |
| | `welcome NAME` or `denied` | |
| The opener | `start ID RESPONDER` | `probe ID T1`, where T1 is its time of sending |
| The responder | `probe ID T1` | `echo ID T2 T3`, with when the probe came and when the echo leaves |
| The opener | `echo ID T2 T3` | `done ID T4`, with when the echo came |
| Both | `offset ID OTHER AHEAD DELAY` | |
| | or `impossible ID`, if T3 is before T2 or the delay is negative | |
| The team | | `report TOKEN`, and then `report TOKEN PAGE` for any more pages |
| | `report round=R page=P pages=N` and that page's lines, or `denied` | |

AHEAD is how far the other clock is ahead, and DELAY is the time in transit both ways. Both are in picoseconds, and may not fit in 64 bits. For the opener, AHEAD is `((T2 - T1 - probe's hold) - (T4 - T3 - echo's hold)) / 2`. The relay times each hold to the microsecond, from the kernel's receipt until just before it sends.

Asking for page 1 makes a new report, so start again if a later page has another R. Anything else that's sent gets no reply, and nor do requests beyond 200 pages or 100 denials a second.

## What's proved
- An offset is exact. Given the holds, it's the true offset plus half the difference between the two ways' transit times, however long the holds were.
- An exchange takes its probe, echo and last stamp once each, in order and from the right station, and gives an offset only from those.
- A triangle counts only if all three of its exchanges were complete.
- With three or more stations present, a new plan puts each of them in a triangle, and nobody else.
- No clock is ranked or singled out unless it was in such a triangle. One with a negative estimate is never singled out, and its value is written as `unresolved`.
- Where a loop adds up, a clock's share of one sample is what the three-cornered hat gives. A sample adds nothing to two clocks whose link was steady, whatever the third did.
- A link is listed only if it was in a loop that was out by more than the tolerance.
- No index, sum or range check in the relay's own code can fail. That leaves out counters, and four assumptions that are checked at run time and marked by `panic`.

The rest is only tested: tokens and addresses, rate limits, parsing, matching a datagram to its exchange, deadlines, timing the holds, rotating partners, turning offsets into samples and averaging them, the order of the ranking, the verdict's thresholds, that a bad link is found, the report's other text, and the client. The scripts in test/ run the built relay while it's frozen, on a bad network, and with 64 stations and a full history.

## The code
| In src/ | What it does |
|-|-|
| main, relay, request, roster | Settings, the socket's loop, parsing, and who is at which address |
| station, triangle, planner, schedule | Choosing the pairs |
| exchange, round | From stamps to offsets, and from offsets to closed triangles |
| history, unsteadiness, ranking, loops, report | From closed triangles to the report |
| client/ | The sample station, and the report's reader |
