# Notes

## Rules that must always hold
1. My offset comes from the four stamps of one complete exchange. Nothing late, repeated or sent by
   anyone else gets into it.
2. My offset is exact, and has none of the time for which the relay held a probe.
3. The relay only pairs clocks as the sides of a triangle, and measures no triangle twice in a round.
4. Each new plan has all who are present, and no retry or span costs a station its place in one. So a
   station that has two others to meet never misses eight rounds.
5. While its stations are present, a failing loop is tried again in its turn.
6. My clock is named only from whole triangles, in which it was compared with two others and they
   with each other. At a span, those are from that span's readings. Its measured value has to be over
   three times every other clock's there, and over three times its own path's, whatever its partners'
   paths do.
7. An estimate that comes out negative is reported as unresolved, and never as a number.
8. A link is reported only if offsets failed to add up around a loop that it's part of.
9. The same offsets give the same one-round ranking and links, with or without spans.
10. An impossible exchange is counted once for each of its two ends, until either is forgotten, and
    never gets into an estimate or a loop.
11. Once a clock is forgotten, nothing that it measured until then counts for or against any clock.
    That costs another clock only the samples and impossible exchanges that the two shared.
12. One address is never two stations, so one clock can't be two corners of a triangle.
13. Only the team gets reports, or has a clock forgotten. A stranger is told nothing but `denied`.
14. I can finish reading a report, over a slow network too, while up to 63 others read theirs. Pages
    of two reports never pass for one.

## Other rules
- A newcomer waits for the next plan, which at a span can take seven readings. If the stations don't
  divide by three, one or two are in a second triangle.
- When a station becomes absent, its triangles stop, and its partners wait for the next plan. That
  comes at once if no triangle is left, but an extra one keeps its plan going like any other. An
  absence between two of a span's readings stops nothing there.
- A span is written in digits alone, so `+10` is refused, and `010` is 10.
- A station has one address, and the latest `hello` wins. One whose address is taken by another is
  absent at once.
- A station that moves keeps its samples, so if it has another clock there, that counts as a jump.
- A station that has left stays in the ranking, as absent, until its samples are too old.
- A request that's broadcast gets no reply, since every reply is from the address that was dialed.
- The relay doesn't refuse a token that has a space or is too long to send, but the client does.
- Only wrong tokens limit `forget`. It doesn't count toward the 200 pages a second.
- The sample client gives up on a report that changes five times while it's being read. It waits
  3.5 s before it asks for page 1 again, and 1 s for any other.
- The three exchanges of a triangle aren't at quite the same time, so each link's change of rate is
  taken at its own times, and a station's own delay is worked out from those changes.
- Each address and port is a reader, and one that stops before its last page still counts. So a
  dashboard that reads only page 1, from a new port each time, can make a slow reader start again.
- If the relay's own date is changed while a datagram is queued, that one hold is mistimed. Its
  exchange may then be lost, be `impossible`, or give an offset that's out by half the error.
