# Notes

## Open questions about the spec
- **Should two partners' paths be able to get a steady clock named?** They can. Say that ann's way to
  the relay is 4 ms slower in odd rounds. For 100 rounds so is bob's, and for 100 more his way back
  is slower in the even ones. Then cy has a value of 2.83e-3, its first path estimate cancels out,
  and its own path is steady, so it's named. That meets rule 10, which is taken to be about a clock's
  measured value, and it follows the owner's formulas. To stop it, they would have to change.
- **It gives no protocol, and doesn't say who may dial in.** Each station has a token, and so does
  each member of the team. Datagrams are lines of text.
- **What is a whole unit?** Stamps are in nanoseconds. An offset is half of a difference of stamps,
  so it's given in picoseconds, where it needs no rounding.
- **What is unsteadiness?** It's taken to be the Allan deviation over one round, or over a span,
  split among the clocks by the three-cornered hat, in its covariance form. So a clock that's wrong,
  or steadily fast, isn't unsteady.
- **Which bad link is the likeliest culprit?** The one that passes in the fewest loops, and only then
  the one that fails in the most. A sound link can fail through its neighbors, but a bad one can
  hardly pass.
- **Must results outlast a restart?** It isn't asked for, so nothing is saved.

## Rules that must always hold
1. My offset comes from the four stamps of one complete exchange. Nothing late, repeated or sent by
   anyone else gets into it.
2. My offset is exact, and has none of the time for which the relay held a probe.
3. The relay only pairs clocks as the sides of a triangle, and leaves no station out. Each new plan
   has all who are present, so a station that has two others to meet never misses eight rounds.
4. My clock isn't singled out unless it was compared with two others, and they with each other.
5. An estimate that comes out negative is reported as unresolved, and never as a number.
6. A link is reported only if offsets failed to add up around a loop that it's part of.
7. One address is never two stations, so one clock can't be two corners of a triangle.
8. Only the team gets reports, or has a clock forgotten. A stranger is told nothing but `denied`.
9. I can finish reading a report, over a slow network too, while up to 63 others read theirs.
10. My clock is never named unless it's over three times as unsteady as its own path, whatever its
    partners' paths do.
11. While its stations are present, a failing loop is tried again in its turn, and that costs no
    station its place in a plan.
12. An impossible exchange is counted once for each of its two ends, until either is forgotten, and
    never gets into an estimate or a loop.
13. At every span, my clock is named only from whole triangles measured at that span's readings, and
    only if it's over three times as unsteady as every other clock and as its own path there.
14. Spans cost no station its place in a plan, and the same offsets give the same one-round ranking
    and links with or without them.
15. No triangle is measured twice in a round.
16. Once my clock is forgotten, nothing that it measured until then counts for or against any clock.
17. Forgetting another clock costs mine only the samples and impossible exchanges that the two shared.
18. Pages of two reports never pass for one.

## Other rules
- A plan of triangles lasts eight rounds, and a newcomer waits for the next. If the stations don't
  divide by three, one or two are in a second triangle.
- When a station becomes absent, its triangles stop, and its partners wait for the next plan. That
  comes at once if no triangle is left, but an extra one keeps its plan going like any other.
- Being a plan's extra triangle doesn't count as a turn in the ordinary rotation.
- An absence between two of a span's readings stops nothing there, and a newcomer can wait seven
  readings for the span's next plan.
- A span is written in digits alone, so `+10` is refused, and `010` is 10.
- A station has one address. The latest `hello` wins, and a station that moves loses its unfinished
  exchanges. One whose address is taken by another is absent at once.
- An exchange that was answered `impossible` is finished, so it still counts if one of its ends then
  moves.
- Every reply is from the address that was dialed, so a request that's broadcast gets none.
- A station that has left stays in the ranking, as absent, until its samples are too old.
- A station that moves keeps its samples, so if it has another clock there, that counts as a jump.
- The relay doesn't refuse a token that has a space or is too long to send, but the client does.
- Only wrong tokens limit `forget`. It doesn't count toward the 200 pages a second.
- The sample client gives up on a report that changes five times while it's being read. It waits
  3.5 s before it asks for page 1 again, and 1 s for any other.
- The three exchanges of a triangle aren't at quite the same time, so each link's change of rate is
  taken at its own times, and a station's own delay is worked out from those changes.
- In rule 9, each address and port is a reader, and one that stops before its last page still counts.
  So a dashboard that reads only page 1, from a new port each time, can make a slow reader start again.
- A negative estimate blocks a verdict just as a positive one of the same size would.
- If the relay's own date is changed while a datagram is queued, that one hold is mistimed. Its
  exchange may then be lost, be `impossible`, or give an offset that's out by half the error.
