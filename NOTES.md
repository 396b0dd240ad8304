# Notes

## Open questions about the spec
- **It gives no protocol, and doesn't say who may dial in.** Each station has a token, and so does
  each member of the team. Datagrams are lines of text.
- **What is a whole unit?** Stamps are in nanoseconds. An offset is half of a difference of stamps,
  so it's given in picoseconds, where it needs no rounding.
- **What is unsteadiness?** It's taken to be the Allan deviation over one round, split among the
  clocks by the three-cornered hat, in its covariance form. So a clock that's wrong, or steadily
  fast, isn't unsteady.
- **Must results outlast a restart?** It isn't asked for, so nothing is saved.

## Rules that must always hold
1. My offset comes from the four stamps of one complete exchange. Nothing late, repeated or sent by
   anyone else gets into it.
2. My offset is exact, and doesn't depend on how long the relay held a probe.
3. The relay only pairs clocks as the sides of a triangle, and leaves no station out.
4. My clock isn't singled out unless it was compared with two others, and they with each other.
5. An estimate that comes out negative is reported as unresolved, and never as a number.
6. A link is reported only if offsets failed to add up around a loop that it's part of.

## Other rules
- A plan of triangles lasts eight rounds, and a newcomer waits for the next. If the stations don't
  divide by three, one or two are in a second triangle.
- When a station becomes absent, its triangles stop, and its partners wait for the next plan.
- A station has one address, and an address has one station. The latest `hello` wins, and a station
  that moves loses its unfinished exchanges.
- A station that has left stays in the ranking, as absent, until its samples are too old.
- A negative estimate blocks a verdict just as a positive one of the same size would.
- A single jump can put a clock first in the ranking, but isn't enough for a verdict.
- A loop that failed is reported until it passes again, or its rounds are too old.
- A loop's three offsets are summed as they were measured, with no allowance for how far the clocks
  drifted between its exchanges.
- If the relay's own date is changed while a datagram is queued, that one hold is mistimed.
