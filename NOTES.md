# Notes

## Open questions about the spec
- **It gives no protocol, and doesn't say who may dial in.** Each station has a token, and so does
  each member of the team. Datagrams are lines of text.
- **What is a whole unit?** Stamps are in nanoseconds. An offset is half of a difference of stamps,
  so it's given in picoseconds, where it needs no rounding.
- **What is unsteadiness?** It's taken to be the Allan deviation over one round, split among the
  clocks by the three-cornered hat, in its covariance form. So a clock that's wrong, or steadily
  fast, isn't unsteady.
- **Must results outlast a restart?** It isn't asked for, so nothing is saved.

## Rules that must always hold
1. My offset comes from the four stamps of one complete exchange. Nothing late, repeated or sent by
   anyone else gets into it.
2. My offset is exact, and doesn't depend on how long the relay held a probe.
3. The relay only pairs clocks as the sides of a triangle, and leaves no station out.
4. My clock isn't singled out unless it was compared with two others, and they with each other.
5. An estimate that comes out negative is reported as unresolved, and never as a number.
6. A link is reported only if offsets failed to add up around a loop that it's part of.
