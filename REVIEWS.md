# Reviews

## 2027-01-09, at 084d5e9
I ran the built relay and client on the loopback address, with stations whose true clocks and paths were known. I tried empty, oversized and odd datagrams, odd names and settings, guessing a short token, IPv6 and wildcard addresses, and a second relay on the same port. I tried `forget` after a slow wander and after a step, three at once, to a frozen relay and partway through a report. I also tried paths that vary together, a link that goes bad late, 64 stations with four spans, up to 64 readers, a restart while 16 were reading, and README.md's two examples. There was no panic, and `forget` did what its ticket asks, but for the open questions in NOTES.md.

### Bugs
**1. A perfect clock is named because of its network, if a partner's path is slow in the other rounds.**
- *Input:* ann, bob and cy have perfect clocks, and the settings are the defaults. In odd rounds, cy's way to the relay is 4 ms slower. In even rounds, ann's path is 2 ms slower each way. Read the report after 60 rounds.
- *Right answer:* `verdict none`, as it is without ann's delay. README.md says that a passing delay on one way "moves `path` as much, so the clock isn't named", and rule 10 says that a clock is never named unless it's over three times as unsteady as its own path. The one exception given is a path that slows one way as it quickens the other. Here neither does, and cy's delays change by as much as before.
- *What it did:* `verdict wandering cy`, and `clock cy 2.85e-3 samples=58 present path=unresolved impossible=0`. The team would replace a good clock. At an interval of 100ms, cy was also named when the load fell on cy or on ann at random in each round, and when ann's and bob's ways to the relay were both 4 ms slower in the even rounds.
- The formula for `path` is the one that the owner's ticket gave (6ce5308), so the owner may want a say in this.

**2. Readers who ask at the same time can't all finish a report.**
- *Input:* 64 stations with names of 32 bytes, and `--spans 10,100,1000,10000`, which makes a report of 27 pages. No station has to dial in. Start 64 of `client report` at once, with a good token.
- *Right answer:* all 64 print the report, if slowly. Rule 9 says "I can finish reading a report while up to 63 others read theirs."
- *What it did:* in four runs, 16, 16, 15 and 4 of them printed `error: the relay didn't answer` and exited with 1, though the relay was up. Where I looked, its socket had dropped nothing. Some runs with 40 or 48 readers failed too. So did 16 of 64 readers of a 230-page report, and 1 of 64, in two runs of three, with short names and three spans (15 pages). With the readers started 15 ms apart, all finished.

### For the owner to decide
I saw each of these, and don't count them as bugs.
- **A steady clock is named if its two partners wander together,** as they might on one reference or in one warm room. With ann and bob both 5 ms ahead in odd rounds, the verdict was `wandering cy`. Offsets can't tell the two cases apart, but README.md's account of the verdict gives no warning.
- **A path that slows one way as it quickens the other gets a perfect clock named,** as README.md says. A delay of 4 ms that changed sides each round did it.
- **A clock's `path` can be its partners'.** cy was 5 ms ahead in odd rounds on a steady path, while ann's and bob's paths were 3 ms slower each way in those rounds. cy's `path` was over half its value, and the verdict was `none`.
- **Two machines can be one station.** STATIONS accepts a name twice, with two tokens. Two steady clocks 50 ms apart then took the name from each other at every `hello`, and after 90 s the verdict named that station. Only the log's repeated `dialed in` lines showed why.
- **Pages from before and after a `forget` can be mixed unseen,** as NOTES.md says. A reader that used a new port for each page, with 24 stations, got three pages headed `round=5`. Two clocks were listed twice, and two not at all. A reader that kept its port got a whole report.
- **A sound link can be listed first for a while after another goes bad.** Of 24 stations, s03-s07 went bad in round 1,000. s03-s04 was first from about round 1,048 to 1,136, and again at 1,192, when it had `failed=1 passed=8` and the bad link had `failed=2 passed=9`. The bad link's passes were all from before the fault.
- **Asking for a report every round costs samples at short intervals.** With 64 stations, four spans and 50ms, a reader who polled every 20 ms cut one clock's samples at span 16 from 28 to 6. That's one run of each, on a busy machine.

## 2027-01-09, at 80eac90
The code is as it was for the review above, and I didn't repeat its cases. I ran the built relay and client on the loopback address, looking at long runs and at the network between them. I tried a million rounds with one jittery path, and 40,000 rounds of plans for 30 and for 64 stations. I tried a reader whose datagrams were slow, lost, repeated and reordered, and one beside a dashboard that polled from a new port each time. I also tried clocks that are steadily fast or that drift, stations that dial in but never answer, sample stations that start before the relay and sit through its restart and a 35 s freeze, 400,000 wrong tokens from as many addresses, names that look like options, and output that's full or unread. There was no panic, and I saw no report that was mixed or cut short.

### Bugs
Both are new, and the two above are still open.

**3. A perfect clock is named now and then, if its path just has random jitter.**
- *Input:* ann, bob and cy are sample stations on one machine's clock, with no `--wander`, and the settings are the defaults. A proxy delays each of cy's datagrams, both ways, by its own random time from 0 to 20 ms. To see it within a minute, draw the delays as `random() * 0.02` s from four Python generators, `random.Random("191071 KIND")`, where KIND is `up probe`, `up echo`, `down probe` or `down echo`, and up is toward the relay. Other datagrams can have any such delay. I chose that seed by a search, and 235346 works too.
- *Right answer:* `verdict none`. All of cy's unsteadiness is its path's. README.md says that a passing delay on one way "moves `path` as much, so the clock isn't named", and rule 10 says that a clock is never named unless it's over three times as unsteady as its own path. Unlike in bug 1, everything varies independently, so README.md's warning about stations that vary together doesn't apply.
- *What it did:* every report from about round 47 until I stopped at 104 had `verdict wandering cy`, with a line such as `clock cy 6.08e-3 samples=77 present path=unresolved impossible=0`.
- *How often:* I also ran 20 relays at 10ms with seeds that weren't chosen, and with the same delays added to the stamps. In 1.03 million rounds, cy was named in six separate spells, each with a full history of 998 samples, and in 49 of 94,000 reports. At the default interval, that's about once in two days, for one such station.
- As with bug 1, the verdict follows the formulas that the owner gave or kept (6ce5308), so the owner may want a say.

**4. A lone reader whose round trip is over a second can never read a report of two pages.**
- *Input:* 24 stations, s00 to s23, and the default settings. None has to dial in. Run `client report` through a proxy that delays each datagram by 0.55 s each way, and loses and reorders nothing. Nobody else reads, and nothing is forgotten.
- *Right answer:* the report's 25 lines, in a few seconds. Rule 9 says "I can finish reading a report", and README.md says that later pages from the same address and port are of the same report. NOTES.md lets the client give up on a report that keeps changing, but here the relay would have kept this reader's report, and the reader's own requests were the only ones.
- *What it did:* after 11 s, it printed `error: the report kept changing while it was being read` and exited with 1. That happened in all six runs, with round trips from 1.1 to 2.5 s, one of them with just six stations and three spans. It worked with a round trip of 0.9 s, with a report of one page, and with `--interval 60s`.

### For the owner to decide
I saw each of these, and don't count them as bugs.
- **One passing delay at another station can hide the wanderer for 1,000 rounds.** cy was 5 ms ahead in odd rounds, and was named. In round 100 alone, ann's way to the relay was 150 ms slower (added to the stamps, at 20ms). The verdict was then `none` in rounds 110 and 1,000, and named cy again by 1,110. At first ann's perfect clock was ranked worst. README.md warns of this only for a jump in a clock. Here ann's `path` was as large as its value, so the report could tell that no clock had jumped.
- **Two clocks that merely age alike get the perfect one named.** ann's rate drifted steadily, bob's drifted 5% faster, and cy's not at all. With `--spans 10`, the first line was `verdict wandering cy span=10`. It's the case of partners that wander together, but it needs no shared reference or room, only two oscillators of one make.
- **With many stations, a link can go untested for longer than the report covers.** With 64 stations, all present for 40,000 rounds, a pair went over 1,000 rounds between exchanges 382 times, and at most 1,657. With 30, the longest wait was 953. So a link that goes bad can be unlisted for that long, and the report doesn't say which links it hasn't tried.
