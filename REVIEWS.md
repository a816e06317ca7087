# Reviews

## 2027-01-07, at 4750da8
I called the package from a program of my own, with simulated time. I tried about 500 random healthy services
(steady, in bursts and in batches, with one class or two, and moves at the start or the end), overloads, outages
and recoveries, probes with moves, refused moves, and the largest bounds. I found no fault in granting, moving or
releasing permits, and no panic. The bugs are all in how the limit moves.

### Bugs
**1. After an outage, a service that comes back quicker is held at `min` for minutes.**
- **Input.** `Bounds { min: 10, max: 2000, initial: 1000 }`, and no shares. In each wave, callers take up to 1,000
  permits and release them together. Twenty waves succeed in 1 s. Waves then fail in 1 s until the limit is 10, which
  takes 44. From then on, every wave succeeds in 10 ms.
- **Right answer.** The limit grows again after a few seconds. README.md says that a fall in latency "holds the limit
  for about two of the old latencies", which is 2 s, and rule 7 has it grow while latency agrees.
- **What happened.** It stayed at 10 for 199 s, through nearly 200,000 successes with every permit in use, so 99% of
  requests were refused. It's about as long if the service comes back at 500 ms, or with 20% jitter and callers who
  ask again at once. It's 33 minutes with a `min` of 1, and nearly 17 if the first waves take 5 s. If they take 10 ms, so
  that latency doesn't fall, the limit is back over 1,000 in 0.7 s.

**2. An overload that begins a minute after a slow spell is never cut.** This may share a cause with 1.
- **Input.** `Bounds { min: 10, max: 2000 }`, and no shares. Work varies evenly by 20% either way, each caller asks
  again when its request ends, and all succeed. For 300 s, 1,000 callers take 1 s each, with no queue. For 60 s, 10
  callers take 10 ms each. Then 500 callers queue for 10 workers that take 10 ms, so latency is 500 ms.
- **Right answer.** A cut, since latency has climbed fiftyfold (SPEC.md, rule 7). By README.md the baseline is
  measured again about 2 s after the fall, and 60,000 requests ran with no queue, so this isn't one of the "queues
  that stay".
- **What happened.** The limit was never cut. An hour later it was 2,000, with latency at 500 ms, in all of three
  seeds. If the quiet spell lasts 300 s, the limit is down to 20 or less within a minute, and latency to 14 ms.

**3. With batches, learning uneven latency can take five times README.md's worst case.**
- **Input.** `Bounds { min: 10, max: 2000 }`, and no shares. A caller takes up to 1,000 permits, waits for them all,
  and repeats. With `rng = random.new(2)`, each granted request takes 500 ms if `rng.below(10) == 0`, or else 5 ms.
  All succeed, and are released in the order that they end.
- **Right answer.** With a `min` of 10, README.md has learning take 20 times a slow request, and 105 in the worst of
  2,000 runs. It calls 250 a tested bound, and makes no exception for batches. Nor does rule 8.
- **What happened.** The limit rose to 28, fell back, and was still at 13 or less after 696 batches, which is 522 times a
  slow request. Of seeds 1 to 100, 18 were that low after 105 times, and 7 after 250. The median was 18, and
  all recovered in the end. Batches of 100 give the same figures.

### For the owner to decide
README.md or NOTES.md names each of these gaps. I tried them, and each could hurt a user. "The gateway" is the limiter
in the cases of the ticket on moves: 10 to 100, starting at 100, with checkouts at 30%, paced exports and reports.
- **A refused move brings back the harm that moves are for** (open question 1). With ten exports running in the
  gateway, searches that turn out to be 1 s exports can't be moved. Released as successes after 200 searches of
  10 ms, they cut a healthy service's limit from 100 to 10. The caller has to know to release them as `:ignored`.
- **If the shares come to 100%, a move to a 0% class can fail on an idle service** (open question 2). Give searches
  70% in the gateway, and the only request in flight can't be moved to reports. The ticket says that a move needs no
  free permit.
- **Moving requests only as they end gets past pacing.** The gateway ran 70 exports at a time that way, with an
  allowance of 10.
- **One small idle reservation turns probes off.** With `max` and `initial` at 200, 10 workers of 10 ms and a flood of
  callers, an idle 5% share left latency at 190 ms for an hour. With no share, it averaged 15 ms.
- **Idle reservations over half stop all growth.** With an idle 60% and bounds of 10 to 100, others still got only four
  permits after 40,000 successes.
- **A cut can lock a class out of its share.** With 70 searches running in the gateway, four checkouts that fail in turn
  take the limit to 64. The next is refused, though checkouts hold nothing.
- **A limiter can take another's permit for its own.** If two each grant their first permit at the same `now`, as a
  crawler with one for each host might, either permit moves and releases the other.
