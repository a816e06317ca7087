# Reviews

## 2027-01-07, at 4750da8
I called the package from a program of my own, with simulated time. I tried about 500 random healthy services
(steady, in bursts and in batches, with one class or two, and moves at the start or the end), overloads, outages
and recoveries, probes with moves, refused moves, and the largest bounds. I found no fault in granting, moving or
releasing permits, and no panic. The bugs are all in how the limit moves.

### Bugs
**1. After an outage, a service that comes back quicker is held at `min` for minutes.**
- **Input.** `Bounds { min: 10, max: 2000, initial: 1000 }`, and no shares. In each wave, callers take up to 1,000
  permits and release them together. Twenty waves succeed in 1 s. Waves then fail in 1 s until the limit is 10, which
  takes 44. From then on, every wave succeeds in 10 ms.
- **Right answer.** The limit grows again after a few seconds. README.md says that a fall in latency "holds the limit
  for about two of the old latencies", which is 2 s, and rule 7 has it grow while latency agrees.
- **What happened.** It stayed at 10 for 199 s, through nearly 200,000 successes with every permit in use, so 99% of
  requests were refused. It's about as long if the service comes back at 500 ms, or with 20% jitter and callers who
  ask again at once. It's 33 minutes with a `min` of 1, and nearly 17 if the first waves take 5 s. If they take 10 ms, so
  that latency doesn't fall, the limit is back over 1,000 in 0.7 s.

**2. An overload that begins a minute after a slow spell is never cut.** This may share a cause with 1.
- **Input.** `Bounds { min: 10, max: 2000 }`, and no shares. Work varies evenly by 20% either way, each caller asks
  again when its request ends, and all succeed. For 300 s, 1,000 callers take 1 s each, with no queue. For 60 s, 10
  callers take 10 ms each. Then 500 callers queue for 10 workers that take 10 ms, so latency is 500 ms.
- **Right answer.** A cut, since latency has climbed fiftyfold (SPEC.md, rule 7). By README.md the baseline is
  measured again about 2 s after the fall, and 60,000 requests ran with no queue, so this isn't one of the "queues
  that stay".
- **What happened.** The limit was never cut. An hour later it was 2,000, with latency at 500 ms, in all of three
  seeds. If the quiet spell lasts 300 s, the limit is down to 20 or less within a minute, and latency to 14 ms.

**3. With batches, learning uneven latency can take five times README.md's worst case.**
- **Input.** `Bounds { min: 10, max: 2000 }`, and no shares. A caller takes up to 1,000 permits, waits for them all,
  and repeats. With `rng = random.new(2)`, each granted request takes 500 ms if `rng.below(10) == 0`, or else 5 ms.
  All succeed, and are released in the order that they end.
- **Right answer.** With a `min` of 10, README.md has learning take 20 times a slow request, and 105 in the worst of
  2,000 runs. It calls 250 a tested bound, and makes no exception for batches. Nor does rule 8.
- **What happened.** The limit rose to 28, fell back, and was still at 13 or less after 696 batches, which is 522 times a
  slow request. Of seeds 1 to 100, 18 were that low after 105 times, and 7 after 250. The median was 18, and
  all recovered in the end. Batches of 100 give the same figures.

### For the owner to decide
README.md or NOTES.md names each of these gaps. I tried them, and each could hurt a user. "The gateway" is the limiter
in the cases of the ticket on moves: 10 to 100, starting at 100, with checkouts at 30%, paced exports and reports.
- **A refused move brings back the harm that moves are for** (open question 1). With ten exports running in the
  gateway, searches that turn out to be 1 s exports can't be moved. Released as successes after 200 searches of
  10 ms, they cut a healthy service's limit from 100 to 10. The caller has to know to release them as `:ignored`.
- **If the shares come to 100%, a move to a 0% class can fail on an idle service** (open question 2). Give searches
  70% in the gateway, and the only request in flight can't be moved to reports. The ticket says that a move needs no
  free permit.
- **Moving requests only as they end gets past pacing.** The gateway ran 70 exports at a time that way, with an
  allowance of 10.
- **One small idle reservation turns probes off.** With `max` and `initial` at 200, 10 workers of 10 ms and a flood of
  callers, an idle 5% share left latency at 190 ms for an hour. With no share, it averaged 15 ms.
- **Idle reservations over half stop all growth.** With an idle 60% and bounds of 10 to 100, others still got only four
  permits after 40,000 successes.
- **A cut can lock a class out of its share.** With 70 searches running in the gateway, four checkouts that fail in turn
  take the limit to 64. The next is refused, though checkouts hold nothing.
- **A limiter can take another's permit for its own.** If two each grant their first permit at the same `now`, as a
  crawler with one for each host might, either permit moves and releases the other.

## 2027-01-07, at da2c467
A second look, where the review above didn't go, again from a program of my own with simulated time. I tried probes
beside long or `:ignored` requests, slow requests that come in runs, pacing with 10 to 200 workers, several limiters
on one backend, and pauses. I found nothing wrong with lognormal or Pareto latency, a clock that ticks every 1 or
16 ms, a million permits in flight, 1,000 listed classes, README.md's example or the demo. Nothing panicked.
A service that pauses for a tenth of each second has 6 to 8% refused, which seems fair.

### Bugs
These are numbered on from those above, which I didn't try again. Work varies evenly by 20% either way. Each bug
showed with at least three seeds.

**4. With long exports running, probes shut checkouts out of a healthy service for a minute or more, again and again.**
- **Input.** `Bounds { min: 10, max: 100, initial: 100 }`. Checkouts have 30% and take 20 ms. Exports have 0%, are
  paced and take 120 s. After each release, exports are topped up to 70 if they can be, and then checkouts take
  every permit that they can. There's no queue, and all succeed. Run it for four hours, so that the allowance has
  long been 70, and count the last.
- **Right answer.** Over 97% of the 5.4 million checkouts that are served with a `min` of 100. README.md says that
  probes cost a healthy service "less than 3% of what it would serve at `max`", and see rules 10 and 14. It allows
  for a refusal within a share after a probe, but not for this cost.
- **What happened.** 2.8 to 3.0 million were served, a loss of 44 to 49%. The limit kept dropping to 50, and no
  checkout was admitted for up to 81 s at a time, though they held nothing. With 60 unpaced exports of 600 s, the
  first hour's loss was about 90%, and a lockout lasted over 8 minutes. It can happen without a flood of checkouts:
  when they came at random, 1,000 a second, the three seeds had 0.8%, 2.8% and 37% refused, against 0.8% with a
  `min` of 100. With exports of 30 s, that was 1.8%, but with lockouts of 9 to 13 s.

**5. If slow requests come in runs, a healthy service has 20 to 40% of its requests refused for good.**
- **Input.** `Bounds { min: 10, max: 2000 }`, and no shares. A request arrives every 2 ms for an hour, and is dropped
  if it's refused. The first 50 of each 500 take 500 ms and the rest take 5 ms, as when cache entries expire together.
  There's no queue, and all succeed.
- **Right answer.** Hardly any are refused once that's been learned (rule 8). README.md's one condition is that "at
  least about one request in 100 is a slow one". Here it's one in ten, and every second is like the last.
- **What happened.** In the second half hour 39 to 40% were refused, and the limit ended at 12 to 35. Runs of random
  length and spacing, still one request in ten, had 19 to 21% refused if they averaged 20 requests, and 23 to 25% if
  they averaged 50. When each request was slow by its own chance of one in ten, under 0.1% were.

**6. An overload from batches is never relieved if each batch has an invalid request that ends first.**
- **Input.** `Bounds { min: 10, max: 200, initial: 200 }`, and no shares. A caller takes every permit, waits for them
  all, and repeats. One request in 20, at random, is invalid, and is released as `:ignored` after 1 ms, as README.md
  says to. The rest queue for 10 workers that take 10 ms, and succeed.
- **Right answer.** A probe, and then a lower limit (rule 9). Every batch takes every permit at `max`, so this isn't
  one of the "queues that stay". With no invalid requests, the limit first falls after 70,000 successes, and
  latency comes down to 15 ms.
- **What happened.** The limit never left 200 in 3.6 million successes, which is an hour, and latency stayed at 99 ms.
  One invalid request in each batch is enough. With `max` and `initial` at 1,000, so is one in 100, and latency stayed
  at 500 ms.

**7. Releasing misses as `:ignored`, as README.md advises, makes probes cost 20% or more.** This may share a cause with 4.
- **Input.** `Bounds { min: 10, max: 100, initial: 100 }`, and no shares. For 300 s, callers take every permit that
  they can, with no queue. One request in 1,000, at random, takes 10 s and is released as `:ignored`. The rest succeed
  in 5 ms.
- **Right answer.** Over 97% of the 2.0 million that are served with a `min` of 100 (README.md, rule 10). Every
  latency that the limiter is told to learn from is even, and "Rarer slow requests" says that this avoids needless
  refusals.
- **What happened.** 1.6 million were served. The limit was halved about 80 times, and nothing at all was admitted for up
  to 6 s at a time. With hits of 1 ms the loss was 35%, and with one miss of 5 s in 100 it was 5 to 7%.

### For the owner to decide
README.md and NOTES.md don't name these, but an owner could fairly accept them.
- **Several limiters in front of one backend leave it overloaded,** as the replicas of a gateway would. Each had
  bounds of 1 to 200 and a flood of callers, and they shared 50 workers of about 10 ms. From the fifth minute to the
  tenth, latency was 13 to 15 ms with one or two limiters, 89 to 122 ms with four, and 161 to 287 ms with eight.
- **Pacing protects a small service much less than README.md's 7% suggests** (rule 14). With bounds of 10 to 500,
  checkouts of 20 ms at 30% and a flood of paced 30 s exports, 20 workers had 11 to 13% of checkouts refused. Ten
  workers had 22 to 24% refused, though there were only 20 checkouts a second.
