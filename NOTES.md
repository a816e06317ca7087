# Notes

## Rules that must always hold
1. The limit stays within its configured bounds.
2. The limit never rises while most permits sit unused. Idle reservations count as unused, and so do the free
   permits that a paced class can't take. The permit that's being returned counts as in use, or a limit of 1
   could never rise.
3. A class within its reserved share is admitted whenever total capacity remains, and pacing refuses only a
   paced class that has filled its share. Just after the limit changes, or during a probe beside long requests,
   the reservations may not all fit. Nobody is then admitted beyond their share, and classes within theirs are
   admitted first come, first served. So one that always asks last can go without until a probe ends.
4. No grant goes beyond the limit. No grant or move takes a permit that's reserved for another class, or takes
   a paced class beyond its allowance. An allowance rises above both 1 and its reservation only when one of the
   class's own requests succeeds while it holds at least half of it.
5. A permit counts toward exactly one class until it's released, and lowering the limit revokes none. It's
   released at most once, and releasing it again changes nothing.
6. A move changes neither the limit, the number in flight, nor any allowance. One that answers no changes nothing.
7. The limit grows while latency agrees with the baseline, and is cut when latency climbs or requests fail.
   Within a few of the old latencies after latency falls, the limit can grow again and a new overload is cut,
   however the load has changed.
8. A healthy service whose latency is uneven but unchanging has hardly any requests refused, whether they come
   steadily or in batches. That's within the range that README.md gives, which leaves out slow requests that
   are very rare or come in runs, and a load that swings sharply. One shortfall hasn't been accepted: batches of
   varying size with slightly uneven latency can have over 1% refused (the known fault in tests/batches.tests).
9. Probes relieve an overload at little cost, and keep every other rule. An overloaded service isn't left for
   good with the limit at its maximum and every permit in use, where a lower limit within the bounds would more
   than halve its latency, even if some of its requests are ignored. A healthy service loses under 3% to probes,
   even when long requests hold most of its permits, and nothing if its callers never reach the limit. A class
   with a share goes on being served through them, as far as rule 3 allows. Many limiters on one backend can
   still leave it overloaded, and in two cases there's no probe, so an overload stays:
   - Well over half of each batch is ignored before any of it succeeds. By rule 2 a lowered limit could never
     rise again, and a healthy service would lose half of it for good.
   - Long requests hold every permit but one. A probe could withhold that one only by stopping the others.
10. With exports paced, a flood of long ones gets few checkouts refused, and exports still use most of the
    service. A small service is protected less.

## Other rules
**Releases**
- The limit moves only when a permit is released, and reservations follow it at once, both up and down.
- A success whose release is timed before its grant frees its permit, and teaches nothing. A failure counts
  whenever it's timed. A success that takes no time counts as a microsecond.
- A release frees its permit, moves the limit, applies cuts and reservations to the allowances, and only then
  counts the success. A success that lowers its own class's allowance isn't counted.

**Latency**
- At the start, and after a probe or latency lowers the limit, as many successes as are in flight go
  unmeasured, but never more than are still in flight, and a probe leaves the long ones out of that count.
- A request doesn't count toward a round while its baseline is being measured, so it neither cuts nor raises the
  limit. An overload ends the measurement that follows a cut for uneven latency early.
- A request that's moved late counts as having run beside the others of its new class, so that a baseline still
  spans a few whole batches.
- Climbing latency cuts the limit even under light load, so some requests may be refused before a service that
  has become slower for good is accepted.
- While the load is falling, a climb isn't confirmed until the round has twice as many requests as the load has
  fallen by, since those that are left to finish are the slow ones.
- Once a class's load has halved from over 60, a streak of its requests that are all under two thirds of its
  baseline counts as a fall for that class. The streak is as long as three rounds at the lighter load.
- Unevenness is learned for the whole service, so one uneven class lengthens the rounds and baselines of all. A
  single straggler doesn't count as unevenness.
- Unevenness fades by 5% a round, or by half after one of 2,000 requests that shows under a tenth of it.
- The round that a failure starts can raise the limit as soon as if latency were even.

**Probes**
- A climb or a fall in latency starts the wait for a probe again, as for a first probe. A failure doesn't.
- A probe goes on until it has seen enough successes, so one that meets a quiet spell lasts longer.
- A failure during a probe cuts both the limit and the one that it'll return to. A climb ends the probe with a
  cut, and the limit then has to grow back. Either cuts allowances to their room under the lowered limit, and the
  probe's end doesn't restore them.
- A permit that a probe gives back to a class with a share is withheld again, one at each success of another
  class. Giving it back never takes the limit above the one that the probe would return to.

**Pacing**
- A paced class's count starts again only when it reaches the allowance (even with no room to grow), when the
  allowance falls, or when one of its own requests fails (even with no cut).
- Allowances are cut only if the limit really falls, so a failure at `min` cuts none.
