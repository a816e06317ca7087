# Notes

## Open questions about the spec
1. **Should an overload be relieved if well over half of each batch is ignored before any of it succeeds?** No
   success then finds half of the permits in use, so by rule 2 a limit that a probe lowered could never rise
   again, and a healthy service would lose half of it for good. Rules 2 and 10 win over rule 9, so there's no probe.
2. **Should a probe be held if long requests have every permit but one?** It could only withhold a permit by
   stopping the other requests. Rule 10 wins over rule 9, so that probe is left out.
3. **Should several classes with shares take turns during a probe?** Beside long requests their reservations
   don't all fit under the lowered limit, and rule 3 admits them first come, first served. So one that always asks
   last can go without until the probe ends. I left that, since the rules for granting aren't to change.

## Rules that must always hold
1. The limit stays within the bounds that I configured.
2. The limit never rises while most permits sit unused. Idle reservations count as unused, so if idle
   classes reserve more than half of the limit, the others alone can't keep it growing. So do the free
   permits that a paced class can't take. The permit that's being returned counts as in use, or a
   limit of 1 could never rise.
3. A class within its reserved share is admitted whenever total capacity remains. Just after the limit
   changes, the reservations may not all fit. Classes within their share are then admitted first come,
   first served, and nobody is admitted beyond their share.
4. No class takes a permit that's reserved for another, and none is granted beyond the limit. A move
   that would take a reserved permit from its class answers no.
5. A permit is released at most once, and releasing it again changes nothing.
6. Lowering the limit revokes no permit.
7. The limit grows while latency agrees with the baseline, and is cut when latency climbs or
   requests fail. Within a few of the old latencies after latency falls, the limit can grow again and
   a new overload is cut, however the load has changed.
8. Within the range that README.md gives, a healthy service whose latency is uneven but unchanging
   has hardly any requests refused, whether they come steadily or in batches.
9. An overloaded service isn't left for good with the limit at its maximum and every permit in use,
   where a lower limit within the bounds would more than halve its latency. That holds even if some
   of its requests are ignored.
10. A healthy service loses under 3% to probes, even when long requests hold most of its permits, and
    nothing if its callers never reach the limit. A class with a share goes on being served through them.
11. A probe keeps every other rule. It stays within the bounds, revokes no permit and respects the
    shares, and the limit doesn't come back up while most permits sit unused.
12. A paced class is never granted a permit beyond its allowance, and a move that would take it there
    answers no. The allowance rises above both 1 and its reservation only when one of its own requests
    succeeds while it holds at least half of it.
13. Pacing never refuses a class that's within its share, or one that isn't paced.
14. With exports paced, a flood of long ones gets few checkouts refused, and exports still use most of
    the service.
15. A move changes neither the limit, the number in flight, nor any allowance.
16. Each permit in flight counts toward exactly one class, and a move that answers no changes nothing.

## Other rules
- A request that's refused isn't queued, and teaches the limiter nothing.
- Reservations follow the limit at once, both up and down.
- A success whose release is timed before its grant frees its permit, and teaches nothing. One that
  takes no time counts as a microsecond.
- At the start, and after a probe or latency lowers the limit, as many successes as are in flight go
  unmeasured, but never more than are still in flight, and a probe leaves the long ones out of that count.
  Nor does a request count toward a round while its baseline is being measured.
- Once a class's load has halved from over 60, a streak of its requests that are all under two thirds of its
  baseline counts as a fall for that class. The streak is as long as three rounds at the lighter load.
- A failure during a probe cuts both the limit and the one that it'll return to. A climb in latency ends
  the probe with a cut, and the limit then has to grow back.
- A climb or a fall in latency starts the wait for a probe again, as for a first probe. A failure doesn't.
- A probe goes on until it has seen enough successes, so one that meets a quiet spell lasts longer.
- A permit that a probe gives back to a class with a share is withheld again, one at each success of another
  class. Giving it back never takes the limit above the one that the probe would return to.
- Latency neither cuts nor raises the limit while its baseline is being measured. If latency is uneven,
  that happens after each cut for latency. An overload just then ends the measurement early.
- Unevenness is learned for the whole service and not for each class, so one uneven class lengthens
  the rounds and baselines of all. A single straggler doesn't count as unevenness.
- Unevenness fades by 5% a round, or by half after one of 2,000 requests that shows under a tenth of it.
- While the load is falling, a climb isn't confirmed until the round has twice as many requests as the
  load has fallen by, since those that are left to finish are the slow ones.
- The round that a failure starts can raise the limit as soon as if latency were even.
- The limit moves only when a permit is released, so work that hangs needs a timeout of its own.
- Climbing latency cuts the limit even under light load. A service that has become slower for good is
  accepted only once the load has fallen, after at least two cuts or at the minimum, so some requests
  may be refused on the way.
- A release frees its permit, moves the limit, applies cuts and reservations to the allowances, and only
  then counts the success. A success that lowers its own class's allowance isn't counted.
- A paced class's count starts again when it reaches the allowance, even if there's no room to grow, and
  when the allowance falls or one of its own requests fails, even if that failure doesn't cut the limit.
  Nothing else restarts it, so it outlasts a cut that spares the allowance, and a rise of the reservation.
- Allowances are cut only if the limit really falls, so a failure at `min` cuts none.
- A failure or a climb during a probe cuts allowances to their room under the lowered limit, and the
  probe's end doesn't restore them.
- A move doesn't restart or add to a paced class's count. Only the release counts, for the class that
  the permit is in by then, and by what that class then holds.
- A request that's moved late counts as having run beside the others of its new class, so that a baseline
  still spans a few whole batches. Allowances go only by what a class holds at each release.
