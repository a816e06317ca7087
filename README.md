# adaptive

An adaptive concurrency limiter, as a Stet package. It learns how many requests a service can handle
at once from their latency and failures, and reserves a share of that limit for each of your request
classes. It never waits or reads a clock, and needs no grants.

Add it with `stet add PATH_TO_THIS_FOLDER local/adaptive`, and then:

```stet
import local/adaptive { Bounds, Limiter, Share }

type Traffic = checkout | bulk_export

fn main() {
  var limiter = Limiter<Traffic>.new(
    Bounds { min: 10, max: 200 },
    [Share { class: :checkout, percent: 30 }, Share { class: :bulk_export, percent: 0 }],
  )

  permit = limiter.acquire(:checkout, Clock.monotonic()) catch refusal {
    Console.print("try again later: {refusal}")
    return
  }

  // Do the work here, and release the permit however it ends.
  limiter.release(permit, Clock.monotonic(), :succeeded)
  Console.print("{limiter.reserved_for(:checkout)} of {limiter.limit()} are kept for checkouts")
}
```

**In a server, start from [demo/main.stet](demo/main.stet).** It shares a limiter between tasks with
`shared port Gate = Limiter<Traffic>` (write `locked` for several cores), and uses a cleanup to return
the permit of a request that fails or panics. Permits never expire, so one that's lost stays in flight.

| Call | What it does |
|-|-|
| `Limiter<Class>.new(bounds, shares)` | Makes a limiter, which starts at `bounds.initial`, or else at `bounds.min`. It fails with a `SetupError` if the settings contradict each other. |
| `acquire(class, now)` | Returns a `Permit`, or fails with `:at_limit`, `:reserved_for_others` or `:at_allowance`. |
| `move(permit, class)` | [Moves](#moving-a-request) a permit in flight to another class, and returns whether it's now in that class. |
| `release(permit, now, outcome)` | Takes a permit back, or returns false if it wasn't in flight. |
| `limit()`, `min_limit()`, `max_limit()`, `in_flight()`, `reserved_for(class)`, `allowance_for(class)`, `is_held(permit)` | Read its state. |

- **Outcomes.** Report `:failed` only for a sign of overload, such as a timeout or a 503, since every
  failure can cut the limit. Report `:ignored` for a request that was canceled or invalid.
- **Shares** are whole percentages, rounded down to whole permits, so choose a `min` at which yours
  come to at least one. A reservation isn't lent out while it's idle. Any class, listed or not, may use
  the permits that nobody reserved. Idle reservations count as unused. So if they come to more than half,
  the limit stops growing, and the others may be refused however healthy the service is.
- **List a class that's much slower or quicker than the rest,** even at 0 percent. Each listed class
  has its own latency baseline, and the unlisted ones share one. Every request counts equally, whatever
  its class, so exports that are 2% of the requests can get ten times slower without a cut.
- **[Pace](#pacing) a class whose requests are long,** or a flood of them can lock the others out.
- **Start low.** The first requests set the baseline. If they overload the service, it can take tens of
  thousands more before a [probe](#probes) corrects that, and [some queues stay](#queues-that-stay).
- **Return a permit to the limiter that granted it.** Another ignores it, unless it has granted one
  with the same serial number and time.

`release` takes constant time, and `acquire` and `move` at most one step for each listed class (all amortized).
If any class is paced, a release that moves the limit or completes a count also takes a step for each listed class.
The rare release that starts a [probe](#probes), or its next halving, looks once at each permit in flight.

## Moving a request
If you learn a request's real class only after it has started, call `limiter.move(permit, :bulk_export)`. The
class may be listed or not. From then on the permit counts toward it, and the old class holds one fewer.
- **It's the same permit,** so any copy releases it, and it can be moved again.
- **At its release it's a request of the new class that has run since the grant.** Its whole latency is judged
  with that class's, and its success or failure is that class's own.
- **A move changes neither the limit, the number in flight, nor any allowance.** It takes no extra permit, so it
  works at the limit and just after a cut, apart from the last case below.

Moving a permit to the class that it's in returns true. **A move returns false, and changes nothing, if:**
- the permit isn't in flight
- the new class is paced, and already holds its allowance or more
- the permit is part of its old class's reservation, the new class has none left to fill, and no unreserved permit
  is free to take its place. The old class could otherwise be refused within its share.

In the last two cases `is_held(permit)` is still true, and you still have to release it. You can try the move
again later, or stop the request and release it as `:ignored`. If you let it run, it escapes pacing, and a success
is judged with its old class, so release a slow one as `:ignored` too.

Move a request as soon as you know its class. A paced class earns its allowance by what it holds, so it earns
nothing from requests that are moved to it one at a time as they end.

## How the limit moves
Successes are judged in rounds of 30, or of as many as are in flight if that's more. These sizes are
for latency that hardly varies, and they grow if it's [uneven](#uneven-latency).

| When | The limiter |
|-|-|
| A round's latency is within 1.5 times the baseline, allowing for noise | Adds the limit's square root, at the next success with at least half of the permits in use |
| It's higher | Cuts the limit in proportion, by up to 60% |
| The baseline is over 1.5 times a round's latency | Holds the limit for about two of the old latencies, whatever the load is by then, and measures the baselines again |
| A request fails | Cuts the limit by 10%, rounded up, and starts the round again. Requests that were running at that cut don't cut it again |
| Latency stays high although a second cut in a row lowered the load, or the limit is at its minimum | Accepts the new latency, and measures the baselines again |
| A cut brings latency below the baseline, or uneven latency back within 1.5 times it | Measures the baselines again |
| The limit has long been at `max`, and callers keep taking every permit | [Probes](#probes) |

A baseline is the mean of 50 requests, or of three times as many as are in flight if that's more, so
that the quick start of a batch doesn't pass for normal. After that it follows a long-run average down,
but never up.

After a fall, the limit can move again once that wait, a new baseline and a round are over. An overload that begins
sooner can be taken for normal. If 1 s requests fail until the limit is at `min`, and come back at 10 ms, it rises
within 5 s and is back at 1,000 within 10 s.

## Pacing
Quick requests raise the limit within seconds, and long ones take the new permits. After the next cut they can
hold more than the whole limit, and since no permit is revoked, even a class with a share is refused until they
end. **So pace a class that can come in floods, and whose requests take far longer than those you want to
protect:** `Share { class: :bulk_export, percent: 0, is_paced: true }`.

A paced class has an allowance, which `allowance_for(class)` returns. For other classes that's none. If it holds
its allowance or more, a request that would otherwise be admitted is refused with `:at_allowance`. The permits
that it can't take stay open to the others, and count as unused while they're free.

| When | The allowance |
|-|-|
| The limiter is made | Starts at `min`, whatever `initial` is |
| It would be below 1, or below the class's reservation | Is raised to that |
| The class has counted as many successes as its allowance | Grows by its square root, rounded down, but not beyond the room |
| Latency or a failure lowers the limit | Falls to the room, if it's above that |
| A probe lowers the limit, or the class is idle | Stays as it is |

- **A success counts** if the class holds at least half of its allowance and no more than all of it, including
  that permit. The count starts again when the allowance falls, or one of the class's own requests fails.
- **The room** is the class's reservation, plus the unreserved permits less what other paced classes hold beyond
  their reservations. If an even split of the unreserved permits among the paced classes is more, it gets that.

**What it costs.** Each step of growth takes about as long as one of the class's requests, so **slow work takes
minutes to reach capacity, both at the start and after a deep cut.** Exports of 30 seconds need about six minutes
to go from 10 permits to 70, and three and a half to get back there from 28. A class whose requests fail more
often than its count completes doesn't grow at all.

On a simulated service with 50 workers, where checkouts take 20 ms and have 30%, pacing a flood of 30-second
exports takes the checkouts that are refused from 77% to about 7%. About a fifth fewer exports are served.

## Probes
A queue that got into the baseline looks normal, and at `max` the load can't grow to show it up. So the
limiter halves the limit briefly, though never below `min`, to see whether latency falls with the load.
- **If it falls** by about a quarter or more, the limiter goes on halving while that helps, and measures
  the baselines again. The limit then settles near the service's capacity.
- **If it doesn't,** the limit returns to `max` at a success with at least half of the permits in use, and
  the wait begins again. If latency is uneven, the limit grows back a round at a time.

Here latency is even if it stays within about half of its mean, over all classes together.

**Long requests are left out of the halving,** since nothing could be admitted until they ended. A request is long
if it has run for over four times the recent mean latency of successes, or if its class usually does, or has had
no recent success. So with 70 exports running at a limit of 100, a probe goes down to 85.
- **A class with a share goes on being served.** If a success leaves it with no permit and none is free, the
  limit rises just enough to give it that one back. Other classes can still be stopped, if a flood of long
  requests that look like quick ones began just before the probe. Several classes with shares are served first come,
  first served, so one that always asks last can go without until the probe ends.
- **If latency falls only a little,** the long requests may be the overload. The probe then lasts until some of
  them have ended, and the next waits longer to pay for that. Relief can take twenty times as long as one of them.

**When a probe comes.** The wait is counted in successes, from when callers take every permit at `max`, even if
some of those requests are then `:ignored`. It starts again if they don't do so for a while, which for even latency
is 3,000 successes, or ten times `max` if that's more. Callers who never take every permit meet no probe, and nor do
those whose `min` is their `max`.

| Latency | Successes between probes, with a `max` of 100 | With a `max` of 1,000 |
|-|-|-|
| Even | 20,000 | 40,000 |
| One request in ten takes 100 times as long | About 220,000 | About 5 million |
| One in 100 takes 1,000 times as long | About 2 million | About 50 million |

A queue evens latency out, so an overloaded service waits less than a healthy one. With even latency and a
`max` of up to 1,000, a stuck limit is corrected within 50,000 successes, however long a request takes.

**What it costs.** A healthy service loses less than 3% of what it would serve at `max`, and usually 1 to
2%. That includes uneven latency within the range below. The loss comes all at once: with even latency,
half of the permits are withheld for about 1.25 times `max` successes, or `max` + 150 if that's more.

It's also under 3% while long requests hold most of the permits. With a `max` of 100, in the worst of 12 runs:

| The service | Loses | The longest wait for an admission |
|-|-|-|
| Checkouts of 20 ms, beside 70 paced exports of 120 s | 0.05% | 15 ms |
| The same, beside 60 that aren't paced | 0.3% | 17 ms |
| Requests of 5 ms, of which one in 1,000 takes 10 s and is `:ignored` | 0.4% | 5 ms |

A cut is another matter. If the service really is overloaded, long requests can hold more than the new limit, and
nothing is admitted until enough of them end.

**With a `max` over 1,000,** even latency is probed every 40 times `max` successes, which is too late for
the 50,000. So the first probe, and the first after latency has climbed or fallen, waits for only 10,000,
or twice `max` if that's more. That's in time for a `max` of up to about 5,000. The next waits longer to pay
for it, so a run of under 40 times `max` successes can lose more than 3%. An overload that begins with no
change in latency has to wait its turn.

### Queues that stay
These are never corrected once they're in the baseline:
- **Callers never take every permit,** or only now and then. That includes a class that never fills its
  reservation, even while the others are refused, a paced class that's refused for its allowance while permits
  are free, and failures that keep the limit from reaching `max`.
- **Well over half of each batch is `:ignored`** before any of it succeeds. The limit could never rise again after
  a probe, so there's none.
- **Long requests hold every permit but one,** so a probe has none to withhold.
- **The queue is there at `min` too,** or `min` is over about two thirds of `max`, so that the latency at
  `max` is still within 1.5 times the best.
- **The queue is short,** so that halving the limit takes less than about a quarter off latency.
- **Latency has no jitter at all.** The limit can then repeat one cycle of rises and cuts, in which no cut
  quite beats the baseline. It doesn't stay at `max`, so there's no probe.

## Uneven latency
Latency may vary widely from one request to the next, as it does behind a cache, and there's nothing to
set for that. The limiter learns how uneven it is, and then takes enough requests to hold about 30 slow
ones for a round, and 150 for a baseline.

**If at least about one request in 100 is a slow one,** a healthy service has hardly any requests refused
once it's been learned. That's tested for slow requests that take up to 1,000 times as long as the rest.
The price is time: learning is slow with a low `min`, and an overload can be met late. The figures below
are rough ones from simulations.

### Learning
While the limiter learns, the limit may fall to `min`, whatever `initial` is, and requests beyond it are
refused. It has to see a few hundred slow requests through those few permits, so **give an uneven service
a `min` of about 10 if it can bear that.** If requests arrive steadily, learning takes these multiples of a
slow request's time:

| `min` | Usually | One run in ten, up to | The worst of 2,000 runs |
|-|-|-|-|
| 10 | 20 | 50 | 105 |
| 5 | 35 | 75 | 245 |
| 2 | 60 | 150 | 385 |
| 1 | 80 | 300 | 720 |

So with misses of 2 seconds, a `min` of 10 usually costs 40 seconds. A `min` of 1 can refuse nine requests
in ten for ten minutes, and now and then for longer. A slower class that holds the permits meanwhile
lengthens that, and accepting a service that's become slower for good can take as long again.

**Batches take far longer.** Here a caller asks for a batch, waits for all that it was granted, and repeats. With
bounds of 10 to 2,000, this many batches pass before they're admitted whole, and most of each may be refused until then:

| Latency | Batch | Usually | One run in ten, over | The worst of 10,000 runs |
|-|-|-|-|-|
| Constant | 600 | 60 | 60 | 60 |
| Exponential | 600 | 110 | 110 | 350 |
| One request in ten takes 100 times as long | 100 | 180 | 480 | 1,700 |
| The same | 600 | 450 | 750 | 2,800 |
| One in ten takes 100 times as long, and both times are exponential | 100 | 320 | 770 | 3,000 |
| The same | 600 | 820 | 1,350 | 4,600 |

A batch lasts as long as its slowest request. So with misses that average 500 ms, the last row usually comes to
21 minutes, and its worst to two and a half hours. If you know that a batch is safe, make `min` that large.

### Meeting an overload
A failure cuts the limit at once, but a climb in latency has to be confirmed. With one miss in ten,
doubled latency is cut after about 2,000 requests. With those misses taking 200 ms, and callers who take
every permit:

| The service's workers fall | The limit is down to 20 |
|-|-|
| From 50 to 5 | Usually in 0.6 s, and within 2.3 s in all of 10,000 runs |
| From 100 to 5 | Usually in 1 s, but one run in 20 takes 5 to 40 s |
| From 200 to 5 | Usually in 2 s, but one run in 5 takes 5 to 60 s |

These times grow with a slow request's. The late runs are those where noise makes a cut look futile, so
that some of the queue is taken for normal. That happens from 50 workers too, where about one run in 15
keeps 12 to 22 requests in flight for the next half minute. An overload that begins while a baseline is
measured from nothing is also taken for normal at first. **If a late cut would hurt, give requests a
timeout, and release those that reach it as `:failed`.**

### Recovering from failures
Longer rounds make the limit grow back more slowly after a failure. With one miss in 100 and 1% of requests
failing, about 20% of requests are refused, against almost none if latency is even.

### Rarer slow requests
**If slow requests are rarer, and still take much of the total time,** needless refusals return. At one
in 1,000, a few that come together look like a slowdown, and can hold the limit down for as long as it
takes to see a few hundred more. Any of these avoids that:
- Release a miss as `:ignored`, since by then you may know that it was one. The limit then follows the
  hits and the failures, and won't notice if only the misses get slower.
- Put the limiter behind the cache, and ask for a permit only on a miss.
- Raise `min` to a load that you know is safe, since the limit is never cut below it.

## What's proved
**Settings and the limit**
- `new` fails exactly when the bounds aren't `1 <= min <= initial <= max`, a share is negative, a class is
  listed twice, or the shares come to more than 100. Its error names a fault that the settings have.
- The limit stays within the bounds that you gave.
- It rises only when a success is released with at least half of the permits in use, counting that one.
- A failure of the request that was just granted cuts it, unless it's at `min`.

**Who's admitted**
- A class that holds less than its share is admitted exactly when fewer permits are in flight than the limit.
- Any other is admitted exactly when a permit is free beyond all of the unfilled reservations and, if it's
  paced, it holds less than its allowance. So a flood can't take a permit that's reserved at that moment.
- Pacing never refuses a class that's within its share, or one that isn't paced.
- From when nothing is in flight until the limit next changes, no class is refused within its share, whatever
  permits are moved. **After a change, such as a cut or a probe, it can be,** until enough running work ends.
- A refusal is `:at_limit` if the limit has been reached, `:reserved_for_others` if the free permits are
  reserved, and `:at_allowance` only if nothing else is in the way.

**Allowances**
- Just the classes that you mark as paced have an allowance. It starts at `min` or the reservation, whichever
  is larger, and is never below 1 or the reservation.
- No grant or move takes a class beyond its allowance, though a cut can leave it holding more.
- An allowance rises above the reservation only when one of the class's own requests succeeds while it
  holds at least half of it, and then not beyond [the room](#pacing). So whatever the other classes do, an idle
  paced class can then take at most the allowance that it had, or its share of `max` if that's more.
- An allowance falls only when the limit does, and then to its room, or to 1 if it has none. A failure that
  lowers the limit does that to every allowance that's above its room.

**Permits and moves**
- A permit stays in flight until it's released, whatever the limit does. It counts toward just one class:
  the one that it was last moved to, or else the one that asked for it. At its release that class holds one
  fewer, and the others hold what they did.
- A permit is released at most once, whatever happens in between. A repeated release changes nothing, and
  nor does a refused request.
- `move` returns whether the permit is now in that class. It returns false in just
  [these three cases](#moving-a-request).
- If it returns false, or the permit was already in that class, nothing changes. Otherwise the new class holds
  one more, the old one holds one fewer, and the others hold what they did.
- A move changes neither the limit, the number in flight, nor any allowance.
- If enough permits were free to fill every reservation before a move, they still are after it. If too few
  were, the shortfall gets no worse.

None of the limiter's calls panics, except `acquire` after it has granted 2^63 - 1 permits.

**These hold during a probe, and for your class type too.** `stet prove` checks them for the types that
this project uses, and `sh slow/any_class.sh`, which is run by hand, has them proved for any type. To have your
own release prove one again, put a claim on your function that calls the limiter, as test/importer.sh does.

**Where the proofs stop.**
- They don't say that the limit or an allowance ever grows, that latency or a probe ever lowers the limit, or how
  far a failure does. So a limit that's stuck, high or low, can meet them all.
- They don't say which class a latency is judged with, or that a probe leaves allowances alone.
- They're about one limiter. It takes another's permit for its own if the serial number and time match.
- They're about one call at a time, and rely on a shared port to keep calls apart.
- They don't cover running out of memory, or out of stack while comparing a class whose type contains itself.

**Only tested:**
- **The limit:** how it moves within those rules, including on a simulated service whose capacity and speed
  change, or that's sent batches. After a fall in latency it can move again within five of the old latencies and the
  requests that learning takes, with any load from 1 to 1,000 before and after.
- **Uneven latency:** it's hardly ever refused once it's been learned, with a `min` from 1 to 10 and with two
  classes that have shares. For one class whose requests arrive steadily, learning ends within
  150 + 1,000 / `min` times a slow request. For batches, it ends within the times in [their table](#learning), on
  21 runs of each row. A climb is still cut, and a fall from 50 workers to 5 is met within 3 seconds.
- **Probes:** when they come, and that they relieve an overload, within 50,000 successes if latency is even.
  They relieve one with up to half of the requests invalid, or with long requests running. They cost less than 3%,
  for even latency, for ten uneven services, and with long requests holding up to 95% of the permits. A class with
  a share is served through them, whenever a flood of long requests begins.
- **Pacing:** when and by how much an allowance grows. A cut for latency lowers it, and a probe doesn't. With
  paced exports of 1 or 30 seconds, under 6% or 10% of checkouts are refused, and exports still use most of the
  service.
- **Moves:** a moved request's latency, success and failure are its new class's, and a healthy service admits
  whole batches whose requests are moved as they end.
- **Use from several tasks and cores.**

The other times and rates above were measured or worked out once, and no test holds them.
[REVIEWS.md](REVIEWS.md) has other cases in which the limiter does worse than this page suggests. Of its numbered
bugs, only 5 is still open: if slow requests come in runs, a healthy service can have 20 to 40% refused.
