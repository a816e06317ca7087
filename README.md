# adaptive

This Stet package keeps a service from being sent more work at once than it can handle. You ask the limiter for a
**permit** before each request, and give the permit back when the request ends. The number of permits that may be
out at once is the **limit**. The limiter raises it while requests stay quick, and cuts it when they slow down or fail.

You can also sort requests into **classes** of your own, and keep a **share** of the limit for each. A gateway could
use that to protect checkouts from bulk exports, and a crawler could use the limit alone to spare a struggling host.

Read [how to use it](#how-to-use-it), [what's proved](#whats-proved) and [what's only tested](#whats-only-tested)
first, and the [known limits](#known-limits) before you rely on it. [How it works](#how-it-works) has the details.

## How to use it
In a program's folder, such as one from `stet new . tool empty`, run `stet add PATH_TO_THIS_FOLDER local/adaptive`.
Put this in src/main.stet:

```stet
import local/adaptive { Bounds, Limiter, Share }

type Traffic = checkout | bulk_export

fn main() {
  // The limit starts at 10 and can grow to 200, and 30% of it is kept for checkouts.
  var limiter = Limiter<Traffic>.new(
    Bounds { min: 10, max: 200 },
    [Share { class: :checkout, percent: 30 }, Share { class: :bulk_export, percent: 0 }],
  )

  // Exports take permits until they're refused, and are still running below.
  loop {
    _ = limiter.acquire(:bulk_export, Clock.monotonic()) catch refusal {
      Console.print("{limiter.in_flight()} exports are running, and {refusal}")
      break
    }
  }

  permit = limiter.acquire(:checkout, Clock.monotonic()) catch refusal {
    Console.print("try again later: {refusal}")
    return
  }

  // Do the work here, and release the permit however it ends.
  limiter.release(permit, Clock.monotonic(), :succeeded)
  Console.print("a checkout was still served")
}
```

`stet run` then prints:

```text
7 exports are running, and the remaining permits are reserved for other classes
a checkout was still served
```

A permit is **in flight** from its grant until its release, and the time between those is its request's **latency**.
The limiter never waits or reads a clock, so you pass in the time, and a request that's refused isn't queued. The
package needs no permissions.

| Call | What it does |
|-|-|
| `Limiter<Class>.new(bounds, shares)` | It makes a limiter, whose limit starts at `bounds.initial`, or else at `bounds.min`. It fails with a `SetupError` if the settings contradict each other. |
| `acquire(class, now)` | It returns a `Permit`, or fails with `:at_limit`, `:reserved_for_others` or `:at_allowance`. |
| `release(permit, now, outcome)` | It takes a permit back, or returns false if it wasn't in flight. |
| `move(permit, class)` | It [moves](#moving-a-request) a permit in flight to another class, and returns whether it's now in that class. |
| `limit()`, `min_limit()`, `max_limit()`, `in_flight()`, `reserved_for(class)`, `allowance_for(class)`, `is_held(permit)` | These read its state. |

- **Say how each request ended.** The outcome is `:succeeded` if the service did the work. Use `:failed` only for a
  sign of overload, such as a timeout or a 503, since every failure can cut the limit. Use `:ignored` for a request
  that was canceled or invalid.
- **Give shares as whole percentages.** A class's **reservation** is its share of the current limit, rounded down to
  whole permits, so choose a `min` at which yours come to at least one. A reservation isn't lent out while it's idle.
  Any class, whether it's listed in `shares` or not, may use the permits that nobody reserved.
- **List a class that's much slower or quicker than the rest,** even at 0 percent. The limiter compares latency with a
  **baseline**, which is what it has learned is normal. Each listed class has its own, and the unlisted ones share one.
- **Pace a class whose requests are long,** or a flood of them can lock the others out. Add `is_paced: true` to its
  share. A **paced** class may hold only so many permits, its **allowance**, which it earns by its own successes.
- **Start low.** The first requests set the baseline, so an overload at the start looks normal. To find one, the
  limiter now and then runs a **probe**, in which it lowers a limit that has stayed at `max` to see if latency falls.
- **In a server, start from [demo/main.stet](demo/main.stet).** It shares a limiter between tasks with
  `shared port Gate = Limiter<Traffic>` (write `locked` for several cores), and uses a cleanup to return the permit of
  a request that fails or panics.

## What's proved
Stet has checked these statements for every input and every order of calls, including during a probe.

**The limit**
- `new` fails exactly when the bounds aren't `1 <= min <= initial <= max`, a share is negative, a class is
  listed twice, or the shares come to more than 100. Its error names a fault that the settings have.
- The limit stays within the bounds that you gave.
- It rises only when a success is released with at least half of the permits in use, counting that one.
- A failure of the request that was just granted cuts it, unless it's at `min`.

**Who's admitted**
- A class that holds less than its reservation is admitted exactly when fewer permits are in flight than the limit.
- Any other is admitted exactly when a permit is free beyond all of the unfilled reservations and, if it's
  paced, it holds less than its allowance. So a flood can't take a permit that's reserved at that moment.
- From when nothing is in flight until the limit next changes, no class is refused within its reservation, whatever
  permits are moved. After a change it can be, until enough running work ends.
- A refusal is `:at_limit` if the limit has been reached, `:reserved_for_others` if the free permits are
  reserved, and `:at_allowance` only if nothing else is in the way.

**Permits**
- A permit stays in flight until it's released, whatever the limit does. It counts toward just one class, which is
  the one that it was last moved to, or else the one that asked for it. Its release frees a permit of only that class.
- A permit is released at most once. A repeated release changes nothing, and nor does a refused request.
- `move` returns whether the permit is now in that class, and returns false in just
  [three cases](#moving-a-request). If it does, or the permit was already in that class, nothing changes. Otherwise
  the new class holds one more, the old one holds one fewer, and the others hold what they did.
- A move changes neither the limit, the number in flight, nor any allowance. If enough permits were free to fill every
  reservation, they still are, and if too few were, the shortfall gets no worse.
- No call panics, except `acquire` after it has granted 2^63 - 1 permits.

**Allowances**
- Just the classes that you mark as paced have an allowance. It starts at `min` or the reservation, whichever
  is larger, and is never below 1 or the reservation. So pacing never refuses a class within its reservation.
- No grant or move takes a class beyond its allowance, though a cut can leave it holding more.
- An allowance rises above the reservation only when one of the class's own requests succeeds while it holds at least
  half of it. It then stays within its **room**, which is the reservation plus the class's
  [part of the unreserved permits](#pacing). So whatever the other classes do, an idle paced class can take at most
  the allowance that it had, or its share of `max` if that's more.
- An allowance falls only when the limit does, and then to its room, or to 1 if it has none. A failure that
  lowers the limit does that to every allowance that's above its room.

These hold for your class type too. `stet prove` checks them for the types that this project uses, and
`sh slow/any_class.sh`, which is run by hand, has them proved for any type. To have your own release prove one again,
put a claim on your function that calls the limiter, as test/importer.sh does.

The proofs are about one limiter and one call at a time, so they rely on a shared port to keep calls apart. They don't
cover running out of memory, or out of stack while comparing a class whose type contains itself.

## What's only tested
**Nothing proves that the limit is a good one.** No proof says that the limit or an allowance ever grows, that latency
or a probe ever lowers the limit, or how far a failure does. A limit that's stuck, high or low, could meet them all.
So these are tested, mostly on simulated services:
- **The limit follows a service** whose capacity and speed change, or that's sent batches. After latency falls, the
  limit can move again within five of the old latencies and the requests that learning takes, with any load from 1 to
  1,000 before and after.
- **A healthy service is hardly ever refused for uneven latency,** once that's been learned. Latency is **uneven** if it
  varies widely from one request to the next, as it does behind a cache. The tests have at least one request in 100
  slow, by up to 1,000 times, with a `min` from 1 to 10 and with two classes that have shares. For one class whose
  requests arrive steadily, learning ends within 150 + 1,000 / `min` times a slow request. For batches, it ends within
  the times in [their table](#uneven-latency-takes-time-to-learn), on 21 runs of each row. A climb in latency is still
  cut, and a service that falls from 50 workers to 5 has its limit cut within 3 seconds.
- **Probes come when they should, and relieve an overload,** within 50,000 successes if latency is even. They do so with
  up to half of the requests invalid, or with long requests running. They cost a healthy service less than 3%, with
  even latency, on ten uneven services, and with long requests holding up to 95% of the permits. A class with a share
  is served through them, whenever a flood of long requests begins.
- **An allowance grows when and as much as it should.** A cut for latency lowers it, and a probe doesn't. With 50 workers
  and paced exports of 1 or 30 seconds, under 6% or 10% of checkouts are refused, and exports still use most of the
  service.
- **A moved request's latency, success and failure count for its new class,** and a healthy service admits whole
  batches whose requests are moved as they end.
- **Several tasks and cores can share a limiter.**

The other times and rates on this page were measured or worked out once, and no test holds them.

## Known limits
### Permits and shares
- **Permits never expire,** so one that's lost stays in flight, and work that hangs needs a timeout of its own.
- **A limiter can take another's permit for its own,** if it has granted one with the same serial number and time.
  Otherwise it ignores it. So return each permit to the limiter that granted it.
- **Idle reservations count as unused.** If they come to more than half, the limit stops growing, and the other classes
  may be refused however healthy the service is.
- **A cut can lock a class out of its reservation.** No permit is revoked, so long requests can hold more than the new
  limit, and nothing is admitted until enough of them end.
- **Every request counts equally,** so exports that are 2% of the requests can get ten times slower without a cut.
- **A move can be refused.** If the shares come to 100%, even the only request in flight can't be moved to a class with
  no reservation. A request that's left to run escapes pacing, and its success is judged with its old class, so
  release a slow one as `:ignored`.
- **Requests that are moved only as they end get past pacing,** and earn their new class no allowance. So move a
  request as soon as you know its class.

### Pacing is slow, and protects a small service less
- **Slow work takes minutes to reach capacity,** both at the start and after a deep cut. Exports of 30 seconds need about
  six minutes to go from 10 permits to 70, and three and a half to get back there from 28. A class whose requests fail
  more often than it can earn a rise doesn't grow at all.
- **A small service has more checkouts refused.** Take bounds of 10 to 500, checkouts of 20 ms with 30%, and a flood of
  paced exports of 30 seconds. With 50 workers, about 7% of checkouts are refused. With 20 it's 11 to 13%, and with 10
  it's 22 to 24%, even at only 20 checkouts a second.

### Some overloads stay
An overload can be taken for normal if it begins while a baseline is being measured, as it is at the start and just after
latency falls. A probe can then take tens of thousands of requests to correct it, and it's never corrected if:
- **Callers never take every permit,** or only now and then. That includes a class that never fills its
  reservation, even while the others are refused, a paced class that's refused for its allowance while permits
  are free, and failures that keep the limit from reaching `max`.
- **Well over half of each batch is `:ignored`** before any of it succeeds. The limit could never rise again after
  a probe, so there's none.
- **Long requests hold every permit but one,** so a probe has none to withhold.
- **The queue is there at `min` too,** or `min` is over about two thirds of `max`, so that the latency at
  `max` is still within 1.5 times the best.
- **The queue is short,** so that halving the limit takes less than about a quarter off latency.
- **Latency doesn't vary at all.** The limit can then repeat one cycle of rises and cuts, in which no cut
  quite beats the baseline. It doesn't stay at `max`, so there's no probe.

**Many limiters on one backend can leave it overloaded** too, as a gateway's replicas would. With bounds of 1 to 200,
a flood of callers on each and 50 shared workers of about 10 ms, latency was 13 to 15 ms with one or two limiters, 89 to
122 ms with four, and 161 to 287 ms with eight.

### Probes have a cost, and can come late
- **A healthy service loses up to 3%, all at once.** With even latency, half of the permits are withheld for about 1.25
  times `max` successes, or `max` + 150 if that's more.
- **A class can go without during a probe.** Classes with shares are served first come, first served, so one that always
  asks last can get nothing until it ends. Other classes can be stopped by a flood of long requests that look like quick
  ones and began just before it.
- **An overload that long requests cause can take twenty times as long as one of them to relieve.**
- **With uneven latency, a probe can be millions of successes away,** as [their table](#probes) shows.
- **With a `max` over 1,000,** a run of under 40 times `max` successes can lose more than 3%, and an overload that begins
  with no change in latency waits up to that long. Over about 5,000, even the first probe misses the 50,000 successes.

### Uneven latency takes time to learn
While the limiter learns, the limit may fall to `min`, whatever `initial` is, and requests beyond it are
refused. It has to see a few hundred slow requests through those few permits, so **give an uneven service
a `min` of about 10 if it can bear that.** If requests arrive steadily, learning takes roughly these multiples of a
slow request's time:

| `min` | Usually | One run in ten, up to | The worst of 2,000 runs |
|-|-|-|-|
| 10 | 20 | 50 | 105 |
| 5 | 35 | 75 | 245 |
| 2 | 60 | 150 | 385 |
| 1 | 80 | 300 | 720 |

So with cache misses of 2 seconds, a `min` of 10 usually costs 40 seconds. A `min` of 1 can refuse nine requests
in ten for ten minutes, and now and then for longer. A slower class that holds the permits meanwhile
lengthens that, and accepting a service that's become slower for good can take as long again.

**Batches take far longer.** Here a caller asks for a batch, waits for all that it was granted, and repeats. With
bounds of 10 to 2,000, this many batches pass before they're admitted whole, and most of each may be refused until then:

| Latency | Batch | Usually | One run in ten, over | The worst of 10,000 runs |
|-|-|-|-|-|
| Constant | 600 | 60 | 60 | 60 |
| Exponential | 600 | 110 | 110 | 350 |
| One request in ten takes 100 times as long | 100 | 180 | 480 | 1,700 |
| The same | 600 | 450 | 750 | 2,800 |
| One in ten takes 100 times as long, and both times are exponential | 100 | 320 | 770 | 3,000 |
| The same | 600 | 820 | 1,350 | 4,600 |

A batch lasts as long as its slowest request. So with misses that average 500 ms, the last row usually comes to
21 minutes, and its worst to two and a half hours. If you know that a batch is safe, make `min` that large.

### Some uneven latency goes on being refused
- **Slow requests can be too rare.** Under about one in 100, if they still take much of the total time, needless refusals
  return. At one in 1,000, a few that come together look like a slowdown, and can hold the limit down until a few hundred
  more have been seen. You can put the limiter behind the cache and ask for a permit only on a miss, or raise `min` to a
  load that you know is safe. Or release a miss as `:ignored`, though the limit then won't notice if only misses get slower.
- **Slow requests can come in runs,** as when cache entries expire together. That's outside the range for uneven
  latency, and 20 to 40% of requests can be refused for good. It helps to move the slow ones to a listed class, release
  them as `:ignored`, or raise `min`. A service that pauses for a tenth of each second has 6 to 8% refused.
- **If load swings sharply, uneven latency can be refused again after it's been learned.** In one trial a request came
  every 0.1 ms and every 1 ms by turns, for 10 s each, with bounds of 10 to 2,000. One in 100 took about 1 s, and the rest
  2 ms. From the 200th second to the 600th, 7 runs in 20 had 5 to 12% refused, and the others none to speak of.
- **Batches of varying size can have over 1% refused if latency is only slightly uneven.** With batches of 1 to 165, and
  one request in nine taking 17 ms and the rest 5 ms, about 0.3% usually were, but 1 to 1.6% in 20 runs of 500.
- **The limit grows back more slowly after a failure.** With one miss in 100 and 1% of requests failing, about 20% of
  requests are refused, against almost none if latency is even.

### With uneven latency, an overload can be met late
A failure cuts the limit at once, but a climb in latency has to be confirmed. With one miss in ten,
doubled latency is cut after about 2,000 requests. With those misses taking 200 ms, and callers who take
every permit:

| The service's workers fall | The limit is down to 20 |
|-|-|
| From 50 to 5 | Usually in 0.6 s, and within 2.3 s in all of 10,000 runs |
| From 100 to 5 | Usually in 1 s, but one run in 20 takes 5 to 40 s |
| From 200 to 5 | Usually in 2 s, but one run in 5 takes 5 to 60 s |

These times grow with a slow request's. The late runs are those where noise makes a cut look futile, so
that some of the queue is taken for normal. That happens from 50 workers too, where about one run in 15
keeps 12 to 22 requests in flight for the next half minute. **If a late cut would hurt, give requests a
timeout, and release those that reach it as `:failed`.**

## How it works
### How the limit moves
Successes are judged in **rounds** of 30, or of as many as are in flight if that's more.

| When | The limiter |
|-|-|
| A round's latency is within 1.5 times the baseline, allowing for noise | Adds the limit's square root, at the next success with at least half of the permits in use |
| It's higher | Cuts the limit in proportion, by up to 60% |
| The baseline is over 1.5 times a round's latency | Holds the limit for about two of the old latencies, whatever the load is by then, and measures the baselines again |
| A request fails | Cuts the limit by 10%, rounded up, and starts the round again. Requests that were running at that cut don't cut it again |
| Latency stays high although a second cut in a row lowered the load, or the limit is at its minimum | Accepts the new latency, and measures the baselines again |
| A cut brings latency below the baseline, or uneven latency back within 1.5 times it | Measures the baselines again |
| The limit has long been at `max`, and callers keep taking every permit | [Probes](#probes) |

A baseline is the mean of 50 requests, or of three times as many as are in flight if that's more, so
that the quick start of a batch doesn't pass for normal. After that it follows a long-run average down,
but never up. There's nothing to set for uneven latency. The limiter learns how uneven it is, and then takes enough
requests to hold about 30 slow ones for a round, and 150 for a baseline.

After a fall, the limit can move again once that wait, a new baseline and a round are over. If 1 s requests fail until
the limit is at `min`, and come back at 10 ms, it rises within 5 s and is back at 1,000 within 10 s.

### Moving a request
If you learn a request's real class only after it has started, call `limiter.move(permit, :bulk_export)`. The class may
be listed or not. It's still the same permit, so any copy releases it, and it can be moved again. At its release it's a
request of the new class that has run since the grant. A move takes no extra permit, so it works at the limit and just
after a cut, apart from the last case below. It returns false if:
- the permit isn't in flight
- the new class is paced, and already holds its allowance or more
- the permit is part of its old class's reservation, the new class has none left to fill, and no unreserved permit
  is free to take its place

In the last two cases you still have to release the permit. You can try the move again later, or stop the request and
release it as `:ignored`. Moving a permit to the class that it's in returns true.

### Pacing
Quick requests raise the limit within seconds, and long ones take the new permits and still hold them after the next cut.
So a paced class has to earn permits at its own speed. Those that it can't take stay open to the others, and count as
unused while they're free. `allowance_for(class)` returns the allowance, or none if the class isn't paced.

| When | The allowance |
|-|-|
| The limiter is made | Starts at `min`, whatever `initial` is |
| It would be below 1, or below the class's reservation | Is raised to that |
| The class has counted as many successes as its allowance | Grows by its square root, rounded down, but not beyond the room |
| Latency or a failure lowers the limit | Falls to the room, if it's above that |
| A probe lowers the limit, or the class is idle | Stays as it is |

A success counts if the class holds at least half of its allowance and no more than all of it, including that permit.
So each step of growth takes about as long as one of its requests. The room is the class's reservation, plus the
unreserved permits less what other paced classes hold beyond their reservations. If an even split of the unreserved
permits among the paced classes is more, it gets that.

On a simulated service with 50 workers, where checkouts take 20 ms and have 30%, pacing a flood of 30-second
exports takes the checkouts that are refused from 77% to about 7%. About a fifth fewer exports are served.

### Probes
A queue that got into the baseline looks normal, and at `max` the load can't grow to show it up. So a probe
halves the limit briefly, though never below `min`.
- **If latency falls** by about a quarter or more, the limiter goes on halving while that helps, and measures
  the baselines again. The limit then settles near the service's capacity.
- **If it doesn't,** the limit returns to `max` at a success with at least half of the permits in use. If latency is
  uneven, it grows back a round at a time. Here latency is even if it stays within about half of its mean, over all
  classes together.

Long requests are left out of the halving, so with 70 exports running at a limit of 100, a probe goes down to 85. A
request is **long** if it has run for over four times the recent mean latency of successes, or if its class usually does,
or has had no recent success. If latency falls only a little, they may be the overload. The probe then lasts until some
have ended, and the next waits longer to pay for that. If a success leaves a class with a share holding no permit, and
none is free, the limit rises just enough to give it that one back.

The wait for a probe is counted in successes, from when callers take every permit at `max`, even if some of those
requests are then `:ignored`. It starts again if they don't do so for a while, which for even latency is 3,000 successes,
or ten times `max` if that's more. There's no probe if `min` is `max`.

| Latency | Successes between probes, with a `max` of 100 | With a `max` of 1,000 |
|-|-|-|
| Even | 20,000 | 40,000 |
| One request in ten takes 100 times as long | About 220,000 | About 5 million |
| One in 100 takes 1,000 times as long | About 2 million | About 50 million |

A queue evens latency out, so an overloaded service waits less than a healthy one. With a `max` over 1,000, even latency
is probed every 40 times `max` successes. But the first probe, and the first after latency has climbed or fallen, waits
for only 10,000, or twice `max` if that's more, and the next waits longer to pay for it.

A healthy service usually loses 1 to 2% to probes. These lose less, with a `max` of 100, in the worst of 12 runs:

| The service | Loses | The longest wait for an admission |
|-|-|-|
| Checkouts of 20 ms, beside 70 paced exports of 120 s | 0.05% | 15 ms |
| The same, beside 60 that aren't paced | 0.3% | 17 ms |
| Requests of 5 ms, of which one in 1,000 takes 10 s and is `:ignored` | 0.4% | 5 ms |

### What a call costs
`release` takes constant time, and `acquire` and `move` at most one step for each listed class (all amortized).
If any class is paced, a release that moves the limit or earns a rise of an allowance also takes a step for each listed
class. The rare release that starts a probe, or its next halving, looks once at each permit in flight.

### Where the code is
- adaptive.stet has the public calls, and allowances.stet and pace.stet have pacing. proved.stet has the laws that span
  several calls.
- judge.stet has how the limit follows latency, and probe.stet how a probe runs. estimate.stet joins the two.
- tests/world.tests has the simulated service that the other simulations share, and tests/model.tests has a plain model
  that the limiter is compared with.
