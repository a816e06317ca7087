// Uses one limiter from several tasks and cores at once.

import adaptive { Bounds, Limiter, Permit, Share }
import cores
import sim
import tasks

type Traffic = checkout | bulk

locked port Gate = Limiter<Traffic>

fn gate() -> Limiter<Traffic> {
  Limiter.new(Bounds { min: 2, max: 4, initial: 4 }, [Share { class: :checkout, percent: 50 }])
}

fn ask(class: Traffic) -> Permit? {
  Gate.acquire(class, Clock.monotonic()) catch _ { none }
}

test "cores that race for permits leave checkout its share" {
  simulate(only: [], () => with Gate = gate() {
    classes: List<Traffic> = [:bulk, :bulk, :bulk, :bulk, :checkout, :checkout]
    granted = cores.map(classes, class => ask(class) is not none)
    expect granted[..4].count(it => it) == 2 and granted[4] and granted[5]
    expect Gate.in_flight() == 4
  })
}

test "when cores race to release one permit, one of them does" {
  simulate(only: [], () => with Gate = gate() {
    permit = ask(:bulk) else panic("the gate is empty")
    _ = ask(:bulk)
    released = cores.map([1, 2, 3], _ => Gate.release(permit, Clock.monotonic(), :failed))
    expect released.count(it => it) == 1
    expect Gate.in_flight() == 1 and Gate.limit() == 3
  })
}

test "cores that race can't take a paced class beyond its allowance, or count a success twice" {
  shares = [Share { class: Traffic.bulk, percent: 0, is_paced: true }]
  simulate(
    only: [],
    () => with Gate = Limiter<Traffic>.new(Bounds { min: 2, max: 9, initial: 9 }, shares) {
      permits = cores.map([1, 2, 3, 4], _ => ask(:bulk)).filter_map(permit => permit)
      expect permits.size == 2
      for (permit, allowance) in [(permits[0], 2), (permits[1], 3)] {
        _ = cores.map([1, 2], _ => Gate.release(permit, Clock.monotonic(), :succeeded))
        expect Gate.allowance_for(:bulk) == allowance
      }
    },
  )
}

test "cores that race to move permits can't overfill an allowance, or empty a reservation" {
  shares: List<Share<Traffic>> = [
    Share { class: :checkout, percent: 50 },
    Share { class: :bulk, percent: 0, is_paced: true },
  ]

  // With a limit of 4, two permits are unreserved, and bulk's allowance is the minimum.
  (min_limit, moves) = each((1, 1), (4, 2))
  bounds = Bounds { min: min_limit, max: 4, initial: 4 }
  simulate(only: [], () => with Gate = Limiter<Traffic>.new(bounds, shares) {
    permits = List.filled_by(3, _ => Gate.acquire(:checkout, Clock.monotonic()))
    expect cores.map(permits, permit => Gate.move(permit, :bulk)).count(it => it) == moves
    expect Gate.in_flight() == 3 and ask(:bulk) is none and ask(:checkout) is not none
  })
}

test "when a move races with a release, neither class is left holding the permit" {
  simulate(only: [], () => with Gate = gate() {
    permit = ask(:bulk) else panic("the gate is empty")
    answers = cores.map([true, false], is_move => if is_move {
      Gate.move(permit, :checkout)
    } else {
      Gate.release(permit, Clock.monotonic(), :ignored)
    })

    expect answers[1] and Gate.in_flight() == 0
    expect cores.map([1, 2, 3], _ => ask(:bulk)).count(granted => granted is not none) == 2
  })
}

unique type Held { permit: Permit } cleanup abandon(permit)

fn abandon(permit: Permit) { _ = Gate.release(permit, Clock.monotonic(), :ignored) }

test "a cleanup returns the permit of a request that panics" with Gate = gate() {
  sim.allow_panics(1)
  finished = tasks.map([true, false], should_panic => {
    tasks.isolated(() => {
      held = Held { permit: Gate.acquire(:bulk, Clock.monotonic()) }
      _ = tasks.sleep(10ms)
      if should_panic { panic("a bug in the handler") }
      Gate.release(held.permit, Clock.monotonic(), :succeeded)
    }) catch tasks.StopReport(_) {
      false
    }
  })

  expect finished == [false, true] and Gate.in_flight() == 0
}
