// A gateway that protects checkouts from a flood of exports, while its backend slows and recovers.
// Checkouts are refused only just after a cut, while the work in flight is still over the limit.

import adaptive { Bounds, Limiter, Permit, Refusal, Share }
import tasks

type Traffic = checkout | bulk_export

shared port Gate = Limiter<Traffic>

// Returns its permit however the request ends. After the real release, that changes nothing.
unique type Held { permit: Permit } cleanup abandon(permit)

fn abandon(permit: Permit) { _ = Gate.release(permit, Clock.monotonic(), :ignored) }

fn forward(class: Traffic, workers: Int) fails Refusal {
  held = Held { permit: Gate.acquire(class, Clock.monotonic()) }
  is_answered = call_backend(workers)
  _ = Gate.release(held.permit, Clock.monotonic(), if is_answered { :succeeded } else { :ignored })
}

// Stands in for a backend that slows down once it has more requests than workers. With a real one,
// report a timeout or a 503 as :failed.
fn call_backend(workers: Int) -> Bool {
  tasks.sleep(10ms * max(Gate.in_flight(), workers) / workers) is :woke
}

data Tally { served: Int = 0, refused: Int = 0 }

// Sends one request after another for two seconds.
fn run_client(class: Traffic, workers: Int) -> Tally {
  var tally = Tally {}
  deadline = Clock.monotonic() + 2s
  while tasks.sleep(5ms) is :woke and Clock.monotonic() < deadline {
    forward(class, workers) catch _ {
      tally.refused += 1
      continue
    }

    tally.served += 1
  }

  tally
}

fn run_clients(count: Int, class: Traffic, workers: Int) -> Text {
  tallies = tasks.map_index(count, _ => run_client(class, workers))
  "{tallies.sum(tally => tally.served)} served, {tallies.sum(tally => tally.refused)} refused"
}

fn main() {
  shares: List<Share<Traffic>> = [
    Share { class: :checkout, percent: 25 },
    Share { class: :bulk_export, percent: 0, is_paced: true },
  ]
  with Gate = Limiter<Traffic>.new(Bounds { min: 8, max: 200 }, shares) {
    for workers in [40, 10, 40] {
      (checkouts, exports) = tasks.all(
        () => run_clients(2, :checkout, workers),
        () => run_clients(100, :bulk_export, workers),
      )

      Console.print(
        "{workers} workers: limit {Gate.limit()}; checkouts {checkouts}; exports {exports}"
      )
    }
  }
}
