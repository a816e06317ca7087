// Follows probes one call at a time, while exports that never end hold many of the permits.

import adaptive { Bounds, Limiter, Share }
import ./calls { Gateway, Traffic, start }

fn Gateway.with_exports(exports: Int, others: [Share<Traffic>] = []) -> Gateway {
  shares = others + [Share { class: Traffic.export, percent: 0 }]
  var gateway = Gateway { limiter: Limiter.new(Bounds { min: 10, max: 100, initial: 100 }, shares) }
  expect gateway.top_up(:export, exports) == exports
  gateway
}

test "a probe withholds half of the permits that exports don't hold, unless only one is left" {
  (exports, changes) = each(
    (70, [(20_100, 85), (20_279, 100), (40_279, 85), (40_458, 100)].list()),
    (99, List<(Int, Int)>()),
  )

  var gateway = Gateway.with_exports(exports)
  expect gateway.serve_and_list_changes(:unlisted, 50_000) == changes
}

test "a probe can withhold one of the last two permits" {
  var gateway = Gateway.with_exports(98)
  expect gateway.serve_and_list_changes(:unlisted, 50_000)[..2] == [(20_100, 99), (20_251, 100)]
}

test "classes whose reservations don't all fit during a probe are served in the order that they ask" {
  shares: List<Share<Traffic>> = [
    Share { class: :checkout, percent: 15 },
    Share { class: :search, percent: 15 },
  ]

  var gateway = Gateway.with_exports(70, shares)
  expect gateway.top_up(:search, 15) == 15
  while gateway.limiter.limit() == 100 { gateway.serve(:checkout, 1) }
  expect gateway.limiter.limit() == 93
  expect gateway.limiter.reserved_for(each(Traffic.checkout, Traffic.search)) == 13

  gateway.ignore_all(:checkout)
  gateway.ignore_all(:search)
  expect gateway.top_up(:checkout) == 13
  expect gateway.limiter.acquire(:checkout, start) fails :reserved_for_others
  expect gateway.top_up(:search) == 10
  expect gateway.limiter.acquire(:search, start) fails :at_limit
}
