// Tries pacing on a simulated service, whose workers take requests from one queue.

import adaptive { Bounds, Share }
import ./dice { Dice }
import ./world { Report, Traffic, World, start }

const checkout_work = 20ms
const checkout_gap = 5ms

// Work is from half of its mean to 1.5 times it. A report takes as long as an export.
data Service { workers: Int = 50, export_work: Duration = 10ms }

fn Service.work_for(self, edit dice: Dice, class: Traffic) -> Duration {
  mean = if class is :checkout { checkout_work } else { @export_work }
  mean / 2 + 1us * dice.below(mean.micros() + 1)
}

fn Report.refused_percent(self) -> F64 { 100.0 * F64(@checkouts.refused) / F64(@checkouts.asked) }

fn Report.exports_ended(self) -> Int { @all.ended - @checkouts.ended }

fn World.start_work(edit self, service: Service) {
  @fill_workers(service.workers, (edit dice, class) => service.work_for(edit dice, class))
}

// Exports take every permit that they can, and their allowance has to be `allowance` if it's given.
fn World.flood(edit self, service: Service, span: Duration, allowance: Int? = none) -> Report {
  @begin_report()
  deadline = @now + span
  loop {
    while @enqueue(:export) {}
    @start_work(service)
    if not @finish_by(deadline) { return @report }
    if allowance is not none { expect @limiter.allowance_for(:export) == allowance }
  }
}

// Checkouts arrive steadily, and an export with every so many, from each of `classes` in turn.
fn World.arrive(
  edit self,
  service: Service,
  span: Duration,
  one_in: Int,
  classes: [Traffic],
) -> Report {
  @begin_report()
  deadline = @now + span
  while @now < deadline {
    tick = (@now - start).micros() / checkout_gap.micros()
    @enqueue(:checkout)
    if tick % one_in == 0 { @enqueue(classes[tick / one_in % classes.size]) }
    @start_work(service)
    next = @now + checkout_gap
    while @finish_by(next) { @start_work(service) }
  }

  @report
}

fn World.exports_only() -> World {
  shares = [Share { class: Traffic.export, percent: 0, is_paced: true }]
  World.new(
    Bounds { min: 10, max: 100, initial: 100 },
    shares,
    :lehmer(each(1, 2, 3)),
    :oldest_first,
  )
}

fn World.gateway(classes: [Traffic], is_paced: Bool = true) -> World {
  var shares = classes.map(class => Share { class, percent: 0, is_paced })
  shares.push(Share { class: :checkout, percent: 30 })
  World.new(Bounds { min: 10, max: 500 }, shares, :lehmer(each(1, 2, 3)), :oldest_first)
}

test "a healthy service keeps a paced class's allowance through its probes" {
  set_time_limit(120s)
  service = Service { workers: 1000 }
  var world = World.exports_only()
  _ = world.flood(service, 10s)
  report = world.flood(service, 50s, allowance: 100)
  expect report.lowest_limit == 50 and report.held > 50s * 97
}

test "a paced class alone doesn't leave its service overloaded" {
  service = Service { workers: each(10, 20) }
  var world = World.exports_only()
  _ = world.flood(service, 60s)
  report = world.flood(service, 30s)
  expect 30s * service.workers * 8 / 10 < report.held < 30s * service.workers * 2
}

test "paced exports of a second get few checkouts refused, and still use most of the service" {
  service = Service { export_work: 1s }
  var world = World.gateway([:export])
  _ = world.arrive(service, 100s, one_in: 1, [:export])
  report = world.arrive(service, 200s, one_in: 1, [:export])
  expect report.refused_percent() < 6.0 and report.exports_ended() > 7500
}

test "so do exports of 30 seconds, whether they're in one paced class or two" {
  set_time_limit(120s)
  classes: List<Traffic> = each([Traffic.export].list(), [Traffic.export, :report].list())
  service = Service { export_work: 30s }
  var world = World.gateway(classes)
  _ = world.arrive(service, 600s, one_in: 20, classes)
  report = world.arrive(service, 1200s, one_in: 20, classes)
  expect report.refused_percent() < 10.0 and report.exports_ended() > 1200
}

test "the same exports get most checkouts refused if they aren't paced" {
  set_time_limit(120s)
  service = Service { export_work: 30s }
  var world = World.gateway([:export], is_paced: false)
  _ = world.arrive(service, 600s, one_in: 20, [:export])
  report = world.arrive(service, 1200s, one_in: 20, [:export])
  expect report.refused_percent() > 50.0
}
