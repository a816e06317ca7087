// What the limiter knows about a request that has just succeeded. Each Kind of request has its own
// baseline, so that a change in the mix doesn't look like overload.
pub data Success<Kind> {
  kind: Kind,
  latency: Duration,
  now: MonotonicTime,
  in_flight: Size,         // This includes that request.
  peers: Size,             // The most others of its kind that may be among them.
  was_full: Bool,          // Callers have had every permit since the success before.
  is_last_of_share: Bool,  // Its class has a reservation, and holds no other permit.
}
