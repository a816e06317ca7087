// Ten permits were in flight, numbered below 20, and the class held two of them.
fn cohort_of_ten() -> Cohort {
  var cohort = Cohort.new()
  cohort.note_release(0, next_number: 20, in_flight: 10, held: 2)
  cohort
}

test "peers are what the class holds, unless an older permit is moved to it" {
  var cohort = cohort_of_ten()
  cohort.note_move(20)
  expect cohort.peers(held: 1) == 1
  cohort.note_move(19)
  expect cohort.peers(held: 1) == 3 and cohort.peers(held: 4) == 4
}

test "a permit that keeps coming back can't count for more than were in flight" {
  var cohort = cohort_of_ten()
  for _ in 0..100 { cohort.note_move(5) }
  expect cohort.peers(held: 1) == 10
}

test "latecomers are forgotten once more newer permits have been released" {
  var cohort = cohort_of_ten()
  for number in [5, 6] { cohort.note_move(number) }
  for number in [5, 6, 20, 21] {
    cohort.note_release(number, next_number: 23, in_flight: 5, held: 1)
    expect cohort.peers(held: 1) == 4
  }

  cohort.note_release(22, next_number: 23, in_flight: 5, held: 1)
  expect cohort.peers(held: 1) == 1
}
