fn hours(from: Int, to: Int) -> Span {
  Span { starts: Moment.epoch() + 1h * from, ends: Moment.epoch() + 1h * to }
}

expect gaps([], hours(0, 24)) == [hours(0, 24)]
expect gaps([hours(8, 24), hours(0, 8)], hours(0, 24)).is_empty()

test "shifts may be unsorted, inside each other or outside the window" {
  shifts = [hours(30, 40), hours(10, 12), hours(8, 16), hours(-5, 2), hours(-9, -7)]
  expect gaps(shifts, hours(0, 24)) == [hours(2, 8), hours(16, 24)]
}
