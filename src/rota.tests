const start = Moment.epoch()

fn hour_long(engineer: Str, hour: Int) -> Shift {
  span = Span { starts: start + 1h * hour, ends: start + 1h * (hour + 1) }
  Shift { id: "{engineer} {hour}", engineer, region: "emea", span }
}

test "a shift is over at the moment that it ends" {
  var state = State {}
  expect add(edit state, hour_long("ann", 0), start + 1h) fails error.Error { status: 400, .. }
  expect add(edit state, hour_long("ann", 0), start + 59m).span.length() == 1m
  expect cancel(edit state, "ann 0", start + 1h) fails error.Error { status: 409, .. }
}

test "each engineer may have 1,000 shifts that haven't started" {
  var state = State {}
  for hour in 1..=1_000 { _ = add(edit state, hour_long("ann", hour), start) }
  expect add(edit state, hour_long("ann", 1_001), start) fails error.Error { status: 409, .. }
  expect add(edit state, hour_long("bo", 1_001), start) succeeds
  expect add(edit state, hour_long("ann", 1_001), start + 1h) succeeds
}
