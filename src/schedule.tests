import ./samples { at, new_shift }

const start = at(0h)

fn hour_long(engineer: Str, hour: Int) -> Shift { new_shift(engineer, 1h * hour, 1h * (hour + 1)) }

test "a shift is over at the moment that it ends" {
  var state = State {}
  expect add(edit state, hour_long("ann", 0), start + 1h) fails error.Error { status: 400, .. }
  expect add(edit state, hour_long("ann", 0), start + 59m).span.length() == 1m
  expect cancel(edit state, hour_long("ann", 0).id, start + 1h) fails error.Error {
    status: 409,
    ..,
  }
}

test "each engineer may have 1,000 shifts that haven't started" {
  var state = State {}
  for hour in 1..=1_000 { _ = add(edit state, hour_long("ann", hour), start) }
  expect add(edit state, hour_long("ann", 1_001), start) fails error.Error { status: 409, .. }
  expect add(edit state, hour_long("bo", 1_001), start) succeeds
  expect add(edit state, hour_long("ann", 1_001), start + 1h) succeeds
}

test "at that limit, a shift that's under way can be edited, but not put off or given to them" {
  var state = State {}
  for hour in 1..=1_000 { _ = add(edit state, hour_long("ann", hour), start) }
  _ = add(edit state, hour_long("ann", 1_001), start + 1h)
  (own, other) = (hour_long("ann", 1), add(edit state, hour_long("bo", 1_002), start))
  now = start + each(1h, 90m)
  put_off = Shift { ..own, span: Span { starts: now + 1us, ends: own.span.ends } }
  for refused in [put_off, Shift { ..other, engineer: "ann" }] {
    expect revise(edit state, refused, "worked", now) fails error.Error { status: 409, .. }
  }

  expect revise(edit state, own, "worked", now) == own
  expect revise(edit state, Shift { ..own, region: "amer" }, "worked", now).span.starts == now
}

test "a shift that would last over a day by keeping its start begins again now" {
  var state = State {}
  (first, now) = (add(edit state, hour_long("ann", 0), start), start + 30m)
  extra = each(0s, 1us)
  sent = Shift { ..first, span: Span { starts: start + 10m, ends: start + 24h + extra } }
  expect revise(edit state, sent, "worked", now).span.starts
    == if extra == 0s { start } else { now }
  expect state.shifts.size() == if extra == 0s { 1 } else { 2 }
}
