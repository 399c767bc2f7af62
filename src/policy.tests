fn at(offset: Duration) -> Moment { Moment.epoch() + offset }

fn shift(starts: Duration, ends: Duration) -> Span { Span { starts: at(starts), ends: at(ends) } }

fn new_case(severity: case.Severity, due: Moment? = none) -> Case {
  Case { title: "Slow", customer: "Acme", severity, opened_at: at(0h), due, owner: "ann" }
}

const two_days = [shift(9h, 17h), shift(33h, 41h)]
const night = shift(17h, 33h)

test "an urgent case moves from half an hour before the shift ends" {
  expect plan(new_case(:urgent), two_days, at(16h + 29m)) == :stays
  expect plan(new_case(:urgent), two_days, at(16h + 30m)) == :moves(night)
  expect plan(new_case(:urgent), two_days, at(20h)) == :moves(shift(20h, 33h))
}

test "back-to-back shifts need no handover" {
  expect plan(new_case(:urgent), [shift(17h, 20h), shift(9h, 17h)], at(16h + 45m)) == :stays
}

test "a normal case sleeps unless it's due by its owner's return" {
  expect plan(new_case(:normal), two_days, at(17h)) == :sleeps(night)
  expect plan(new_case(:normal, at(each(33h + 1m, 9_000_000h))), two_days, at(17h))
    == :sleeps(night)
  expect plan(new_case(:normal, at(each(1h, 20h, 33h))), two_days, at(17h)) == :moves(night)
}

test "a normal case sleeps for a weekend, but not for a vacation" {
  expect plan(new_case(:normal), [shift(9h, 17h), shift(89h, 97h)], at(16h + 30m)) is :sleeps(_)
  expect plan(new_case(:normal), [shift(9h, 17h), shift(90h, 97h)], at(16h + 30m)) is :moves(_)
  expect plan(new_case(:normal), [], at(17h)) is :moves(_)
}

test "those coming on are the first who can stay, even after a gap" {
  duties = Map<Text, List<Span>>.of_pairs([
    ("leaving", [shift(9h, 17h + 30m)]),
    ("split", [shift(16h, 17h + 10m), shift(17h + 10m, 20h)]),
    ("just after", [shift(17h + 15m, 20h)]),
    ("night", [shift(22h, 30h)]),
  ])

  bench = Bench(duties, at(16h + 30m))
  for (absence, expected) in [
    (night, "split, just after"),
    (shift(20h, 33h), "night"),
    (shift(20h, 22h), ""),
    (shift(30h, 33h), ""),
  ] {
    expect bench.coming_on(absence).all_but(Set()).map(((name, _)) => copy name).join(", ")
      == expected
  }
}

test "freedom comes first, then catching up, then an early start, then a long stay" {
  ranked = [
    Candidate { engineer: "e", load: 0, catch_up: 1m, stint: shift(18h, 20h) },
    Candidate { engineer: "d", load: 0, catch_up: 1h, stint: shift(17h, 25h) },
    Candidate { engineer: "c", load: 0, catch_up: 1h, stint: shift(17h, 20h) },
    Candidate { engineer: "b", load: 0, catch_up: 1h, stint: shift(18h, 30h) },
    Candidate { engineer: "a", load: 1, catch_up: 0s, stint: shift(17h, 30h) },
  ]

  for i, winner in ranked { expect best(ranked[i..].reversed()) == winner }
}
