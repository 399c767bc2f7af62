import ./samples { at, between, new_case }

const two_days = [between(9h, 17h), between(33h, 41h)]
const night = between(17h, 33h)

test "an urgent case moves from half an hour before the shift ends" {
  case = new_case(:urgent, "ann")
  expect plan(case, two_days, at(16h + 29m)) == :stays
  expect plan(case, two_days, at(16h + 30m)) == :moves(night)
  expect plan(case, two_days, at(20h)) == :moves(between(20h, 33h))
}

test "back-to-back shifts need no handover" {
  duty = [between(17h, 20h), between(9h, 17h)]
  expect plan(new_case(:urgent, "ann"), duty, at(16h + 45m)) == :stays
}

test "a normal case sleeps unless it's due by its owner's return" {
  case = new_case(:normal, "ann")
  expect plan(case, two_days, at(17h)) == :sleeps(night)
  due_later = Case { ..case, due: at(each(33h + 1m, 9_000_000h)) }
  expect plan(due_later, two_days, at(17h)) == :sleeps(night)
  due_by_then = Case { ..case, due: at(each(1h, 20h, 33h)) }
  expect plan(due_by_then, two_days, at(17h)) == :moves(night)
}

test "a normal case sleeps for a weekend, but not for a vacation" {
  case = new_case(:normal, "ann")
  expect plan(case, [between(9h, 17h), between(89h, 97h)], at(16h + 30m)) is :sleeps(_)
  expect plan(case, [between(9h, 17h), between(90h, 97h)], at(16h + 30m)) is :moves(_)
  expect plan(case, [], at(17h)) is :moves(_)
}

test "those coming on are the first who can stay, even after a gap" {
  duties = Map<Text, List<Span>>.of_pairs([
    ("leaving", [between(9h, 17h + 30m)]),
    ("split", [between(16h, 17h + 10m), between(17h + 10m, 20h)]),
    ("just after", [between(17h + 15m, 20h)]),
    ("night", [between(22h, 30h)]),
  ])

  bench = Bench(duties, at(16h + 30m))
  for (absence, expected) in [
    (night, "split, just after"),
    (between(20h, 33h), "night"),
    (between(20h, 22h), ""),
    (between(30h, 33h), ""),
  ] {
    expect bench.coming_on(absence).all_but(Set()).map(((name, _)) => copy name).join(", ")
      == expected
  }
}

test "freedom comes first, then catching up, then an early start, then a long stay" {
  ranked = [
    Candidate { engineer: "e", load: 0, catch_up: 1m, stint: between(18h, 20h) },
    Candidate { engineer: "d", load: 0, catch_up: 1h, stint: between(17h, 25h) },
    Candidate { engineer: "c", load: 0, catch_up: 1h, stint: between(17h, 20h) },
    Candidate { engineer: "b", load: 0, catch_up: 1h, stint: between(18h, 30h) },
    Candidate { engineer: "a", load: 1, catch_up: 0s, stint: between(17h, 30h) },
  ]

  for i, winner in ranked { expect best(ranked[i..].reversed()) == winner }
}
