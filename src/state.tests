// These tests break each rule in `State.rules` on purpose. The routes never do, so nothing else
// would notice if a rule were weakened.
import system { FakeDisk }
import server/members
import ./case { Outcome }
import ./handover { Handover }
import ./samples { at, new_case }

with Fs, Disk, FileInfo, FileControl = FakeDisk.new()

const start = at(0h)

// Stores a finding that takes a minute to read, and adds `counted` to the running time for it.
fn put_finding(edit state: State, number: Int, author: Str, counted: Duration = 1m) {
  running_time = (state.entries.get(("c", number - 1))?.running_time else 0s) + counted
  state.entries.put(("c", number), Entry {
    author,
    logged_at: start,
    text: "x".repeat(500),
    running_time,
  })
}

// Returns whether the rules let `user` make this edit. Ann owns case "c", and has acknowledged
// both of its entries. She got it from Cy, and it's being offered to Bo. All three have been on
// duty for an hour, and those in `staying_on` have a second shift straight after that one.
fn is_allowed(
  user: Str,
  make_edit: fn(edit State),
  now: Moment = start,
  staying_on: [Str] = [],
  request: PassRequest? = none,
) -> Bool {
  var before = State {}
  handover = Handover { ..Handover(start), receiver: "bo" }
  before.cases.put("c", Case { ..new_case(:urgent, "ann"), handover, request })
  for number in 1..=2 { put_finding(edit before, number, "ann") }
  before.bookmarks.put(("c", "ann"), 2)
  before.handovers.put(("c", 1), HandoverCost { since: start, from: "cy", to: "ann" })
  for engineer in ["ann", "bo", "cy"] {
    before.shifts.put((engineer, start - 1h), ShiftRow { id: engineer, region: "emea", length: 8h })
  }

  for engineer in staying_on {
    before.shifts.put((engineer, start + 7h), ShiftRow {
      id: "{engineer} 2",
      region: "emea",
      length: 1m,
    })
  }

  var after = copy before, tx = saved_state.fake_tx(user, now)
  make_edit(edit after)
  saved_state.run_rules(before, after, edit tx)
  tx.broken_rule is none
}

fn may_set_owner(user: Str, owner: Text?, now: Moment = start, staying_on: [Str] = []) -> Bool {
  is_allowed(user, state => {
    _ = state.cases.update("c", case => { case.owner = owner })
  }, now, staying_on)
}

test "a claimed case can't be taken, given away, dropped or deleted" {
  expect not may_set_owner("cy", "cy")
  expect not may_set_owner("ann", "bo")
  expect not may_set_owner("ann", none)
  expect not is_allowed("ann", state => state.cases.remove("c"))
}

test "a case's receiver can take it" { expect may_set_owner("bo", "bo") }

test "nobody takes a case while they're off duty" {
  expect not may_set_owner("bo", "bo", each(start - 2h, start + 7h))
}

test "nobody takes a case from an owner who would stay on duty for longer" {
  expect not may_set_owner("bo", "bo", staying_on: ["ann"])
  expect may_set_owner("bo", "bo", staying_on: ["bo"])
  expect may_set_owner("bo", "bo", staying_on: ["ann", "bo"])
}

test "while a request stands, over half an hour on duty is long enough to take a case" {
  (outcome, time_left) = (each(none, some(Outcome.canceled)), each(30m, 30m + 1us))
  request = PassRequest { by: "ann", is_by_manager: false, outcome }
  is_taken = is_allowed(
    "bo",
    state => {
      _ = state.cases.update("c", case => {
        case.accept("bo") catch _ { panic("it's on offer") }
      })

      state.handovers.put(("c", 2), HandoverCost { since: start, from: "ann", to: "bo" })
    },
    start + 7h - time_left,
    ["ann"],
    request,
  )

  expect is_taken == (outcome is none and time_left > 30m)
}

test "while a request names someone, the case can't be offered to another" {
  (to, outcome) = (each(none, some("bo"), some("cy")), each(none, some(Outcome.failed)))
  request = PassRequest { by: "ann", is_by_manager: false, to, outcome }
  expect (to != "cy" or outcome is not none) == is_allowed("ann", state => {
    _ = state.cases.update("c", case => { case.request = request })
  })

  expect (to != "bo" or outcome is not none) == is_allowed(
    "ann",
    state => {
      _ = state.cases.update("c", case => {
        case.handover = Handover { ..Handover(start), receiver: "cy" }
      })
    },
    request: if to == "cy" { none } else { request },
  )
}

test "not even its receiver can take a case by making, canceling or failing a request" {
  standing = PassRequest { by: "ann", is_by_manager: false }
  (request, outcome) = (each(none, some(standing)), each(none, some(each(Outcome.all))))
  expect (request is not none and outcome == :accepted) == is_allowed("bo", state => {
    _ = state.cases.update("c", case => {
      case.owner = "bo"
      case.request = PassRequest { ..standing, outcome }
    })
  }, request: request)
}

test "only the part of a shift that's still to come can be taken off the rota" {
  key: ShiftKey = ("bo", start - 1h)
  worked = ShiftRow { id: "bo", region: "emea", length: 1h }
  expect is_allowed("ann", state => state.shifts.put(key, worked))
  expect is_allowed("ann", state => state.shifts.remove(key), start - 1h)
  expect not is_allowed("ann", state => state.shifts.put(key, ShiftRow { ..worked, length: 59m }))
  expect not is_allowed("ann", state => state.shifts.put(key, ShiftRow {
    ..worked,
    region: "amer",
  }))

  expect not is_allowed("ann", state => state.shifts.remove(key))
}

// Returns whether the rules let this shift be stored for the person with that name. Bo and Di have
// joined, and Ed hasn't. Bo has the same shifts as in `is_allowed`.
fn may_put_shift(
  name: Str,
  starts: Moment,
  shift: ShiftRow,
  now: Moment = start,
  bo_stays_on: Bool = false,
) -> Bool {
  var before = State {}, tx = saved_state.fake_tx("ann", now), ids = Map<Text, Text>()
  with saved_state.Store = database.open() {
    for person in ["bo", "di"] {
      password = members.hash_password("a long passphrase", database)
      ids[person] = members.add_account(edit tx, person, password, database).id
    }

    ids["ed"] = members.add_account(edit tx, "ed", members.no_password(), database).id
    database.close()
  }

  before.shifts.put((ids["bo"], start - 1h), ShiftRow { id: "bo", region: "emea", length: 8h })
  if bo_stays_on {
    before.shifts.put((ids["bo"], start + 7h), ShiftRow { id: "bo 2", region: "emea", length: 1m })
  }

  var after = copy before
  after.shifts.put((ids[name], starts), shift)
  saved_state.run_rules(before, after, edit tx)
  tx.broken_rule is none
}

test "only someone who has joined can be put on the rota" {
  shift = ShiftRow { id: "new", region: "emea", length: each(1us, 24h) }
  starts = start + each(0s, 1_000h)
  expect may_put_shift("di", starts, shift) and not may_put_shift("ed", starts, shift)
}

test "only time that's still to come can be put on the rota" {
  shift = ShiftRow { id: "di", region: "emea", length: 9h }
  expect may_put_shift("di", start, shift)
  expect not may_put_shift("di", start - each(1us, 10h), shift)

  // This adds an hour to a shift that ends seven hours after the start.
  for (now, is_in_time) in [(start + 7h, true), (start + 7h + 1ms, false)] {
    expect may_put_shift("bo", start - 1h, shift, now) == is_in_time
  }
}

test "a shift can't be added over another of its engineer's, or stretched into one" {
  extra = each(0s, 1us)
  (first, second) = (start - 1h, start + 7h)  // the starts of Bo's shifts, the second of a minute
  (starts, length) = each((first - 1h, 1h + extra), (first, 8h + extra), (second + 1m - extra, 1h))
  shift = ShiftRow { id: "new", region: "emea", length }
  expect may_put_shift("bo", starts, shift, start - 2h, bo_stays_on: true) == (extra == 0s)
  expect may_put_shift("di", starts, shift, start - 2h, bo_stays_on: true)
}

test "a history only grows at its end, in the author's own name" {
  expect is_allowed("bo", state => put_finding(edit state, 3, "bo"))
  expect not is_allowed("bo", state => put_finding(edit state, 3, "ann"))
  expect not is_allowed("bo", state => put_finding(edit state, each(0, 2, 4), "bo"))
  expect not is_allowed("ann", state => state.entries.remove(("c", 2)))
}

test "a finding adds its own reading time to the history's" {
  expect not is_allowed("bo", state => put_finding(edit state, 3, "bo", each(0s, 59s, 61s)))
}

test "only its reader moves a bookmark, and only forward to an entry" {
  expect is_allowed("bo", state => state.bookmarks.put(("c", "bo"), 1))
  expect not is_allowed("ann", state => state.bookmarks.put(("c", "bo"), 1))
  expect not is_allowed("ann", state => state.bookmarks.put(("c", "ann"), each(1, 3)))
  expect not is_allowed("ann", state => state.bookmarks.remove(("c", "ann")))
}

test "a handover can't end without a record of its cost, which then stays as it is" {
  cost = HandoverCost { since: start, from: "ann" }
  next: Handover? = each(none, Handover(start + 1h))
  for is_recorded in [false, true] {
    expect is_recorded == is_allowed("ann", state => {
      _ = state.cases.update("c", case => { case.handover = next })
      if is_recorded { state.handovers.put(("c", 2), cost) }
    })
  }

  expect not is_allowed("ann", state => state.handovers.put(("c", 1), cost))
  expect not is_allowed("ann", state => state.handovers.remove(("c", 1)))
}

test "nobody records an invitation in another's name" {
  expect is_allowed("ann", state => state.inviters.put("di", "ann"))
  expect not is_allowed("ann", state => state.inviters.put("di", "bo"))
}

test "an admin can't make a change after which they aren't one" {
  role = each(Role.all)
  var tx = saved_state.fake_tx("ann", start, Int(role))  // It has no members.
  saved_state.run_rules(State {}, State {}, edit tx)
  expect (tx.broken_rule is none) == (role is not :admin)
}
