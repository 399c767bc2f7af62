// These tests break each rule in `State.rules` on purpose. The routes never do, so nothing else
// would notice if a rule were weakened.
import ./handover { Handover }

const start = Moment.epoch()

fn finding(author: Str) -> Entry {
  Entry { author, logged_at: start, text: "clue", running_time: 1m }
}

// Returns whether the rules let `user` make this edit. Ann owns case "c", and has acknowledged
// both of its entries. It's being offered to Bo.
fn is_allowed(user: Str, make_edit: fn(edit State)) -> Bool {
  var before = State {}
  case = Case { title: "Slow", customer: "Acme", severity: :urgent, opened_at: start, owner: "ann" }
  handover = Handover { ..Handover(start), receiver: "bo" }
  before.cases.put("c", Case { ..case, handover })
  for number in 1..=2 { before.entries.put(("c", number), finding("ann")) }
  before.bookmarks.put(("c", "ann"), 2)

  var after = copy before, tx = saved_state.fake_tx(user, start)
  make_edit(edit after)
  saved_state.run_rules(before, after, edit tx)
  tx.broken_rule is none
}

fn may_set_owner(user: Str, owner: Text?) -> Bool {
  is_allowed(user, state => {
    _ = state.cases.update("c", case => { case.owner = owner })
  })
}

test "a claimed case can't be taken, given away, dropped or deleted" {
  expect not may_set_owner("cy", "cy")
  expect not may_set_owner("ann", "bo")
  expect not may_set_owner("ann", none)
  expect not is_allowed("ann", state => state.cases.remove("c"))
}

test "a case's receiver can take it" { expect may_set_owner("bo", "bo") }

test "a history only grows at its end, in the author's own name" {
  expect is_allowed("bo", state => state.entries.put(("c", 3), finding("bo")))
  expect not is_allowed("bo", state => state.entries.put(("c", 3), finding("ann")))
  expect not is_allowed("bo", state => state.entries.put(("c", each(0, 2, 4)), finding("bo")))
  expect not is_allowed("ann", state => state.entries.remove(("c", 2)))
}

test "only its reader moves a bookmark, and only forward to an entry" {
  expect is_allowed("bo", state => state.bookmarks.put(("c", "bo"), 1))
  expect not is_allowed("ann", state => state.bookmarks.put(("c", "bo"), 1))
  expect not is_allowed("ann", state => state.bookmarks.put(("c", "ann"), each(1, 3)))
  expect not is_allowed("ann", state => state.bookmarks.remove(("c", "ann")))
}
