// What each rule in `State.rules` asks of a change, table by table. `before` and `after` are the
// whole state, and `was` and `new` are one row of each, or none if it isn't there.
part of state

// Cases

// A case is never deleted, and its owner only changes when the caller claims it or accepts it.
fn owners_stay(before: State, after: State, tx: Tx) -> Bool {
  after.cases.all_changes(before.cases, (_, was, new) => is_fair_to_owner(was, new, tx.user_id))
}

fn is_fair_to_owner(was: Case?, new: Case?, user: Str) -> Bool {
  case = new else return false
  earlier = was else return case.owner is none
  case.owner == earlier.owner
    or (case.owner == user and (earlier.owner is none or earlier.handover?.receiver == user))
}

// This rule's proof is only found if it's inline.
inline fn takers_are_on_duty(before: State, after: State, tx: Tx) -> Bool {
  after.cases.all_changes(before.cases, (_, was, new) => {
    new?.owner == was?.owner or rota.is_on_duty(before, tx.user_id, tx.now)
  })
}

fn takers_stay_on(before: State, after: State, tx: Tx) -> Bool {
  after.cases.all_changes(before.cases, (_, was, new) => {
    offered = was else return true
    new?.owner == offered.owner or not takeover.leaves_too_soon(before, tx.user_id, offered, tx.now)
  })
}

fn offers_follow_requests(before: State, after: State) -> Bool {
  after.cases.all_changes(
    before.cases,
    (_, was, new) => is_misdirected(was) or not is_misdirected(new),
  )
}

// Whether a standing request names one person, and the case is on offer to another.
fn is_misdirected(case: Case?) -> Bool {
  case?.request is some(request)
    and request.outcome is none
    and request.to is some(named)
    and case?.handover?.receiver is some(receiver)
    and receiver != named
}

// A change that gives a case a new owner makes no request. It ends any that stands, which for a
// claimed case means that it's been accepted.
fn requests_only_ask(before: State, after: State) -> Bool {
  after.cases.all_changes(before.cases, (_, was, new) => is_true_to_request(was, new))
}

fn is_true_to_request(was: Case?, new: Case?) -> Bool {
  (earlier, case) = (was else return true, new else return true)
  if case.owner == earlier.owner { return true }
  if earlier.request is some(request) and request.outcome is none {
    case.request == PassRequest { ..request, outcome: :accepted }
      or (earlier.owner is none and case.request == PassRequest { ..request, outcome: :canceled })
  } else {
    case.request == earlier.request
  }
}

fn ends_are_recorded(before: State, after: State) -> Bool {
  after.cases.all_changes(before.cases, (id, was, new) => {
    was?.handover is none
      or was?.owner is none  // An unclaimed case's offers aren't reported.
      or new?.handover?.since == was?.handover?.since
      or after.handovers.count_under(id) > before.handovers.count_under(id)
  })
}

// Shifts

fn past_stays(before: State, after: State, tx: Tx) -> Bool {
  after.shifts.all_changes(before.shifts, ((_, starts), was, new) => {
    starts >= tx.now or begins_alike(was, new, tx.now - starts)
  })
}

// Whether a shift is there before and after a change, and is the same for its first `elapsed`.
pub fn begins_alike(was: ShiftRow?, new: ShiftRow?, elapsed: Duration) -> Bool {
  was is some(earlier)
    and new is some(shift)
    and shift.region == earlier.region
    and min(shift.length, elapsed) == min(earlier.length, elapsed)
}

fn shifts_stay_apart(before: State, after: State) -> Bool {
  after.shifts.all_changes(before.shifts, (key, was, new) => {
    shift = new else return true
    if was is some(earlier) and shift.length <= earlier.length { return true }
    not schedule.is_booked(after, key.0, rota.Shift.from_row(key, shift).span, key)
  })
}

// What an invitee has already worked may stay. See old_data.stet, part 6.
fn workers_have_joined(before: State, after: State, tx: Tx) -> Bool {
  after.shifts.all_changes(before.shifts, ((engineer, starts), _, new) => {
    shift = new else return true
    starts + shift.length <= tx.now or access.has_joined(tx, engineer)
  })
}

// Entries

fn histories_only_grow(before: State, after: State, tx: Tx) -> Bool {
  after.entries.all_changes(before.entries, ((id, number), was, new) => {
    was is none
      and new?.author == tx.user_id
      and (number == 1 or (number > 1 and after.entries.has((id, number - 1))))
  })
}

fn times_add_up(before: State, after: State) -> Bool {
  entries = after.entries
  entries.all_changes(before.entries, ((id, number), _, new) => {
    entry = new else return true
    so_far = if number > 1 { entries.get((id, number - 1))?.running_time else 0s } else { 0s }
    entry.running_time == so_far + history.reading_time(entry.text)
  })
}

// Bookmarks

fn bookmarks_advance(before: State, after: State, tx: Tx) -> Bool {
  after.bookmarks.all_changes(before.bookmarks, ((id, reader), was, new) => {
    reader == tx.user_id
      and new is some(number)
      and number >= (was else 0)
      and after.entries.has((id, number))
  })
}

// Handovers that have ended

fn costs_stay(before: State, after: State) -> Bool {
  after.handovers.all_old_rows(before.handovers, _ => false)
}

// Inviters

fn senders_are_named(before: State, after: State, tx: Tx) -> Bool {
  after.inviters.all_changes(before.inviters, (_, _, new) => new == tx.user_id)
}

// Members

// Whoever sent an invitation could use its code, and so take any role that came with it.
fn promoted_have_joined(tx: Tx) -> Bool {
  tx.members.new_roles().all(it => it.role <= Int(Role.engineer) or access.has_joined(tx, it.id))
}

// Only an admin can dismiss or lower an admin, so this means that there's always one left.
fn admin_stays(tx: Tx) -> Bool {
  tx.role < Int(Role.admin) or access.has_role(tx, tx.user_id, :admin)
}
