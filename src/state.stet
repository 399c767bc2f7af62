// The stored data, and the rules that every change to it has to pass.
import server/saved_state { Tx }
import server/store
import ./access { Role }
import ./case { Case, Label, PassRequest }
import ./handover { Asked }
import ./history
import ./rota

// The shifts at a given time are found by looking back this far among their starts.
pub const longest_shift = 24h

pub type ShiftLength = Duration where 0s < it <= longest_shift
pub type ShiftKey = (Text, Moment)  // its engineer and its start
pub data ShiftRow { id: Text, region: Label, length: ShiftLength }
pub data ShiftIndexes { id: store.Index<Text>, starts: store.Index<Moment> }

pub ShiftIndexes is store.Indexes<ShiftKey, ShiftRow> {
  fn add_keys(edit self, key: ShiftKey, shift: ShiftRow) {
    @id.add_unique(shift.id)
    @starts.add(key.1)
  }
}

pub data CaseIndexes {
  queue: store.Index<(Int, Moment)>,  // the open cases, by severity and then by age
  resolved: store.Index<Moment>,
  workload: store.Index<(Text, Text)>,  // the open cases, by owner or receiver and by severity
}

pub CaseIndexes is store.Indexes<Text, Case> {
  fn add_keys(edit self, _id: Text, case: Case) {
    match case.resolved_at {
      none => {
        @queue.add((Int(case.severity), case.opened_at))
        if case.owner is some(owner) { @workload.add((owner, case.severity.name)) }
        if case.receiver() is some(receiver) { @workload.add((receiver, case.severity.name)) }
      }
      some(time) => @resolved.add(time)
    }
  }
}

pub type EntryText = Text where 1 <= it.size <= 10_000
pub type EntryKey = (Text, Int)  // its case's id, and its number from 1

pub data Entry {
  author: Text,
  logged_at: Moment,
  text: EntryText,
  running_time: Duration,  // how long this entry and all the earlier ones take to read
}

pub data HandoverCost {
  since: Moment,
  from: Text,
  to: Text? = none,         // who accepted it
  is_return: Bool = false,  // They had already written or read some of the case.
  catch_up: Duration = 0s,
  unattended: Duration = 0s,
  was_requested: Bool = false,
}

pub data HandoverIndexes { since: store.Index<Moment> }

pub HandoverIndexes is store.Indexes<(Text, Int), HandoverCost> {
  fn add_keys(edit self, _key: (Text, Int), cost: HandoverCost) { @since.add(cost.since) }
}

pub type State {
  pub cases: store.Table<Text, Case, store.InMemory, CaseIndexes> = store.Table(),
  pub shifts: store.Table<ShiftKey, ShiftRow, store.InMemory, ShiftIndexes> = store.Table(),
  pub entries: store.Table<EntryKey, Entry> = store.Table(),
  pub bookmarks: store.Table<(Text, Text), Int> = store.Table(),  // by case and reader
  pub asked: store.Table<Text, Asked> = store.Table(),  // by case, while its handover is under way

  // The handovers that have ended, by case and number. One that's under way is part of its case.
  pub handovers: store.Table<(Text, Int), HandoverCost, store.InMemory, HandoverIndexes> =
    store.Table(),

  pub inviters: store.Table<Text, Text> = store.Table(),  // who sent each person's latest code
}

pub State is store.Tables

pub const database = saved_state.Database<State>.new()

pub State is saved_state.Stored {
  keeps_members = true
  keeps_jobs = true

  fn rules(before: State, after: State, edit tx: Tx) {
    // A new table won't compile until it's listed here.
    State { cases, shifts, entries, bookmarks, asked: _, handovers, inviters } = after

    owners_stay =
      cases.all_changes(before.cases, (_, was, now) => is_fair_to_owner(was, now, tx.user_id))
    kept_owners =
      tx.keeps_rule("a claimed case keeps its owner until its receiver accepts", owners_stay)
    proved require kept_owners

    taken_on_duty = cases.all_changes(before.cases, (_, was, now) => {
      now?.owner == was?.owner or rota.is_on_duty(before, tx.user_id, tx.now)
    })

    kept_duty = tx.keeps_rule("only someone on duty takes a case", taken_on_duty)
    proved require kept_duty

    stays_attended = cases.all_changes(before.cases, (_, was, now) => {
      offered = was else return true
      now?.owner == offered.owner or not rota.leaves_too_soon(before, tx.user_id, offered, tx.now)
    })

    kept_attended = tx.keeps_rule("nobody takes a case that they'd leave too soon", stays_attended)
    proved require kept_attended

    only_named = cases.all_changes(
      before.cases,
      (_, was, now) => is_misdirected(was) or not is_misdirected(now),
    )
    kept_named = tx.keeps_rule("a request that names someone is offered to nobody else", only_named)
    proved require kept_named

    only_asks = cases.all_changes(before.cases, (_, was, now) => is_true_to_request(was, now))
    kept_asking = tx.keeps_rule("a request never changes a case's owner", only_asks)
    proved require kept_asking

    past_stays = shifts.all_changes(before.shifts, ((_, starts), was, now) => {
      starts >= tx.now or begins_alike(was, now, tx.now - starts)
    })

    kept_past = tx.keeps_rule("the rota never changes for a moment that has passed", past_stays)
    proved require kept_past

    stays_apart = shifts.all_changes(before.shifts, (key, was, now) => {
      shift = now else return true
      if was is some(earlier) and shift.length <= earlier.length { return true }
      not rota.is_booked(after, key.0, rota.Shift.from_row(key, shift).span, key)
    })

    kept_apart = tx.keeps_rule("one engineer's shifts never overlap", stays_apart)
    proved require kept_apart

    // An earlier release gave shifts to invitees, and what they've worked of those stays.
    staffs_joined = shifts.all_changes(before.shifts, ((engineer, starts), _, now) => {
      shift = now else return true
      starts + shift.length <= tx.now or access.has_joined(tx, engineer)
    })

    tx.guard_rule("nobody is given a shift before they've joined", staffs_joined)

    only_appends = entries.all_changes(before.entries, ((id, number), was, now) => {
      was is none
        and now?.author == tx.user_id
        and (number == 1 or (number > 1 and entries.has((id, number - 1))))
    })

    kept_entries =
      tx.keeps_rule("a history only grows at its end, in the author's name", only_appends)
    proved require kept_entries

    times_add_up = entries.all_changes(before.entries, ((id, number), _, now) => {
      entry = now else return true
      earlier = if number > 1 { entries.get((id, number - 1))?.running_time else 0s } else { 0s }
      entry.running_time == earlier + history.reading_time(entry.text)
    })

    kept_times = tx.keeps_rule("a running time adds up the history so far", times_add_up)
    proved require kept_times

    only_advances = bookmarks.all_changes(before.bookmarks, ((id, reader), was, now) => {
      reader == tx.user_id
        and now is some(number)
        and number >= (was else 0)
        and entries.has((id, number))
    })

    kept_bookmarks = tx.keeps_rule("only its reader moves a bookmark, forward", only_advances)
    proved require kept_bookmarks

    costs_stay = handovers.all_old_rows(before.handovers, _ => false)
    kept_costs = tx.keeps_rule("a handover's recorded cost never changes", costs_stay)
    proved require kept_costs

    ends_are_recorded = cases.all_changes(before.cases, (id, was, now) => {
      was?.handover is none
        or was?.owner is none  // An unclaimed case's offers aren't reported.
        or now?.handover?.since == was?.handover?.since
        or handovers.count_under(id) > before.handovers.count_under(id)
    })

    tx.guard_rule("a handover that ends has its cost recorded", ends_are_recorded)

    invites_as_self = inviters.all_changes(before.inviters, (_, _, now) => now == tx.user_id)
    kept_inviters = tx.keeps_rule("an invitation is in its sender's name", invites_as_self)
    proved require kept_inviters

    // Whoever sent an invitation could use its code, and so take any role that came with it.
    promotes_joined = tx.members.new_roles()
      .all(it => it.role <= Int(Role.engineer) or access.has_joined(tx, it.id))
    tx.guard_rule("nobody is promoted before they've joined", promotes_joined)

    // Only an admin can dismiss or lower an admin, so this means that there's always one left.
    admin_stays = tx.role < Int(Role.admin) or access.has_role(tx, tx.user_id, :admin)
    tx.guard_rule("an admin who makes a change is still an admin after it", admin_stays)
  }
}

// A case is never deleted, and its owner only changes when `user` claims it or accepts it.
fn is_fair_to_owner(before: Case?, after: Case?, user: Str) -> Bool {
  now = after else return false
  was = before else return now.owner is none
  now.owner == was.owner
    or (now.owner == user and (was.owner is none or was.handover?.receiver == user))
}

// Whether a standing request names one person, and the case is on offer to another.
fn is_misdirected(case: Case?) -> Bool {
  case?.request is some(request)
    and request.outcome is none
    and request.to is some(named)
    and case?.handover?.receiver is some(receiver)
    and receiver != named
}

// A change that gives a case a new owner makes no request. It ends any that stands, which for a
// claimed case means that it's been accepted.
fn is_true_to_request(before: Case?, after: Case?) -> Bool {
  (was, now) = (before else return true, after else return true)
  if now.owner == was.owner { return true }
  if was.request is some(request) and request.outcome is none {
    now.request == PassRequest { ..request, outcome: :accepted }
      or (was.owner is none and now.request == PassRequest { ..request, outcome: :canceled })
  } else {
    now.request == was.request
  }
}

// Whether a shift is there before and after a change, and is the same for its first `elapsed`.
pub fn begins_alike(before: ShiftRow?, after: ShiftRow?, elapsed: Duration) -> Bool {
  before is some(was)
    and after is some(now)
    and now.region == was.region
    and min(now.length, elapsed) == min(was.length, elapsed)
}
