// The stored data, and the rules that every change to it has to pass.
part state_rules

import server/saved_state { Tx }
import server/store
import ./access { Role }
import ./case { Case, PassRequest }
import ./handover { Asked }
import ./history
import ./label { Label }
import ./rota
import ./schedule
import ./takeover

// The shifts at a given time are found by looking back this far among their starts.
pub const longest_shift = 24h

pub type ShiftLength = Duration where 0s < it <= longest_shift
pub type ShiftKey = (Text, Moment)  // its engineer and its start
pub data ShiftRow { id: Text, region: Label, length: ShiftLength }
pub data ShiftIndexes { id: store.Index<Text>, starts: store.Index<Moment> }

pub ShiftIndexes is store.Indexes<ShiftKey, ShiftRow> {
  fn add_keys(edit self, key: ShiftKey, shift: ShiftRow) {
    @id.add_unique(shift.id)
    @starts.add(key.1)
  }
}

pub data CaseIndexes {
  queue: store.Index<(Int, Moment)>,  // the open cases, by severity and then by age
  resolved: store.Index<Moment>,
  workload: store.Index<(Text, Text)>,  // the open cases, by owner or receiver and by severity
}

pub CaseIndexes is store.Indexes<Text, Case> {
  fn add_keys(edit self, _id: Text, case: Case) {
    match case.resolved_at {
      none => {
        @queue.add((Int(case.severity), case.opened_at))
        if case.owner is some(owner) { @workload.add((owner, case.severity.name)) }
        if case.receiver() is some(receiver) { @workload.add((receiver, case.severity.name)) }
      }
      some(time) => @resolved.add(time)
    }
  }
}

pub type EntryText = Text where 1 <= it.size <= 10_000
pub type EntryKey = (Text, Int)  // its case's id, and its number from 1

pub data Entry {
  author: Text,
  logged_at: Moment,
  text: EntryText,
  running_time: Duration,  // how long this entry and all the earlier ones take to read
}

pub data HandoverCost {
  since: Moment,
  from: Text,
  to: Text? = none,         // who accepted it
  is_return: Bool = false,  // They had already written or read some of the case.
  catch_up: Duration = 0s,
  unattended: Duration = 0s,
  was_requested: Bool = false,
}

pub data HandoverIndexes { since: store.Index<Moment> }

pub HandoverIndexes is store.Indexes<(Text, Int), HandoverCost> {
  fn add_keys(edit self, _key: (Text, Int), cost: HandoverCost) { @since.add(cost.since) }
}

pub type State {
  pub cases: store.Table<Text, Case, store.InMemory, CaseIndexes> = store.Table(),
  pub shifts: store.Table<ShiftKey, ShiftRow, store.InMemory, ShiftIndexes> = store.Table(),
  pub entries: store.Table<EntryKey, Entry> = store.Table(),
  pub bookmarks: store.Table<(Text, Text), Int> = store.Table(),  // by case and reader
  pub asked: store.Table<Text, Asked> = store.Table(),  // by case, while its handover is under way

  // The handovers that have ended, by case and number. One that's under way is part of its case.
  pub handovers: store.Table<(Text, Int), HandoverCost, store.InMemory, HandoverIndexes> =
    store.Table(),

  pub inviters: store.Table<Text, Text> = store.Table(),  // who sent each person's latest code
}

pub State is store.Tables

pub const database = saved_state.Database<State>.new()

pub State is saved_state.Stored {
  keeps_members = true
  keeps_jobs = true

  // Every rule is checked on every write. One with `keeps_rule` is also proved for every route and
  // job, and one with `guard_rule` isn't. Their conditions are in state_rules.stet, in this order.
  fn rules(before: State, after: State, edit tx: Tx) {
    // A new table won't compile until it's listed here.
    State { cases: _, shifts: _, entries: _, bookmarks: _, asked: _, handovers: _, inviters: _ } =
      after

    // Cases
    var kept = tx.keeps_rule(
      "a claimed case keeps its owner until its receiver accepts",
      owners_stay(before, after, tx),
    )
    proved require kept

    kept = tx.keeps_rule("only someone on duty takes a case", takers_are_on_duty(before, after, tx))
    proved require kept

    kept = tx.keeps_rule(
      "nobody takes a case that they'd leave too soon",
      takers_stay_on(before, after, tx),
    )
    proved require kept

    kept = tx.keeps_rule(
      "a request that names someone is offered to nobody else",
      offers_follow_requests(before, after),
    )
    proved require kept

    kept = tx.keeps_rule("a request never changes a case's owner", requests_only_ask(before, after))
    proved require kept

    tx.guard_rule("a handover that ends has its cost recorded", ends_are_recorded(before, after))

    // Shifts
    kept = tx.keeps_rule(
      "the rota never changes for a moment that has passed",
      past_stays(before, after, tx),
    )
    proved require kept

    kept = tx.keeps_rule("one engineer's shifts never overlap", shifts_stay_apart(before, after))
    proved require kept

    tx.guard_rule(
      "nobody is given a shift before they've joined",
      workers_have_joined(before, after, tx),
    )

    // Entries
    kept = tx.keeps_rule(
      "a history only grows at its end, in the author's name",
      histories_only_grow(before, after, tx),
    )
    proved require kept

    kept = tx.keeps_rule("a running time adds up the history so far", times_add_up(before, after))
    proved require kept

    // Bookmarks
    kept = tx.keeps_rule(
      "only its reader moves a bookmark, forward",
      bookmarks_advance(before, after, tx),
    )
    proved require kept

    // Handovers that have ended
    kept = tx.keeps_rule("a handover's recorded cost never changes", costs_stay(before, after))
    proved require kept

    // Inviters
    kept =
      tx.keeps_rule("an invitation is in its sender's name", senders_are_named(before, after, tx))
    proved require kept

    // Members, whom the library stores
    tx.guard_rule("nobody is promoted before they've joined", promoted_have_joined(tx))
    tx.guard_rule("an admin who makes a change is still an admin after it", admin_stays(tx))
  }
}
