// Data that older releases wrote and this one doesn't, and the code that serves it. Each part names
// the commit that stopped writing it. A field that was only added with a default needs no code, and
// saved/ lists those.
import error
import server/rules
import server/store
import ./handover { Asked, Handover }
import ./history
import ./span { Time }
import ./state { State, database }

// 1. Until 12895d9, a handover kept the people whom it had asked inside its case.
//
// The store converts each such handover as it loads it. That can't write to another table, so the
// people wait in `Handover.unmoved` until main calls `move_asked`.

pub data HandoverV1 {
  since: Moment,
  receiver: Text? = none,
  answer_by: Moment,
  asked: Set<Text> = Set(),
  read_when_asked: Map<Text, Int> = Map(),
  knew_when_asked: Map<Text, Bool> = Map(),
  was_requested: Bool = false,
}

pub HandoverV1 is store.Row

pub fn upgrade_handover(take old: HandoverV1) -> Handover {
  var in_turn = old.asked.keys()
  if old.receiver is some(receiver) {
    in_turn.retain(engineer => engineer != receiver)
    in_turn.push(receiver)
  }

  Handover {
    since: old.since,
    receiver: old.receiver,
    answer_by: old.answer_by,
    turns: in_turn.size,
    was_requested: old.was_requested,
    unmoved: Asked {
      in_turn,
      read_when_asked: old.read_when_asked,
      knew_when_asked: old.knew_when_asked,
    },
  }
}

const cases_per_change = 100

// Moves each `unmoved` to `State.asked`, before the server takes requests. If that's cut short, the
// next start does the rest.
pub fn move_asked() {
  var ids = List<Text>()
  for row in database.state().cases.all_by(it => it.queue) {
    if row.value().handover?.unmoved is not none { ids.push(row.key()) }
  }

  for batch in ids.chunks(cases_per_change) {
    database.change(rules.no_caller(), (state, tx) => {
      tx.allow_when_full()
      for id in batch {
        var case = state.cases.get(id) else panic("cases are never deleted")
        if edit case.handover is some(handover) and handover.unmoved.take() is some(asked) {
          state.asked.insert(id, asked)
        }

        state.cases.put(id, case)
      }
    })
  }
}

// 2. Until ee2ec69, an offer noted its receiver's bookmark, but not whether they knew the case.

// Whether the receiver had written or acknowledged any entry when they were first asked. With no
// note, the time of that isn't known either, so their findings count up to when the handover began.
pub fn knew_when_asked(state: State, id: Str, asked: Asked, receiver: Str, since: Moment) -> Bool {
  asked.knew_when_asked.get(receiver)
    else (asked.read_when_asked[receiver] > 0 or history.has_written_by(state, id, receiver, since))
}

// 3. Until 313257b, a case's `due` and a shift's times could be any Moment.
//
// Both are shown as they were saved, but a PATCH has to leave each of them a `Time`.

// A `due` is brought to the nearest end of the range, so the rest of its case can still be edited.
pub fn due_to_edit(saved: Moment) -> Time { min(max(saved, span.earliest), span.latest) }

// A shift's time is never moved for it, so the edit gets 400 unless it replaces that time.
pub fn shift_time_to_edit(field: Str, saved: Moment) -> Time {
  error.check_field(field, Time.of(saved), "must be in the years 0000 to 9999, in UTC")
}

// The rest has no code here, since a check that every invitation or shift goes through serves it.
//
// 4. Until 0cc7403, an invitation didn't record its sender. `access.check_invited` refuses its
//    code, so the person has to be invited again.
// 5. Until 22e3632, someone could be promoted before they'd joined. `access.check_invited` refuses
//    their code until they're an engineer again.
// 6. Until 360dfd2, someone could be given shifts before they'd joined. Those count like any
//    others. `workers_have_joined` in state_rules.stet lets the worked part stay when one is
//    canceled or given away.
