// Brings an earlier release's data up to date, before the server takes requests.
import server/rules
import ./state { database }

const cases_per_change = 100

// Moves the people whom each handover has asked out of its case. If that's cut short, the next
// start does the rest.
pub fn move_asked() {
  var ids = List<Text>()
  for row in database.state().cases.all_by(it => it.queue) {
    if row.value().handover?.unmoved is not none { ids.push(row.key()) }
  }

  for batch in ids.chunks(cases_per_change) {
    database.change(rules.no_caller(), (state, tx) => {
      tx.allow_when_full()
      for id in batch {
        var case = state.cases.get(id) else panic("cases are never deleted")
        if edit case.handover is some(handover) and handover.unmoved.take() is some(asked) {
          state.asked.insert(id, asked)
        }

        state.cases.put(id, case)
      }
    })
  }
}
