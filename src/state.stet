// The stored data, and the rules that every change to it has to pass.
import server/saved_state { Tx }
import server/store
import ./case { Case }

pub type State { pub cases: store.Table<Text, Case> = store.Table() }

pub State is store.Tables

pub const database = saved_state.Database<State>.new()

pub State is saved_state.Stored {
  keeps_members = true

  fn rules(before: State, after: State, edit tx: Tx) {
    // A new table won't compile until it's listed here.
    State { cases } = after

    tx.guard_rule(
      "no case is deleted",
      cases.all_changes(before.cases, (_, _, now) => now is not none),
    )
  }
}
