// The stored data, and the rules that every change to it has to pass.
import server/saved_state { Tx }
import server/store
import ./case { Case, Label }
import ./span { Span }

// The shifts at a given time are found by looking back this far in an index of their starts.
pub const longest_shift = 24h

pub data Shift { engineer: Text, region: Label, span: Span } where span.length() <= longest_shift

pub data ShiftIndexes { starts: store.Index<Moment>, engineer: store.Index<(Text, Moment)> }

pub ShiftIndexes is store.Indexes<Text, Shift> {
  fn add_keys(edit self, _id: Text, shift: Shift) {
    @starts.add(shift.span.starts)
    @engineer.add((shift.engineer, shift.span.starts))
  }
}

pub type State {
  pub cases: store.Table<Text, Case> = store.Table(),
  pub shifts: store.Table<Text, Shift, store.InMemory, ShiftIndexes> = store.Table(),
}

pub State is store.Tables

pub const database = saved_state.Database<State>.new()

pub State is saved_state.Stored {
  keeps_members = true

  fn rules(before: State, after: State, edit tx: Tx) {
    // A new table won't compile until it's listed here.
    State { cases, shifts: _ } = after

    tx.guard_rule(
      "no case is deleted",
      cases.all_changes(before.cases, (_, _, now) => now is not none),
    )
  }
}
