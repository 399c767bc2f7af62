// Adding, editing and canceling shifts. None of these changes the rota for a time that has passed.
import error
import ./rota { Shift }
import ./span { Span }
import ./state { ShiftKey, ShiftRow, State, begins_alike, longest_shift }

const max_upcoming_shifts = 1_000  // for each engineer

// Whether any of the engineer's shifts overlaps `span`, apart from the one stored under `ignored`.
pub fn is_booked(state: State, engineer: Str, span: Span, ignored: ShiftKey?) -> Bool {
  claim result == any starts: Moment {
    state.shifts.row((engineer, starts)) is some(shift)
      and ignored != (engineer, starts)
      and starts < span.ends
      and span.starts < starts + shift.length
  }

  rows =
    state.shifts.all().from((engineer, span.starts - longest_shift)).before((engineer, span.ends))
  rows.to_list().any(((key, shift)) => ignored != key and span.starts < key.1 + shift.length)
}

// Returns the part of a shift that's still to come. Only that can be put on the rota, since reports
// look back at it.
fn rest_of(shift: Shift, now: Moment) -> Shift {
  error.check(shift.span.ends > now, "That shift is already over.", code: "shift_over")
  Shift { ..shift, span: Span { starts: max(shift.span.starts, now), ends: shift.span.ends } }
}

fn check_free(state: State, shift: Shift, replaced: ShiftKey?) {
  if is_booked(state, shift.engineer, shift.span, replaced) {
    fail error.conflict("They already have a shift at that time.", code: "overlap")
  }
}

fn check_room(state: State, engineer: Str, now: Moment) {
  if state.shifts.all().under(engineer).after((engineer, now)).count() >= max_upcoming_shifts {
    fail error.conflict("They have too many upcoming shifts.", code: "too_many_shifts")
  }
}

// Returns the shift as it's stored. If its start has passed, it starts now.
pub fn add(edit state: State, sent: Shift, now: Moment) -> Shift {
  shift = rest_of(sent, now)
  check_free(state, shift, none)
  check_room(state, shift.engineer, now)
  state.shifts.insert(shift.key(), shift.row())
  shift
}

pub fn unfinished_shift(state: State, id: Str, now: Moment) -> Shift {
  (key, row) = error.found(state.shifts.find(it => it.id, id))
  shift = Shift.from_row(key, row)
  if shift.span.ends <= now {
    fail error.conflict("That shift is already over.", code: "shift_over")
  }

  shift
}

// Takes a shift off the rota from now on. Any part that was worked stays, under `worked_id`, since
// reports look back at it.
fn cut_off(edit state: State, shift: Shift, worked_id: Str, now: Moment) {
  if shift.span.starts < now {
    worked = ShiftRow { id: worked_id, region: shift.region, length: now - shift.span.starts }
    state.shifts.put(shift.key(), worked)
  } else {
    state.shifts.remove(shift.key())
  }
}

// Whether the shift is under way, and this edit can leave it with the start that it has.
fn keeps_start(was: Shift, sent: Shift, now: Moment) -> Bool {
  max(was.span.starts, sent.span.starts) < now
    and sent.engineer == was.engineer
    and sent.region == was.region
    and sent.span.ends - was.span.starts <= longest_shift
}

// Replaces the shift that has `sent`'s id, from now on, and returns it as it's stored. If the part
// that was worked no longer belongs to it, that stays as a shift of its own, under `spare_id`.
pub fn revise(edit state: State, sent: Shift, spare_id: Str, now: Moment) -> Shift {
  claim if fails { identical(state, old state) }
  claim identical(state.cases, (old state).cases)

  // What's stored is what was sent, apart from any time that has passed.
  claim if succeeds {
    state.shifts.row((sent.engineer, result.span.starts)) is some(row)
      and row.id == sent.id
      and row.region == sent.region
      and result.span.starts + row.length == sent.span.ends
      and max(result.span.starts, now) == max(sent.span.starts, now)
      and result == Shift { ..sent, span: result.span }
      and result.span.ends == sent.span.ends
  }

  // No other shift is touched.
  claim every key: ShiftKey {
    if (old state).shifts.row(key) is some(other) and other.id != sent.id {
      state.shifts.row(key) == other
    }
  }

  was = unfinished_shift(state, sent.id, now)
  var shift = rest_of(sent, now)
  carries_on = keeps_start(was, sent, now)
  if carries_on {
    shift.span = Span { starts: was.span.starts, ends: sent.span.ends }
  }

  check_free(state, shift, was.key())
  becomes_upcoming = was.span.starts <= now < shift.span.starts
  if shift.engineer != was.engineer or becomes_upcoming { check_room(state, shift.engineer, now) }

  if carries_on {
    state.shifts.put(shift.key(), shift.row())
  } else {
    cut_off(edit state, was, spare_id, now)
    state.shifts.insert(shift.key(), shift.row())
  }

  shift
}

spec fn keeps_past(before: State, after: State, now: Moment) -> Bool {
  every key: ShiftKey {
    spec (was, kept) = (before.shifts.row(key), after.shifts.row(key))
    if key.1 < now and was != kept { begins_alike(was, kept, now - key.1) }
  }
}

spec fn only_shortens(before: State, after: State) -> Bool {
  every key: ShiftKey {
    if after.shifts.row(key) is some(kept) {
      before.shifts.row(key) is some(was) and kept.length <= was.length
    }
  }
}

// Cancels what's left of a shift. The part that was worked keeps its id.
pub fn cancel(edit state: State, id: Str, now: Moment) {
  claim keeps_past(old state, state, now) and only_shortens(old state, state)

  cut_off(edit state, unfinished_shift(state, id, now), id, now)
}

pub fn cancel_all(edit state: State, engineer: Str, now: Moment) {
  claim keeps_past(old state, state, now) and only_shortens(old state, state)

  rows = state.shifts.all().under(engineer).after((engineer, now - longest_shift)).to_list()
  for ((_, starts), row) in rows {
    if starts + row.length > now { cancel(edit state, row.id, now) }
  }
}
