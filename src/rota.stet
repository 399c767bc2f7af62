// Who is on duty when. Duty is always worked out from the shifts and the clock, and never stored.
import error
import ./span { Span }
import ./state { Shift, State, longest_shift }

const max_upcoming_shifts = 1_000  // for each engineer

// Returns the shifts that overlap `window`.
pub fn shifts_during(state: State, window: Span) -> List<Shift> {
  rows =
    state.shifts.all_by(it => it.starts).after(window.starts - longest_shift).before(window.ends)
  rows.values().filter(shift => shift.span.ends > window.starts)
}

// Returns the times of one engineer's shifts that overlap `window`.
pub fn duty_during(state: State, engineer: Str, window: Span) -> List<Span> {
  rows = state.shifts
    .all_by(it => it.engineer)
    .after((engineer, window.starts - longest_shift))
    .before((engineer, window.ends))
  rows.values().map(shift => shift.span).filter(duty => duty.ends > window.starts)
}

pub fn add(edit state: State, id: Str, take shift: Shift, now: Moment) {
  error.check(shift.span.ends > now, "That shift is already over.", code: "shift_over")
  if not duty_during(state, shift.engineer, shift.span).is_empty() {
    fail error.conflict("They already have a shift at that time.", code: "overlap")
  }

  upcoming =
    state.shifts.all_by(it => it.engineer).under(shift.engineer).after((shift.engineer, now))
  if upcoming.count() >= max_upcoming_shifts {
    fail error.conflict("They have too many upcoming shifts.", code: "too_many_shifts")
  }

  state.shifts.insert(id, shift)
}

// Cancels what's left of a shift. The part that was worked stays, since reports look back at it.
pub fn cancel(edit state: State, id: Str, now: Moment) {
  shift = error.found(state.shifts.get(id))
  if shift.span.ends <= now {
    fail error.conflict("That shift is already over.", code: "shift_over")
  }

  if shift.span.starts < now {
    state.shifts.put(id, Shift { ..shift, span: Span { starts: shift.span.starts, ends: now } })
  } else {
    state.shifts.remove(id)
  }
}

pub fn cancel_all(edit state: State, engineer: Str, now: Moment) {
  rows = state.shifts
    .all_by(it => it.engineer)
    .under(engineer)
    .after((engineer, now - longest_shift))
    .to_list()
  for (id, shift) in rows {
    if shift.span.ends > now { cancel(edit state, id, now) }
  }
}
