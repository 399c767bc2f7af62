// Who is on duty when. Duty is always worked out from the shifts and the clock, and never stored.
import error
import ./case { Case, Label }
import ./policy
import ./span { Span, covers, gaps }
import ./state { ShiftKey, ShiftRow, State, begins_alike, longest_shift }

const max_upcoming_shifts = 1_000  // for each engineer

pub data Shift { id: Text, engineer: Text, region: Label, span: Span }
  where span.length() <= longest_shift

pub fn Shift.from_row(key: ShiftKey, row: ShiftRow) -> Shift {
  (engineer, starts) = key
  Shift {
    id: row.id,
    engineer,
    region: row.region,
    span: Span { starts, ends: starts + row.length },
  }
}

// Returns the shifts that overlap `window`.
fn shifts_during(state: State, window: Span) -> List<Shift> {
  claim every shift in result {
    state.shifts.row((shift.engineer, shift.span.starts)) is some(row)
      and shift.region == row.region
      and shift.span.ends == shift.span.starts + row.length
  }

  claim every key: ShiftKey {
    if state.shifts.row(key) is some(row)
        and key.1 < window.ends
        and key.1 + row.length > window.starts {
      any shift in result { shift.engineer == key.0 and shift.span.starts == key.1 }
    }
  }

  rows = state.shifts
    .all_by(it => it.starts)
    .from(window.starts - longest_shift)
    .before(window.ends)
    .to_list()
  prove every key: ShiftKey {
    if state.shifts.row(key) is some(row) and window.starts - longest_shift <= key.1 < window.ends {
      rows.has((key, row))
    }
  }

  var shifts = rows.map(((key, row)) => Shift.from_row(key, row))
  prove every (key, _) in rows {
    any shift in shifts { shift.engineer == key.0 and shift.span.starts == key.1 }
  }

  shifts.retain(shift => shift.span.ends > window.starts)
  shifts
}

// Returns the times of one engineer's shifts that overlap `window`.
pub fn duty_during(state: State, engineer: Str, window: Span) -> List<Span> {
  claim every time: Moment {
    if window.has(time) { covers(result, time) == has_shift_at(state, engineer, time) }
  }

  rows = state.shifts.all()
    .from((engineer, window.starts - longest_shift))
    .before((engineer, window.ends))
    .to_list()
  prove every (key, row) in rows {
    key.0 == engineer and state.shifts.row((engineer, key.1)) == some(row)
  }

  prove every starts: Moment {
    if state.shifts.row((engineer, starts)) is some(row)
        and window.starts - longest_shift <= starts < window.ends {
      any (key, found) in rows { key.1 == starts and found.length == row.length }
    }
  }

  spans = rows.map(((key, row)) => Shift.from_row(key, row).span)
  prove every time: Moment {
    if covers(spans, time) { has_shift_at(state, engineer, time) }
  }

  prove every time: Moment {
    if window.has(time) and has_shift_at(state, engineer, time) { covers(spans, time) }
  }

  spans.filter(duty => duty.ends > window.starts)
}

// The same for every engineer who has such a shift.
pub fn duties_during(state: State, window: Span) -> Map<Text, List<Span>> {
  claim every engineer: Text {
    every time: Moment {
      if window.has(time) {
        (result.get(engineer) is some(duty) and covers(duty, time))
          == has_shift_at(state, engineer, time)
      }
    }
  }

  shifts = shifts_during(state, window)
  var duties = Map<Text, List<Span>>()
  for at, shift in shifts {
    invariant every engineer: Text {
      every time: Moment {
        if duties.get(engineer) is some(duty) and covers(duty, time) {
          has_shift_at(state, engineer, time)
        }
      }
    }

    invariant every done in shifts[..at] {
      duties.get(done.engineer) is some(duty) and duty.has(done.span)
    }

    duties.get_or_insert(shift.engineer, []).push(shift.span)
  }

  duties
}

pub spec fn has_shift_at(state: State, engineer: Str, time: Moment) -> Bool {
  any starts: Moment {
    state.shifts.row((engineer, starts)) is some(shift)
      and starts <= time
      and time - starts < shift.length
  }
}

pub fn is_on_duty(state: State, engineer: Str, now: Moment) -> Bool {
  claim result == has_shift_at(state, engineer, now)

  rows = state.shifts.all().from((engineer, now - longest_shift)).through((engineer, now))
  rows.to_list().any((((_, starts), shift)) => now - starts < shift.length)
}

// Nobody takes on a case while they're off duty, since it would be unattended from the start.
pub fn check_on_duty(state: State, engineer: Str, now: Moment) {
  if not is_on_duty(state, engineer, now) {
    fail error.conflict("You aren't on duty.", code: "off_duty")
  }
}

// Returns the first moment from now on at which the engineer is off duty.
fn duty_ends(state: State, engineer: Str, now: Moment) -> Moment {
  claim now <= result <= now + forever
  claim result == now + forever or not has_shift_at(state, engineer, result)
  claim every time: Moment {
    if now <= time < result { has_shift_at(state, engineer, time) }
  }

  future = Span { starts: now, ends: now + forever }
  gaps(duty_during(state, engineer, future), future).first()?.starts else future.ends
}

// Whether the receiver is off duty at some moment before the owner's unbroken duty ends.
pub fn leaves_first(state: State, receiver: Str, owner: Str, now: Moment) -> Bool {
  claim result == any away: Moment {
    now <= away < now + forever and not has_shift_at(state, receiver, away) and every time: Moment {
      if now <= time <= away { has_shift_at(state, owner, time) }
    }
  }

  duty_ends(state, receiver, now) < duty_ends(state, owner, now)
}

// Whether the receiver would leave too soon to take the case from its owner. While a request
// stands, over half an hour is long enough.
pub fn leaves_too_soon(state: State, receiver: Str, case: Case, now: Moment) -> Bool {
  claim result
    == (case.owner is some(owner)
      and leaves_first(state, receiver, owner, now)
      and not (case.request is some(request) and request.outcome is none and every time: Moment {
        if now <= time <= now + 30m { has_shift_at(state, receiver, time) }
      }))

  owner = case.owner else return false
  if case.is_requested() and duty_ends(state, receiver, now) > now + policy.lead_time {
    return false
  }

  leaves_first(state, receiver, owner, now)
}

pub fn check_stays_long_enough(state: State, receiver: Str, case: Case, now: Moment) {
  if leaves_too_soon(state, receiver, case, now) {
    fail error.conflict(
      "You go off duty before its owner does, so you can't accept it yet.",
      code: "leaves_first",
    )
  }
}

// Whether any of the engineer's shifts overlaps `span`, apart from the one stored under `ignored`.
pub fn is_booked(state: State, engineer: Str, span: Span, ignored: ShiftKey?) -> Bool {
  claim result == any starts: Moment {
    state.shifts.row((engineer, starts)) is some(shift)
      and ignored != (engineer, starts)
      and starts < span.ends
      and span.starts < starts + shift.length
  }

  rows =
    state.shifts.all().from((engineer, span.starts - longest_shift)).before((engineer, span.ends))
  rows.to_list().any(((key, shift)) => ignored != key and span.starts < key.1 + shift.length)
}

// Returns the shift as it's stored. If its start has passed, it starts now, since reports look back
// at the rota.
pub fn add(edit state: State, shift: Shift, now: Moment) -> Shift {
  Shift { id, engineer, region, span: sent } = shift
  error.check(sent.ends > now, "That shift is already over.", code: "shift_over")
  span = Span { starts: max(sent.starts, now), ends: sent.ends }
  if is_booked(state, engineer, span, none) {
    fail error.conflict("They already have a shift at that time.", code: "overlap")
  }

  if state.shifts.all().under(engineer).after((engineer, now)).count() >= max_upcoming_shifts {
    fail error.conflict("They have too many upcoming shifts.", code: "too_many_shifts")
  }

  state.shifts.insert((engineer, span.starts), ShiftRow { id, region, length: span.length() })
  Shift { ..shift, span }
}

spec fn keeps_past(before: State, after: State, now: Moment) -> Bool {
  every key: ShiftKey {
    spec (was, kept) = (before.shifts.row(key), after.shifts.row(key))
    if key.1 < now and was != kept { begins_alike(was, kept, now - key.1) }
  }
}

// Cancels what's left of a shift. The part that was worked stays, since reports look back at it.
pub fn cancel(edit state: State, id: Str, now: Moment) {
  claim keeps_past(old state, state, now)

  (key, row) = error.found(state.shifts.find(it => it.id, id))
  Span { starts, ends } = Shift.from_row(key, row).span
  if ends <= now {
    fail error.conflict("That shift is already over.", code: "shift_over")
  }

  if starts < now {
    state.shifts.put(key, ShiftRow { ..row, length: now - starts })
  } else {
    state.shifts.remove(key)
  }
}

pub fn cancel_all(edit state: State, engineer: Str, now: Moment) {
  claim keeps_past(old state, state, now)

  rows = state.shifts.all().under(engineer).after((engineer, now - longest_shift)).to_list()
  for ((_, starts), row) in rows {
    if starts + row.length > now { cancel(edit state, row.id, now) }
  }
}
